import server/scenarios
import ./scenes {
  TestPost, TestSuccessor, new_church, new_house, new_parish, new_post, new_scheme, office,
  scheme_body, with_server,
}

with scenarios

test "a scheme is drafted, redrafted and withdrawn" {
  with_server(() => {
    id = new_scheme([1, 2], [TestSuccessor { parish_id: 3, churches: [1] }])
    redrafted = scheme_body([1], [TestSuccessor { parish_id: 3, churches: [1, 2], posts: [7] }])
    expect office().put("/schemes/{id}", redrafted).status() == 200

    scheme = office().get("/schemes/{id}")
    expect scheme.json_at("predecessors") == "[1]"
    expect scheme.json_at("successors")
      == `[{"parish_id":3,"churches":[1,2],"houses":[],"posts":[7]}]`
    expect office().get("/schemes").int_at("items.0.id") == id

    expect office().delete("/schemes/{id}").status() == 204
    expect office().get("/schemes/{id}").status() == 404
  })
}

test "a draft needs a predecessor, and can't name anything twice" {
  with_server(() => {
    first = TestSuccessor { parish_id: 2, churches: [1], houses: [1], posts: [1] }
    for body in [
      scheme_body([], []),
      scheme_body([1, 1], []),
      scheme_body([1], [copy first, TestSuccessor { parish_id: 2 }]),
      scheme_body([1], [copy first, TestSuccessor { parish_id: 3, churches: [1] }]),
      scheme_body([1], [copy first, TestSuccessor { parish_id: 3, houses: [1] }]),
      scheme_body([1], [copy first, TestSuccessor { parish_id: 3, posts: [1] }]),
    ] {
      expect office().post("/schemes", body).status() == 400
    }
  })
}

test "a draft's plan follows the diocese as it changes, and changes nothing itself" {
  with_server(() => {
    (ashby, east, west) = (new_parish("Ashby"), new_parish("East"), new_parish("West"))
    (large, small) = (new_church(ashby, weight: 3), new_church(ashby, weight: 1))
    _ = new_post(TestPost { parish: east, shares: [(east, 5)] })
    funded = new_post(TestPost { parish: east, shares: [(ashby, 100)] })
    id = new_scheme(
      [ashby],
      [
        TestSuccessor { parish_id: east, churches: [large] },
        TestSuccessor { parish_id: west, churches: [small] },
      ],
    )

    first = office().get("/schemes/{id}/plan")
    expect first.json_at("obstacles") == "[]" and first.json_at("dissolved") == "[{ashby}]"
    expect first.int_at("posts.size") == 1 and first.int_at("posts.0.id") == funded
    expect first.json_at("posts.0.after.contributions")
      == `[{"parish_id":2,"amount":75.00},{"parish_id":3,"amount":25.00}]`

    _ = office().patch("/churches/{small}", `{"weight":3}`)
    _ = new_house(ashby)
    second = office().get("/schemes/{id}/plan")
    expect second.json_at("obstacles") == `[{"kind":"house_without_successor","id":1}]`
    expect second.json_at("houses.0.to") == "null"
    expect second.json_at("posts.0.after.house_id") == "null"
    expect second.json_at("posts.0.after.contributions.0.amount") == "50.00"
    expect office().get("/posts/{funded}").int_at("contributions.0.parish_id") == ashby
  })
}
