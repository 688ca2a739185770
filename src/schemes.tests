import server/scenarios
import ./scenes { TestSuccessor, new_scheme, office, scheme_body, with_server }

with scenarios

test "a scheme is drafted, redrafted and withdrawn" {
  with_server(() => {
    id = new_scheme([1, 2], [TestSuccessor { parish_id: 3, churches: [1] }])
    redrafted = scheme_body([1], [TestSuccessor { parish_id: 3, churches: [1, 2], posts: [7] }])
    expect office().put("/schemes/{id}", redrafted).status() == 200

    scheme = office().get("/schemes/{id}")
    expect scheme.json_at("predecessors") == "[1]"
    expect scheme.json_at("successors")
      == `[{"parish_id":3,"churches":[1,2],"houses":[],"posts":[7]}]`
    expect office().get("/schemes").int_at("items.0.id") == id

    expect office().delete("/schemes/{id}").status() == 204
    expect office().get("/schemes/{id}").status() == 404
  })
}

test "a draft needs a predecessor, and can't name anything twice" {
  with_server(() => {
    first = TestSuccessor { parish_id: 2, churches: [1], houses: [1], posts: [1] }
    for body in [
      scheme_body([], []),
      scheme_body([1, 1], []),
      scheme_body([1], [copy first, TestSuccessor { parish_id: 2 }]),
      scheme_body([1], [copy first, TestSuccessor { parish_id: 3, churches: [1] }]),
      scheme_body([1], [copy first, TestSuccessor { parish_id: 3, houses: [1] }]),
      scheme_body([1], [copy first, TestSuccessor { parish_id: 3, posts: [1] }]),
    ] {
      expect office().post("/schemes", body).status() == 400
    }
  })
}
