import server/scenarios
import ./scenes {
  TestPost, TestSuccessor, enact_scheme, new_church, new_house, new_parish, new_post, new_scheme,
  new_treasurer, office, scheme_body, with_server,
}

with scenarios

test "a union carries everything along, and merges the parishes' contributions" {
  with_server(() => {
    (ashby, barton) = (new_parish("Ashby"), new_parish("Barton"))
    (outsider, united) = (new_parish("Carlton"), new_parish("Ashby with Barton"))
    churches: List<Int> = [new_church(ashby, weight: 2), new_church(barton, weight: 9)]
    house = new_house(ashby)
    post = new_post(TestPost {
      parish: ashby,
      house,
      shares: [(ashby, 50), (barton, 30), (outsider, 20)],
    })

    (before, after) = (new_treasurer("tess", ashby), new_treasurer("tom", united))

    id = new_scheme([ashby, barton], [TestSuccessor { parish_id: united, churches }])
    previewed = office().get("/schemes/{id}/plan").body
    expect enact_scheme(id).body == previewed

    vicar = office().get("/posts/{post}")
    expect vicar.int_at("parish_id") == united and vicar.int_at("house_id") == house
    expect vicar.json_at("contributions")
      == `[{"parish_id":3,"amount":20.00},{"parish_id":4,"amount":80.00}]`
    expect office().get("/churches?parish_id={united}").int_at("items.size") == 2
    expect office().get("/houses?parish_id={united}").int_at("items.size") == 1

    expect after.get("/obligations").json_at("total") == "80.00"
    ended = before.get("/obligations")
    expect ended.int_at("parish.dissolved_by") == id and ended.json_at("items") == "[]"

    // The record of what the scheme did outlasts later changes.
    _ = office().patch("/posts/{post}", `{"stipend":0,"contributions":[]}`)
    expect office().get("/schemes/{id}/plan").body == previewed
  })
}

test "a division waits until the priest and the house have successors, and then flags posts" {
  with_server(() => {
    (ashby, east, west) = (new_parish("Ashby"), new_parish("East"), new_parish("West"))
    var to_east = TestSuccessor { parish_id: east, churches: [new_church(ashby, weight: 2)] }
    var to_west = TestSuccessor { parish_id: west, churches: [new_church(ashby, weight: 1)] }
    house = new_house(ashby)
    vicar = new_post(TestPost { parish: ashby, house, shares: [(ashby, 100)] })
    curate = new_post(TestPost { parish: ashby, holder: none, shares: [(ashby, 0.01)] })

    id = new_scheme([ashby], [copy to_east, copy to_west])
    expect enact_scheme(id).text_at("code") == "scheme_blocked"
    to_east.houses.push(house)
    _ = office().put("/schemes/{id}", scheme_body([ashby], [copy to_east, copy to_west]))
    expect enact_scheme(id).text_at("code") == "scheme_blocked"
    expect office().get("/parishes/{ashby}").json_at("dissolved_by") == "null"

    to_west.posts.push(vicar)
    _ = office().put("/schemes/{id}", scheme_body([ashby], [to_east, to_west]))
    expect enact_scheme(id).status() == 200

    flagged = office().get("/posts?flagged=true")
    expect flagged.json_at("items.0.flags") == `["no_house"]`
    expect flagged.json_at("items.0.contributions")
      == `[{"parish_id":2,"amount":66.67},{"parish_id":3,"amount":33.33}]`
    expect flagged.int_at("items.1.id") == curate
    expect flagged.json_at("items.1.flags") == `["no_parish","no_house"]`
    expect flagged.json_at("items.1.contributions") == `[{"parish_id":2,"amount":0.01}]`
  })
}

test "an enacted scheme is final, and a dissolved parish can't be given anything" {
  with_server(() => {
    (ashby, barton) = (new_parish("Ashby"), new_parish("Barton"))
    (id, rival) =
      (new_scheme([ashby], []), new_scheme([barton], [TestSuccessor { parish_id: ashby }]))
    expect enact_scheme(id).status() == 200
    expect office().get("/schemes/{id}").is_time_near("enacted_at", 0s)

    expect enact_scheme(id).text_at("code") == "scheme_enacted"
    expect office().put("/schemes/{id}", scheme_body([barton], [])).status() == 409
    expect office().delete("/schemes/{id}").status() == 409
    expect enact_scheme(rival).text_at("code") == "scheme_blocked"

    for (path, body) in [
      ("/churches", `{"parish_id":1,"name":"St Mary","weight":1}`),
      ("/houses", `{"parish_id":1,"address":"The Vicarage"}`),
      ("/accounts", `{"parish_id":1,"name":"Tess","role":"treasurer"}`),
      ("/posts", TestPost { parish: ashby }.body()),
      ("/posts", TestPost { parish: barton, shares: [(ashby, 1)] }.body()),
    ] {
      expect office().post(path, body).text_at("code") == "parish_dissolved"
    }

    expect office().patch("/parishes/{ashby}", `{"name":"Other"}`).status() == 409
  })
}
