import server/scenarios
import ./money { Money }
import ./scenes {
  TestPost, TestSuccessor, enact_scheme, funders_of, new_church, new_house, new_parish, new_post,
  new_scheme, new_treasurer, obstacles_of, office, scheme_body, set_up_diocese, st_john, st_mary,
  with_server,
}

with scenarios

test "a union carries everything along, and merges the parishes' contributions" {
  with_server(() => {
    (ashby, barton) = (new_parish("Ashby"), new_parish("Barton"))
    (outsider, united) = (new_parish("Carlton"), new_parish("Ashby with Barton"))
    churches: List<Int> = [new_church(ashby, weight: 2), new_church(barton, weight: 9)]
    house = new_house(ashby)
    post = new_post(TestPost {
      parish: ashby,
      house,
      shares: [(ashby, 50), (barton, 30), (outsider, 20)],
    })

    (before, after) = (new_treasurer("tess", ashby), new_treasurer("tom", united))

    id = new_scheme([ashby, barton], [TestSuccessor { parish_id: united, churches }])
    previewed = office().get("/schemes/{id}/plan").body
    expect enact_scheme(id).body == previewed

    vicar = office().get("/posts/{post}")
    expect vicar.int_at("parish_id") == united and vicar.int_at("house_id") == house
    expect vicar.json_at("contributions")
      == `[{"parish_id":3,"amount":20.00},{"parish_id":4,"amount":80.00}]`
    expect office().get("/churches?parish_id={united}").int_at("items.size") == 2
    expect office().get("/houses?parish_id={united}").int_at("items.size") == 1

    expect after.get("/obligations").json_at("total") == "80.00"
    ended = before.get("/obligations")
    expect ended.int_at("parish.dissolved_by") == id and ended.json_at("items") == "[]"

    // The record of what the scheme did outlasts later changes.
    _ = office().patch("/posts/{post}", `{"stipend":0,"contributions":[]}`)
    expect office().get("/schemes/{id}/plan").body == previewed
  })
}

test "a division waits until the priest and the house have successors, and then flags posts" {
  with_server(() => {
    (ashby, east, west) = (new_parish("Ashby"), new_parish("East"), new_parish("West"))
    var to_east = TestSuccessor { parish_id: east, churches: [new_church(ashby, weight: 2)] }
    var to_west = TestSuccessor { parish_id: west, churches: [new_church(ashby, weight: 1)] }
    house = new_house(ashby)
    vicar = new_post(TestPost { parish: ashby, house, shares: [(ashby, 100)] })
    curate = new_post(TestPost { parish: ashby, holder: none, shares: [(ashby, 0.01)] })

    id = new_scheme([ashby], [copy to_east, copy to_west])
    expect enact_scheme(id).text_at("code") == "scheme_blocked"
    to_east.houses.push(house)
    _ = office().put("/schemes/{id}", scheme_body([ashby], [copy to_east, copy to_west]))
    expect enact_scheme(id).text_at("code") == "scheme_blocked"
    expect office().get("/parishes/{ashby}").json_at("dissolved_by") == "null"

    to_west.posts.push(vicar)
    _ = office().put("/schemes/{id}", scheme_body([ashby], [to_east, to_west]))
    expect enact_scheme(id).status() == 200

    flagged = office().get("/posts?flagged=true")
    expect flagged.json_at("items.0.flags") == `["no_house"]`
    expect flagged.json_at("items.0.contributions")
      == `[{"parish_id":2,"amount":66.67},{"parish_id":3,"amount":33.33}]`
    expect flagged.int_at("items.1.id") == curate
    expect flagged.json_at("items.1.flags") == `["no_parish","no_house"]`
    expect flagged.json_at("items.1.contributions") == `[{"parish_id":2,"amount":0.01}]`
  })
}

test "a united parish is divided by its churches' weights, and not by the earlier shares" {
  with_server(() => {
    set_up_diocese()
    (st_peter, united) = (new_church(scenes.colby, weight: 3), new_parish("Ashby with Colby"))
    union = TestSuccessor { parish_id: united, churches: [st_mary, st_john, st_peter] }
    expect enact_scheme(new_scheme([scenes.ashby, scenes.colby], [union])).status() == 200
    expect funders_of(scenes.vicar) == [(united, 30_000)]

    halves: List<TestSuccessor> = [
      TestSuccessor { parish_id: scenes.east, churches: [st_mary, st_john], posts: [scenes.vicar] },
      TestSuccessor { parish_id: scenes.west, churches: [st_peter] },
    ]
    expect enact_scheme(new_scheme([united], halves)).status() == 200
    expect funders_of(scenes.vicar) == [(scenes.east, 15_000), (scenes.west, 15_000)]
  })
}

test "an enacted scheme is final, and a dissolved parish can't be given anything" {
  with_server(() => {
    (ashby, barton) = (new_parish("Ashby"), new_parish("Barton"))
    (id, rival) =
      (new_scheme([ashby], []), new_scheme([barton], [TestSuccessor { parish_id: ashby }]))
    expect enact_scheme(id).status() == 200
    expect office().get("/schemes/{id}").is_time_near("enacted_at", 0s)

    expect enact_scheme(id).text_at("code") == "scheme_enacted"
    expect office().put("/schemes/{id}", scheme_body([barton], [])).status() == 409
    expect office().delete("/schemes/{id}").status() == 409
    expect enact_scheme(rival).text_at("code") == "scheme_blocked"

    for (path, body) in [
      ("/churches", `{"parish_id":1,"name":"St Mary","weight":1}`),
      ("/houses", `{"parish_id":1,"address":"The Vicarage"}`),
      ("/accounts", `{"parish_id":1,"name":"Tess","role":"treasurer"}`),
      ("/posts", TestPost { parish: ashby }.body()),
      ("/posts", TestPost { parish: barton, shares: [(ashby, 1)] }.body()),
    ] {
      expect office().post(path, body).text_at("code") == "parish_dissolved"
    }

    expect office().patch("/parishes/{ashby}", `{"name":"Other"}`).status() == 409
  })
}

// ## Sole heirs

// Barton has a house, and an occupied post that has it. Barton pays 5,000 toward that, and Colby
// 25,000. They're parishes 1 and 2, and Denby is 3.
fn set_up_barton() -> (Int, Int, Int) {
  (barton, colby, denby) = (new_parish("Barton"), new_parish("Colby"), new_parish("Denby"))
  shares: List<(Int, Money)> = [(barton, 5_000), (colby, 25_000)]
  _ = new_post(TestPost { parish: barton, house: new_house(barton), shares })
  (barton, colby, denby)
}

fn expect_post_and_house_in(parish: Int, funders: Str) {
  post = office().get("/posts/1")
  expect post.int_at("parish_id") == parish and post.int_at("house_id") == 1
  expect post.json_at("contributions") == funders
  expect office().get("/houses").int_at("items.0.parish_id") == parish
}

// Barton's house, its post and its share have nowhere to go.
const without_an_heir: List<(Text, Int)> = [
  ("house_without_successor", 1),
  ("post_without_successor", 1),
  ("parish_without_weight", 1),
]

test "the only successor of a parish with no churches takes its house, its posts and its shares" {
  with_server(() => {
    (barton, colby, _) = set_up_barton()
    vacant = new_post(TestPost { parish: barton, holder: none })
    id = new_scheme([barton], [TestSuccessor { parish_id: colby }])
    expect obstacles_of(id) == [] and enact_scheme(id).status() == 200

    expect_post_and_house_in(colby, `[{"parish_id":2,"amount":30000.00}]`)
    expect office().get("/posts/{vacant}").int_at("parish_id") == colby
    expect office().get("/parishes/{barton}/obligations").json_at("items") == "[]"
  })
}

test "a parish with no churches has no sole heir among two successors, or none" {
  with_server(() => {
    (barton, colby, denby) = set_up_barton()
    both = [colby, denby].map(parish_id => TestSuccessor { parish_id })
    expect obstacles_of(new_scheme([barton], both)) == without_an_heir
    expect obstacles_of(new_scheme([barton], [])) == without_an_heir
  })
}

test "a parish whose churches weigh nothing has a sole heir only if one successor takes them all" {
  with_server(() => {
    (barton, colby, denby) = set_up_barton()
    churches = List.filled_by(2, _ => new_church(barton, weight: 0))
    one_each = List.filled_by(2, i => TestSuccessor {
      parish_id: [colby, denby][i],
      churches: [churches[i]],
    })

    expect obstacles_of(new_scheme([barton], one_each)) == without_an_heir

    one_unlisted = new_scheme([barton], [copy one_each[0]])
    expect obstacles_of(one_unlisted)
      == List.filled(1, (Text("church_without_successor"), churches[1])) + without_an_heir

    id = new_scheme(
      [barton],
      [TestSuccessor { parish_id: colby }, TestSuccessor { parish_id: denby, churches }],
    )
    expect enact_scheme(id).status() == 200
    expect_post_and_house_in(
      denby,
      `[{"parish_id":2,"amount":25000.00},{"parish_id":3,"amount":5000.00}]`,
    )
  })
}

test "a parish that continues keeps its shares, though its weightless churches all go to one" {
  with_server(() => {
    (barton, colby, denby) = set_up_barton()
    churches = List.filled_by(2, _ => new_church(barton, weight: 0))
    successors: List<TestSuccessor> = [
      TestSuccessor { parish_id: barton },
      TestSuccessor { parish_id: colby },
      TestSuccessor { parish_id: denby, churches },
    ]

    expect enact_scheme(new_scheme([barton], successors)).status() == 200
    expect_post_and_house_in(
      barton,
      `[{"parish_id":1,"amount":5000.00},{"parish_id":2,"amount":25000.00}]`,
    )
  })
}

test "a sole heir keeps what it inherits, even as its own share passes on with its church" {
  with_server(() => {
    (barton, colby, denby) = set_up_barton()
    successors: List<TestSuccessor> = [
      TestSuccessor { parish_id: colby, churches: [new_church(barton, weight: 0)] },
      TestSuccessor { parish_id: denby, churches: [new_church(colby, weight: 1)] },
    ]

    expect enact_scheme(new_scheme([barton, colby], successors)).status() == 200
    expect_post_and_house_in(
      colby,
      `[{"parish_id":2,"amount":5000.00},{"parish_id":3,"amount":25000.00}]`,
    )
  })
}
