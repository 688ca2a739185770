import server/scenarios { Reply, anonymous }
import server/two_worlds
import ./scenes {
  TestPost, TestSuccessor, bill, month_body, pay, enact_scheme, new_church, new_house, new_parish,
  new_post, new_scheme, new_treasurer, office, rise_body, scheme_body, with_server,
}

with scenarios

test "a treasurer sees their own parish's obligations, and nothing of the other funders" {
  with_server(() => {
    (ashby, barton) = (new_parish("Ashby"), new_parish("Barton"))
    _ = new_post(TestPost { parish: barton, shares: [(ashby, 100.25), (barton, 777)] })
    _ = new_post(TestPost { parish: ashby, shares: [(barton, 888)] })
    _ = new_post(TestPost { parish: ashby, shares: [(ashby, 20)] })
    treasurer = new_treasurer("tess", ashby)

    own = treasurer.get("/obligations")
    expect own.text_at("parish.name") == "Ashby" and own.json_at("total") == "120.25"
    expect own.json_at("items")
      == `[{"post_id":1,"title":"Vicar","amount":100.25},{"post_id":3,"title":"Vicar","amount":20.00}]`

    expect treasurer.get("/obligations?parish_id={barton}").body == own.body
    expect treasurer.get("/parishes/{barton}/obligations").status() == 403
    expect office().get("/parishes/{ashby}/obligations").body == own.body
    expect office().get("/obligations").status() == 403

    first = treasurer.get("/obligations?limit=1")
    expect first.int_at("items.size") == 1 and first.json_at("total") == "120.25"
    expect treasurer.get("/obligations?after={first.text_at("next")}").int_at("items.0.post_id")
      == 3
  })
}

// Ashby, Barton and Carlton fund this post, which is in Ashby.
const shared_post = TestPost { parish: 1, shares: [(1, 100), (2, 70), (3, 30)] }

// Changes all that Ashby's treasurer mustn't learn of. What Ashby pays stays the same.
fn change_what_is_hidden() -> Reply {
  edited = TestPost {
    parish: 1,
    holder: "Bo Park",
    house: new_house(1),
    shares: [(1, 100), (2, 9_000), (3, 1)],
  }

  expect office().patch("/posts/1", edited.body()).status() == 200
  left_to_ashby = TestPost { parish: none, holder: none, shares: [(1, 100)] }
  expect office().patch("/posts/2", left_to_ashby.body()).status() == 200
  _ = new_post(TestPost { parish: 1, shares: [(2, 50)] })

  // The other two funders unite, and one passes a credit to the other.
  expect pay(2, 55).status() == 201
  united = TestSuccessor { parish_id: 3, churches: [new_church(2, weight: 1)] }
  enact_scheme(new_scheme([2], [united]))
}

// A treasurer and a stranger try every route, in a diocese with those changes and in one without.
test "no reply to a treasurer depends on a post's other funders, its stipend or its holder, or on others' entries" {
  set_time_limit(5m)
  two_worlds.run(with_server, worlds => {
    for name in ["Ashby", "Barton", "Carlton"] { _ = new_parish(name) }
    for _ in 0..2 { _ = new_post(shared_post) }
    treasurer = new_treasurer("tess", 1)
    second_page = "/obligations?after={treasurer.get("/obligations?limit=1").text_at("next")}"

    outsiders = [treasurer, anonymous()]
    expect worlds.secretly(owner: office(), outsiders, change_what_is_hidden).status() == 200
    worlds.also_get(["/obligations?limit=1", "/obligations?limit=2", second_page])

    // Ashby has the lowest id, so its odd cents don't depend on the others.
    expect bill("2027-01").status() == 201 and pay(1, 5).status() == 201
    next_entries = "/statement?after={treasurer.get("/statement?limit=1").text_at("next")}"
    worlds.also_get(["/statement?limit=1", "/statement?limit=2", next_entries])

    // The office would get other answers to these in each diocese.
    for outsider in outsiders {
      _ = outsider.delete("/posts/2")
      _ = outsider.put("/schemes/1", scheme_body([1], []))
      _ = outsider.post("/parishes/2/payments", `{"amount":1,"reference":"Cash"}`)
      _ = outsider.post("/billings", month_body("2027-02"))
      _ = outsider.post("/rises", rise_body(3))
    }
  })
}
