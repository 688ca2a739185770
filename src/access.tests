import server/access_test { Customer }
import server/request_search
import server/scenarios
import server/test_db
import ./scenes {
  TestPost, TestSuccessor, bill, enact_scheme, new_church, new_clerk_account, new_house, new_parish,
  new_post, new_scheme, new_treasurer, office, pay, raise_by, scheme_body, with_server,
}

with scenarios

// Each request here gives the test a working one to copy. There's no billing or rise, since those
// would rightly change what the other customer sees.
fn set_up_parish(name: Str) -> Customer {
  (parish, neighbor) = (new_parish(name), new_parish("beside {name}"))
  church = new_church(parish, weight: 1)
  for _ in 0..2 {
    post = TestPost { parish, shares: [(parish, 60), (neighbor, 40)] }
    housed = TestPost { ..copy post, house: new_house(parish) }
    _ = office().patch("/posts/{new_post(post)}", housed.body().replace("Vicar", "Vicar of {name}"))
  }

  successors: List<TestSuccessor> = [
    TestSuccessor { parish_id: parish },
    TestSuccessor { parish_id: neighbor, churches: [church] },
  ]
  _ = office().put("/schemes/{new_scheme([parish], [])}", scheme_body([parish], successors))

  _ = new_clerk_account()
  treasurer = new_treasurer(name, parish)
  _ = treasurer.get("/obligations?after={treasurer.get("/obligations?limit=1").text_at("next")}")
  for _ in 0..2 { expect pay(parish, 25, "Paid by {name}").status() == 201 }
  _ = treasurer.get("/statement?after={treasurer.get("/statement?limit=1").text_at("next")}")

  // This only works once, so it comes after the treasurer is there to try it.
  unchanged = new_scheme([neighbor], [TestSuccessor { parish_id: neighbor }])
  expect enact_scheme(unchanged).status() == 200
  Customer {
    people: [copy treasurer],
    staff: [office()],
    staff_only: [
      "/accounts/*", "/balances", "/billings", "/churches/*", "/houses/*", "/parishes/*",
      "/posts/*", "/rises", "/schemes/*",
    ],
    refused: [(treasurer, "/* except /obligations /statement /healthz")],
  }
}

// This finds each route by itself, including any that's added later.
test "each route keeps parishes' treasurers apart, and out of the office's work" {
  set_time_limit(5m)
  access_test.run(with_server, set_up_parish, read_rows: test_db.rows)
}

// The office sends these requests, since only it can change anything.
test "no run of requests gets a 500, as one that broke a rule of the database would" (
  seed: request_search.Seed,
) {
  set_time_limit(5m)
  request_search.run(with_server, seed, requests: 200, name => {
    _ = office().delete("/posts/{new_post(TestPost { parish: none, holder: none })}")
    treasurers = set_up_parish(name).people
    expect bill("2027-0{office().get("/billings").int_at("items.size") + 1}").status() == 201
    expect raise_by(2.5).status() == 200
    Customer { people: [office()] + treasurers }
  })
}
