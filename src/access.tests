import server/access_test { Customer }
import server/scenarios
import server/test_db
import ./scenes {
  TestPost, new_church, new_house, new_parish, new_post, new_treasurer, office, with_server,
}

with scenarios

fn set_up_parish(name: Str) -> Customer {
  parish = new_parish(name)
  _ = new_church(parish, weight: 1)
  neighbor = new_parish("beside {name}")
  _ = new_post(TestPost { parish, shares: [(parish, 100)] })
  for _ in 0..2 {
    post = TestPost { parish, house: new_house(parish), shares: [(parish, 60), (neighbor, 40)] }
    _ = office().patch("/posts/{new_post(post)}", post.body().replace("Vicar", "Vicar of {name}"))
  }

  _ = office().post("/accounts", `{"name":"Clerk","role":"office"}`)
  treasurer = new_treasurer(name, parish)
  _ = treasurer.get("/obligations?after={treasurer.get("/obligations?limit=1").text_at("next")}")
  Customer {
    people: [copy treasurer],
    staff: [office()],
    staff_only: ["/accounts/*", "/churches/*", "/houses/*", "/parishes/*", "/posts/*"],
    refused: [(treasurer, "/* except /obligations /healthz")],
  }
}

// This finds each route by itself, including any that's added later.
test "each route keeps parishes' treasurers apart, and out of the office's work" {
  set_time_limit(5m)
  access_test.run(with_server, set_up_parish, read_rows: test_db.rows)
}
