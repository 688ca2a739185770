// What happens when requests overlap, or something fails partway.
import tasks
import server/scenarios { TestClient, set_peer, wait }
import ./scenes {
  TestPost, TestSuccessor, approval_body, balances, enact_scheme, enact_with, fingerprint_of,
  new_church, new_house, new_parish, new_post, new_scheme, office, outcome, pay, scheme_body,
  with_server,
}

with scenarios

// Parish 1 has two churches of equal weight, a house and post 1, whose stipend of 100 it pays.
fn set_up_parishes() {
  for name in ["Ashby", "East", "West"] { _ = new_parish(name) }
  for _ in 0..2 { _ = new_church(1, weight: 1) }
  _ = new_post(TestPost { parish: 1, house: new_house(1), shares: [(1, 100)] })
}

fn draft_division() -> Int {
  new_scheme(
    [1],
    [
      TestSuccessor { parish_id: 2, churches: [1], houses: [1], posts: [1] },
      TestSuccessor { parish_id: 3, churches: [2] },
    ],
  )
}

fn funders() -> Text { office().get("/posts/1").json_at("contributions") }

const undivided: Str = `[{"parish_id":1,"amount":100.00}]`
const divided: Str = `[{"parish_id":2,"amount":50.00},{"parish_id":3,"amount":50.00}]`

test "of rival schemes that are enacted at once, exactly one takes effect" {
  set_time_limit(120s)
  with_server(() => {
    set_up_parishes()
    division = draft_division()
    ids = [division, division, new_scheme([1], [TestSuccessor { parish_id: 3, churches: [1, 2] }])]
    approved = ids.map(id => fingerprint_of(id))
    statuses =
      simulate(only: [], () => tasks.map_index(3, i => enact_with(ids[i], approved[i]).status()))
    expect statuses.sorted() == [200, 409, 409]
    expect funders()
      == if statuses[2] == 200 { `[{"parish_id":3,"amount":100.00}]` } else { divided }
  })
}

test "of two schemes that share a post and are enacted at once, one has to be read again" {
  set_time_limit(120s)
  with_server(() => {
    set_up_parishes()
    (barton, carlton) = (new_parish("Barton"), new_parish("Carlton"))
    post = new_post(TestPost { parish: 2, shares: [(1, 60), (barton, 40)] })
    united = TestSuccessor { parish_id: carlton, churches: [new_church(barton, weight: 1)] }
    ids = [draft_division(), new_scheme([barton], [united])]
    approved = ids.map(id => fingerprint_of(id))
    outcomes =
      simulate(only: [], () => tasks.map_index(2, i => outcome(enact_with(ids[i], approved[i]))))

    expect outcomes.sorted() == ["ok", "plan_changed"]
    expect enact_scheme(ids[if outcomes[0] == "ok" { 1 } else { 0 }]).status() == 200
    expect office().get("/posts/{post}").json_at("contributions")
      == `[{"parish_id":2,"amount":30.00},{"parish_id":3,"amount":30.00},{"parish_id":5,"amount":40.00}]`
  })
}

test "a redraft that arrives during an enactment stops it, or is refused" {
  set_time_limit(120s)
  with_server(() => {
    set_up_parishes()
    id = draft_division()
    approved = fingerprint_of(id)
    to_west = scheme_body([1], [TestSuccessor { parish_id: 3, churches: [1, 2] }])
    (enacted, redrafted) = simulate(only: [], () => {
      tasks.all(
        () => outcome(enact_with(id, approved)),
        () => outcome(office().put("/schemes/{id}", to_west)),
      )
    })

    expect (enacted, redrafted) is ("ok", "scheme_enacted") | ("plan_changed", "ok")
    if redrafted == "ok" {
      expect funders() == undivided
      expect enact_scheme(id).status() == 200
    }

    expect (office().get("/schemes/{id}").int_at("successors.size"), funders())
      == if redrafted == "ok" { (1, `[{"parish_id":3,"amount":100.00}]`) } else { (2, divided) }
  })
}

test "a house or a priest that arrives during a division stops it, or is refused" {
  set_time_limit(120s)
  with_server(() => {
    set_up_parishes()
    id = draft_division()
    approved = fingerprint_of(id)
    (path, body) = each(
      ("/houses", Text(`{"parish_id":1,"address":"The Rectory"}`)),
      ("/posts", TestPost { parish: 1 }.body()),
    )
    statuses = simulate(only: [], () => {
      tasks.all(() => enact_with(id, approved).status(), () => office().post(path, body).status())
    })

    expect statuses == (200, 409) or statuses == (409, 201)
  })
}

test "a raise that arrives during a division stops it, or is refused" {
  set_time_limit(120s)
  with_server(() => {
    set_up_parishes()
    id = draft_division()
    approved = fingerprint_of(id)
    raise = `{"stipend":120,"contributions":[{"parish_id":1,"amount":120}]}`
    (enacted, raised) = simulate(only: [], () => {
      tasks.all(
        () => outcome(enact_with(id, approved)),
        () => outcome(office().patch("/posts/1", raise)),
      )
    })

    expect (enacted, raised) is ("ok", "parish_dissolved") | ("plan_changed", "ok")
    if raised == "ok" {
      expect funders() == undivided.replace("100", "120")
      expect enact_scheme(id).status() == 200
    }

    expect funders() == if raised == "ok" { divided.replace("50", "60") } else { divided }
  })
}

test "a weight that changes during a division stops it, or comes too late to count" {
  set_time_limit(120s)
  head_start = each(0..12) * 150ms
  with_server(() => {
    set_up_parishes()
    id = draft_division()
    approved = fingerprint_of(id)

    // On a slow database, the change can land between any two of the enactment's statements.
    set_peer("sql", :slow(100ms))
    (enacted, reweighed) = tasks.all(
      () => outcome(enact_with(id, approved)),
      () => {
        wait(head_start)
        office().patch("/churches/1", `{"weight":9}`)
      },
    )

    // The reply says which parish the church was in when its weight changed.
    expect (enacted, reweighed.int_at("parish_id")) is ("ok", 2) | ("plan_changed", 1)
    expect funders() == if enacted == "ok" { divided } else { undivided }
  })
}

test "whatever fails, a scheme takes effect whole or not at all, and a retry finishes it" {
  set_time_limit(5m)
  with_server(() => {
    set_up_parishes()
    _ = pay(1, 10)
    (path, clerk) =
      ("/schemes/{draft_division()}/enact", office().with_header("idempotency-key", "k"))
    body = approval_body(fingerprint_of(1))
    first = simulate(() => clerk.post(path, body))

    is_enacted = office().get("/schemes/1").json_at("enacted_at") != "null"
    if first.end is :status(200) { expect is_enacted }
    expect funders() == if is_enacted { divided } else { undivided }
    expect office().get("/churches?parish_id=1").int_at("items.size")
      == if is_enacted { 0 } else { 2 }
    expect office().get("/posts/1").int_at("parish_id") == if is_enacted { 2 } else { 1 }
    expect office().get("/houses").int_at("items.0.parish_id") == if is_enacted { 2 } else { 1 }
    expect office().get("/parishes/1").json_at("dissolved_by")
      == if is_enacted { "1" } else { "null" }
    expect balances() == if is_enacted { [-5, -5] } else { [-10, 0, 0] }

    expect clerk.post(path, body).status() == 200
    expect funders() == divided and balances() == [-5, -5]
  })
}
