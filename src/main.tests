// What happens when requests overlap, or something fails partway.
import tasks
import server/scenarios
import ./money { Money }
import ./scenes {
  TestPost, TestSuccessor, approval_body, ashby, balances, colby, divide_ashby, divided, east,
  enact_scheme, enact_with, fingerprint_of, funders_of, house_the_vicar, new_church, new_parish,
  new_post, new_scheme, office, outcome, overlap, pay, scheme_body, set_up_diocese, st_john,
  st_mary, to_east, to_west, undivided, vicar, west, with_server,
}

with scenarios

// The division sends the vicar's house to East too, so that it has one of everything to move.
fn set_up_division() -> Int {
  set_up_diocese()
  house_the_vicar()
  divide_ashby([TestSuccessor { ..to_east, houses: [1] }, to_west])
}

const all_to_west = TestSuccessor { parish_id: west, churches: [st_mary, st_john] }
const passed_to_west: List<(Int, Money)> = [(west, 20_000), (colby, 10_000)]

test "of rival schemes that are enacted at once, exactly one takes effect" {
  set_time_limit(120s)
  with_server(() => {
    division = set_up_division()
    ids = [division, division, new_scheme([ashby], [all_to_west])]
    approved = ids.map(id => fingerprint_of(id))
    statuses =
      simulate(only: [], () => tasks.map_index(3, i => enact_with(ids[i], approved[i]).status()))
    expect statuses.sorted() == [200, 409, 409]
    expect funders_of(vicar) == if statuses[2] == 200 { passed_to_west } else { divided }
  })
}

test "of two schemes that share a post and are enacted at once, one has to be read again" {
  set_time_limit(120s)
  with_server(() => {
    division = set_up_division()
    (barton, carlton) = (new_parish("Barton"), new_parish("Carlton"))
    post = new_post(TestPost { parish: east, shares: [(ashby, 60), (barton, 40)] })
    united = TestSuccessor { parish_id: carlton, churches: [new_church(barton, weight: 1)] }
    ids = [division, new_scheme([barton], [united])]
    approved = ids.map(id => fingerprint_of(id))
    outcomes =
      simulate(only: [], () => tasks.map_index(2, i => outcome(enact_with(ids[i], approved[i]))))

    expect outcomes.sorted() == ["ok", "plan_changed"]
    expect enact_scheme(ids[if outcomes[0] == "ok" { 1 } else { 0 }]).status() == 200
    expect funders_of(post) == [(east, 40), (west, 20), (carlton, 40)]
  })
}

test "a redraft that arrives during an enactment stops it, or is refused" {
  set_time_limit(120s)
  with_server(() => {
    id = set_up_division()
    approved = fingerprint_of(id)
    redraft = scheme_body([ashby], [all_to_west])
    (enacted, redrafted) = simulate(only: [], () => {
      tasks.all(
        () => outcome(enact_with(id, approved)),
        () => outcome(office().put("/schemes/{id}", redraft)),
      )
    })

    expect (enacted, redrafted) is ("ok", "scheme_enacted") | ("plan_changed", "ok")
    if redrafted == "ok" {
      expect funders_of(vicar) == undivided
      expect enact_scheme(id).status() == 200
    }

    expect (office().get("/schemes/{id}").int_at("successors.size"), funders_of(vicar))
      == if redrafted == "ok" { (1, passed_to_west) } else { (2, divided) }
  })
}

test "a house or a priest that arrives during a division stops it, or is refused" {
  set_time_limit(120s)
  with_server(() => {
    id = set_up_division()
    approved = fingerprint_of(id)
    (path, body) = each(
      ("/houses", Text(`{"parish_id":1,"address":"The Rectory"}`)),
      ("/posts", TestPost { parish: ashby }.body()),
    )
    statuses = simulate(only: [], () => {
      tasks.all(() => enact_with(id, approved).status(), () => office().post(path, body).status())
    })

    expect statuses == (200, 409) or statuses == (409, 201)
  })
}

test "an edit to a post's stipend that arrives during a division stops it, or is refused" {
  set_time_limit(120s)
  with_server(() => {
    id = set_up_division()
    approved = fingerprint_of(id)
    restated = `{"stipend":120,"contributions":[{"parish_id":1,"amount":120}]}`
    (enacted, edited) = simulate(only: [], () => {
      tasks.all(
        () => outcome(enact_with(id, approved)),
        () => outcome(office().patch("/posts/{vicar}", restated)),
      )
    })

    expect (enacted, edited) is ("ok", "parish_dissolved") | ("plan_changed", "ok")
    if edited == "ok" {
      expect funders_of(vicar) == [(ashby, 120)]
      expect enact_scheme(id).status() == 200
    }

    expect funders_of(vicar) == if edited == "ok" { [(east, 80), (west, 40)] } else { divided }
  })
}

test "a weight that changes during a division stops it, or comes too late to count" {
  set_time_limit(120s)
  head_start = each(0..12) * 150ms
  with_server(() => {
    id = set_up_division()
    approved = fingerprint_of(id)
    (enacted, reweighed_in) = overlap(
      head_start,
      () => outcome(enact_with(id, approved)),
      () => office().patch("/churches/{st_mary}", `{"weight":9}`).int_at("parish_id"),
    )

    // The reply says which parish the church was in when its weight changed.
    expect (enacted, reweighed_in) == ("ok", east)
      or (enacted, reweighed_in) == ("plan_changed", ashby)
    expect funders_of(vicar) == if enacted == "ok" { divided } else { undivided }
  })
}

test "whatever fails, a scheme takes effect whole or not at all, and a retry finishes it" {
  set_time_limit(5m)
  with_server(() => {
    id = set_up_division()
    _ = pay(ashby, 30)
    (path, clerk) = ("/schemes/{id}/enact", office().with_header("idempotency-key", "k"))
    body = approval_body(fingerprint_of(id))
    first = simulate(() => clerk.post(path, body))

    is_enacted = office().get("/schemes/{id}").json_at("enacted_at") != "null"
    if first.end is :status(200) { expect is_enacted }
    expect funders_of(vicar) == if is_enacted { divided } else { undivided }
    expect office().get("/churches?parish_id={ashby}").int_at("items.size")
      == if is_enacted { 0 } else { 2 }
    expect office().get("/posts/{vicar}").int_at("parish_id")
      == if is_enacted { east } else { ashby }
    expect office().get("/houses").int_at("items.0.parish_id")
      == if is_enacted { east } else { ashby }
    expect office().get("/parishes/{ashby}").json_at("dissolved_by")
      == if is_enacted { "{id}" } else { "null" }
    expect balances() == if is_enacted { [-20, -10, 0] } else { [-30, 0, 0, 0] }

    expect clerk.post(path, body).status() == 200
    expect funders_of(vicar) == divided and balances() == [-20, -10, 0]
  })
}
