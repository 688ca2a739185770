// What happens to the money when requests overlap, or something fails partway.
import tasks
import server/scenarios
import ./scenes {
  TestSuccessor, ashby, balances, bill, colby, divide_ashby, enact_with, entries_of, fingerprint_of,
  month_body, new_parish, new_scheme, office, outcome, overlap, pay, set_up_diocese, with_server,
}

with scenarios

test "a billing that arrives with a division stops it, or charges the successors" {
  set_time_limit(120s)
  head_start = each(-6..12) * 200ms
  with_server(() => {
    set_up_diocese()
    id = divide_ashby()
    approved = fingerprint_of(id)
    (enacted, billed) =
      overlap(head_start, () => outcome(enact_with(id, approved)), () => outcome(bill("2027-01")))

    expect (enacted, billed) is ("ok", "ok") | ("plan_changed", "ok")
    if enacted == "ok" {
      expect balances() == [1_111.12, 555.55, 833.33] and entries_of(ashby) == []
    } else {
      expect balances() == [1_666.67, 0, 0, 833.33]
    }
  })
}

test "a payment that arrives with a division stops it, or is refused" {
  set_time_limit(120s)
  head_start = each(-6..12) * 200ms
  with_server(() => {
    set_up_diocese()
    _ = pay(ashby, 300)
    id = divide_ashby()
    approved = fingerprint_of(id)
    (enacted, paid) =
      overlap(head_start, () => outcome(enact_with(id, approved)), () => outcome(pay(ashby, 30)))

    expect (enacted, paid) is ("ok", "parish_dissolved") | ("plan_changed", "ok")
    expect balances() == if enacted == "ok" { [-200, -100, 0] } else { [-330, 0, 0, 0] }
  })
}

test "a billing, a payment and a transfer that reach one parish at once all count" {
  set_time_limit(120s)
  with_server(() => {
    set_up_diocese()
    barton = new_parish("Barton")
    _ = pay(barton, -50)
    id = new_scheme([barton], [TestSuccessor { parish_id: colby }])
    approved = fingerprint_of(id)
    statuses = simulate(only: [], () => {
      tasks.map_index(3, i => match i {
        0 => enact_with(id, approved).status()
        1 => bill("2027-01").status()
        else => pay(colby, 3).status()
      })
    })

    expect statuses == [200, 201, 201]
    expect balances() == [1_666.67, 0, 0, 880.33] and entries_of(colby).size == 3
  })
}

test "whatever fails, a month is billed whole or not at all, and a retry bills it once" {
  set_time_limit(5m)
  with_server(() => {
    set_up_diocese()
    (body, clerk) = (month_body("2027-01"), office().with_header("idempotency-key", "k"))
    first = simulate(() => clerk.post("/billings", body))

    whole: List<Money> = [1_666.67, 0, 0, 833.33]
    is_billed = office().get("/billings").int_at("items.size") == 1
    if first.end is :status(201) { expect is_billed }
    expect balances() == if is_billed { copy whole } else { [0, 0, 0, 0] }

    expect clerk.post("/billings", body).status() == 201
    expect balances() == whole
  })
}
