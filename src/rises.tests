import tasks
import server/scenarios { Reply }
import ./scenes {
  TestPost, ashby, balances, bill, colby, divide_ashby, east, enact_scheme, enact_with,
  fingerprint_of, funders_of, money_at, new_clerk, new_clerk_account, new_house, new_post,
  new_treasurer, office, outcome, overlap, raise_by, rise_body, set_up_diocese, signed_in,
  undivided, vicar, west, with_server, with_token,
}

with scenarios

fn totals(reply: Reply) -> (Money, Money) {
  expect reply.status() == 200
  (money_at(reply, "before"), money_at(reply, "after"))
}

fn stipend_of(post: Int) -> Money { money_at(office().get("/posts/{post}"), "stipend") }

fn funded_by_colby(stipend: Money) -> Int {
  new_post(TestPost { parish: colby, holder: none, shares: [(colby, stipend)] })
}

test "a rise reaches every post and every funder, vacant or not" {
  with_server(() => {
    set_up_diocese()
    (curate, reader) = (funded_by_colby(12_000), new_post(TestPost { parish: ashby }))
    expect raise_by(3).body == `{"before":42000.00,"after":43260.00}`
    expect [vicar, curate, reader].map(stipend_of) == [30_900, 12_360, 0]
    expect funders_of(vicar) == [(ashby, 20_600), (colby, 10_300)]
    expect funders_of(curate) == [(colby, 12_360)] and funders_of(reader) == []
    expect money_at(new_treasurer("tess", colby).get("/obligations"), "total") == 22_660
  })
}

test "each stipend is rounded by itself, and the total is of those" {
  with_server(() => {
    set_up_diocese()
    ids = [funded_by_colby(100.10), funded_by_colby(100.09), funded_by_colby(0.01)]
    expect totals(raise_by(5)) == (30_200.20, 31_710.21)
    expect ids.map(stipend_of) == [105.11, 105.09, 0.01]
  })
}

test "a rise changes nothing else about a post, even one that has no parish" {
  with_server(() => {
    set_up_diocese()
    _ = new_post(TestPost { parish: east, house: new_house(east), shares: [(west, 700)] })
    _ = new_post(TestPost { parish: none, holder: none, shares: [(east, 700)] })
    before = office().get("/posts").body
    expect totals(raise_by(100, confirm: true)) == (31_400, 62_800)
    expect office().get("/posts").body
      == before
        .replace(":30000.00", ":60000.00")
        .replace(":20000.00", ":40000.00")
        .replace(":10000.00", ":20000.00")
        .replace(":700.00", ":1400.00")
  })
}

test "with no posts, the totals are 0" {
  with_server(() => { expect totals(raise_by(2.5)) == (0, 0) })
}

test "a rise isn't backdated, and first shows in the next month billed" {
  with_server(() => {
    set_up_diocese()
    expect money_at(bill("2027-01"), "total") == 2_500
    expect raise_by(3).status() == 200
    expect money_at(bill("2027-02"), "total") == 2_575

    statements = [ashby, colby].map(parish => office().get("/parishes/{parish}/statement"))
    expect statements.map(each => money_at(each, "items.0.amount")) == [1_666.67, 833.33]
    expect statements.map(each => money_at(each, "items.1.amount")) == [1_716.67, 858.33]
    expect balances() == [3_383.34, 0, 0, 1_691.66]
  })
}

test "a rise that's repeated under its idempotency key counts once" {
  with_server(() => {
    set_up_diocese()
    clerk = office().with_header("idempotency-key", "k")
    for _ in 0..2 {
      expect totals(clerk.post("/rises", rise_body(10))) == (30_000, 33_000)
    }

    expect stipend_of(vicar) == 33_000
  })
}

test "an idempotency key stays with its account when the token is replaced, and covers no other" {
  with_server(() => {
    set_up_diocese()
    account = new_clerk_account()
    clerk = signed_in("ann", account).with_header("idempotency-key", "k")
    first = clerk.post("/rises", rise_body(10))
    expect totals(first) == (30_000, 33_000)

    token = clerk.post("/accounts/{account}/token", "").text_at("token")
    renewed = with_token("ann", token).with_header("idempotency-key", "k")
    repeat = renewed.post("/rises", rise_body(10))
    expect repeat.status() == 200 and repeat.body == first.body
    expect outcome(renewed.post("/rises", rise_body(5))) == "key_reused"
    expect stipend_of(vicar) == 33_000

    colleague = new_clerk().with_header("idempotency-key", "k")
    expect colleague.post("/rises", rise_body(10)).status() == 200 and stipend_of(vicar) == 36_300
  })
}

test "a rise that has to be confirmed doesn't use up its idempotency key" {
  with_server(() => {
    set_up_diocese()
    clerk = office().with_header("idempotency-key", "k")
    expect outcome(clerk.post("/rises", rise_body(25))) == "confirm_needed"
    for _ in 0..2 {
      expect totals(clerk.post("/rises", rise_body(25, confirm: true))) == (30_000, 37_500)
    }

    expect stipend_of(vicar) == 37_500
  })
}

test "an edit undoes a rise for its post only if it sends the old figures" {
  with_server(() => {
    set_up_diocese()
    expect raise_by(10).status() == 200
    expect office().patch("/posts/{vicar}", `{"holder":"Bo Park"}`).status() == 200
    expect stipend_of(vicar) == 33_000

    stale = TestPost { parish: ashby, holder: "Cy Moor", shares: undivided }
    expect office().patch("/posts/{vicar}", stale.body()).status() == 200
    expect stipend_of(vicar) == 30_000 and funders_of(vicar) == undivided
  })
}

test "a rise is the office's alone, and from 0.01 to 100 percent" {
  with_server(() => {
    set_up_diocese()
    for percent in [
      "0",
      "-1",
      "100.01",
      "2.555",
      "0.001",
      "1e30",
      "null",
      "true",
      `"2.555"`,
      `"3%"`,
    ] {
      expect office().post("/rises", "\{\"percent\":{percent}}").status() == 400
    }

    for body in [`{}`, ""] { expect office().post("/rises", body).status() == 400 }
    expect new_treasurer("tess", ashby).post("/rises", rise_body(3)).status() == 403
    expect stipend_of(vicar) == 30_000

    expect raise_by(100, confirm: true).status() == 200 and stipend_of(vicar) == 60_000
    expect raise_by(0.01).status() == 200 and stipend_of(vicar) == 60_006
    expect totals(office().post("/rises", `{"percent": 2.5}`)) == (60_006, 61_506.15)

    // Like an amount, it may be in quotes.
    expect totals(office().post("/rises", `{"percent": "100", "confirm": true}`))
      == (61_506.15, 123_012.30)
  })
}

test "one stipend that would pass the limit stops the whole rise, but the totals may pass it" {
  with_server(() => {
    set_up_diocese()
    dean = funded_by_colby(8_000_000_000)
    before = office().get("/posts").body
    expect outcome(raise_by(25.01, confirm: true)) == "stipend_too_large"
    expect stipend_of(vicar) == 30_000 and office().get("/posts").body == before

    expect totals(raise_by(25, confirm: true)) == (8_000_030_000, 10_000_037_500)
    expect stipend_of(dean) == 10_000_000_000
  })
}

test "a rise of more than 10 waits to be confirmed, after a 400 and before the limit on a stipend" {
  with_server(() => {
    set_up_diocese()
    expect outcome(raise_by(25)) == "confirm_needed"
    expect outcome(raise_by(10.01)) == "confirm_needed"
    expect outcome(office().post("/rises", `{"percent":25,"confirm":false}`)) == "confirm_needed"
    for body in [`{"percent":100.01}`, `{"percent":25,"confirm":"yes"}`] {
      expect office().post("/rises", body).status() == 400
    }

    expect stipend_of(vicar) == 30_000
    expect totals(raise_by(10)) == (30_000, 33_000)
    expect totals(raise_by(25, confirm: true)) == (33_000, 41_250)
    expect funders_of(vicar) == [(ashby, 27_500), (colby, 13_750)]

    _ = funded_by_colby(9_000_000_000)
    expect outcome(raise_by(25)) == "confirm_needed"
    expect outcome(raise_by(25, confirm: true)) == "stipend_too_large"
  })
}

test "no stipend goes up by more than a tenth unconfirmed, and no smaller rise is held back" (
  percent: Percent,
) {
  set_time_limit(120s)
  with_server(() => {
    set_up_diocese()
    before = office().get("/posts").body
    unconfirmed = outcome(raise_by(percent))
    expect stipend_of(vicar) <= 33_000

    if unconfirmed != "ok" {
      expect unconfirmed == "confirm_needed" and office().get("/posts").body == before
      expect raise_by(percent, confirm: true).status() == 200 and stipend_of(vicar) > 33_000
    }
  })
}

test "a rise changes a draft's plan, and not an enacted scheme's" {
  with_server(() => {
    set_up_diocese()
    id = divide_ashby()
    approved = fingerprint_of(id)
    expect raise_by(5).status() == 200
    expect outcome(enact_with(id, approved)) == "plan_changed"

    enacted = enact_scheme(id)
    expect funders_of(vicar) == [(east, 14_000), (west, 7_000), (colby, 10_500)]
    expect raise_by(10).status() == 200
    expect funders_of(vicar) == [(east, 15_400), (west, 7_700), (colby, 11_550)]

    plan = office().get("/schemes/{id}/plan")
    expect money_at(plan, "posts.0.stipend") == 31_500 and plan.body == enacted.body
  })
}

// ## When requests overlap, or something fails partway

test "of two clerks' rises that arrive together, the second builds on the first" {
  set_time_limit(120s)
  with_server(() => {
    set_up_diocese()
    clerks = [new_clerk(), new_clerk()]
    replies =
      simulate(only: [], () => tasks.map_index(2, i => clerks[i].post("/rises", rise_body(10))))
    expect replies.map(totals).sorted() == [(30_000, 33_000), (33_000, 36_300)]
    expect stipend_of(vicar) == 36_300 and funders_of(vicar) == [(ashby, 24_200), (colby, 12_100)]
  })
}

test "a billing that arrives with a rise charges every post as before it, or every post as after" {
  set_time_limit(120s)
  head_start = each(-6..8) * 200ms
  with_server(() => {
    set_up_diocese()
    _ = new_post(TestPost { parish: east, shares: [(east, 12_000)] })
    expect overlap(head_start, () => outcome(raise_by(3)), () => outcome(bill("2027-01")))
      == ("ok", "ok")

    expect balances() == [1_666.67, 1_000, 0, 833.33] or balances() == [1_716.67, 1_030, 0, 858.33]
    expect [vicar, 2].map(stipend_of) == [30_900, 12_360]
  })
}

test "a rise that arrives with a division stops it, or reaches the successors" {
  set_time_limit(120s)
  head_start = each(-6..12) * 200ms
  with_server(() => {
    set_up_diocese()
    id = divide_ashby()
    approved = fingerprint_of(id)
    (enacted, raised) =
      overlap(head_start, () => outcome(enact_with(id, approved)), () => outcome(raise_by(5)))

    expect (enacted, raised) is ("ok", "ok") | ("plan_changed", "ok")
    expect money_at(office().get("/schemes/{id}/plan"), "posts.0.stipend")
      == if enacted == "ok" { 30_000 } else { 31_500 }
    expect funders_of(vicar)
      == if enacted == "ok" {
        [(east, 14_000), (west, 7_000), (colby, 10_500)]
      } else {
        [(ashby, 21_000), (colby, 10_500)]
      }
  })
}

test "a post that's changed during a rise keeps the change, and is raised if that came first" {
  set_time_limit(120s)
  head_start = each(-6..8) * 200ms
  with_server(() => {
    set_up_diocese()
    from_west = `{"stipend":1000,"contributions":[{"parish_id":3,"amount":1000}]}`
    (before, changed) = overlap(
      head_start,
      () => raise_by(10).json_at("before"),
      () => outcome(office().patch("/posts/{vicar}", from_west)),
    )

    expect (before, changed) is ("30000.00", "ok") | ("1000.00", "ok")
    expect funders_of(vicar) == [(west, if before == "1000.00" { 1_100 } else { 1_000 })]
  })
}

test "whatever fails, a rise reaches every post or none, and a retry makes it once" {
  set_time_limit(5m)
  with_server(() => {
    set_up_diocese()
    ids = [vicar, funded_by_colby(12_000)]
    clerk = office().with_header("idempotency-key", "k")
    first = simulate(() => clerk.post("/rises", rise_body(10)))

    is_raised = stipend_of(vicar) != 30_000
    if first.end is :status(200) { expect is_raised }
    expect ids.map(stipend_of) == if is_raised { [33_000, 13_200] } else { [30_000, 12_000] }

    expect totals(clerk.post("/rises", rise_body(10))) == (42_000, 46_200)
    expect ids.map(funders_of) == [[(ashby, 22_000), (colby, 11_000)], [(colby, 13_200)]]
  })
}
