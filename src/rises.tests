import server/scenarios { Reply }
import ./scenes {
  TestPost, ashby, balances, bill, colby, divide_ashby, east, enact_scheme, enact_with, entries_of,
  fingerprint_of, money_at, new_house, new_post, new_treasurer, office, outcome, raise_by,
  rise_body, set_up_diocese, west, with_server,
}

with scenarios

const vicar = 1

fn totals(reply: Reply) -> (Money, Money) {
  expect reply.status() == 200
  (money_at(reply, "before"), money_at(reply, "after"))
}

fn stipend_of(post: Int) -> Money { money_at(office().get("/posts/{post}"), "stipend") }

fn funders_of(post: Int) -> List<(Int, Money)> {
  shown = office().get("/posts/{post}")
  List.filled_by(shown.int_at("contributions.size"), i => {
    (shown.int_at("contributions.{i}.parish_id"), money_at(shown, "contributions.{i}.amount"))
  })
}

fn funded_by_colby(stipend: Money) -> Int {
  new_post(TestPost { parish: colby, holder: none, shares: [(colby, stipend)] })
}

test "a rise reaches every post and every funder, vacant or not" {
  with_server(() => {
    set_up_diocese()
    (curate, reader) = (funded_by_colby(12_000), new_post(TestPost { parish: ashby }))
    expect raise_by(3).body == `{"before":42000.00,"after":43260.00}`
    expect [vicar, curate, reader].map(stipend_of) == [30_900, 12_360, 0]
    expect funders_of(vicar) == [(ashby, 20_600), (colby, 10_300)]
    expect funders_of(curate) == [(colby, 12_360)] and funders_of(reader) == []
    expect money_at(new_treasurer("tess", colby).get("/obligations"), "total") == 22_660
  })
}

test "each stipend is rounded by itself, and the total is of those" {
  with_server(() => {
    set_up_diocese()
    ids = [funded_by_colby(100.10), funded_by_colby(100.09), funded_by_colby(0.01)]
    expect totals(raise_by(5)) == (30_200.20, 31_710.21)
    expect ids.map(stipend_of) == [105.11, 105.09, 0.01]
  })
}

test "a rise changes nothing else about a post, even one that has no parish" {
  with_server(() => {
    set_up_diocese()
    _ = new_post(TestPost { parish: east, house: new_house(east), shares: [(west, 700)] })
    _ = new_post(TestPost { parish: none, holder: none, shares: [(east, 700)] })
    before = office().get("/posts").body
    expect totals(raise_by(100)) == (31_400, 62_800)
    expect office().get("/posts").body
      == before
        .replace(":30000.00", ":60000.00")
        .replace(":20000.00", ":40000.00")
        .replace(":10000.00", ":20000.00")
        .replace(":700.00", ":1400.00")
  })
}

test "with no posts, the totals are 0" {
  with_server(() => { expect totals(raise_by(2.5)) == (0, 0) })
}

test "a rise isn't backdated, and first shows in the next month billed" {
  with_server(() => {
    set_up_diocese()
    expect money_at(bill("2027-01"), "total") == 2_500
    expect raise_by(3).status() == 200
    expect money_at(bill("2027-02"), "total") == 2_575

    statements = [ashby, colby].map(parish => office().get("/parishes/{parish}/statement"))
    expect statements.map(each => money_at(each, "items.0.amount")) == [1_666.67, 833.33]
    expect statements.map(each => money_at(each, "items.1.amount")) == [1_716.67, 858.33]
    expect balances() == [3_383.34, 0, 0, 1_691.66]
  })
}

test "a rise that's repeated under its idempotency key counts once" {
  with_server(() => {
    set_up_diocese()
    clerk = office().with_header("idempotency-key", "k")
    for _ in 0..2 {
      expect totals(clerk.post("/rises", rise_body(10))) == (30_000, 33_000)
    }

    expect stipend_of(vicar) == 33_000
  })
}

test "a rise is the office's alone, and from 0.01 to 100 percent" {
  with_server(() => {
    set_up_diocese()
    for percent in [
      "0",
      "-1",
      "100.01",
      "2.555",
      "0.001",
      "1e30",
      "null",
      "true",
      `"2.555"`,
      `"3%"`,
    ] {
      expect office().post("/rises", "\{\"percent\":{percent}}").status() == 400
    }

    for body in [`{}`, ""] { expect office().post("/rises", body).status() == 400 }
    expect new_treasurer("tess", ashby).post("/rises", rise_body(3)).status() == 403
    expect stipend_of(vicar) == 30_000

    expect raise_by(100).status() == 200 and stipend_of(vicar) == 60_000
    expect raise_by(0.01).status() == 200 and stipend_of(vicar) == 60_006
    expect totals(office().post("/rises", `{"percent": 2.5}`)) == (60_006, 61_506.15)

    // Like an amount, it may be in quotes.
    expect totals(office().post("/rises", `{"percent": "100"}`)) == (61_506.15, 123_012.30)
  })
}

test "one stipend that would pass the limit stops the whole rise, but the totals may pass it" {
  with_server(() => {
    set_up_diocese()
    dean = funded_by_colby(8_000_000_000)
    before = office().get("/posts").body
    expect outcome(raise_by(25.01)) == "stipend_too_large"
    expect stipend_of(vicar) == 30_000 and office().get("/posts").body == before

    expect totals(raise_by(25)) == (8_000_030_000, 10_000_037_500)
    expect stipend_of(dean) == 10_000_000_000
  })
}

test "a rise changes a draft's plan, and not an enacted scheme's" {
  with_server(() => {
    set_up_diocese()
    id = divide_ashby()
    approved = fingerprint_of(id)
    expect raise_by(5).status() == 200
    expect outcome(enact_with(id, approved)) == "plan_changed"

    enacted = enact_scheme(id)
    expect funders_of(vicar) == [(east, 14_000), (west, 7_000), (colby, 10_500)]
    expect raise_by(10).status() == 200
    expect funders_of(vicar) == [(east, 15_400), (west, 7_700), (colby, 11_550)]

    plan = office().get("/schemes/{id}/plan")
    expect money_at(plan, "posts.0.stipend") == 31_500 and plan.body == enacted.body
  })
}
