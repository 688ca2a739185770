import tasks
import server/scenarios { Reply }
import ./scenes {
  TestPost, ashby, balances, bill, colby, divide_ashby, east, enact_scheme, entries_in, entries_of,
  money_at, month_body, new_clerk, new_post, new_treasurer, office, outcome, pay, set_date,
  set_up_diocese, transfers_of, west, with_server,
}

with scenarios

fn in_2027(month: Int) -> Text { "2027-{month.zero_pad(2)}" }

fn expect_billed(month: Str, total: Money) {
  billed = bill(month)
  expect billed.status() == 201 and billed.text_at("month") == month
  expect money_at(billed, "total") == total
}

fn charge(amount: Money, month: Str, title: Str = "Vicar", post: Int = 1) -> Text {
  "\{\"kind\":\"charge\",\"amount\":{amount},\"month\":\"{month}\",\"post_id\":{post},\"title\":\"{title}\"}"
}

test "twelve months charge each funder its contribution" {
  with_server(() => {
    set_up_diocese()
    for month in 1..=12 { expect_billed(in_2027(month), 2_500) }
    expect entries_of(ashby)
      == List.filled_by(12, i => charge(if i < 8 { 1_666.67 } else { 1_666.66 }, in_2027(i + 1)))
    expect entries_of(colby)
      == List.filled_by(12, i => charge(if i < 8 { 833.33 } else { 833.34 }, in_2027(i + 1)))
    expect balances() == [20_000, 0, 0, 10_000]
  })
}

test "odd cents go by the calendar, whichever month is billed first" {
  with_server(() => {
    set_up_diocese(from_ashby: 100.07, from_colby: 100)
    for month in ["2027-11", "2027-12", "2028-01"] { _ = bill(month, confirm: true) }
    expect entries_of(ashby)
      == [charge(8.34, "2027-11"), charge(8.33, "2027-12"), charge(8.34, "2028-01")]
    expect entries_of(colby)
      == [charge(8.33, "2027-11"), charge(8.34, "2027-12"), charge(8.34, "2028-01")]
  })
}

test "odd cents are dealt afresh for each post, and a month's charges are in order of post" {
  with_server(() => {
    set_up_diocese(from_ashby: 0.01, from_colby: 0.01)
    _ = new_post(TestPost { parish: none, holder: none, shares: [(colby, 12), (ashby, 0.01)] })
    _ = new_post(TestPost { parish: east })
    expect office().patch("/posts/1", `{"holder":"Bo Park"}`).status() == 200
    expect_billed("2027-01", 1.02)
    expect entries_of(ashby) == [charge(0.01, "2027-01"), charge(0.01, "2027-01", post: 2)]
    expect entries_of(colby) == [charge(1, "2027-01", post: 2)]
  })
}

test "only the next month can be billed, and by just one of two clerks" {
  set_time_limit(120s)
  with_server(() => {
    set_up_diocese()
    expect_billed("2027-01", 2_500)
    for month in ["2027-01", "2027-03", "2026-12", "2028-02"] {
      expect outcome(bill(month)) == "wrong_month"
    }

    for month in [
      "2027-13", "2027-2", "1999-12", "3000-01", "2027-00", "2027-02-01", " 2027-02", "",
    ] {
      expect bill(month).status() == 400
    }

    for body in [`{}`, `{"month":202702}`, `{"month":{"year":2027,"month":2}}`] {
      expect office().post("/billings", body).status() == 400
    }

    clerks = [new_clerk(), new_clerk()]
    replies = simulate(only: [], () => {
      tasks.map_index(2, i => clerks[i].post("/billings", month_body("2027-02")))
    })

    expect replies.count(reply => reply.status() == 201) == 1
    expect replies.map(outcome).sorted() == ["ok", "wrong_month"]
    expect office().get("/billings").json_at("items")
      == `[{"month":"2027-01","total":2500.00},{"month":"2027-02","total":2500.00}]`
    expect balances() == [3_333.34, 0, 0, 1_666.66]
  })
}

test "a mistyped first month isn't billed, and the right one then is" {
  meant = each("2026-12", "2027-01", "2027-02")
  with_server(() => {
    set_up_diocese()
    for month in ["2072-01", "2026-01", "2026-11", "2027-03"] {
      expect outcome(bill(month)) == "confirm_needed"
    }

    expect office().get("/billings").json_at("items") == "[]"
    expect_billed(meant, 2_500)
  })
}

test "a distant first month is billed once it's confirmed, and later months need no confirming" {
  with_server(() => {
    set_up_diocese()
    for body in [month_body("1999-12"), month_body("1999-12", confirm: true)] {
      expect office().post("/billings", body).status() == 400
    }

    expect outcome(office().post("/billings", `{"month":"2025-04","confirm":false}`))
      == "confirm_needed"
    expect bill("2025-04", confirm: true).status() == 201
    expect_billed("2025-05", 2_500)
    for confirm in [false, true] { expect outcome(bill("2027-01", confirm)) == "wrong_month" }
    expect bill("2025-06", confirm: true).status() == 201
  })
}

// The times are at the very ends of months and years.
test "at any date, the books can start unconfirmed only in the present month or one beside it" {
  set_time_limit(120s)
  (now, near) = each(
    ("2027-01-01T00:00:00Z", ["2026-12", "2027-01", "2027-02"]),
    ("2027-01-31T23:59:00Z", ["2026-12", "2027-01", "2027-02"]),
    ("2027-12-31T23:59:00Z", ["2027-11", "2027-12", "2028-01"]),
    ("2028-02-29T23:59:00Z", ["2028-01", "2028-02", "2028-03"]),
    ("2028-03-01T00:00:00Z", ["2028-02", "2028-03", "2028-04"]),
  )
  meant = each(0..3)
  with_server(() => {
    set_up_diocese()
    set_date(now)
    for year in [2000, 2026, 2027, 2028, 2029, 2072, 2999] {
      for number in 1..=12 {
        month = "{year}-{number.zero_pad(2)}"
        if not near.has(month) { expect outcome(bill(month)) == "confirm_needed" }
      }
    }

    expect balances() == [0, 0, 0, 0]
    expect_billed(near[meant], 2_500)
  })
}

test "of two first months that are billed at once, just one counts" {
  set_time_limit(120s)
  with_server(() => {
    months = ["2000-01", "2999-12"]
    replies = simulate(only: [], () => tasks.map_index(2, i => bill(months[i], confirm: true)))
    expect replies.count(reply => reply.status() == 201) == 1
    expect replies.map(outcome).sorted() == ["ok", "wrong_month"]
    expect office().get("/billings").int_at("items.size") == 1
  })
}

test "any month from 2000-01 to 2999-12 can be the first, and its billing can be repeated under a key" {
  month = each("2000-01", "2999-12")
  with_server(() => {
    (body, clerk) = (month_body(month, confirm: true), office().with_header("idempotency-key", "k"))
    first = clerk.post("/billings", body)
    expect first.status() == 201 and clerk.post("/billings", body).body == first.body
    expect office().get("/billings").json_at("items") == "[{first.body}]"
  })
}

test "a midyear division carries the arrears along, and first shows in the next month" {
  with_server(() => {
    set_up_diocese()
    treasurer = new_treasurer("tess", ashby)
    for month in 1..=6 { expect_billed(in_2027(month), 2_500) }
    _ = pay(ashby, 9_000.02)
    id = divide_ashby()
    expect transfers_of(id) == [(ashby, east, 666.67), (ashby, west, 333.33)]
    expect enact_scheme(id).status() == 200
    for month in 7..=12 { expect_billed(in_2027(month), 2_500) }

    expect entries_of(east)[1] == charge(1_111.11, "2027-07")
    expect entries_of(west)[1] == charge(555.56, "2027-07")
    expect entries_of(colby)[6] == charge(833.33, "2027-07")
    expect balances() == [7_333.33, 3_666.65, 10_000]

    statement = treasurer.get("/statement")
    expect statement.json_at("balance") == "0.00"
    expect entries_in(statement)[..6] == List.filled_by(6, i => charge(1_666.67, in_2027(i + 1)))
    expect entries_in(statement)[6..] == [
      `{"kind":"payment","amount":-9000.02,"reference":"Cheque 1"}`,
      `{"kind":"transfer","amount":-1000.00,"scheme_id":1}`,
    ]
    expect pay(ashby, 1).text_at("code") == "parish_dissolved"
  })
}

test "a charge keeps its title and outlives its post, and a treasurer can only read it" {
  with_server(() => {
    set_up_diocese()
    expect_billed("2027-01", 2_500)
    expect office().patch("/posts/1", `{"title":"Rector","holder":null}`).status() == 200
    expect_billed("2027-02", 2_500)
    expect office().delete("/posts/1").status() == 204
    expect_billed("2027-03", 0)

    treasurer = new_treasurer("tess", colby)
    statement = treasurer.get("/statement")
    expect entries_in(statement) == [charge(833.33, "2027-01"), charge(833.33, "2027-02", "Rector")]
    expect statement.json_at("balance") == "1666.66"

    expect treasurer.post("/billings", month_body("2027-04")).status() == 403
    payment = `{"amount":1,"reference":"Cash"}`
    expect treasurer.post("/parishes/{colby}/payments", payment).status() == 403
    for path in ["/billings", "/balances", "/parishes/{ashby}/statement"] {
      expect treasurer.get(path).status() == 403
    }
  })
}
