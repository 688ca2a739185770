import tasks
import server/scenarios
import ./scenes {
  balances, enact_scheme, entries_of, new_parish, new_scheme, office, pay, with_server,
}

with scenarios

test "a payment lowers the balance, and a refund raises it" {
  with_server(() => {
    ashby = new_parish("Ashby")
    paid = pay(ashby, 100.25, "Cheque 7")
    expect paid.status() == 201
    expect paid.body == `{"parish_id":1,"amount":100.25,"reference":"Cheque 7"}`
    expect pay(ashby, -30, "Refund").status() == 201
    expect entries_of(ashby) == [
      `{"kind":"payment","amount":-100.25,"reference":"Cheque 7"}`,
      `{"kind":"payment","amount":30.00,"reference":"Refund"}`,
    ]
    expect balances() == [-70.25]
  })
}

test "a payment's size and reference are limited, but a balance isn't" {
  with_server(() => {
    (ashby, barton) = (new_parish("Ashby"), new_parish("Barton"))
    for amount in ["0", "-0.00", "0.001", "10000000000.01", "-10000000000.01", "null"] {
      body = "\{\"amount\":{amount},\"reference\":\"Cash\"}"
      expect office().post("/parishes/{ashby}/payments", body).status() == 400
    }

    for reference in ["", " ", "x".repeat(201)] { expect pay(ashby, 1, reference).status() == 400 }
    expect office().post("/parishes/{ashby}/payments", `{"amount":1}`).status() == 400
    for _ in 0..2 {
      expect pay(ashby, 10_000_000_000, "é".repeat(200)).status() == 201
      expect pay(barton, -10_000_000_000).status() == 201
    }

    expect balances() == [-20_000_000_000, 20_000_000_000]
  })
}

test "a payment that's too large is told the limit on an amount" {
  with_server(() => {
    limit = max_amount.text().without_trailing_zeros().with_commas()
    refused = pay(new_parish("Ashby"), max_amount + 0.01)
    expect refused.text_at("error") == "amount: must be -{limit} to {limit}, and not 0"
  })
}

test "only an active parish can pay" {
  with_server(() => {
    ashby = new_parish("Ashby")
    expect enact_scheme(new_scheme([ashby], [])).status() == 200
    refused = pay(ashby, 1)
    expect refused.status() == 409 and refused.text_at("code") == "parish_dissolved"
    expect pay(ashby + 1, 1).status() == 404
    expect entries_of(ashby) == []
  })
}

test "a payment that's repeated under its idempotency key counts once" {
  with_server(() => {
    path = "/parishes/{new_parish("Ashby")}/payments"
    (body, clerk) =
      (`{"amount":5,"reference":"Cash"}`, office().with_header("idempotency-key", "k"))
    first = clerk.post(path, body)
    expect first.status() == 201 and clerk.post(path, body).body == first.body
    expect balances() == [-5]
  })
}

test "payments that arrive together all count" {
  set_time_limit(120s)
  with_server(() => {
    ashby = new_parish("Ashby")
    statuses =
      simulate(only: [], () => tasks.map_index(3, i => pay(ashby, Money.units(1 << i)).status()))
    expect statuses == [201, 201, 201] and balances() == [-0.07]
  })
}
