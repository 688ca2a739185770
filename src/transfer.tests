import server/scenarios
import ./scenes {
  TestPost, TestSuccessor, ashby, balances, colby, divide_ashby, east, enact_scheme, enact_with,
  entries_in, entries_of, fingerprint_of, money_at, new_church, new_parish, new_post, new_scheme,
  new_treasurer_account, obstacles_of, office, outcome, pay, set_up_diocese, signed_in, st_john,
  st_mary, to_west, transfers_of, vicar, west, with_server,
}

with scenarios

test "a credit is divided as a debt would be, and the fingerprint covers it" {
  with_server(() => {
    set_up_diocese()
    _ = pay(ashby, 1_000)
    id = divide_ashby()
    expect office().get("/schemes/{id}/plan").json_at("transfers")
      == `[{"from":1,"to":2,"amount":-666.67},{"from":1,"to":3,"amount":-333.33}]`

    approved = fingerprint_of(id)
    _ = pay(east, 5)
    expect fingerprint_of(id) == approved
    _ = pay(ashby, 1)
    expect enact_with(id, approved).text_at("code") == "plan_changed"

    approved_again = fingerprint_of(id)
    expect enact_with(id, approved_again).status() == 200 and fingerprint_of(id) == approved_again
    expect balances() == [-672.33, -333.67, 0]
    expect entries_of(west) == [`{"kind":"transfer","amount":-333.67,"scheme_id":1}`]
  })
}

test "a dissolved parish's payment is corrected by its successors, and stays on its statement" {
  with_server(() => {
    set_up_diocese()
    account = new_treasurer_account("Tess", ashby)
    expect pay(ashby, 900).status() == 201 and enact_scheme(divide_ashby()).status() == 200
    expect balances() == [-600, -300, 0]

    expect outcome(pay(ashby, -900)) == "parish_dissolved"
    expect pay(east, -600).status() == 201 and pay(west, -300).status() == 201
    expect balances() == [0, 0, 0]

    statement = signed_in("tess", account).get("/statement")
    expect money_at(statement, "balance") == 0
    expect entries_in(statement) == [
      `{"kind":"payment","amount":-900.00,"reference":"Cheque 1"}`,
      `{"kind":"transfer","amount":900.00,"scheme_id":1}`,
    ]
  })
}

test "a parish that continues keeps its balance, though it gives a church away" {
  with_server(() => {
    set_up_diocese()
    _ = pay(ashby, 1_000)
    id = new_scheme([ashby], [TestSuccessor { parish_id: ashby }, to_west])
    expect transfers_of(id) == [] and enact_scheme(id).status() == 200
    expect balances() == [-1_000, 0, 0, 0] and entries_of(west) == []
  })
}

fn dissolve(parish: Int, successors: [Int]) -> Int {
  new_scheme([parish], successors.map(parish_id => TestSuccessor { parish_id }))
}

const without_weight: List<(Text, Int)> = [("parish_without_weight", 5)]

test "a parish with no weight and no sole heir can't be dissolved until its balance is 0" {
  with_server(() => {
    set_up_diocese()
    barton = new_parish("Barton")
    _ = pay(barton, -50)
    for id in [dissolve(barton, []), dissolve(barton, [east, west])] {
      expect obstacles_of(id) == without_weight and transfers_of(id) == []
      expect enact_scheme(id).text_at("code") == "scheme_blocked"
    }

    whole = dissolve(barton, [east])
    expect obstacles_of(whole) == [] and transfers_of(whole) == [(barton, east, 50)]

    _ = pay(barton, 50)
    expect enact_scheme(dissolve(barton, [])).status() == 200
    expect entries_of(barton) == [
      `{"kind":"payment","amount":50.00,"reference":"Cheque 1"}`,
      `{"kind":"payment","amount":-50.00,"reference":"Cheque 1"}`,
    ]
  })
}

test "a share and a credit that can't be passed on are one obstacle" {
  with_server(() => {
    set_up_diocese()
    barton = new_parish("Barton")
    _ = pay(barton, 0.01)
    expect obstacles_of(dissolve(barton, [])) == without_weight
    _ = new_post(TestPost { parish: east, shares: [(barton, 5)] })
    expect obstacles_of(dissolve(barton, [])) == without_weight
  })
}

test "transfers are in order with none of 0, and each parish gets one entry for its net change" {
  with_server(() => {
    set_up_diocese()
    barton = new_parish("Barton")
    _ = pay(ashby, -30)
    _ = pay(colby, 20)
    _ = pay(barton, -0.01)
    east_takes: List<Int> = [st_mary, new_church(colby, weight: 1), new_church(barton, weight: 1)]
    west_takes: List<Int> = [st_john, new_church(colby, weight: 0), new_church(barton, weight: 2)]
    id = new_scheme(
      [barton, colby, ashby],
      [
        TestSuccessor { parish_id: west, churches: west_takes },
        TestSuccessor { parish_id: east, churches: east_takes, posts: [vicar] },
      ],
    )

    expect transfers_of(id)
      == [(ashby, east, 20), (ashby, west, 10), (colby, east, -20), (barton, west, 0.01)]
    expect enact_scheme(id).status() == 200
    expect entries_of(east) == []
    expect entries_of(west) == [`{"kind":"transfer","amount":10.01,"scheme_id":1}`]
    expect entries_of(colby)[1..] == [`{"kind":"transfer","amount":20.00,"scheme_id":1}`]
  })
}

test "a balance that's over the limit on an amount passes on, and stays in the saved plan" {
  with_server(() => {
    set_up_diocese()
    for _ in 0..4 { _ = pay(ashby, -10_000_000_000) }
    id = divide_ashby()
    expect enact_scheme(id).status() == 200
    expect transfers_of(id) == [(ashby, east, 26_666_666_666.67), (ashby, west, 13_333_333_333.33)]
    expect balances() == [26_666_666_666.67, 13_333_333_333.33, 0]
  })
}
