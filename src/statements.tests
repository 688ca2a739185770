import server/scenarios { wait }
import ./scenes {
  enact_scheme, entries_in, new_parish, new_scheme, new_treasurer, office, pay, with_server,
}

with scenarios

test "a treasurer sees their own parish's entries, oldest first, with the whole balance on each page" {
  with_server(() => {
    (ashby, barton) = (new_parish("Ashby"), new_parish("Barton"))
    treasurer = new_treasurer("tess", ashby)
    expect treasurer.get("/statement").body
      == `{"parish":{"id":1,"name":"Ashby","dissolved_by":null},"balance":0.00,"items":[]}`

    _ = pay(ashby, 20, "First")
    _ = pay(barton, 777)
    wait(1h)
    _ = pay(ashby, 3, "Second")

    own = treasurer.get("/statement")
    expect own.is_time_near("items.0.at", -1h) and own.is_time_near("items.1.at", 0s)
    expect treasurer.get("/statement?parish_id={barton}").body == own.body
    expect office().get("/parishes/{ashby}/statement").body == own.body
    expect office().get("/statement").status() == 403
    expect office().get("/parishes/3/statement").status() == 404

    first = treasurer.get("/statement?limit=1")
    second = treasurer.get("/statement?after={first.text_at("next")}")
    expect entries_in(first) == [`{"kind":"payment","amount":-20.00,"reference":"First"}`]
    expect entries_in(second) == [`{"kind":"payment","amount":-3.00,"reference":"Second"}`]
    for page in [own, first, second] { expect page.json_at("balance") == "-23.00" }
  })
}

test "the office sees each active parish's balance, by id" {
  with_server(() => {
    (colby, barton, _) = (new_parish("Colby"), new_parish("Barton"), new_parish("Ashby"))
    _ = pay(colby, -12.50)
    expect enact_scheme(new_scheme([barton], [])).status() == 200

    first = office().get("/balances?limit=1")
    expect first.json_at("items") == `[{"parish_id":1,"name":"Colby","balance":12.50}]`
    expect office().get("/balances?after={first.text_at("next")}").json_at("items")
      == `[{"parish_id":3,"name":"Ashby","balance":0.00}]`
  })
}
