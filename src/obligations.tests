import server/scenarios
import ./scenes { TestPost, new_parish, new_post, new_treasurer, office, with_server }

with scenarios

test "a treasurer sees their own parish's obligations, and nothing of the other funders" {
  with_server(() => {
    (ashby, barton) = (new_parish("Ashby"), new_parish("Barton"))
    _ = new_post(TestPost { parish: barton, shares: [(ashby, 100.25), (barton, 777)] })
    _ = new_post(TestPost { parish: ashby, shares: [(barton, 888)] })
    _ = new_post(TestPost { parish: ashby, shares: [(ashby, 20)] })
    treasurer = new_treasurer("tess", ashby)

    own = treasurer.get("/obligations")
    expect own.text_at("parish.name") == "Ashby" and own.json_at("total") == "120.25"
    expect own.json_at("items")
      == `[{"post_id":1,"title":"Vicar","amount":100.25},{"post_id":3,"title":"Vicar","amount":20.00}]`

    expect treasurer.get("/obligations?parish_id={barton}").body == own.body
    expect treasurer.get("/parishes/{barton}/obligations").status() == 403
    expect office().get("/parishes/{ashby}/obligations").body == own.body
    expect office().get("/obligations").status() == 403

    first = treasurer.get("/obligations?limit=1")
    expect first.int_at("items.size") == 1 and first.json_at("total") == "120.25"
    expect treasurer.get("/obligations?after={first.text_at("next")}").int_at("items.0.post_id")
      == 3
  })
}
