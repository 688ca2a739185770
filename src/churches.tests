import server/scenarios
import ./scenes { new_church, new_parish, office, with_server }

with scenarios

test "a church is added to a parish, given another weight and closed" {
  with_server(() => {
    (ashby, barton) = (new_parish("Ashby"), new_parish("Barton"))
    id = new_church(ashby, weight: 3)
    _ = new_church(barton, weight: 1)
    expect office().get("/churches").int_at("items.size") == 2

    expect office().patch("/churches/{id}", `{"weight":5}`).text_at("name") == "St Mary"
    listed = office().get("/churches?parish_id={ashby}")
    expect listed.int_at("items.size") == 1 and listed.int_at("items.0.weight") == 5

    expect office().delete("/churches/{id}").status() == 204
    expect office().delete("/churches/{id}").status() == 404
  })
}

test "a church needs a real parish and a weight that isn't negative, and stays in that parish" {
  with_server(() => {
    stray = office().post("/churches", `{"parish_id":9,"name":"St Mary","weight":1}`)
    expect stray.status() == 422 and stray.text_at("code") == "unknown_parish"

    id = new_church(new_parish("Ashby"), weight: 0)
    expect office().patch("/churches/{id}", `{"weight":-1}`).status() == 400
    expect office().patch("/churches/{id}", `{"parish_id":1}`).status() == 400
  })
}
