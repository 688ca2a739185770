import server/scenarios
import ./scenes { new_house, new_parish, office, with_server }

with scenarios

test "a house is added to a real parish, given another address and removed" {
  with_server(() => {
    (ashby, barton) = (new_parish("Ashby"), new_parish("Barton"))
    id = new_house(ashby)
    _ = new_house(barton)
    expect office().post("/houses", `{"parish_id":9,"address":"The Rectory"}`).status() == 422

    expect office().patch("/houses/{id}", `{"address":"1 Glebe Lane"}`).status() == 200
    listed = office().get("/houses?parish_id={ashby}")
    expect listed.int_at("items.size") == 1 and listed.text_at("items.0.address") == "1 Glebe Lane"

    expect office().delete("/houses/{id}").status() == 204
    expect office().get("/houses").int_at("items.size") == 1
  })
}
