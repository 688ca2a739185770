import server/scenarios { anonymous }
import ./scenes { new_parish, office, with_server, with_token }

with scenarios

test "only the office adds a parish, which needs a name" {
  with_server(() => {
    added = office().post("/parishes", `{"name":"Ashby"}`)
    expect added.status() == 201 and added.text_at("name") == "Ashby"
    expect new_parish("Ashby") != added.int_at("id")

    expect office().post("/parishes", `{"name":" "}`).status() == 400
    expect anonymous().post("/parishes", `{"name":"Barton"}`).status() == 401
    expect with_token("eve", "a-guess").post("/parishes", `{"name":"Barton"}`).status() == 401
  })
}
