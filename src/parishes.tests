import server/scenarios { anonymous }
import ./scenes { new_parish, office, with_server, with_token }

with scenarios

test "only the office adds a parish, which needs a name" {
  with_server(() => {
    added = office().post("/parishes", `{"name":"Ashby"}`)
    expect added.status() == 201 and added.text_at("name") == "Ashby"
    expect new_parish("Ashby") != added.int_at("id")

    expect office().post("/parishes", `{"name":" "}`).status() == 400
    expect anonymous().post("/parishes", `{"name":"Barton"}`).status() == 401
    expect with_token("eve", "a-guess").post("/parishes", `{"name":"Barton"}`).status() == 401
  })
}

test "parishes are renamed, and listed a page at a time" {
  with_server(() => {
    (ashby, barton) = (new_parish("Ashby"), new_parish("Barton"))
    expect office().patch("/parishes/{ashby}", `{"name":"Ashby Magna"}`).status() == 200
    expect office().get("/parishes/{ashby}").text_at("name") == "Ashby Magna"
    expect office().get("/parishes/99").status() == 404

    first = office().get("/parishes?limit=1")
    expect first.int_at("items.size") == 1 and first.int_at("items.0.id") == ashby
    expect office().get("/parishes?after={first.text_at("next")}").int_at("items.0.id") == barton
  })
}

test "a body may have 64 KiB, and no more" {
  with_server(() => {
    largest = `{"name":"Barton"}`.pad_end(65_536)
    expect office().post("/parishes", largest).status() == 201
    expect office().post("/parishes", largest + " ").status() == 413
    expect office().get("/parishes").int_at("items.size") == 1
  })
}
