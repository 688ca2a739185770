import tasks
import server/scenarios { wait }
import ./scenes { new_parish, new_treasurer, office, signed_in, with_server }

with scenarios

fn new_clerk() -> Int {
  office().post("/accounts", `{"name":"Clerk","role":"office"}`).int_at("id")
}

test "a token works until it's replaced, or its account is removed" {
  with_server(() => {
    id = new_clerk()
    first = signed_in("clerk", id)
    expect first.get("/parishes").status() == 200

    second = signed_in("clerk", id)
    expect first.get("/parishes").status() == 401 and second.get("/parishes").status() == 200

    expect office().delete("/accounts/{id}").status() == 204
    expect second.get("/parishes").status() == 401
    expect office().get("/accounts").int_at("items.size") == 0
  })
}

test "a treasurer needs a real parish, and can't act as the office" {
  with_server(() => {
    treasurer = new_treasurer("tess", new_parish("Ashby"))
    expect treasurer.get("/posts").status() == 403
    expect treasurer.post("/accounts", `{"name":"Tess","role":"office"}`).status() == 403

    body = each(
      `{"name":"Tom","role":"treasurer"}`,
      `{"name":"Tom","role":"treasurer","parish_id":9}`,
      `{"name":"Tom","role":"office","parish_id":1}`,
    )
    expect office().post("/accounts", body).status() == 422
  })
}

test "a clerk who's removed during a request can't take over a colleague's account with it" {
  with_server(() => {
    (ann_id, bo_id) = (new_clerk(), new_clerk())
    (ann, bo) = (signed_in("ann", ann_id), signed_in("bo", bo_id))
    (taken, removed) = tasks.all(
      () => ann.with_slow_body(1s).post("/accounts/{bo_id}/token", "\{}"),
      () => {
        wait(200ms)
        office().delete("/accounts/{ann_id}")
      },
    )

    expect removed.status() == 204 and taken.status() == 401
    expect bo.get("/parishes").status() == 200
  })
}
