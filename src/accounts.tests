import random
import tasks
import server/scenarios { TestClient, served_routes, wait }
import ./scenes {
  TestPost, balances, colby, money_at, new_clerk_account, new_house, new_parish, new_treasurer,
  new_treasurer_account, office, overlap, set_up_diocese, signed_in, with_server, with_token,
}

with scenarios

test "a token works until it's replaced, or its account is removed" {
  with_server(() => {
    id = new_clerk_account()
    first = signed_in("clerk", id)
    expect first.get("/parishes").status() == 200

    second = signed_in("clerk", id)
    expect first.get("/parishes").status() == 401 and second.get("/parishes").status() == 200

    expect office().delete("/accounts/{id}").status() == 204
    expect second.get("/parishes").status() == 401
    expect office().get("/accounts").int_at("items.size") == 0
  })
}

test "a treasurer needs a real parish, and can't act as the office" {
  with_server(() => {
    treasurer = new_treasurer("tess", new_parish("Ashby"))
    expect treasurer.get("/posts").status() == 403
    expect treasurer.post("/accounts", `{"name":"Tess","role":"office"}`).status() == 403

    body = each(
      `{"name":"Tom","role":"treasurer"}`,
      `{"name":"Tom","role":"treasurer","parish_id":9}`,
      `{"name":"Tom","role":"office","parish_id":1}`,
    )
    expect office().post("/accounts", body).status() == 422
  })
}

test "only the admin gets a token for another's office account" {
  with_server(() => {
    (ann_id, bo_id) = (new_clerk_account(), new_clerk_account())
    (ann, bo) = (signed_in("ann", ann_id), signed_in("bo", bo_id))
    spare = ann.post("/accounts", `{"name":"Spare","role":"office"}`)
    expect spare.status() == 201

    spare_id = spare.int_at("id")
    for id in [spare_id, bo_id] { expect ann.post("/accounts/{id}/token", "").status() == 403 }
    expect bo.get("/parishes").status() == 200
    expect ann.post("/accounts/{spare_id + 1}/token", "").status() == 404
    expect office().post("/accounts/{spare_id}/token", "").status() == 201
  })
}

test "a clerk's own tokens end with their account, and one that they got for a treasurer doesn't" {
  with_server(() => {
    set_up_diocese()
    id = new_clerk_account()
    first = signed_in("clerk", id)
    replaced = first.post("/accounts/{id}/token", "")
    second = with_token("clerk", replaced.text_at("token"))
    added = second.post("/accounts", `{"name":"Tess","role":"treasurer","parish_id":4}`)
    handed = second.post("/accounts/{added.int_at("id")}/token", "")
    expect [replaced.status(), added.status(), handed.status()] == [201, 201, 201]

    expect office().delete("/accounts/{id}").status() == 204
    expect first.get("/parishes").status() == 401 and second.get("/parishes").status() == 401
    obligations = with_token("tess", handed.text_at("token")).get("/obligations")
    expect money_at(obligations, "total") == 10_000
  })
}

test "a token that's asked for twice under one idempotency key is made twice" {
  with_server(() => {
    set_up_diocese()
    path = "/accounts/{new_treasurer_account("Tess", colby)}/token"
    admin = office().with_header("idempotency-key", "k")
    (first, second) = (admin.post(path, ""), admin.post(path, ""))
    expect first.status() == 201 and second.status() == 201

    expect with_token("tess", first.text_at("token")).get("/obligations").status() == 401
    obligations = with_token("tess", second.text_at("token")).get("/obligations")
    expect money_at(obligations, "total") == 10_000
  })
}

test "a clerk who's removed during a request can't take over a colleague's account with it" {
  with_server(() => {
    (ann_id, bo_id) = (new_clerk_account(), new_clerk_account())
    (ann, bo) = (signed_in("ann", ann_id), signed_in("bo", bo_id))
    (taken, removed) = tasks.all(
      () => ann.with_slow_body(1s).post("/accounts/{bo_id}/token", "\{}"),
      () => {
        wait(200ms)
        office().delete("/accounts/{ann_id}")
      },
    )

    expect removed.status() == 204 and taken.status() == 401
    expect bo.get("/parishes").status() == 200
  })
}

// There are two ways to end a token.
fn end_token(account: Int, is_removed: Bool) {
  if is_removed {
    expect office().delete("/accounts/{account}").status() == 204
  } else {
    expect office().post("/accounts/{account}/token", "").status() == 201
  }
}

// This finds each route by itself, including any that's added later.
test "every route refuses a token that ended while the request was arriving" {
  is_removed = each(true, false)
  with_server(() => {
    parish = new_parish("Ashby")
    var let_in = List<Text>()
    for (method, pattern) in served_routes() {
      if pattern == "/healthz" { continue }
      id = if pattern is "/obligations" | "/statement" {
        new_treasurer_account("Tess", parish)
      } else {
        new_clerk_account()
      }

      leaver = signed_in("leaver", id).with_slow_body(1s)
      (reply, _) = tasks.all(
        () => leaver.call(method, pattern.replace(":id", "1"), "\{}"),
        () => {
          wait(200ms)
          end_token(id, is_removed)
        },
      )

      if reply.status() != 401 { let_in.push("{method} {pattern}") }
    }

    expect let_in == []
  })
}

test "a clerk's write that's under way is saved before their token ends, or not at all" {
  set_time_limit(120s)
  (is_removed, head_start) = (each(true, false), each(0s, 200ms, 400ms))
  with_server(() => {
    (parish, id) = (new_parish("Ashby"), new_clerk_account())
    clerk = signed_in("clerk", id)
    post = TestPost { parish, house: new_house(parish), shares: [(parish, 100)] }

    // Adding a post takes many statements, so a slow database lets the other requests overtake it.
    (added, count_then) = overlap(
      head_start,
      () => clerk.post("/posts", post.body()).status(),
      () => {
        end_token(id, is_removed)
        office().get("/posts").int_at("items.size")
      },
    )

    expect (added, count_then) is (201, 1) | (401, 0)
    expect office().get("/posts").int_at("items.size") == count_then
  })
}

// A payment takes its turn in a way of its own.
test "a clerk's payment that's under way is saved before their token ends, or not at all" {
  set_time_limit(120s)
  (is_removed, head_start) = (each(true, false), each(-3..5) * 100ms)
  with_server(() => {
    (parish, id) = (new_parish("Ashby"), new_clerk_account())
    clerk = signed_in("clerk", id)
    (paid, balance_then) = overlap(
      head_start,
      () => clerk.post("/parishes/{parish}/payments", `{"amount":1,"reference":"Cash"}`).status(),
      () => {
        end_token(id, is_removed)
        balances()[0]
      },
    )

    expect (paid, balance_then) == (201, -1) or (paid, balance_then) == (401, 0)
    expect balances()[0] == balance_then
  })
}

test "of two clerks who remove each other at once, just one stays" {
  set_time_limit(120s)
  with_server(() => {
    ids = [new_clerk_account(), new_clerk_account()]
    clerks = [signed_in("ann", ids[0]), signed_in("bo", ids[1])]
    statuses = simulate(only: [], () => {
      tasks.map_index(2, i => clerks[i].delete("/accounts/{ids[1 - i]}").status())
    })

    expect statuses.sorted() == [204, 401]
    expect office().get("/accounts").int_at("items.size") == 1
  })
}

// A token, and the account of the clerk who was handed it.
data Handed { to: Int, client: TestClient }

fn acts_for_office(client: TestClient) -> Bool { client.get("/parishes").status() == 200 }

// Three clerks add accounts, ask for tokens and remove accounts, using any token that they've been
// handed.
test "whatever the clerks ask for, none acts for the office once they're removed" {
  set_time_limit(120s)
  var rng = random.new(each(0..12))
  with_server(() => {
    _ = new_parish("Ashby")
    ids = List.filled_by(3, _ => new_clerk_account())
    var handed = ids.map(id => Handed { to: id, client: signed_in("clerk", id) })
    var last_id = ids.size
    for _ in 0..25 {
      Handed { to, client } = copy handed[rng.below(handed.size)]
      account = 1 + rng.below(last_id)
      match rng.below(10) {
        0 => _ = client.delete("/accounts/{account}")
        1..=3 => {
          role = [`"office"`, `"treasurer","parish_id":1`][rng.below(2)]
          added = client.post("/accounts", "\{\"name\":\"Spare\",\"role\":{role}}")
          if added.status() == 201 { last_id = added.int_at("id") }
        }
        else => {
          reply = client.post("/accounts/{account}/token", "")
          if reply.status() == 201 {
            handed.push(Handed { to, client: with_token("clerk", reply.text_at("token")) })
          }
        }
      }
    }

    // Until they're removed, each can still work, whatever the others have asked for.
    for id in ids {
      own = handed.filter(token => token.to == id)
      could_act = own.any(token => acts_for_office(token.client))
      was_there = office().delete("/accounts/{id}").status() == 204
      expect not own.any(token => acts_for_office(token.client))
      expect could_act == was_there
    }
  })
}
