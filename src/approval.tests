import json
import sql
import server/scenarios { kill, start }
import ./money { Money }
import ./scenes {
  TestPost, TestSuccessor, approval_body, ashby, balances, colby, divide_ashby, divided, east,
  enact_with, entries_of, fingerprint_of, funders_at, funders_of, house_the_vicar, new_church,
  new_clerk, new_house, new_post, new_scheme, office, outcome, scheme_body, set_up_diocese, st_john,
  st_mary, to_east, to_west, undivided, vicar, west, with_old_rows, with_rows, with_server,
}

with scenarios

const scheme = 1

// Returns the fingerprint of its plan.
fn draft_division() -> Text {
  set_up_diocese()
  fingerprint_of(divide_ashby())
}

fn redraft(successors: List<TestSuccessor>) {
  expect office().put("/schemes/{scheme}", scheme_body([ashby], successors)).status() == 200
}

fn patch(path: Str, body: Str) { expect office().patch(path, body).status() == 200 }

test "a scheme is enacted by its plan's fingerprint, which it then keeps" {
  with_server(() => {
    approved = draft_division()
    enacted = enact_with(scheme, approved)
    expect enacted.status() == 200 and enacted.text_at("fingerprint") == approved
    expect funders_of(vicar) == divided

    patch("/churches/{st_mary}", `{"weight":9}`)
    expect fingerprint_of(scheme) == approved
    for again in [approved, "x"] {
      expect outcome(enact_with(scheme, again)) == "scheme_enacted"
    }
  })
}

test "a changed weight stops an enactment until the plan is read again" {
  with_server(() => {
    stale = draft_division()
    patch("/churches/{st_mary}", `{"weight":9}`)
    refusal = enact_with(scheme, stale)
    expect outcome(refusal) == "plan_changed"
    expect office().get("/parishes/{ashby}").json_at("dissolved_by") == "null"
    expect funders_of(vicar) == undivided

    plan = office().get("/schemes/{scheme}/plan")
    by_weight: List<(Int, Money)> = [(east, 18_000), (west, 2_000), (colby, 10_000)]
    expect funders_at(plan, "posts.0.after.contributions") == by_weight
    expect not refusal.contains(plan.text_at("fingerprint"))
    expect enact_with(scheme, plan.text_at("fingerprint")).status() == 200
    expect funders_of(vicar) == by_weight
  })
}

// The vicar's post is vacant, and the division gives its house to West.
fn draft_parting() -> Int {
  set_up_diocese()
  house_the_vicar()
  patch("/posts/{vicar}", `{"holder":null}`)
  divide_ashby([to_east, TestSuccessor { ..to_west, houses: [1] }])
}

test "a scheme doesn't take the house of a priest who arrived after its plan was read" {
  with_server(() => {
    vacant = office().get("/schemes/{draft_parting()}/plan")
    patch("/posts/{vicar}", `{"holder":"Ann Lee"}`)
    expect outcome(enact_with(scheme, vacant.text_at("fingerprint"))) == "plan_changed"
    expect office().get("/posts/{vicar}").int_at("house_id") == 1
    expect vacant.json_at("posts.0.occupied") == "false"
    expect vacant.json_at("posts.0.flags") == `["no_house"]`

    occupied = office().get("/schemes/{scheme}/plan")
    expect occupied.json_at("posts.0.occupied") == "true"
    patch("/posts/{vicar}", `{"holder":"Bo Park"}`)
    expect enact_with(scheme, occupied.text_at("fingerprint")).status() == 200

    patch("/posts/{vicar}", `{"holder":null}`)
    expect office().get("/schemes/{scheme}/plan").body == occupied.body
  })
}

test "a redraft stops an enactment until the draft is put back" {
  with_server(() => {
    approved = draft_division()
    redraft([TestSuccessor { ..to_east, churches: [st_mary, st_john] }])
    expect outcome(enact_with(scheme, approved)) == "plan_changed"

    redraft([to_east, to_west])
    expect enact_with(scheme, approved).status() == 200
    expect funders_of(vicar) == divided
  })
}

test "a redraft that only reorders the predecessors changes the plan" {
  with_server(() => {
    set_up_diocese()
    approved = fingerprint_of(new_scheme([east, west], []))
    expect office().put("/schemes/{scheme}", scheme_body([west, east], [])).status() == 200
    expect outcome(enact_with(scheme, approved)) == "plan_changed"
    expect office().get("/schemes/{scheme}/plan").json_at("dissolved") == "[{west},{east}]"

    expect office().put("/schemes/{scheme}", scheme_body([east, west], [])).status() == 200
    expect enact_with(scheme, approved).status() == 200
  })
}

test "an enactment needs a text, and a changed plan is refused before a blocked one" {
  with_server(() => {
    stale = draft_division()
    for body in ["", `{}`, `{"fingerprint":7}`, `{"fingerprint":null}`] {
      expect office().post("/schemes/{scheme}/enact", body).status() == 400
    }

    expect enact_with(scheme + 1, stale).status() == 404
    for wrong in ["", stale.first_bytes(10), stale.repeat(2)] {
      expect outcome(enact_with(scheme, wrong)) == "plan_changed"
    }

    redraft([to_east, TestSuccessor { parish_id: west }])
    expect outcome(enact_with(scheme, stale)) == "plan_changed"
    expect outcome(enact_with(scheme, fingerprint_of(scheme))) == "scheme_blocked"
  })
}

test "an enactment that's repeated under its idempotency key gets the same plan" {
  with_server(() => {
    (body, clerk) = (approval_body(draft_division()), office().with_header("idempotency-key", "k"))
    first = clerk.post("/schemes/{scheme}/enact", body)
    expect first.status() == 200 and clerk.post("/schemes/{scheme}/enact", body).body == first.body
  })
}

test "a fingerprint changes with each thing that the plan shows" {
  with_server(() => {
    var seen: List<Text> = [draft_division()]
    for change in 0..11 {
      match change {
        0 => patch("/churches/{st_mary}", `{"weight":9}`)
        1 => _ = new_church(ashby, weight: 0)
        2 => _ = new_house(ashby)
        3 => patch("/posts/{vicar}", `{"house_id":1}`)
        4 => patch(
          "/posts/{vicar}",
          TestPost {
            parish: ashby,
            house: 1,
            shares: [(ashby, 20_000.01), (colby, 10_000)],
          }.body(),
        )
        5 => _ = new_post(TestPost { parish: ashby, holder: none })
        6 => patch("/posts/2", `{"holder":"Bo Park"}`)
        7 => _ = new_post(TestPost { parish: east, shares: [(ashby, 5)] })
        8 => patch("/posts/3", `{"parish_id":3}`)
        9 => patch("/posts/{vicar}", `{"holder":null}`)
        else => redraft([TestSuccessor { ..to_east, houses: [1] }, to_west])
      }

      latest = fingerprint_of(scheme)
      expect latest.char_count() <= 100 and not seen.has(latest)
      seen.push(latest)
    }
  })
}

test "a fingerprint stays while the plan does, for every clerk and after a restart" {
  with_server(() => {
    first = draft_division()
    patch("/churches/{st_mary}", `{"name":"Other","weight":4}`)
    patch("/churches/{st_john}", `{"name":"Other","weight":2}`)
    patch("/posts/{vicar}", `{"title":"Rector","holder":"Bo Park"}`)
    retitled = scheme_body([ashby], [to_west, to_east]).replace("pastoral", "better")
    expect office().put("/schemes/{scheme}", retitled).status() == 200
    _ = new_post(TestPost { parish: east, shares: [(east, 500)] })
    kill()
    start([])

    clerk = new_clerk()
    expect clerk.get("/schemes/{scheme}/plan").text_at("fingerprint") == first
    expect clerk.post("/schemes/{scheme}/enact", approval_body(first)).status() == 200
    expect funders_of(vicar) == divided
  })
}

// ## Plans that older builds saved

fn insert_enacted(successors: List<TestSuccessor>, saved_plan: Str) -> Sql {
  draft = json.object().put("predecessors", [ashby]).put("successors", successors).finish()
  """
    insert into scheme (title, draft, enacted_at, plan)
    values ('An old scheme', {draft}::text::jsonb, now(), {saved_plan}::text::jsonb)
    """
}

// The hash is what sha256sum gives for the saved plan. If it changes, so will the fingerprint of
// every scheme that has been enacted.
test "a plan that was saved before there were fingerprints is shown, with one that never changes" {
  saved = `{"obstacles":[],"dissolved":[1],"churches":[{"id":1,"from":1,"to":2}],"houses":[{"id":1,"from":1,"to":2}],"posts":[{"id":1,"stipend":100.00,"before":{"parish_id":1,"house_id":null,"contributions":[{"parish_id":1,"amount":100.00}]},"after":{"parish_id":2,"house_id":null,"contributions":[{"parish_id":2,"amount":100.00}]},"flags":["no_house"]}]}`
  union = TestSuccessor { parish_id: east, churches: [st_mary] }
  with_rows([insert_enacted([union], saved)], () => {
    hash = "14e540dd83960896336895ac6cb16cd7628276bc127dd2bd4b4a7f9e0db28a15"
    expect office().get("/schemes/1/plan").body
      == "\{\"fingerprint\":\"{hash}\",{saved[1..saved.size - 1]},\"transfers\":[]}"
  })
}

// The last build without balances had this many migrations. The next is "create_entry".
const migrations_before_balances = 14

// The plan and its fingerprint are those that the last build without balances gave.
test "a division that was enacted before there were balances keeps its fingerprint, and leaves none" {
  approved = "f59520ab651203e97fde523ebdddb051b4d0e206dc3e58ebc1da11a377e60093"
  saved = `{"obstacles":[],"dissolved":[1],"churches":[{"id":1,"from":1,"to":2},{"id":2,"from":1,"to":3}],"houses":[],"posts":[{"id":1,"stipend":30000.00,"before":{"parish_id":1,"house_id":null,"contributions":[{"parish_id":1,"amount":20000.00},{"parish_id":4,"amount":10000.00}]},"after":{"parish_id":2,"house_id":null,"contributions":[{"parish_id":2,"amount":13333.33},{"parish_id":3,"amount":6666.67},{"parish_id":4,"amount":10000.00}]},"flags":["no_house"]}]}`
  inserts: List<Sql> = [
    insert_enacted([to_east, to_west], saved),
    """
      insert into parish (name, dissolved_by)
      values ('Ashby', 1), ('East', null), ('West', null), ('Colby', null)
      """,
  ]

  with_old_rows(migrations_before_balances, inserts, () => {
    plan = office().get("/schemes/{scheme}/plan")
    expect plan.text_at("fingerprint") == approved and plan.json_at("transfers") == "[]"
    expect balances() == [0, 0, 0] and entries_of(ashby) == []
  })
}

// The reply is the one that the last build without `occupied` gave.
test "a division that was enacted before plans showed `occupied` reads exactly as it did" {
  approved = "54d624212591fd7155a5381b64de088c46924aabb3d89c86625772dff1217156"
  saved = `{"obstacles":[],"dissolved":[1],"churches":[{"id":1,"from":1,"to":2},{"id":2,"from":1,"to":3}],"houses":[{"id":1,"from":1,"to":3}],"posts":[{"id":1,"stipend":30000.00,"before":{"parish_id":1,"house_id":1,"contributions":[{"parish_id":1,"amount":20000.00},{"parish_id":4,"amount":10000.00}]},"after":{"parish_id":2,"house_id":null,"contributions":[{"parish_id":2,"amount":13333.33},{"parish_id":3,"amount":6666.67},{"parish_id":4,"amount":10000.00}]},"flags":["no_house"]}],"transfers":[{"from":1,"to":2,"amount":1111.11},{"from":1,"to":3,"amount":555.56}]}`
  successors: List<TestSuccessor> = [to_east, TestSuccessor { ..to_west, houses: [1] }]
  with_rows([insert_enacted(successors, saved)], () => {
    expect office().get("/schemes/{scheme}/plan").body
      == "\{\"fingerprint\":\"{approved}\",{saved[1..]}"
  })
}
