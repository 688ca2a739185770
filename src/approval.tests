import sql
import server/scenarios { kill, start }
import ./scenes {
  TestPost, TestSuccessor, fingerprint_of, new_church, new_house, new_parish, new_post, new_scheme,
  office, scheme_body, signed_in, with_rows, with_server,
}

with scenarios

const ashby = 1
const east = 2
const west = 3
const st_mary = 1
const st_john = 2
const vicar = 1
const scheme = 1

const to_east = TestSuccessor { parish_id: east, churches: [st_mary], posts: [vicar] }
const to_west = TestSuccessor { parish_id: west, churches: [st_john] }

// Ashby alone funds its vicar, and a draft divides it evenly. Returns that plan's fingerprint.
fn draft_division() -> Text {
  for name in ["Ashby", "East", "West"] { _ = new_parish(name) }
  for _ in 0..2 { _ = new_church(ashby, weight: 1) }
  _ = new_post(TestPost { parish: ashby, shares: [(ashby, 30_000)] })
  fingerprint_of(new_scheme([ashby], [to_east, to_west]))
}

fn redraft(successors: List<TestSuccessor>) {
  expect office().put("/schemes/{scheme}", scheme_body([ashby], successors)).status() == 200
}

fn patch(path: Str, body: Str) { expect office().patch(path, body).status() == 200 }

test "a fingerprint changes with each thing that the plan shows" {
  with_server(() => {
    var seen: List<Text> = [draft_division()]
    for change in 0..10 {
      match change {
        0 => patch("/churches/{st_mary}", `{"weight":9}`)
        1 => _ = new_church(ashby, weight: 0)
        2 => _ = new_house(ashby)
        3 => patch("/posts/{vicar}", `{"house_id":1}`)
        4 => patch(
          "/posts/{vicar}",
          TestPost { parish: ashby, house: 1, shares: [(ashby, 30_000.01)] }.body(),
        )
        5 => _ = new_post(TestPost { parish: ashby, holder: none })
        6 => patch("/posts/2", `{"holder":"Bo Park"}`)  // This only adds an obstacle.
        7 => _ = new_post(TestPost { parish: east, shares: [(ashby, 5)] })
        8 => patch("/posts/3", `{"parish_id":3}`)
        else => redraft([TestSuccessor { ..to_east, houses: [1] }, to_west])
      }

      latest = fingerprint_of(scheme)
      expect latest.char_count() <= 100 and not seen.has(latest)
      seen.push(latest)
    }
  })
}

test "a fingerprint stays while the plan does, for every clerk and after a restart" {
  with_server(() => {
    first = draft_division()
    for church in [st_mary, st_john] { patch("/churches/{church}", `{"name":"Other","weight":2}`) }
    patch("/posts/{vicar}", `{"title":"Rector","holder":"Bo Park"}`)
    retitled = scheme_body([ashby], [to_west, to_east]).replace("pastoral", "better")
    expect office().put("/schemes/{scheme}", retitled).status() == 200
    _ = new_post(TestPost { parish: east, shares: [(east, 500)] })
    kill()
    start([])

    account = office().post("/accounts", `{"name":"Clerk","role":"office"}`).int_at("id")
    expect signed_in("clerk", account).get("/schemes/{scheme}/plan").text_at("fingerprint") == first
  })
}

// The hash is what sha256sum gives for the saved plan. If it changes, so will the fingerprint of
// every scheme that has been enacted.
test "a plan that was saved before there were fingerprints is shown, with one that never changes" {
  saved = `{"obstacles":[],"dissolved":[1],"churches":[{"id":1,"from":1,"to":2}],"houses":[{"id":1,"from":1,"to":2}],"posts":[{"id":1,"stipend":100.00,"before":{"parish_id":1,"house_id":null,"contributions":[{"parish_id":1,"amount":100.00}]},"after":{"parish_id":2,"house_id":null,"contributions":[{"parish_id":2,"amount":100.00}]},"flags":["no_house"]}]}`
  draft =
    `{"predecessors":[1],"successors":[{"parish_id":2,"churches":[1],"houses":[],"posts":[]}]}`
  insert: Sql = """
    insert into scheme (title, draft, enacted_at, plan)
    values ('Union', {draft}::text::jsonb, now(), {saved}::text::jsonb)
    """

  with_rows([insert], () => {
    hash = "14e540dd83960896336895ac6cb16cd7628276bc127dd2bd4b4a7f9e0db28a15"
    expect office().get("/schemes/1/plan").body == "\{\"fingerprint\":\"{hash}\",{saved[1..]}"
  })
}
