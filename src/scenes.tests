// Helpers for the tests that run the real server beside an empty database, on a simulated network
// and clock.
import json
import sql
import tasks
import time
import server/db { Schema }
import server/scenarios { Reply, TestClient, as_user, checkpoint, move_clock, set_peer, wait }
import server/test_db
import ./database
import ./main
import ./money { Money }
import ./raising { Percent }

const admin_token: Str = "the-admin-token-for-tests"

pub fn with_server(scene: fn()) { with_rows([], scene) }

pub fn with_rows(inserts: [Sql], scene: fn()) {
  with_old_rows(database.Migrations.steps.size, inserts, scene)
}

// The rows are added after that many migrations, and the server runs the rest as it starts. The
// scene's present month is 2027-01.
pub fn with_old_rows(migrations: Int, inserts: [Sql], scene: fn()) {
  test_db.run(
    main.main,
    database.Migrations.steps[..migrations],
    settings: ["ADMIN_TOKEN={admin_token}"],
    inserts: inserts,
    () => {
      set_date("2027-01-15T09:00:00Z")
      scene()
    },
  )
}

pub fn set_date(text: Str) {
  to = time.parse_moment(text) else panic("that's a time")
  move_clock(to - Moment.from_ms(checkpoint().at))
}

pub fn with_token(name: Str, token: Str) -> TestClient {
  as_user(name).with_header("authorization", "Bearer {token}")
}

pub fn office() -> TestClient { with_token("office", admin_token) }

pub fn new_parish(name: Str) -> Int {
  office().post("/parishes", json.object().put("name", name).finish()).int_at("id")
}

pub fn signed_in(name: Str, account: Int) -> TestClient {
  with_token(name, office().post("/accounts/{account}/token", "").text_at("token"))
}

pub fn new_clerk_account() -> Int {
  office().post("/accounts", `{"name":"Clerk","role":"office"}`).int_at("id")
}

pub fn new_clerk() -> TestClient {
  account = new_clerk_account()
  signed_in("clerk{account}", account)
}

pub fn new_treasurer_account(name: Str, parish: Int) -> Int {
  body = json.object().put("name", name).put("role", "treasurer").put("parish_id", parish)
  office().post("/accounts", body.finish()).int_at("id")
}

pub fn new_treasurer(name: Str, parish: Int) -> TestClient {
  signed_in(name, new_treasurer_account(name, parish))
}

pub fn new_church(parish: Int, weight: Int) -> Int {
  body = json.object().put("parish_id", parish).put("name", "St Mary").put("weight", weight)
  office().post("/churches", body.finish()).int_at("id")
}

pub fn new_house(parish: Int) -> Int {
  body = json.object().put("parish_id", parish).put("address", "The Vicarage")
  office().post("/houses", body.finish()).int_at("id")
}

// The stipend is the sum of the shares, unless it's given.
pub data TestPost {
  parish: Int?,
  holder: Text? = "Ann Lee",
  house: Int? = none,
  shares: List<(Int, Money)> = [],
  stipend: Money? = none,
}

data TestShare is json.Json { parish_id: Int, amount: Money }

pub fn TestPost.body(self) -> Text {
  json.object()
    .put("title", "Vicar")
    .put("holder", @holder)
    .put("parish_id", @parish)
    .put("house_id", @house)
    .put("stipend", @stipend else @shares.sum(share => share.1))
    .put("contributions", @shares.map(((parish_id, amount)) => TestShare { parish_id, amount }))
    .finish()
}

pub fn new_post(post: TestPost) -> Int { office().post("/posts", post.body()).int_at("id") }

pub data TestSuccessor {
  parish_id: Int,
  churches: List<Int> = [],
  houses: List<Int> = [],
  posts: List<Int> = [],
}

pub TestSuccessor is json.Json

pub fn scheme_body(predecessors: List<Int>, successors: List<TestSuccessor>) -> Text {
  json.object()
    .put("title", "A pastoral scheme")
    .put("predecessors", predecessors)
    .put("successors", successors)
    .finish()
}

pub fn new_scheme(predecessors: List<Int>, successors: List<TestSuccessor>) -> Int {
  office().post("/schemes", scheme_body(predecessors, successors)).int_at("id")
}

pub fn fingerprint_of(id: Int) -> Text { office().get("/schemes/{id}/plan").text_at("fingerprint") }

pub fn approval_body(fingerprint: Str) -> Text {
  json.object().put("fingerprint", fingerprint).finish()
}

pub fn enact_with(id: Int, fingerprint: Str) -> Reply {
  office().post("/schemes/{id}/enact", approval_body(fingerprint))
}

// Reads the scheme's plan, and approves it.
pub fn enact_scheme(id: Int) -> Reply { enact_with(id, fingerprint_of(id)) }

// Returns "ok", or the code that it was refused with.
pub fn outcome(reply: Reply) -> Text {
  if reply.status() is 200 | 201 { return "ok" }
  expect reply.status() == 409
  reply.text_at("code")
}

// On a slow database, the head start lands one request between any two of the other's statements.
pub fn overlap<First: Owned, Second: Owned>(
  head_start: Duration,
  first: concurrent fn() -> First,
  second: concurrent fn() -> Second,
) -> (First, Second) {
  set_peer("sql", :slow(100ms))
  outcomes = tasks.all(
    () => {
      if head_start < 0s { wait(0s - head_start) }
      first()
    },
    () => {
      if head_start > 0s { wait(head_start) }
      second()
    },
  )

  set_peer("sql", :ok)
  outcomes
}

// Neither body has `confirm` unless it's true, so that most tests rely on its default.
data TestBilling { month: Text, confirm: Bool = false }
TestBilling is json.Json { omits_defaults = true }
data TestRise { percent: Percent, confirm: Bool = false }
TestRise is json.Json { omits_defaults = true }

pub fn month_body(month: Str, confirm: Bool = false) -> Text {
  json.encode(TestBilling { month, confirm })
}

pub fn bill(month: Str, confirm: Bool = false) -> Reply {
  office().post("/billings", month_body(month, confirm))
}

pub fn rise_body(percent: Percent, confirm: Bool = false) -> Text {
  json.encode(TestRise { percent, confirm })
}

pub fn raise_by(percent: Percent, confirm: Bool = false) -> Reply {
  office().post("/rises", rise_body(percent, confirm))
}

pub fn pay(parish: Int, amount: Money, reference: Str = "Cheque 1") -> Reply {
  body = json.object().put("amount", amount).put("reference", reference).finish()
  office().post("/parishes/{parish}/payments", body)
}

// The active parishes', in order of id.
pub fn balances() -> List<Money> {
  listed = office().get("/balances")
  List.filled_by(listed.int_at("items.size"), i => money_at(listed, "items.{i}.balance"))
}

pub fn money_at(reply: Reply, path: Str) -> Money {
  Money.read(reply.json_at(path)) else panic("that's an amount")
}

// Each entry on a page of a statement, as all of its JSON but its time.
pub fn entries_in(statement: Reply) -> List<Text> {
  List.filled_by(statement.int_at("items.size"), i => {
    time = "\"at\":{statement.json_at("items.{i}.at")},"
    statement.json_at("items.{i}").replace(time, "")
  })
}

pub fn entries_of(parish: Int) -> List<Text> {
  entries_in(office().get("/parishes/{parish}/statement"))
}

// Each parish, with what it pays.
pub fn funders_at(reply: Reply, path: Str) -> List<(Int, Money)> {
  List.filled_by(reply.int_at("{path}.size"), i => {
    (reply.int_at("{path}.{i}.parish_id"), money_at(reply, "{path}.{i}.amount"))
  })
}

pub fn funders_of(post: Int) -> List<(Int, Money)> {
  funders_at(office().get("/posts/{post}"), "contributions")
}

// Each one's kind and id.
pub fn obstacles_in(plan: Reply) -> List<(Text, Int)> {
  List.filled_by(plan.int_at("obstacles.size"), i => {
    (plan.text_at("obstacles.{i}.kind"), plan.int_at("obstacles.{i}.id"))
  })
}

pub fn obstacles_of(scheme: Int) -> List<(Text, Int)> {
  obstacles_in(office().get("/schemes/{scheme}/plan"))
}

pub fn transfers_of(scheme: Int) -> List<(Int, Int, Money)> {
  plan = office().get("/schemes/{scheme}/plan")
  List.filled_by(plan.int_at("transfers.size"), i => {
    at = "transfers.{i}"
    (plan.int_at("{at}.from"), plan.int_at("{at}.to"), money_at(plan, "{at}.amount"))
  })
}

// ## The diocese that most scenes start from

pub const ashby = 1
pub const east = 2
pub const west = 3
pub const colby = 4

pub const st_mary = 1
pub const st_john = 2
pub const vicar = 1

// Ashby has St Mary, of weight 2, St John, of weight 1, and a vicar, whom it funds with Colby.
pub fn set_up_diocese(from_ashby: Money = 20_000, from_colby: Money = 10_000) {
  for name in ["Ashby", "East", "West", "Colby"] { _ = new_parish(name) }
  for weight in [2, 1] { _ = new_church(ashby, weight) }
  _ = new_post(TestPost { parish: ashby, shares: [(ashby, from_ashby), (colby, from_colby)] })
}

// Gives Ashby a house, which is house 1, and puts the vicar in it.
pub fn house_the_vicar() {
  housed = json.object().put("house_id", new_house(ashby)).finish()
  expect office().patch("/posts/{vicar}", housed).status() == 200
}

pub const to_east = TestSuccessor { parish_id: east, churches: [st_mary], posts: [vicar] }
pub const to_west = TestSuccessor { parish_id: west, churches: [st_john] }

// Drafts a scheme that dissolves Ashby.
pub fn divide_ashby(successors: List<TestSuccessor> = [to_east, to_west]) -> Int {
  new_scheme([ashby], successors)
}

// The vicar's funders before that scheme, and after it.
pub const undivided: List<(Int, Money)> = [(ashby, 20_000), (colby, 10_000)]
pub const divided: List<(Int, Money)> = [(east, 13_333.33), (west, 6_666.67), (colby, 10_000)]
