// Takes each generated run on the server and on the model, and expects them to agree.
import json
import server/scenarios { Reply, TestClient }
import ./model { Model, ModelPlan, ModelPost, ModelScheme, Turn, month_text, parish_count }
import ./model_runs { any_run, seed_count }
import ./money { Money }
import ./raising { Percent }
import ./scenes {
  TestPost, TestSuccessor, balances, bill, enact_with, entries_in, money_at, new_church, new_house,
  new_parish, new_post, new_scheme, new_treasurer, obstacles_in, office, outcome, pay, raise_by,
  with_server,
}

with scenarios

// ## Sending what the model has

fn ModelPost.shares(self) -> List<(Int, Money)> {
  List
    .filled_by(parish_count, parish => (parish + 1, Money.units(@cents[parish])))
    .filter(share => share.1 > 0)
}

fn set_up(model: Model) {
  for _ in model.active { _ = new_parish("Ashby") }
  for church in model.churches { _ = new_church(church.parish + 1, church.weight) }
  for parish in model.houses { _ = new_house(parish + 1) }
  for post in model.posts {
    _ = new_post(TestPost {
      parish: post.parish.map(parish => parish + 1),
      house: post.house.map(house => house + 1),
      holder: if post.is_occupied { "Ann Lee" } else { none },
      shares: post.shares(),
    })
  }
}

fn given_to(parish: Int, assigned: Map<Int, Int>) -> List<Int> {
  assigned.keys().filter(i => assigned[i] == parish).map(i => i + 1)
}

fn submit(scheme: ModelScheme) -> Int {
  successors = scheme.successors.map(parish => TestSuccessor {
    parish_id: parish + 1,
    churches: given_to(parish, scheme.churches),
    houses: given_to(parish, scheme.houses),
    posts: given_to(parish, scheme.posts),
  })

  new_scheme(scheme.predecessors.map(parish => parish + 1), successors)
}

// ## Comparing replies

fn id_or_null(index: Int?) -> Text {
  if index is some(i) { "{i + 1}" } else { "null" }
}

fn json_list(items: [Text]) -> Text { "[{items.join(",")}]" }

fn ModelPost.contributions_json(self) -> Text {
  json_list(@shares().map(((parish, amount)) => {
    json.object().put("parish_id", parish).put("amount", amount).finish()
  }))
}

fn ModelPost.flags_json(self) -> Text {
  match (@parish, @house) {
    (none, _) => `["no_parish","no_house"]`
    (_, none) => `["no_house"]`
    else => "[]"
  }
}

fn expect_post_at(reply: Reply, path: Str, post: ModelPost) {
  expect reply.json_at("{path}.parish_id") == id_or_null(post.parish)
  expect reply.json_at("{path}.house_id") == id_or_null(post.house)
  expect reply.json_at("{path}.contributions") == post.contributions_json()
}

// The predecessors' churches or houses, where `from` and `to` have an item for each in the diocese.
fn moves_json(scheme: ModelScheme, from: [Int], to: [Int?]) -> Text {
  var moves = List<Text>()
  for i, parish in from {
    if not scheme.covers(parish) { continue }
    moves.push("\{\"id\":{i + 1},\"from\":{parish + 1},\"to\":{id_or_null(to[i])}}")
  }

  json_list(moves)
}

fn expect_plan_is(shown: Reply, model: Model, scheme: ModelScheme, plan: ModelPlan) {
  obstacles = obstacles_in(shown).map(((kind, id)) => (copy kind, id - 1))
  expect obstacles.sorted() == plan.obstacles.sorted()
  expect shown.json_at("dissolved") == json.encode(plan.dissolved.map(parish => parish + 1))
  expect shown.json_at("churches")
    == moves_json(scheme, model.churches.map(church => church.parish), plan.churches)
  expect shown.json_at("houses") == moves_json(scheme, model.houses, plan.houses)

  // It lists the posts that a predecessor has or funds.
  var at = 0
  for i, post in model.posts {
    is_funded = scheme.predecessors.any(parish => post.cents[parish] > 0)
    if not scheme.covers(post.parish) and not is_funded { continue }
    expect shown.int_at("posts.{at}.id") == i + 1
    expect shown.json_at("posts.{at}.occupied") == "{post.is_occupied}"
    expect shown.json_at("posts.{at}.stipend") == "{Money.units(post.cents.sum())}"
    expect_post_at(shown, "posts.{at}.before", post)
    expect_post_at(shown, "posts.{at}.after", plan.posts[i])
    expect shown.json_at("posts.{at}.flags") == plan.posts[i].flags_json()
    at += 1
  }

  expect shown.int_at("posts.size") == at
  expect shown.json_at("transfers") == json_list(plan.transfers.map(((from, to, cents)) => {
    "\{\"from\":{from + 1},\"to\":{to + 1},\"amount\":{Money.units(cents)}}"
  }))
}

fn expect_server_is(model: Model) {
  (parishes, churches) = (office().get("/parishes"), office().get("/churches"))
  (houses, posts) = (office().get("/houses"), office().get("/posts"))
  for i in 0..parish_count {
    expect (parishes.json_at("items.{i}.dissolved_by") == "null") == model.active.has(i)
  }

  for i, church in model.churches {
    expect churches.int_at("items.{i}.parish_id") == church.parish + 1
  }

  for i, parish in model.houses { expect houses.int_at("items.{i}.parish_id") == parish + 1 }
  for i, post in model.posts {
    expect_post_at(posts, "items.{i}", post)
    expect posts.json_at("items.{i}.flags") == post.flags_json()
  }

  expect balances() == model.active.map(parish => Money.units(model.balance(parish)))
}

fn expect_treasurer_sees(treasurer: TestClient, parish: Int, model: Model) {
  var owed = List<Text>()
  for i, post in model.posts {
    if post.cents[parish] == 0 { continue }
    amount = Money.units(post.cents[parish])
    owed.push(
      json.object().put("post_id", i + 1).put("title", "Vicar").put("amount", amount).finish()
    )
  }

  statement = treasurer.get("/obligations")
  expect statement.json_at("items") == json_list(owed)
  expect statement.json_at("total") == "{Money.units(model.posts.sum(post => post.cents[parish]))}"

  own = treasurer.get("/statement")
  expect money_at(own, "balance") == Money.units(model.balance(parish))
  expect entries_in(own) == model.entries[parish].map(entry => {
    "\{\"kind\":\"{entry.kind}\",\"amount\":{Money.units(entry.cents)},{entry.details}}"
  })
}

// ## Taking each step on both

// One of more than 10 is refused until it's confirmed.
fn raise_both(edit model: Model, percent: Percent) {
  var totals = raise_by(percent)
  if percent > 10 {
    expect outcome(totals) == "confirm_needed"
    totals = raise_by(percent, confirm: true)
  }

  expect money_at(totals, "before") == model.stipends()
  model.raise(percent)
  expect money_at(totals, "after") == model.stipends()
}

// Returns the month's total. The present month is 2027-01, so a first month after 2027-02 has to be
// confirmed.
fn bill_both(edit model: Model, is_first: Bool) -> Money {
  month = month_text(model.month)
  var billing = bill(month)
  if is_first and model.month > 1 {
    expect outcome(billing) == "confirm_needed"
    billing = bill(month, confirm: true)
  }

  model.bill()
  money_at(billing, "total")
}

fn pay_both(edit model: Model, parish: Int, cents: Int) {
  expect pay(parish + 1, Money.units(cents)).status() == 201
  model.pay(parish, cents)
}

fn try_scheme_on_both(edit model: Model, scheme: ModelScheme) {
  (id, plan) = (submit(scheme), model.plan(scheme))
  shown = office().get("/schemes/{id}/plan")
  expect_plan_is(shown, model, scheme, plan)

  enacted = enact_with(id, shown.text_at("fingerprint"))
  if plan.obstacles.is_empty() {
    expect enacted.status() == 200 and enacted.body == shown.body
    expect office().get("/schemes/{id}/plan").body == shown.body
    model.enact(plan, scheme_id: id)
  } else {
    expect outcome(enacted) == "scheme_blocked"
  }
}

// Returns all that was billed.
fn expect_server_follows_model(first: Model, turns: [Turn]) -> Money {
  var model = copy first
  set_up(model)
  treasurers = model.active.map(parish => new_treasurer("treasurer{parish}", parish + 1))
  var billed: Money = 0, paid: Money = 0
  for turn in turns {
    if turn.rise is some(percent) { raise_both(edit model, percent) }
    for _ in 0..turn.months {
      billed += bill_both(edit model, is_first: model.month == first.month)
    }

    for (parish, cents) in turn.payments {
      pay_both(edit model, parish, cents)
      paid += Money.units(cents)
    }

    try_scheme_on_both(edit model, turn.scheme)
    expect_server_is(model)
    expect balances().sum() == billed - paid
  }

  for parish, treasurer in treasurers { expect_treasurer_sees(treasurer, parish, model) }
  billed
}

test "each of a run of schemes shows the plan that the model says, and then does just that" {
  set_time_limit(5m)
  (first, turns) = any_run(each(0..seed_count))
  with_server(() => {
    // Whatever the schemes did, twelve months have charged the stipends exactly.
    expect expect_server_follows_model(first, turns) == first.stipends()
  })
}

test "rises between the schemes change the posts, the plans and the charges as the model says" {
  set_time_limit(5m)
  (first, turns) = any_run(each(0..20), has_rises: true)
  with_server(() => { _ = expect_server_follows_model(first, turns) })
}
