// Runs generated schemes, rises, billings and payments on the server, and on a plain model that
// shares no code with it. The model numbers things from 0, and the server from 1.
import json
import random
import server/scenarios { Reply, TestClient }
import ./money { Money }
import ./plan { ObstacleKind }
import ./raising { Percent }
import ./scenes {
  TestPost, TestSuccessor, balances, bill, enact_with, entries_in, money_at, new_church, new_house,
  new_parish, new_post, new_scheme, new_treasurer, obstacles_in, office, outcome, pay, raise_by,
  with_server,
}

with scenarios

const parish_count = 6
const seed_count = 60

data ModelChurch { parish: Int, weight: Int }

// `cents` has what each parish pays.
data ModelPost { parish: Int?, house: Int?, is_occupied: Bool, cents: List<Int> }

data Model {
  active: List<Int>,
  churches: List<ModelChurch> = [],
  houses: List<Int> = [],
  posts: List<ModelPost> = [],
  month: Int,  // the next to bill, counting from 2027-01
  entries: List<List<ModelEntry>> = List.filled(parish_count, []),  // by parish
}

// `details` is the JSON of the fields that go with its kind.
data ModelEntry { kind: Text, cents: Int, details: Text }

// The Maps have the successor of each thing that the scheme assigns.
data ModelScheme {
  predecessors: List<Int>,
  successors: List<Int>,
  churches: Map<Int, Int> = Map(),
  houses: Map<Int, Int> = Map(),
  posts: Map<Int, Int> = Map(),
}

// What a scheme would do to every church, house and post, even if it's blocked.
data ModelPlan {
  obstacles: List<(Text, Int)> = [],
  dissolved: List<Int>,
  sole_heirs: Map<Int, Int> = Map(),
  churches: List<Int?> = [],
  houses: List<Int?> = [],
  posts: List<ModelPost> = [],
  transfers: List<(Int, Int, Int)> = [],  // from, to and cents
}

// The office may make a rise, bills some months and records some payments, and then tries a scheme.
data Turn {
  rise: Percent? = none,
  months: Int = 0,
  payments: List<(Int, Int)> = [],
  scheme: ModelScheme,
}

// ## The model

// Rounds each part down, and hands out the rest a cent at a time to whoever is furthest short.
fn divide(cents: Int, weights: [Int]) -> List<Int> {
  whole = weights.sum()
  var parts = weights.map(weight => cents * weight / whole)
  while parts.sum() < cents {
    var shortest = 0
    for i in 0..parts.size {
      if cents * weights[i] - parts[i] * whole
          > cents * weights[shortest] - parts[shortest] * whole {
        shortest = i
      }
    }

    parts[shortest] += 1
  }

  parts
}

fn Model.balance(self, parish: Int) -> Int { @entries[parish].sum(entry => entry.cents) }

fn Model.add_entry(edit self, parish: Int, kind: Str, cents: Int, details: Str) {
  if cents != 0 { @entries[parish].push(ModelEntry { kind, cents, details }) }
}

fn Model.stipends(self) -> Money { Money.units(@posts.sum(post => post.cents.sum())) }

// Pays each post's new stipend from its shares rounded down, and then a cent at a time from whoever
// is furthest short of the exact figure. Those figures are in ten-thousandths of a cent.
fn Model.raise(edit self, percent: Percent) {
  for edit post in @posts {
    exact = post.cents.map(cents => cents * 10_000 + cents * percent.units)
    post.cents = exact.map(figure => figure / 10_000)
    while exact.sum() - post.cents.sum() * 10_000 >= 5_000 {
      var shortest = 0
      for i in 0..exact.size {
        if exact[i] - post.cents[i] * 10_000 > exact[shortest] - post.cents[shortest] * 10_000 {
          shortest = i
        }
      }

      post.cents[shortest] += 1
    }
  }
}

fn month_text(month: Int) -> Text { "{2027 + month / 12}-{(month % 12 + 1).zero_pad(2)}" }

// Deals out each post's whole year a cent at a time, and charges this month's part.
fn Model.bill(edit self) {
  for i, post in copy @posts {
    var next = 0
    for parish, cents in post.cents {
      var year = List.filled(12, cents / 12)
      while year.sum() < cents {
        year[next] += 1
        next = if next == 11 { 0 } else { next + 1 }
      }

      details = "\"month\":\"{month_text(@month)}\",\"post_id\":{i + 1},\"title\":\"Vicar\""
      @add_entry(parish, "charge", year[@month % 12], details)
    }
  }

  @month += 1
}

fn Model.lead_up_to_scheme(edit self, turn: Turn) {
  if turn.rise is some(percent) { @raise(percent) }
  for _ in 0..turn.months { @bill() }
  for (parish, cents) in turn.payments {
    @add_entry(parish, "payment", -cents, `"reference":"Cheque 1"`)
  }
}

fn ModelScheme.covers(self, parish: Int?) -> Bool { parish is some(id) and @predecessors.has(id) }

fn Model.wrong_names(self, scheme: ModelScheme) -> List<(Text, Int)> {
  var found = List<(Text, Int)>()
  for parish in 0..parish_count {
    if (scheme.covers(parish) or scheme.successors.has(parish)) and not @active.has(parish) {
      found.push(("parish_not_active", parish))
    }
  }

  for i, _ in scheme.churches {
    if not scheme.covers(@churches[i].parish) { found.push(("church_not_in_scheme", i)) }
  }

  for i, _ in scheme.houses {
    if not scheme.covers(@houses[i]) { found.push(("house_not_in_scheme", i)) }
  }

  for i, _ in scheme.posts {
    if not scheme.covers(@posts[i].parish) { found.push(("post_not_in_scheme", i)) }
  }

  found
}

fn Model.plan(self, scheme: ModelScheme) -> ModelPlan {
  dissolved = scheme.predecessors.filter(parish => not scheme.successors.has(parish))
  var plan = ModelPlan { obstacles: @wrong_names(scheme), dissolved }

  // These are by the parish that a church comes from.
  var weights = List.filled(parish_count, List.filled(parish_count, 0))
  var takers = List.filled(parish_count, List<Int?>())
  for i, church in @churches {
    var to: Int? = if dissolved.has(church.parish) { none } else { church.parish }
    if scheme.covers(church.parish) and scheme.churches.has(i) { to = scheme.churches[i] }
    plan.churches.push(to)
    _ = takers[church.parish].push_unique(to)
    if to is some(taker) {
      weights[church.parish][taker] += church.weight
    } else {
      plan.obstacles.push(("church_without_successor", i))
    }
  }

  for parish in dissolved {
    if takers[parish] is [some(only)] { plan.sole_heirs[parish] = only }
    if takers[parish].is_empty() and scheme.successors is [only] { plan.sole_heirs[parish] = only }
  }

  carried_to: List<Int?> = List.filled_by(parish_count, parish => {
    if dissolved.has(parish) { plan.sole_heirs.get(parish) } else { some(parish) }
  })

  for i, parish in @houses {
    plan.houses.push(scheme.houses.get(i) else carried_to[parish])
    if plan.houses[i] is none { plan.obstacles.push(("house_without_successor", i)) }
  }

  for i, post in @posts {
    var moved = ModelPost { ..post, cents: List.filled(parish_count, 0) }
    if post.parish is some(parish) { moved.parish = scheme.posts.get(i) else carried_to[parish] }
    if post.is_occupied and moved.parish is none {
      plan.obstacles.push(("post_without_successor", i))
    }

    if post.house is some(house) and (moved.parish is none or moved.parish != plan.houses[house]) {
      moved.house = none
    }

    for parish, cents in post.cents {
      if weights[parish].sum() > 0 {
        for to, part in divide(cents, weights[parish]) { moved.cents[to] += part }
      } else if plan.sole_heirs.get(parish) is some(heir) {
        moved.cents[heir] += cents
      } else {
        moved.cents[parish] += cents
        if cents > 0 and dissolved.has(parish) {
          _ = plan.obstacles.push_unique(("parish_without_weight", parish))
        }
      }
    }

    plan.posts.push(moved)
  }

  for parish in dissolved.sorted() {
    balance = @balance(parish)
    if balance == 0 { continue }
    if weights[parish].sum() > 0 {
      for to, part in divide(balance.abs(), weights[parish]) {
        if part > 0 { plan.transfers.push((parish, to, part * balance.sign())) }
      }
    } else if plan.sole_heirs.get(parish) is some(heir) {
      plan.transfers.push((parish, heir, balance))
    } else {
      _ = plan.obstacles.push_unique(("parish_without_weight", parish))
    }
  }

  plan
}

fn Model.enact(edit self, plan: ModelPlan, scheme_id: Int = 0) {
  @active.retain(parish => not plan.dissolved.has(parish))
  for i, to in plan.churches {
    @churches[i].parish = to else panic("the plan has no obstacles")
  }

  for i, to in plan.houses { @houses[i] = to else panic("the plan has no obstacles") }
  @posts = plan.posts
  for parish in 0..parish_count {
    gained = plan.transfers.sum(((_, to, cents)) => if to == parish { cents } else { 0 })
    net = if plan.dissolved.has(parish) { -@balance(parish) } else { gained }
    @add_entry(parish, "transfer", net, "\"scheme_id\":{scheme_id}")
  }
}

// ## Generating

fn pick(edit rng: random.Rng, choices: [Int]) -> Int { choices[rng.below(choices.size)] }

fn any_diocese(edit rng: random.Rng, month: Int) -> Model {
  var model = Model { active: List.filled_by(parish_count, parish => parish), month }
  for _ in 0..12 {
    model.churches.push(ModelChurch { parish: rng.below(parish_count), weight: rng.below(5) })
  }

  for house in 0..4 {
    parish = rng.below(parish_count)
    model.houses.push(parish)
    model.posts.push(ModelPost {
      parish,
      house: if rng.below(4) > 0 { house } else { none },
      is_occupied: rng.below(2) == 0,
      cents: List.filled_by(parish_count, _ => pick(edit rng, [0, 0, 0, 1, 100, 1_234_567])),
    })
  }

  model
}

// Now and then it leaves something unassigned.
fn any_scheme(edit rng: random.Rng, model: Model) -> ModelScheme {
  predecessors = Set.of(List.filled_by(2, _ => pick(edit rng, model.active))).keys()
  successors = Set.of(List.filled_by(1 + rng.below(3), _ => pick(edit rng, model.active))).keys()
  var scheme = ModelScheme { predecessors, successors }
  for i, church in model.churches {
    if predecessors.has(church.parish) and rng.below(12) > 0 {
      scheme.churches[i] = pick(edit rng, successors)
    }
  }

  for i, parish in model.houses {
    if predecessors.has(parish) and rng.below(4) > 0 {
      scheme.houses[i] = pick(edit rng, successors)
    }
  }

  for i, post in model.posts {
    if post.parish is some(parish) and predecessors.has(parish) and rng.below(2) > 0 {
      scheme.posts[i] = pick(edit rng, successors)
    }
  }

  scheme
}

// Has the scheme name one more thing, which it often has no power over.
fn add_stray_name(edit rng: random.Rng, edit scheme: ModelScheme, model: Model) {
  successor = pick(edit rng, scheme.successors)
  match rng.below(5) {
    0 => _ = scheme.predecessors.push_unique(rng.below(parish_count))
    1 => _ = scheme.successors.push_unique(rng.below(parish_count))
    2 => scheme.churches[rng.below(model.churches.size)] = successor
    3 => scheme.houses[rng.below(model.houses.size)] = successor
    else => scheme.posts[rng.below(model.posts.size)] = successor
  }
}

// Some of these leave a credit, and some settle what was owed before the turn.
fn any_payments(edit rng: random.Rng, model: Model) -> List<(Int, Int)> {
  var payments = List<(Int, Int)>()
  for parish in model.active {
    cents = pick(edit rng, [0, 0, 0, 0, 1, -7, 2_000_003, model.balance(parish)])
    if cents != 0 { payments.push((parish, cents)) }
  }

  payments
}

fn any_percent(edit rng: random.Rng) -> Percent {
  Percent.units(pick(edit rng, [1, 250, 5_000, 10_000, 1 + rng.below(10_000)]))
}

// A diocese, and turns to take in it, which bill twelve months in all.
fn any_run(seed: Int, has_rises: Bool = false) -> (Model, List<Turn>) {
  var rng = random.new(seed), strays = random.new(seed + seed_count)
  var payers = random.new(seed + 2 * seed_count)
  first = any_diocese(edit rng, month: seed % 12)
  var model = copy first, turns = List<Turn>()
  for round in 0..6 {
    scheme = any_scheme(edit rng, model)
    var turn = Turn { months: 2, payments: any_payments(edit payers, model), scheme }
    if has_rises { turn.rise = any_percent(edit payers) }
    model.lead_up_to_scheme(turn)
    plan = model.plan(scheme)
    if round % 3 == 2 {
      var stray = copy scheme
      add_stray_name(edit strays, edit stray, model)
      if not model.plan(stray).obstacles.is_empty() {
        turns.push(Turn { ..turn, scheme: stray })
        turn = Turn { scheme }
      }
    }

    turns.push(turn)
    if plan.obstacles.is_empty() { model.enact(plan) }
  }

  // The schemes above seldom strand a balance without a share, so this one sets out to.
  for parish in model.active {
    if model.balance(parish) != 0 and model.posts.all(post => post.cents[parish] == 0) {
      turns.push(Turn { scheme: ModelScheme { predecessors: [parish], successors: [] } })
    }
  }

  (first, turns)
}

test "the generated schemes meet every kind of obstacle, and many meet none" {
  var kinds = Set<Text>(), enacted = 0
  for seed in 0..seed_count {
    (first, turns) = any_run(seed)
    var model = first
    for turn in turns {
      model.lead_up_to_scheme(turn)
      plan = model.plan(turn.scheme)
      kinds.extend(plan.obstacles.map(obstacle => copy obstacle.0))
      if plan.obstacles.is_empty() {
        model.enact(plan)
        enacted += 1
      }
    }
  }

  expect kinds == Set.of(ObstacleKind.all.map(kind => Text(kind.name))) and enacted >= 150
}

test "the generated schemes pass on shares of parishes with no churches, and with no weight" {
  var churchless = 0, weightless = 0
  for seed in 0..seed_count {
    (first, turns) = any_run(seed)
    var model = first
    for turn in turns {
      model.lead_up_to_scheme(turn)
      plan = model.plan(turn.scheme)
      if not plan.obstacles.is_empty() { continue }
      for parish in plan.dissolved {
        if model.posts.all(post => post.cents[parish] == 0) { continue }
        own = model.churches.filter(church => church.parish == parish)
        if own.is_empty() {
          churchless += 1
        } else if own.all(church => church.weight == 0) {
          weightless += 1
        }
      }

      model.enact(plan)
    }
  }

  expect churchless >= 5 and weightless >= 5
}

test "the generated schemes pass on debts and credits, and some are stopped by a balance alone" {
  var debts = 0, credits = 0, stopped = 0
  for seed in 0..seed_count {
    (first, turns) = any_run(seed)
    var model = first
    for turn in turns {
      model.lead_up_to_scheme(turn)
      plan = model.plan(turn.scheme)
      stopped += plan.obstacles.count(((kind, parish)) => {
        kind == "parish_without_weight" and model.posts.all(post => post.cents[parish] == 0)
      })

      if not plan.obstacles.is_empty() { continue }
      debts += plan.transfers.count(each => each.2 > 0)
      credits += plan.transfers.count(each => each.2 < 0)
      model.enact(plan)
    }
  }

  expect debts >= 20 and credits >= 20 and stopped >= 5
}

// ## The server

fn ModelPost.shares(self) -> List<(Int, Money)> {
  List
    .filled_by(parish_count, parish => (parish + 1, Money.units(@cents[parish])))
    .filter(share => share.1 > 0)
}

fn set_up(model: Model) {
  for _ in model.active { _ = new_parish("Ashby") }
  for church in model.churches { _ = new_church(church.parish + 1, church.weight) }
  for parish in model.houses { _ = new_house(parish + 1) }
  for post in model.posts {
    _ = new_post(TestPost {
      parish: post.parish.map(parish => parish + 1),
      house: post.house.map(house => house + 1),
      holder: if post.is_occupied { "Ann Lee" } else { none },
      shares: post.shares(),
    })
  }
}

fn given_to(parish: Int, assigned: Map<Int, Int>) -> List<Int> {
  assigned.keys().filter(i => assigned[i] == parish).map(i => i + 1)
}

fn submit(scheme: ModelScheme) -> Int {
  successors = scheme.successors.map(parish => TestSuccessor {
    parish_id: parish + 1,
    churches: given_to(parish, scheme.churches),
    houses: given_to(parish, scheme.houses),
    posts: given_to(parish, scheme.posts),
  })

  new_scheme(scheme.predecessors.map(parish => parish + 1), successors)
}

fn id_or_null(index: Int?) -> Text {
  if index is some(i) { "{i + 1}" } else { "null" }
}

fn json_list(items: [Text]) -> Text { "[{items.join(",")}]" }

fn ModelPost.contributions_json(self) -> Text {
  json_list(@shares().map(((parish, amount)) => {
    json.object().put("parish_id", parish).put("amount", amount).finish()
  }))
}

fn ModelPost.flags_json(self) -> Text {
  match (@parish, @house) {
    (none, _) => `["no_parish","no_house"]`
    (_, none) => `["no_house"]`
    else => "[]"
  }
}

fn expect_post_at(reply: Reply, path: Str, post: ModelPost) {
  expect reply.json_at("{path}.parish_id") == id_or_null(post.parish)
  expect reply.json_at("{path}.house_id") == id_or_null(post.house)
  expect reply.json_at("{path}.contributions") == post.contributions_json()
}

// The predecessors' churches or houses, where `from` and `to` have an item for each in the diocese.
fn moves_json(scheme: ModelScheme, from: [Int], to: [Int?]) -> Text {
  var moves = List<Text>()
  for i, parish in from {
    if not scheme.covers(parish) { continue }
    moves.push("\{\"id\":{i + 1},\"from\":{parish + 1},\"to\":{id_or_null(to[i])}}")
  }

  json_list(moves)
}

fn expect_plan_is(shown: Reply, model: Model, scheme: ModelScheme, plan: ModelPlan) {
  obstacles = obstacles_in(shown).map(((kind, id)) => (copy kind, id - 1))
  expect obstacles.sorted() == plan.obstacles.sorted()
  expect shown.json_at("dissolved") == json.encode(plan.dissolved.map(parish => parish + 1))
  expect shown.json_at("churches")
    == moves_json(scheme, model.churches.map(church => church.parish), plan.churches)
  expect shown.json_at("houses") == moves_json(scheme, model.houses, plan.houses)

  // It lists the posts that a predecessor has or funds.
  var at = 0
  for i, post in model.posts {
    is_funded = scheme.predecessors.any(parish => post.cents[parish] > 0)
    if not scheme.covers(post.parish) and not is_funded { continue }
    expect shown.int_at("posts.{at}.id") == i + 1
    expect shown.json_at("posts.{at}.occupied") == "{post.is_occupied}"
    expect shown.json_at("posts.{at}.stipend") == "{Money.units(post.cents.sum())}"
    expect_post_at(shown, "posts.{at}.before", post)
    expect_post_at(shown, "posts.{at}.after", plan.posts[i])
    expect shown.json_at("posts.{at}.flags") == plan.posts[i].flags_json()
    at += 1
  }

  expect shown.int_at("posts.size") == at
  expect shown.json_at("transfers") == json_list(plan.transfers.map(((from, to, cents)) => {
    "\{\"from\":{from + 1},\"to\":{to + 1},\"amount\":{Money.units(cents)}}"
  }))
}

fn expect_server_is(model: Model) {
  (parishes, churches) = (office().get("/parishes"), office().get("/churches"))
  (houses, posts) = (office().get("/houses"), office().get("/posts"))
  for i in 0..parish_count {
    expect (parishes.json_at("items.{i}.dissolved_by") == "null") == model.active.has(i)
  }

  for i, church in model.churches {
    expect churches.int_at("items.{i}.parish_id") == church.parish + 1
  }

  for i, parish in model.houses { expect houses.int_at("items.{i}.parish_id") == parish + 1 }
  for i, post in model.posts {
    expect_post_at(posts, "items.{i}", post)
    expect posts.json_at("items.{i}.flags") == post.flags_json()
  }

  expect balances() == model.active.map(parish => Money.units(model.balance(parish)))
}

fn expect_treasurer_sees(treasurer: TestClient, parish: Int, model: Model) {
  var owed = List<Text>()
  for i, post in model.posts {
    if post.cents[parish] == 0 { continue }
    amount = Money.units(post.cents[parish])
    owed.push(
      json.object().put("post_id", i + 1).put("title", "Vicar").put("amount", amount).finish()
    )
  }

  statement = treasurer.get("/obligations")
  expect statement.json_at("items") == json_list(owed)
  expect statement.json_at("total") == "{Money.units(model.posts.sum(post => post.cents[parish]))}"

  own = treasurer.get("/statement")
  expect money_at(own, "balance") == Money.units(model.balance(parish))
  expect entries_in(own) == model.entries[parish].map(entry => {
    "\{\"kind\":\"{entry.kind}\",\"amount\":{Money.units(entry.cents)},{entry.details}}"
  })
}

// One of more than 10 is refused until it's confirmed.
fn make_rise(percent: Percent) -> Reply {
  unconfirmed = raise_by(percent)
  if percent <= 10 { return unconfirmed }
  expect outcome(unconfirmed) == "confirm_needed"
  raise_by(percent, confirm: true)
}

// Returns all that was billed.
fn expect_server_follows_model(first: Model, turns: [Turn]) -> Money {
  var model = copy first
  set_up(model)
  treasurers = model.active.map(parish => new_treasurer("treasurer{parish}", parish + 1))
  var billed: Money = 0, paid: Money = 0
  for turn in turns {
    raised = if turn.rise is some(percent) { some(make_rise(percent)) } else { none }
    for i in 0..turn.months {
      // The present month is 2027-01, so a first month after 2027-02 has to be confirmed.
      month = model.month + i
      var billing = bill(month_text(month))
      if month == first.month and month > 1 {
        expect outcome(billing) == "confirm_needed"
        billing = bill(month_text(month), confirm: true)
      }

      billed += money_at(billing, "total")
    }

    for (parish, cents) in turn.payments {
      expect pay(parish + 1, Money.units(cents)).status() == 201
      paid += Money.units(cents)
    }

    stipends_before = model.stipends()
    model.lead_up_to_scheme(turn)
    if raised is some(totals) {
      expect money_at(totals, "before") == stipends_before
      expect money_at(totals, "after") == model.stipends()
    }

    scheme = turn.scheme
    (id, plan) = (submit(scheme), model.plan(scheme))
    shown = office().get("/schemes/{id}/plan")
    expect_plan_is(shown, model, scheme, plan)

    enacted = enact_with(id, shown.text_at("fingerprint"))
    if plan.obstacles.is_empty() {
      expect enacted.status() == 200 and enacted.body == shown.body
      expect office().get("/schemes/{id}/plan").body == shown.body
      model.enact(plan, scheme_id: id)
    } else {
      expect enacted.status() == 409 and enacted.text_at("code") == "scheme_blocked"
    }

    expect_server_is(model)
    expect balances().sum() == billed - paid
  }

  for parish, treasurer in treasurers { expect_treasurer_sees(treasurer, parish, model) }
  billed
}

test "each of a run of schemes shows the plan that the model says, and then does just that" {
  set_time_limit(5m)
  (first, turns) = any_run(each(0..seed_count))
  with_server(() => {
    // Whatever the schemes did, twelve months have charged the stipends exactly.
    expect expect_server_follows_model(first, turns) == first.stipends()
  })
}

test "rises between the schemes change the posts, the plans and the charges as the model says" {
  set_time_limit(5m)
  (first, turns) = any_run(each(0..20), has_rises: true)
  with_server(() => { _ = expect_server_follows_model(first, turns) })
}
