// Generates the runs that the server is compared on, and tests that they reach the rare cases.
import random
import ./model { Model, ModelChurch, ModelPlan, ModelPost, ModelScheme, Turn, parish_count }
import ./plan { ObstacleKind }
import ./raising { Percent }

pub const seed_count = 60

fn pick(edit rng: random.Rng, choices: [Int]) -> Int { choices[rng.below(choices.size)] }

fn any_diocese(edit rng: random.Rng, month: Int) -> Model {
  var model = Model { active: List.filled_by(parish_count, parish => parish), month }
  for _ in 0..12 {
    model.churches.push(ModelChurch { parish: rng.below(parish_count), weight: rng.below(5) })
  }

  for house in 0..4 {
    parish = rng.below(parish_count)
    model.houses.push(parish)
    model.posts.push(ModelPost {
      parish,
      house: if rng.below(4) > 0 { house } else { none },
      is_occupied: rng.below(2) == 0,
      cents: List.filled_by(parish_count, _ => pick(edit rng, [0, 0, 0, 1, 100, 1_234_567])),
    })
  }

  model
}

// Now and then it leaves something unassigned.
fn any_scheme(edit rng: random.Rng, model: Model) -> ModelScheme {
  predecessors = Set.of(List.filled_by(2, _ => pick(edit rng, model.active))).keys()
  successors = Set.of(List.filled_by(1 + rng.below(3), _ => pick(edit rng, model.active))).keys()
  var scheme = ModelScheme { predecessors, successors }
  for i, church in model.churches {
    if predecessors.has(church.parish) and rng.below(12) > 0 {
      scheme.churches[i] = pick(edit rng, successors)
    }
  }

  for i, parish in model.houses {
    if predecessors.has(parish) and rng.below(4) > 0 {
      scheme.houses[i] = pick(edit rng, successors)
    }
  }

  for i, post in model.posts {
    if post.parish is some(parish) and predecessors.has(parish) and rng.below(2) > 0 {
      scheme.posts[i] = pick(edit rng, successors)
    }
  }

  scheme
}

// Has the scheme name one more thing, which it often has no power over.
fn add_stray_name(edit rng: random.Rng, edit scheme: ModelScheme, model: Model) {
  successor = pick(edit rng, scheme.successors)
  match rng.below(5) {
    0 => _ = scheme.predecessors.push_unique(rng.below(parish_count))
    1 => _ = scheme.successors.push_unique(rng.below(parish_count))
    2 => scheme.churches[rng.below(model.churches.size)] = successor
    3 => scheme.houses[rng.below(model.houses.size)] = successor
    else => scheme.posts[rng.below(model.posts.size)] = successor
  }
}

// Some of these leave a credit, and some settle what was owed before the turn.
fn any_payments(edit rng: random.Rng, model: Model) -> List<(Int, Int)> {
  var payments = List<(Int, Int)>()
  for parish in model.active {
    cents = pick(edit rng, [0, 0, 0, 0, 1, -7, 2_000_003, model.balance(parish)])
    if cents != 0 { payments.push((parish, cents)) }
  }

  payments
}

fn any_percent(edit rng: random.Rng) -> Percent {
  Percent.units(pick(edit rng, [1, 250, 5_000, 10_000, 1 + rng.below(10_000)]))
}

// A diocese, and turns to take in it, which bill twelve months in all.
pub fn any_run(seed: Int, has_rises: Bool = false) -> (Model, List<Turn>) {
  // Each kind of choice has its own stream, so drawing more of one kind, as a run with rises does,
  // doesn't shift the draws of the others. The offsets keep any two streams from sharing a seed.
  var for_schemes = random.new(seed)
  var for_strays = random.new(seed + seed_count)
  var for_money = random.new(seed + 2 * seed_count)

  first = any_diocese(edit for_schemes, month: seed % 12)
  var model = copy first, turns = List<Turn>()
  for round in 0..6 {
    scheme = any_scheme(edit for_schemes, model)
    var turn = Turn { months: 2, payments: any_payments(edit for_money, model), scheme }
    if has_rises { turn.rise = any_percent(edit for_money) }
    model.lead_up_to_scheme(turn)
    plan = model.plan(scheme)
    if round % 3 == 2 {
      var stray = copy scheme
      add_stray_name(edit for_strays, edit stray, model)
      if not model.plan(stray).obstacles.is_empty() {
        turns.push(Turn { ..turn, scheme: stray })
        turn = Turn { scheme }
      }
    }

    turns.push(turn)
    if plan.obstacles.is_empty() { model.enact(plan) }
  }

  // The schemes above seldom strand a balance without a share, so this one sets out to.
  for parish in model.active {
    if model.balance(parish) != 0 and model.posts.all(post => post.cents[parish] == 0) {
      turns.push(Turn { scheme: ModelScheme { predecessors: [parish], successors: [] } })
    }
  }

  (first, turns)
}

// ## What the runs reach

// A scheme's plan, and the diocese that it was made for.
data Attempt { model: Model, plan: ModelPlan }

fn Attempt.is_enacted(self) -> Bool { @plan.obstacles.is_empty() }

fn Attempt.is_funder(self, parish: Int) -> Bool {
  @model.posts.any(post => post.cents[parish] != 0)
}

// Replays every seed's run on the model alone.
fn every_attempt() -> List<Attempt> {
  var attempts = List<Attempt>()
  for seed in 0..seed_count {
    (first, turns) = any_run(seed)
    var model = first
    for turn in turns {
      model.lead_up_to_scheme(turn)
      attempt = Attempt { model, plan: model.plan(turn.scheme) }
      if attempt.is_enacted() { model.enact(attempt.plan) }
      attempts.push(attempt)
    }
  }

  attempts
}

test "the generated schemes meet every kind of obstacle, and many meet none" {
  attempts = every_attempt()
  kinds = attempts.flat_map(attempt => attempt.plan.obstacles.map(obstacle => copy obstacle.0))
  expect Set.of(kinds) == Set.of(ObstacleKind.all.map(kind => Text(kind.name)))
  expect attempts.count(attempt => attempt.is_enacted()) >= 150
}

test "the generated schemes pass on shares of parishes with no churches, and with no weight" {
  var churchless = 0, weightless = 0
  for attempt in every_attempt().filter(attempt => attempt.is_enacted()) {
    for parish in attempt.plan.dissolved.filter(parish => attempt.is_funder(parish)) {
      own = attempt.model.churches.filter(church => church.parish == parish)
      if own.is_empty() {
        churchless += 1
      } else if own.all(church => church.weight == 0) {
        weightless += 1
      }
    }
  }

  expect churchless >= 5 and weightless >= 5
}

test "the generated schemes pass on debts and credits, and some are stopped by a balance alone" {
  var debts = 0, credits = 0, stopped = 0
  for attempt in every_attempt() {
    stopped += attempt.plan.obstacles.count(((kind, parish)) => {
      kind == "parish_without_weight" and not attempt.is_funder(parish)
    })

    if not attempt.is_enacted() { continue }
    debts += attempt.plan.transfers.count(each => each.2 > 0)
    credits += attempt.plan.transfers.count(each => each.2 < 0)
  }

  expect debts >= 20 and credits >= 20 and stopped >= 5
}
