// A plain model of schemes, rises, billings and payments, which shares no code with the server. It
// numbers things from 0, and the server from 1. src/model_comparison.tests compares the two.
import ./money { Money }
import ./raising { Percent }

pub const parish_count = 6

pub data ModelChurch { parish: Int, weight: Int }

// `cents` has what each parish pays.
pub data ModelPost { parish: Int?, house: Int?, is_occupied: Bool, cents: List<Int> }

pub data Model {
  active: List<Int>,
  churches: List<ModelChurch> = [],
  houses: List<Int> = [],
  posts: List<ModelPost> = [],
  month: Int,  // the next to bill, counting from 2027-01
  entries: List<List<ModelEntry>> = List.filled(parish_count, []),  // by parish
}

// `details` is the JSON of the fields that go with its kind.
pub data ModelEntry { kind: Text, cents: Int, details: Text }

// The Maps have the successor of each thing that the scheme assigns.
pub data ModelScheme {
  predecessors: List<Int>,
  successors: List<Int>,
  churches: Map<Int, Int> = Map(),
  houses: Map<Int, Int> = Map(),
  posts: Map<Int, Int> = Map(),
}

// What a scheme would do to every church, house and post, even if it's blocked.
pub data ModelPlan {
  obstacles: List<(Text, Int)> = [],
  dissolved: List<Int>,
  sole_heirs: Map<Int, Int> = Map(),
  churches: List<Int?> = [],
  houses: List<Int?> = [],
  posts: List<ModelPost> = [],
  transfers: List<(Int, Int, Int)> = [],  // from, to and cents
}

// The office may make a rise, bills some months and records some payments, and then tries a scheme.
pub data Turn {
  rise: Percent? = none,
  months: Int = 0,
  payments: List<(Int, Int)> = [],
  scheme: ModelScheme,
}

// Rounds each part down, and hands out the rest a cent at a time to whoever is furthest short.
fn divide(cents: Int, weights: [Int]) -> List<Int> {
  whole = weights.sum()
  var parts = weights.map(weight => cents * weight / whole)
  while parts.sum() < cents {
    var shortest = 0
    for i in 0..parts.size {
      if cents * weights[i] - parts[i] * whole
          > cents * weights[shortest] - parts[shortest] * whole {
        shortest = i
      }
    }

    parts[shortest] += 1
  }

  parts
}

pub fn Model.balance(self, parish: Int) -> Int { @entries[parish].sum(entry => entry.cents) }

fn Model.add_entry(edit self, parish: Int, kind: Str, cents: Int, details: Str) {
  if cents != 0 { @entries[parish].push(ModelEntry { kind, cents, details }) }
}

pub fn Model.stipends(self) -> Money { Money.units(@posts.sum(post => post.cents.sum())) }

// Pays each post's new stipend from its shares rounded down, and then a cent at a time from whoever
// is furthest short of the exact figure. Those figures are in ten-thousandths of a cent.
pub fn Model.raise(edit self, percent: Percent) {
  for edit post in @posts {
    exact = post.cents.map(cents => cents * 10_000 + cents * percent.units)
    post.cents = exact.map(figure => figure / 10_000)
    while exact.sum() - post.cents.sum() * 10_000 >= 5_000 {
      var shortest = 0
      for i in 0..exact.size {
        if exact[i] - post.cents[i] * 10_000 > exact[shortest] - post.cents[shortest] * 10_000 {
          shortest = i
        }
      }

      post.cents[shortest] += 1
    }
  }
}

pub fn month_text(month: Int) -> Text { "{2027 + month / 12}-{(month % 12 + 1).zero_pad(2)}" }

// Deals out each post's whole year a cent at a time, and charges this month's part.
pub fn Model.bill(edit self) {
  for i, post in copy @posts {
    var next = 0
    for parish, cents in post.cents {
      var year = List.filled(12, cents / 12)
      while year.sum() < cents {
        year[next] += 1
        next = if next == 11 { 0 } else { next + 1 }
      }

      details = "\"month\":\"{month_text(@month)}\",\"post_id\":{i + 1},\"title\":\"Vicar\""
      @add_entry(parish, "charge", year[@month % 12], details)
    }
  }

  @month += 1
}

pub fn Model.pay(edit self, parish: Int, cents: Int) {
  @add_entry(parish, "payment", -cents, `"reference":"Cheque 1"`)
}

pub fn Model.lead_up_to_scheme(edit self, turn: Turn) {
  if turn.rise is some(percent) { @raise(percent) }
  for _ in 0..turn.months { @bill() }
  for (parish, cents) in turn.payments { @pay(parish, cents) }
}

pub fn ModelScheme.covers(self, parish: Int?) -> Bool {
  parish is some(id) and @predecessors.has(id)
}

fn Model.wrong_names(self, scheme: ModelScheme) -> List<(Text, Int)> {
  var found = List<(Text, Int)>()
  for parish in 0..parish_count {
    if (scheme.covers(parish) or scheme.successors.has(parish)) and not @active.has(parish) {
      found.push(("parish_not_active", parish))
    }
  }

  for i, _ in scheme.churches {
    if not scheme.covers(@churches[i].parish) { found.push(("church_not_in_scheme", i)) }
  }

  for i, _ in scheme.houses {
    if not scheme.covers(@houses[i]) { found.push(("house_not_in_scheme", i)) }
  }

  for i, _ in scheme.posts {
    if not scheme.covers(@posts[i].parish) { found.push(("post_not_in_scheme", i)) }
  }

  found
}

pub fn Model.plan(self, scheme: ModelScheme) -> ModelPlan {
  dissolved = scheme.predecessors.filter(parish => not scheme.successors.has(parish))
  var plan = ModelPlan { obstacles: @wrong_names(scheme), dissolved }

  // These are by the parish that a church comes from.
  var weights = List.filled(parish_count, List.filled(parish_count, 0))
  var takers = List.filled(parish_count, List<Int?>())
  for i, church in @churches {
    var to: Int? = if dissolved.has(church.parish) { none } else { church.parish }
    if scheme.covers(church.parish) and scheme.churches.has(i) { to = scheme.churches[i] }
    plan.churches.push(to)
    _ = takers[church.parish].push_unique(to)
    if to is some(taker) {
      weights[church.parish][taker] += church.weight
    } else {
      plan.obstacles.push(("church_without_successor", i))
    }
  }

  for parish in dissolved {
    if takers[parish] is [some(only)] { plan.sole_heirs[parish] = only }
    if takers[parish].is_empty() and scheme.successors is [only] { plan.sole_heirs[parish] = only }
  }

  carried_to: List<Int?> = List.filled_by(parish_count, parish => {
    if dissolved.has(parish) { plan.sole_heirs.get(parish) } else { some(parish) }
  })

  for i, parish in @houses {
    plan.houses.push(scheme.houses.get(i) else carried_to[parish])
    if plan.houses[i] is none { plan.obstacles.push(("house_without_successor", i)) }
  }

  for i, post in @posts {
    var moved = ModelPost { ..post, cents: List.filled(parish_count, 0) }
    if post.parish is some(parish) { moved.parish = scheme.posts.get(i) else carried_to[parish] }
    if post.is_occupied and moved.parish is none {
      plan.obstacles.push(("post_without_successor", i))
    }

    if post.house is some(house) and (moved.parish is none or moved.parish != plan.houses[house]) {
      moved.house = none
    }

    for parish, cents in post.cents {
      if weights[parish].sum() > 0 {
        for to, part in divide(cents, weights[parish]) { moved.cents[to] += part }
      } else if plan.sole_heirs.get(parish) is some(heir) {
        moved.cents[heir] += cents
      } else {
        moved.cents[parish] += cents
        if cents > 0 and dissolved.has(parish) {
          _ = plan.obstacles.push_unique(("parish_without_weight", parish))
        }
      }
    }

    plan.posts.push(moved)
  }

  for parish in dissolved.sorted() {
    balance = @balance(parish)
    if balance == 0 { continue }
    if weights[parish].sum() > 0 {
      for to, part in divide(balance.abs(), weights[parish]) {
        if part > 0 { plan.transfers.push((parish, to, part * balance.sign())) }
      }
    } else if plan.sole_heirs.get(parish) is some(heir) {
      plan.transfers.push((parish, heir, balance))
    } else {
      _ = plan.obstacles.push_unique(("parish_without_weight", parish))
    }
  }

  plan
}

pub fn Model.enact(edit self, plan: ModelPlan, scheme_id: Int = 0) {
  @active.retain(parish => not plan.dissolved.has(parish))
  for i, to in plan.churches {
    @churches[i].parish = to else panic("the plan has no obstacles")
  }

  for i, to in plan.houses { @houses[i] = to else panic("the plan has no obstacles") }
  @posts = plan.posts
  for parish in 0..parish_count {
    gained = plan.transfers.sum(((_, to, cents)) => if to == parish { cents } else { 0 })
    net = if plan.dissolved.has(parish) { -@balance(parish) } else { gained }
    @add_entry(parish, "transfer", net, "\"scheme_id\":{scheme_id}")
  }
}
