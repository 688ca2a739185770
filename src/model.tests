// Runs generated schemes on the server, and on a plain model that shares no code with it. The model
// numbers things from 0, and the server from 1.
import json
import random
import server/scenarios
import ./funding { Money }
import ./scenes {
  TestPost, TestSuccessor, enact_scheme, new_church, new_house, new_parish, new_post, new_scheme,
  office, with_server,
}

with scenarios

const parish_count = 6

data ModelChurch { parish: Int, weight: Int }

// `cents` has what each parish pays.
data ModelPost { parish: Int?, house: Int?, is_occupied: Bool, cents: List<Int> }

data Model {
  active: List<Int>,
  churches: List<ModelChurch> = [],
  houses: List<Int> = [],
  posts: List<ModelPost> = [],
}

// The Maps have the successor of each thing that the scheme assigns.
data ModelScheme {
  predecessors: List<Int>,
  successors: List<Int>,
  churches: Map<Int, Int> = Map(),
  houses: Map<Int, Int> = Map(),
  posts: Map<Int, Int> = Map(),
}

// ## The model

// Rounds each part down, and hands out the rest a cent at a time to whoever is furthest short.
fn divide(cents: Int, weights: [Int]) -> List<Int> {
  whole = weights.sum()
  var parts = weights.map(weight => cents * weight / whole)
  while parts.sum() < cents {
    var shortest = 0
    for i in 0..parts.size {
      if cents * weights[i] - parts[i] * whole
          > cents * weights[shortest] - parts[shortest] * whole {
        shortest = i
      }
    }

    parts[shortest] += 1
  }

  parts
}

// Returns none if the scheme has to be refused.
fn Model.after(self, scheme: ModelScheme) -> Model? {
  dissolved = scheme.predecessors.filter(parish => not scheme.successors.has(parish))
  var next = copy self
  next.active.retain(parish => not dissolved.has(parish))

  // These are by the parish that a church comes from.
  var weights = List.filled(parish_count, List.filled(parish_count, 0))
  var takers = List.filled(parish_count, List<Int>())
  for i, church in @churches {
    to = scheme.churches.get(i) else church.parish
    if dissolved.has(to) { return none }
    next.churches[i].parish = to
    weights[church.parish][to] += church.weight
    _ = takers[church.parish].push_unique(to)
  }

  carried_to: List<Int?> = List.filled_by(parish_count, parish => {
    if not dissolved.has(parish) {
      some(parish)
    } else if takers[parish] is [only] {
      some(only)
    } else {
      none
    }
  })

  for i, parish in @houses {
    next.houses[i] = try (scheme.houses.get(i) else carried_to[parish])
  }

  for i, post in @posts {
    edit moved = next.posts[i]
    if post.parish is some(parish) { moved.parish = scheme.posts.get(i) else carried_to[parish] }
    if post.is_occupied and moved.parish is none { return none }
    if post.house is some(house) and moved.parish != next.houses[house] { moved.house = none }

    moved.cents = List.filled(parish_count, 0)
    for parish, cents in post.cents {
      if weights[parish].sum() > 0 {
        for to, part in divide(cents, weights[parish]) { moved.cents[to] += part }
      } else if cents > 0 and dissolved.has(parish) {
        return none
      } else {
        moved.cents[parish] += cents
      }
    }
  }

  next
}

// ## Generating

fn pick(edit rng: random.Rng, choices: [Int]) -> Int { choices[rng.below(choices.size)] }

fn any_diocese(edit rng: random.Rng) -> Model {
  var model = Model { active: List.filled_by(parish_count, parish => parish) }
  for _ in 0..12 {
    model.churches.push(ModelChurch { parish: rng.below(parish_count), weight: rng.below(5) })
  }

  for house in 0..4 {
    parish = rng.below(parish_count)
    model.houses.push(parish)
    model.posts.push(ModelPost {
      parish,
      house: if rng.below(4) > 0 { house } else { none },
      is_occupied: rng.below(2) == 0,
      cents: List.filled_by(parish_count, _ => pick(edit rng, [0, 0, 0, 1, 100, 1_234_567])),
    })
  }

  model
}

// Now and then it leaves something unassigned.
fn any_scheme(edit rng: random.Rng, model: Model) -> ModelScheme {
  predecessors = Set.of(List.filled_by(2, _ => pick(edit rng, model.active))).keys()
  successors = Set.of(List.filled_by(1 + rng.below(3), _ => pick(edit rng, model.active))).keys()
  var scheme = ModelScheme { predecessors, successors }
  for i, church in model.churches {
    if predecessors.has(church.parish) and rng.below(12) > 0 {
      scheme.churches[i] = pick(edit rng, successors)
    }
  }

  for i, parish in model.houses {
    if predecessors.has(parish) and rng.below(4) > 0 {
      scheme.houses[i] = pick(edit rng, successors)
    }
  }

  for i, post in model.posts {
    if post.parish is some(parish) and predecessors.has(parish) and rng.below(2) > 0 {
      scheme.posts[i] = pick(edit rng, successors)
    }
  }

  scheme
}

// ## The server

fn ModelPost.shares(self) -> List<(Int, Money)> {
  List
    .filled_by(parish_count, parish => (parish + 1, Money.units(@cents[parish])))
    .filter(share => share.1 > 0)
}

fn set_up(model: Model) {
  for _ in model.active { _ = new_parish("Ashby") }
  for church in model.churches { _ = new_church(church.parish + 1, church.weight) }
  for parish in model.houses { _ = new_house(parish + 1) }
  for post in model.posts {
    _ = new_post(TestPost {
      parish: post.parish.map(parish => parish + 1),
      house: post.house.map(house => house + 1),
      holder: if post.is_occupied { "Ann Lee" } else { none },
      shares: post.shares(),
    })
  }
}

fn given_to(parish: Int, assigned: Map<Int, Int>) -> List<Int> {
  assigned.keys().filter(i => assigned[i] == parish).map(i => i + 1)
}

fn submit(scheme: ModelScheme) -> Int {
  successors = scheme.successors.map(parish => TestSuccessor {
    parish_id: parish + 1,
    churches: given_to(parish, scheme.churches),
    houses: given_to(parish, scheme.houses),
    posts: given_to(parish, scheme.posts),
  })

  new_scheme(scheme.predecessors.map(parish => parish + 1), successors)
}

fn id_or_null(index: Int?) -> Text {
  if index is some(i) { "{i + 1}" } else { "null" }
}

fn expect_server_is(model: Model) {
  (parishes, churches) = (office().get("/parishes"), office().get("/churches"))
  (houses, posts) = (office().get("/houses"), office().get("/posts"))
  for i in 0..parish_count {
    expect (parishes.json_at("items.{i}.dissolved_by") == "null") == model.active.has(i)
  }

  for i, church in model.churches {
    expect churches.int_at("items.{i}.parish_id") == church.parish + 1
  }

  for i, parish in model.houses { expect houses.int_at("items.{i}.parish_id") == parish + 1 }
  for i, post in model.posts {
    expect posts.json_at("items.{i}.parish_id") == id_or_null(post.parish)
    expect posts.json_at("items.{i}.house_id") == id_or_null(post.house)
    listed = post.shares().map(((parish, amount)) => {
      json.object().put("parish_id", parish).put("amount", amount).finish()
    })

    expect posts.json_at("items.{i}.contributions") == "[{listed.join(",")}]"
  }
}

test "a run of schemes leaves the diocese as the model says" {
  set_time_limit(5m)
  seed = each(0..60)
  with_server(() => {
    var rng = random.new(seed)
    var model = any_diocese(edit rng)
    set_up(model)
    for _ in 0..6 {
      scheme = any_scheme(edit rng, model)
      next = model.after(scheme)
      expect enact_scheme(submit(scheme)).status() == if next is none { 409 } else { 200 }
      model = next else model
      expect_server_is(model)
    }
  })
}
