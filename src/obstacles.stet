// Finds what stops a scheme: something that it names wrongly, or that it would leave behind.
import ./access { ChurchId, HouseId, ParishId, PostId }
import ./holdings { Holdings, Post }
import ./plan { Obstacle, ObstacleKind, Plan }
import ./rules
import ./succession { Terms }

// ## Wrong names

// Finds what the draft names but has no power over.
pub fn wrong_names(terms: Terms, holdings: Holdings) -> List<Obstacle> {
  claim every obstacle: Obstacle {
    result.has(obstacle) == rules.is_wrong_name(terms.draft, holdings, obstacle)
  }

  parishes = inactive_parishes(terms, holdings).map(id => id.value)
  churches = foreign_churches(terms, holdings).map(id => id.value)
  houses = foreign_houses(terms, holdings).map(id => id.value)
  posts = foreign_posts(terms, holdings).map(id => id.value)

  // An obstacle has only the id's number, so these restate those functions' claims by number. The
  // prover needs no such help for posts.
  prove every id: Int {
    parishes.has(id) == rules.is_inactive(terms.draft, holdings, ParishId(id))
  }

  prove every id: Int {
    churches.has(id) == rules.is_foreign_church(terms.draft, holdings, ChurchId(id))
  }

  prove every id: Int {
    houses.has(id) == rules.is_foreign_house(terms.draft, holdings, HouseId(id))
  }

  of_kind(:parish_not_active, parishes)
    + of_kind(:church_not_in_scheme, churches)
    + of_kind(:house_not_in_scheme, houses)
    + of_kind(:post_not_in_scheme, posts)
}

fn of_kind(kind: ObstacleKind, ids: [Int]) -> List<Obstacle> {
  claim every obstacle: Obstacle {
    result.has(obstacle) == (obstacle.kind == kind and ids.has(obstacle.id))
  }

  ids.map(id => Obstacle { kind, id })
}

fn inactive_parishes(terms: Terms, holdings: Holdings) -> List<ParishId> {
  claim every id: ParishId {
    result.has(id) == rules.is_inactive(terms.draft, holdings, id)
  }

  named = Set.of(terms.predecessors.keys() + terms.successors.keys())
  named.keys().filter(id => not holdings.active_parishes.has(id))
}

fn foreign_churches(terms: Terms, holdings: Holdings) -> List<ChurchId> {
  claim every id: ChurchId {
    result.has(id) == rules.is_foreign_church(terms.draft, holdings, id)
  }

  own = Set.of(holdings.churches.map(church => church.id))
  terms.churches.keys().filter(id => not own.has(id))
}

fn foreign_houses(terms: Terms, holdings: Holdings) -> List<HouseId> {
  claim every id: HouseId {
    result.has(id) == rules.is_foreign_house(terms.draft, holdings, id)
  }

  own = Set.of(holdings.houses.map(house => house.id))
  terms.houses.keys().filter(id => not own.has(id))
}

fn foreign_posts(terms: Terms, holdings: Holdings) -> List<PostId> {
  claim every id: PostId {
    result.has(id) == rules.is_foreign_post(terms.draft, holdings, id)
  }

  own = Set.of(
    holdings.posts
      .filter(post => post.placement.parish_id is some(parish) and terms.predecessors.has(parish))
      .map(post => post.id)
  )

  terms.posts.keys().filter(id => not own.has(id))
}

// ## What is left behind

pub spec fn leaves_behind(
  plan: Plan,
  posts: [Post],
  unpassed: Set<ParishId>,
  obstacle: Obstacle,
) -> Bool {
  id = obstacle.id
  match obstacle.kind {
    :church_without_successor =>
      plan.churches.any(church => church.id.value == id and church.to is none)
    :house_without_successor => plan.houses.any(house => house.id.value == id and house.to is none)
    :post_without_successor => any i in 0..min(posts.size, plan.posts.size) {
      plan.posts[i].id.value == id
        and posts[i].is_occupied
        and plan.posts[i].after.parish_id is none
    }
    :parish_without_weight => plan.dissolved.has(ParishId(id))
      and (unpassed.has(ParishId(id))
        or plan.posts.any(
          post => post.after.contributions.any(each => each.parish_id == ParishId(id))
        ))
    else => false
  }
}

// Finds what the plan would leave behind in a dissolved parish. A vacant post doesn't count, since
// it can be left with no parish. `unpassed` has the parishes whose balance can't be passed on.
pub fn stranded(plan: Plan, posts: [Post], unpassed: Set<ParishId>) -> List<Obstacle> {
  require posts.size == plan.posts.size
  claim every obstacle: Obstacle {
    result.has(obstacle) == leaves_behind(plan, posts, unpassed, obstacle)
  }

  // These four follow from the claim above, but the prover doesn't find which obstacle to apply it
  // to. `planner.plan_of` needs them, one each, to claim that no church, house, priest or share is
  // stranded.
  claim every church in plan.churches {
    if result.is_empty() { church.to is not none }
  }

  claim every house in plan.houses {
    if result.is_empty() { house.to is not none }
  }

  claim every i, change in plan.posts {
    if result.is_empty() and posts[i].is_occupied { change.after.parish_id is not none }
  }

  claim every change in plan.posts {
    every each in change.after.contributions {
      if result.is_empty() { not plan.dissolved.has(each.parish_id) }
    }
  }

  var found = List<Obstacle>()
  for church in plan.churches {
    if church.to is none {
      found.push(Obstacle { kind: :church_without_successor, id: church.id.value })
    }
  }

  for house in plan.houses {
    if house.to is none {
      found.push(Obstacle { kind: :house_without_successor, id: house.id.value })
    }
  }

  for i, change in plan.posts {
    if posts[i].is_occupied and change.after.parish_id is none {
      found.push(Obstacle { kind: :post_without_successor, id: change.id.value })
    }
  }

  // A share stays with its parish if there's no weight to divide it by, and no sole heir.
  funders =
    Set.of(plan.posts.flat_map(change => change.after.contributions.map(each => each.parish_id)))
  for id in plan.dissolved {
    if funders.has(id) or unpassed.has(id) {
      found.push(Obstacle { kind: :parish_without_weight, id: id.value })
    }
  }

  found
}
