// What enacting a scheme would do, and what stops it. Nothing here touches the database. An enacted
// scheme's plan is saved as JSON, so a change to its types has to be able to read the old ones.
import json { Json }
import ./access { ChurchId, HouseId, ParishId, PostId }
import ./churches { Church }
import ./draft { Draft }
import ./funding { Amount, Contribution, Funding, Money }
import ./houses { House }
import ./placement { Flag, Placement }
import ./rules
import ./succession { Succession, Terms }
import ./transfer { Transfer }

pub data Post { id: PostId, is_occupied: Bool, placement: Placement, funding: Funding }

// The part of the diocese that a draft concerns.
pub data Holdings {
  active_parishes: Set<ParishId>,  // of those that the draft names
  churches: List<Church>,          // the predecessors'
  houses: List<House>,             // the predecessors'
  posts: List<Post>,               // those that a predecessor has or funds
  balances: Map<ParishId, Money>,  // the predecessors'
}

// `id` is that of the parish, church, house or post that the kind begins with.
pub data Obstacle { kind: ObstacleKind, id: Int }

pub type ObstacleKind =
  | parish_not_active
  | parish_without_weight
  | church_not_in_scheme
  | church_without_successor
  | house_not_in_scheme
  | house_without_successor
  | post_not_in_scheme
  | post_without_successor

// `to` is none if it has no successor.
pub data ChurchMove { id: ChurchId, from: ParishId, to: ParishId? }
pub data HouseMove { id: HouseId, from: ParishId, to: ParishId? }

pub data Standing { parish_id: ParishId?, house_id: HouseId?, contributions: List<Contribution> }

// The flags are for what it lacks afterward.
pub data PostChange {
  id: PostId,
  occupied: Bool?,  // A plan that was saved before this was shown has none, and keeps its JSON.
  stipend: Amount,
  before: Standing,
  after: Standing,
  flags: List<Flag>,
}

// It can be enacted only if it has no obstacles.
pub data Plan {
  obstacles: List<Obstacle>,
  dissolved: List<ParishId>,
  churches: List<ChurchMove>,
  houses: List<HouseMove>,
  posts: List<PostChange>,
  transfers: List<Transfer> = [],  // A plan that was saved before there were balances has none.
}

pub Plan is Json { is_saved = true }
pub ChurchMove is Json { writes_null = true }
pub HouseMove is Json { writes_null = true }
pub Standing is Json { writes_null = true }

pub spec fn Plan.leaves_standing(self, parish: ParishId?) -> Bool {
  parish is some(id) and not @dissolved.has(id)
}

// A post keeps its house exactly when both end up in one parish, and is never given another.
pub spec fn PostChange.moves(self, post: Post, draft: Draft, churches: [Church]) -> Bool {
  to = rules.post_goes_to(draft, churches, post.id, post.placement.parish_id)
  is_parted = post.placement.parish_id is some(from)
    and post.placement.house_id is some(house)
    and (to is none or rules.house_goes_to(draft, churches, house, from) != to)
  @after.parish_id == to
    and @after.house_id == if is_parted { none } else { post.placement.house_id }
}

pub spec fn PostChange.reports(self, post: Post) -> Bool {
  @occupied == post.is_occupied
    and @stipend == post.funding.stipend
    and @before.parish_id == post.placement.parish_id
    and @before.house_id == post.placement.house_id
    and post.funding.is_listed_in(@before.contributions)
    and @flags.has(:no_parish) == (@after.parish_id is none)
    and @flags.has(:no_house) == (@after.house_id is none)
}

pub fn Plan.of(draft: Draft, holdings: Holdings) -> Plan {
  claim result.churches.size == holdings.churches.size
    and result.houses.size == holdings.houses.size
    and result.posts.size == holdings.posts.size

  claim every parish: ParishId {
    result.dissolved.has(parish)
      == (draft.predecessors.has(parish) and draft.successors.all(each => each.parish_id != parish))
  }

  // Everything goes where the draft says.
  claim every i, church in holdings.churches {
    result.churches[i] == ChurchMove {
      id: church.id,
      from: church.parish_id,
      to: rules.church_goes_to(draft, church),
    }
  }

  claim every i, house in holdings.houses {
    result.houses[i] == HouseMove {
      id: house.id,
      from: house.parish_id,
      to: rules.house_goes_to(draft, holdings.churches, house.id, house.parish_id),
    }
  }

  claim every i, post in holdings.posts { result.posts[i].moves(post, draft, holdings.churches) }

  // The office is shown each post as it stands, and is told of just what it will lack.
  claim every i, post in holdings.posts { result.posts[i].reports(post) }

  // No priest is put out of a house that the plan sends to the same parish, or is left with one
  // that it sends elsewhere.
  claim every i, post in holdings.posts {
    every j, house in holdings.houses {
      if post.placement == Placement { parish_id: house.parish_id, house_id: house.id } {
        (result.posts[i].after.house_id == house.id)
          == (result.houses[j].to is some(parish) and result.posts[i].after.parish_id == parish)
      }
    }
  }

  // Every priest is still paid in full, and no parish is billed twice for a post.
  claim every i, post in holdings.posts {
    result.posts[i].id == post.id
      and funding.pays_exactly(result.posts[i].after.contributions, post.funding.stipend)
      and result.posts[i].after.contributions.all(each => each.amount > 0)
  }

  // Each parish pays its fair part, by the weights of the churches that it takes.
  claim every i, post in holdings.posts {
    every parish: ParishId {
      rules.pays_fair_part(
        draft,
        holdings.churches,
        post.funding,
        result.posts[i].after.contributions,
        parish,
      )
    }
  }

  // A parish that the scheme doesn't name pays what it did, to the cent.
  claim every i, post in holdings.posts {
    every parish: ParishId {
      if rules.is_outsider(draft, holdings.churches, parish) {
        funding.paid_by(result.posts[i].after.contributions, parish)
          == funding.share_in(post.funding.shares, parish)
      }
    }
  } by {
    rules.outsider_pays_the_same(
      draft,
      holdings.churches,
      post.funding,
      result.posts[i].after.contributions,
      parish,
    )
  }

  // A dissolved parish's balance passes on in full, and as its shares do. No other parish's moves.
  claim every from: ParishId {
    rules.gives_its_balance(draft, holdings.churches, holdings.balances, result.transfers, from)
  }

  claim every from: ParishId {
    every to: ParishId {
      rules.takes_fair_part(draft, holdings.churches, holdings.balances, result.transfers, from, to)
    }
  }

  claim every each in result.transfers {
    each.amount != 0 and result.dissolved.has(each.from) and result.leaves_standing(each.to)
  }

  // It lists every real obstacle, and no other.
  claim every obstacle: Obstacle {
    result.obstacles.has(obstacle) == rules.is_obstacle(draft, holdings, obstacle)
  }

  // A sound scheme is never blocked.
  claim if rules.is_sound(draft, holdings) { result.obstacles.is_empty() } by {
    rules.sound_draft_has_no_obstacle(draft, holdings)

    // If there were any, the first would have to be real.
    if result.obstacles.first() is some(first) {
      prove result.obstacles.has(first)
      prove rules.is_obstacle(draft, holdings, first)
    }
  }

  // Unless there's an obstacle, no priest, house or church is stranded.
  claim every i, post in holdings.posts {
    if result.obstacles.is_empty() and post.is_occupied {
      result.leaves_standing(result.posts[i].after.parish_id)
    }
  }

  claim every i, house in holdings.houses {
    if result.obstacles.is_empty() {
      result.houses[i].id == house.id and result.leaves_standing(result.houses[i].to)
    }
  }

  claim every i, church in holdings.churches {
    if result.obstacles.is_empty() {
      result.churches[i].id == church.id and result.leaves_standing(result.churches[i].to)
    }
  }

  // Nor is a dissolved parish left to pay anything.
  claim every post in result.posts {
    every each in post.after.contributions {
      if result.obstacles.is_empty() { result.leaves_standing(each.parish_id) }
    }
  }

  // Nor does any debt or credit stay with one, where it would belong to nobody.
  claim every parish in result.dissolved {
    if result.obstacles.is_empty() {
      rules.balance_of(holdings.balances, parish) + transfer.taken_by(result.transfers, parish)
        == transfer.given_by(result.transfers, parish)
    }
  } by {
    // A balance that couldn't be passed on would be this obstacle.
    spec obstacle = Obstacle { kind: :parish_without_weight, id: parish.value }
    prove result.obstacles.has(obstacle) == rules.is_obstacle(draft, holdings, obstacle)
  }

  succession = Succession.of(Terms.of(draft), holdings.churches)
  var plan = Plan {
    obstacles: wrong_names(succession.terms, holdings),
    dissolved: draft.predecessors.filter(parish => succession.terms.dissolves(parish)),
    churches: holdings.churches.map(church => {
      ChurchMove {
        id: church.id,
        from: church.parish_id,
        to: succession.terms.church_goes_to(church),
      }
    }),
    houses: holdings.houses.map(house => {
      HouseMove {
        id: house.id,
        from: house.parish_id,
        to: succession.house_goes_to(house.id, house.parish_id),
      }
    }),
    posts: holdings.posts.map(post => change_of(succession, post)),
    transfers: succession.transfers(holdings.balances),
  }

  prove every i, post in holdings.posts {
    every parish in plan.dissolved {
      plan.posts[i].after.contributions.any(each => each.parish_id == parish)
        == (post.funding.shares.has(parish)
          and rules.keeps_its_shares(draft, holdings.churches, parish))
    }
  } by {
    rules.dissolved_funder_has_no_weight(
      draft,
      holdings.churches,
      post.funding,
      plan.posts[i].after.contributions,
      parish,
    )
  }

  unpassed = succession.keeping_a_balance(holdings.balances)
  prove every obstacle: Obstacle {
    plan.leaves_behind(holdings.posts, unpassed, obstacle)
      == rules.is_stranded(draft, holdings, obstacle)
  }

  plan.obstacles += stranded(plan, holdings.posts, unpassed)
  plan
}

// Whoever approves a plan knows which of its posts have a priest, since the same plan can't come
// from a diocese in which one of them has been filled or vacated.
pub proof fn plan_tells_occupied_from_vacant(draft: Draft, seen: Holdings, now: Holdings) {
  claim if Plan.of(draft, seen) returns approved {
    if Plan.of(draft, now) returns enacted {
      if approved == enacted {
        seen.posts.size == now.posts.size
          and every i, post in now.posts { seen.posts[i].is_occupied == post.is_occupied }
      }
    }
  }
}

fn change_of(succession: Succession, post: Post) -> PostChange {
  claim result.id == post.id and result.reports(post)
  claim result.moves(post, succession.terms.draft, succession.churches)
  claim funding.pays_exactly(result.after.contributions, post.funding.stipend)
  claim result.after.contributions.all(each => each.amount > 0)
  claim every parish: ParishId {
    rules.pays_fair_part(
      succession.terms.draft, succession.churches, post.funding, result.after.contributions, parish,
    )
  }

  claim if result.after.parish_id is some(parish) { not succession.terms.dissolves(parish) }

  placement = placement_after(succession, post)
  PostChange {
    id: post.id,
    occupied: post.is_occupied,
    stipend: post.funding.stipend,
    before: standing(post.placement, post.funding),
    after: standing(placement, post.funding.redistributed(succession.divisions)),
    flags: placement.flags(),
  }
}

// A post keeps its house only if both end up in the same parish.
fn placement_after(succession: Succession, post: Post) -> Placement {
  from = post.placement.parish_id else return post.placement
  parish_id = succession.post_goes_to(post.id, from)
    else return Placement { parish_id: none, house_id: none }

  if post.placement.house_id is some(house_id)
      and succession.house_goes_to(house_id, from) == parish_id {
    Placement { parish_id, house_id }
  } else {
    Placement { parish_id, house_id: none }
  }
}

fn standing(placement: Placement, funding: Funding) -> Standing {
  Standing {
    parish_id: placement.parish_id,
    house_id: placement.house_id,
    contributions: funding.contributions(),
  }
}

// ## Obstacles

// Finds what the draft names but has no power over.
fn wrong_names(terms: Terms, holdings: Holdings) -> List<Obstacle> {
  claim every obstacle: Obstacle {
    result.has(obstacle) == rules.is_wrong_name(terms.draft, holdings, obstacle)
  }

  parishes = inactive_parishes(terms, holdings).map(id => id.value)
  churches = foreign_churches(terms, holdings).map(id => id.value)
  houses = foreign_houses(terms, holdings).map(id => id.value)
  posts = foreign_posts(terms, holdings).map(id => id.value)

  // An obstacle has only the id's number, so restate each of those functions' claims by number.
  prove every id: Int {
    parishes.has(id) == rules.is_inactive(terms.draft, holdings, ParishId(id))
  }

  prove every id: Int {
    churches.has(id) == rules.is_foreign_church(terms.draft, holdings, ChurchId(id))
  }

  // The same for houses.
  prove every id: Int {
    houses.has(id) == rules.is_foreign_house(terms.draft, holdings, HouseId(id))
  }

  // And the same for posts, so that all four kinds are shown alike.
  prove every id: Int {
    posts.has(id) == rules.is_foreign_post(terms.draft, holdings, PostId(id))
  }

  of_kind(:parish_not_active, parishes)
    + of_kind(:church_not_in_scheme, churches)
    + of_kind(:house_not_in_scheme, houses)
    + of_kind(:post_not_in_scheme, posts)
}

fn of_kind(kind: ObstacleKind, ids: [Int]) -> List<Obstacle> {
  claim every obstacle: Obstacle {
    result.has(obstacle) == (obstacle.kind == kind and ids.has(obstacle.id))
  }

  ids.map(id => Obstacle { kind, id })
}

fn inactive_parishes(terms: Terms, holdings: Holdings) -> List<ParishId> {
  claim every id: ParishId {
    result.has(id) == rules.is_inactive(terms.draft, holdings, id)
  }

  named = Set.of(terms.predecessors.keys() + terms.successors.keys())
  named.keys().filter(id => not holdings.active_parishes.has(id))
}

fn foreign_churches(terms: Terms, holdings: Holdings) -> List<ChurchId> {
  claim every id: ChurchId {
    result.has(id) == rules.is_foreign_church(terms.draft, holdings, id)
  }

  own = Set.of(holdings.churches.map(church => church.id))
  terms.churches.keys().filter(id => not own.has(id))
}

fn foreign_houses(terms: Terms, holdings: Holdings) -> List<HouseId> {
  claim every id: HouseId {
    result.has(id) == rules.is_foreign_house(terms.draft, holdings, id)
  }

  own = Set.of(holdings.houses.map(house => house.id))
  terms.houses.keys().filter(id => not own.has(id))
}

fn foreign_posts(terms: Terms, holdings: Holdings) -> List<PostId> {
  claim every id: PostId {
    result.has(id) == rules.is_foreign_post(terms.draft, holdings, id)
  }

  own = Set.of(
    holdings.posts
      .filter(post => post.placement.parish_id is some(parish) and terms.predecessors.has(parish))
      .map(post => post.id)
  )

  terms.posts.keys().filter(id => not own.has(id))
}

spec fn Plan.leaves_behind(
  self,
  posts: [Post],
  unpassed: Set<ParishId>,
  obstacle: Obstacle,
) -> Bool {
  id = obstacle.id
  match obstacle.kind {
    :church_without_successor =>
      @churches.any(church => church.id.value == id and church.to is none)
    :house_without_successor => @houses.any(house => house.id.value == id and house.to is none)
    :post_without_successor => any i in 0..min(posts.size, @posts.size) {
      @posts[i].id.value == id and posts[i].is_occupied and @posts[i].after.parish_id is none
    }
    :parish_without_weight => @dissolved.has(ParishId(id))
      and (unpassed.has(ParishId(id))
        or @posts.any(post => post.after.contributions.any(each => each.parish_id == ParishId(id))))
    else => false
  }
}

// Finds what the plan would leave behind in a dissolved parish. A vacant post doesn't count, since
// it can be left with no parish. `unpassed` has the parishes whose balance can't be passed on.
fn stranded(plan: Plan, posts: [Post], unpassed: Set<ParishId>) -> List<Obstacle> {
  require posts.size == plan.posts.size
  claim every obstacle: Obstacle {
    result.has(obstacle) == plan.leaves_behind(posts, unpassed, obstacle)
  }

  claim every church in plan.churches {
    if result.is_empty() { church.to is not none }
  }

  claim every house in plan.houses {
    if result.is_empty() { house.to is not none }
  }

  claim every i, change in plan.posts {
    if result.is_empty() and posts[i].is_occupied { change.after.parish_id is not none }
  }

  claim every change in plan.posts {
    every each in change.after.contributions {
      if result.is_empty() { not plan.dissolved.has(each.parish_id) }
    }
  }

  var found = List<Obstacle>()
  for church in plan.churches {
    if church.to is none {
      found.push(Obstacle { kind: :church_without_successor, id: church.id.value })
    }
  }

  for house in plan.houses {
    if house.to is none {
      found.push(Obstacle { kind: :house_without_successor, id: house.id.value })
    }
  }

  for i, change in plan.posts {
    if posts[i].is_occupied and change.after.parish_id is none {
      found.push(Obstacle { kind: :post_without_successor, id: change.id.value })
    }
  }

  // A share stays with its parish if there's no weight to divide it by, and no sole heir.
  funders =
    Set.of(plan.posts.flat_map(change => change.after.contributions.map(each => each.parish_id)))
  for id in plan.dissolved {
    if funders.has(id) or unpassed.has(id) {
      found.push(Obstacle { kind: :parish_without_weight, id: id.value })
    }
  }

  found
}
