// What a draft means, in the terms that the claims on `planner.plan_of` use. None of this runs, and
// it mustn't call the planning code, or one slip would change both.
part proofs/rules

import ./access { ChurchId, HouseId, ParishId, PostId }
import ./churches { Church }
import ./division { Portion }
import ./draft { Draft, Successor }
import ./funding { Contribution, Funding }
import ./holdings { Holdings, Post }
import ./money { Money }
import ./plan { Obstacle }
import ./transfer { Transfer }

// ## Where things go

pub spec fn is_successor(draft: Draft, parish: ParishId) -> Bool {
  draft.successors.any(each => each.parish_id == parish)
}

pub spec fn dissolves(draft: Draft, parish: ParishId) -> Bool {
  draft.predecessors.has(parish) and not is_successor(draft, parish)
}

// Returns the successor that lists the id. If several did it would be the last, but
// `each_gets_what_it_lists` shows that they can't.
spec fn lister_of<T: Exact>(
  successors: [Successor],
  list: fn(Successor) -> List<T>,
  id: T,
) -> ParishId? {
  claim if result is some(parish) { successors.any(each => each.parish_id == parish) }
  claim (result is none) == successors.all(each => not list(each).has(id))

  last = successors.last() else return none
  if list(last).has(id) { return last.parish_id }
  lister_of(successors[..successors.size - 1], list, id)
}

pub spec fn given_church(successors: [Successor], id: ChurchId) -> ParishId? {
  lister_of(successors, each => each.churches, id)
}

pub spec fn given_house(successors: [Successor], id: HouseId) -> ParishId? {
  lister_of(successors, each => each.houses, id)
}

pub spec fn given_post(successors: [Successor], id: PostId) -> ParishId? {
  lister_of(successors, each => each.posts, id)
}

pub spec fn church_goes_to(draft: Draft, church: Church) -> ParishId? {
  if given_church(draft.successors, church.id) is some(parish) { return parish }
  if dissolves(draft, church.parish_id) { none } else { church.parish_id }
}

pub spec fn churches_of(churches: [Church], parish: ParishId) -> [Church] {
  churches.filter(church => church.parish_id == parish)
}

// What the draft doesn't assign stays with a parish that continues, or goes to a dissolved one's
// sole heir.
pub spec fn carried_to(draft: Draft, churches: [Church], from: ParishId) -> ParishId? {
  if not dissolves(draft, from) { return from }
  sole_heir(draft, from, churches_of(churches, from))
}

pub spec fn only_successor(draft: Draft) -> ParishId? {
  if draft.successors.size == 1 { draft.successors[0].parish_id } else { none }
}

// A dissolved parish has a sole heir if it has churches and they all go to one successor, or if it
// has none and the scheme has exactly one successor. `churches` are its own.
pub spec fn sole_heir(draft: Draft, parish: ParishId, churches: [Church]) -> ParishId? {
  if not dissolves(draft, parish) { return none }
  if churches.size == 0 { return only_successor(draft) }
  heir = church_goes_to(draft, churches[0])
  if churches.all(church => church_goes_to(draft, church) == heir) { heir } else { none }
}

pub spec fn house_goes_to(
  draft: Draft,
  churches: [Church],
  id: HouseId,
  from: ParishId,
) -> ParishId? {
  given_house(draft.successors, id) else carried_to(draft, churches, from)
}

// No scheme gives a parish to a post that has none.
pub spec fn post_goes_to(
  draft: Draft,
  churches: [Church],
  id: PostId,
  from: ParishId?,
) -> ParishId? {
  parish = from else return none
  given_post(draft.successors, id) else carried_to(draft, churches, parish)
}

// ## Who pays

// The weight of those of these churches that go to the parish.
pub spec fn weight_taken(draft: Draft, churches: [Church], parish: ParishId) -> Int {
  churches.sum(church => if church_goes_to(draft, church) == parish { church.weight } else { 0 })
}

// The weight of those that go anywhere, which is all of them unless the scheme is blocked.
pub spec fn weight_placed(draft: Draft, churches: [Church]) -> Int {
  churches.sum(church => if church_goes_to(draft, church) is none { 0 } else { church.weight })
}

// How much of a funder's share falls to a parish. It's in proportion to the weight that the parish
// takes of the funder's churches, and if there's no weight, the funder's sole heir takes the share
// whole. Without one, the funder keeps it.
pub spec fn portion(
  draft: Draft,
  churches: [Church],
  funder: ParishId,
  parish: ParishId,
) -> Portion {
  own = churches_of(churches, funder)
  if weight_placed(draft, own) == 0 {
    return Portion.kept(parish == (sole_heir(draft, funder, own) else funder))
  }

  Portion { part: weight_taken(draft, own, parish), whole: weight_placed(draft, own) }
}

// There's no weight to divide the parish's shares by, and no sole heir to take them.
pub spec fn keeps_its_shares(draft: Draft, churches: [Church], parish: ParishId) -> Bool {
  own = churches_of(churches, parish)
  weight_placed(draft, own) == 0 and sole_heir(draft, parish, own) is none
}

// The parish pays its portion of each earlier share, with each rounded down or up to the cent.
pub spec fn pays_fair_part(
  draft: Draft,
  churches: [Church],
  before: Funding,
  after: [Contribution],
  parish: ParishId,
) -> Bool {
  shares = before.shares.entry_list()
  least =
    shares.sum(share => portion(draft, churches, share.key, parish).rounded_down(share.value.units))
  most =
    shares.sum(share => portion(draft, churches, share.key, parish).rounded_up(share.value.units))
  least <= funding.paid_by(after, parish) <= most
}

// The draft doesn't name it, and the plan is shown none of its churches.
pub spec fn is_outsider(draft: Draft, churches: [Church], parish: ParishId) -> Bool {
  not draft.predecessors.has(parish)
    and not is_successor(draft, parish)
    and churches.all(church => church.parish_id != parish)
}

// ## Balances

// In cents.
pub spec fn balance_of(balances: Map<ParishId, Money>, parish: ParishId) -> Int {
  if balances.get(parish) is some(balance) { balance.units } else { 0 }
}

// A parish that continues keeps its balance, and so does one that has nobody to pass it to.
pub spec fn passes_balance_on(draft: Draft, churches: [Church], parish: ParishId) -> Bool {
  dissolves(draft, parish) and not keeps_its_shares(draft, churches, parish)
}

// If the balance of `from` passes on, the transfers move all of it. Otherwise they move none.
pub spec fn gives_its_balance(
  draft: Draft,
  churches: [Church],
  balances: Map<ParishId, Money>,
  transfers: [Transfer],
  from: ParishId,
) -> Bool {
  transfer.given_by(transfers, from)
    == if passes_balance_on(draft, churches, from) { balance_of(balances, from) } else { 0 }
}

// `to` takes the same portion of the balance as it would of a share, to within less than a cent.
pub spec fn takes_fair_part(
  draft: Draft,
  churches: [Church],
  balances: Map<ParishId, Money>,
  transfers: [Transfer],
  from: ParishId,
  to: ParishId,
) -> Bool {
  moved = transfer.moved(transfers, from, to)
  if not passes_balance_on(draft, churches, from) { return moved == 0 }
  portion(draft, churches, from, to).is_near(moved, balance_of(balances, from))
}

// ## What stops a scheme

// README.md has this as a table.
pub spec fn is_obstacle(draft: Draft, holdings: Holdings, obstacle: Obstacle) -> Bool {
  is_wrong_name(draft, holdings, obstacle) or is_stranded(draft, holdings, obstacle)
}

pub spec fn is_wrong_name(draft: Draft, holdings: Holdings, obstacle: Obstacle) -> Bool {
  match obstacle.kind {
    :parish_not_active => is_inactive(draft, holdings, ParishId(obstacle.id))
    :church_not_in_scheme => is_foreign_church(draft, holdings, ChurchId(obstacle.id))
    :house_not_in_scheme => is_foreign_house(draft, holdings, HouseId(obstacle.id))
    :post_not_in_scheme => is_foreign_post(draft, holdings, PostId(obstacle.id))
    else => false
  }
}

pub spec fn is_inactive(draft: Draft, holdings: Holdings, id: ParishId) -> Bool {
  opaque
  (draft.predecessors.has(id) or is_successor(draft, id)) and not holdings.active_parishes.has(id)
}

pub spec fn is_foreign_church(draft: Draft, holdings: Holdings, id: ChurchId) -> Bool {
  opaque
  given_church(draft.successors, id) is not none
    and not holdings.churches.any(church => church.id == id)
}

pub spec fn is_foreign_house(draft: Draft, holdings: Holdings, id: HouseId) -> Bool {
  opaque
  given_house(draft.successors, id) is not none and not holdings.houses.any(house => house.id == id)
}

pub spec fn is_foreign_post(draft: Draft, holdings: Holdings, id: PostId) -> Bool {
  opaque
  given_post(draft.successors, id) is not none
    and not holdings.posts.any(post => post.id == id and belongs_to_predecessor(draft, post))
}

pub spec fn is_stranded(draft: Draft, holdings: Holdings, obstacle: Obstacle) -> Bool {
  (id, churches) = (obstacle.id, holdings.churches)
  match obstacle.kind {
    :church_without_successor =>
      churches.any(church => church.id.value == id and church_goes_to(draft, church) is none)
    :house_without_successor => holdings.houses.any(
      house => house.id.value == id
        and house_goes_to(draft, churches, house.id, house.parish_id) is none
    )
    :post_without_successor => holdings.posts.any(
      post => post.id.value == id
        and post.is_occupied
        and post_goes_to(draft, churches, post.id, post.placement.parish_id) is none
    )
    :parish_without_weight => dissolves(draft, ParishId(id))
      and keeps_its_shares(draft, churches, ParishId(id))
      and (balance_of(holdings.balances, ParishId(id)) != 0
        or holdings.posts.any(post => post.funding.shares.has(ParishId(id))))
    else => false
  }
}

// All that the office could be asked to do. It's worded without the obstacles, as a check on them.
pub spec fn is_sound(draft: Draft, holdings: Holdings) -> Bool {
  names_only_its_own(draft, holdings) and provides_for_everything(draft, holdings)
}

spec fn names_only_its_own(draft: Draft, holdings: Holdings) -> Bool {
  draft.predecessors.all(parish => holdings.active_parishes.has(parish))
    and every each in draft.successors {
      holdings.active_parishes.has(each.parish_id)
        and each.churches.all(id => holdings.churches.any(church => church.id == id))
        and each.houses.all(id => holdings.houses.any(house => house.id == id))
        and each.posts.all(
          id => holdings.posts.any(post => post.id == id and belongs_to_predecessor(draft, post))
        )
    }
}

pub spec fn belongs_to_predecessor(draft: Draft, post: Post) -> Bool {
  post.placement.parish_id is some(parish) and draft.predecessors.has(parish)
}

spec fn provides_for_everything(draft: Draft, holdings: Holdings) -> Bool {
  successors = draft.successors
  has_churches = every church in holdings.churches {
    if dissolves(draft, church.parish_id) { successors.any(each => each.churches.has(church.id)) }
  }

  // A union into one parish only has to list the churches.
  is_union = successors.size == 1

  has_houses = every house in holdings.houses {
    if dissolves(draft, house.parish_id) {
      is_union or successors.any(each => each.houses.has(house.id))
    }
  }

  has_priests = every post in holdings.posts {
    if post.is_occupied {
      post.placement.parish_id is some(parish)
        and (not dissolves(draft, parish)
          or is_union
          or successors.any(each => each.posts.has(post.id)))
    }
  }

  has_weights = every post in holdings.posts {
    every funder, _ in post.funding.shares {
      if dissolves(draft, funder) {
        is_union
          or holdings.churches.any(church => church.parish_id == funder and church.weight > 0)
      }
    }
  }

  can_pass_balances = every parish, balance in holdings.balances {
    if dissolves(draft, parish) and balance != 0 {
      is_union or holdings.churches.any(church => church.parish_id == parish and church.weight > 0)
    }
  }

  has_churches and has_houses and has_priests and has_weights and can_pass_balances
}
