// What a draft means, in the terms that the claims on `Plan.of` use. None of this runs, and it
// mustn't call the planning code, or one slip would change both.
import ./access { ChurchId, HouseId, ParishId, PostId }
import ./churches { Church }
import ./draft { Draft, Successor }

// ## Where things go

pub spec fn is_successor(draft: Draft, parish: ParishId) -> Bool {
  draft.successors.any(each => each.parish_id == parish)
}

pub spec fn dissolves(draft: Draft, parish: ParishId) -> Bool {
  draft.predecessors.has(parish) and not is_successor(draft, parish)
}

// Returns the successor that lists the id. If several did it would be the last, but
// `each_gets_what_it_lists` shows that they can't.
spec fn lister_of<T: Exact>(
  successors: [Successor],
  list: fn(Successor) -> List<T>,
  id: T,
) -> ParishId? {
  last = successors.last() else return none
  if list(last).has(id) { return last.parish_id }
  lister_of(successors[..successors.size - 1], list, id)
}

pub spec fn given_church(successors: [Successor], id: ChurchId) -> ParishId? {
  lister_of(successors, each => each.churches, id)
}

pub spec fn given_house(successors: [Successor], id: HouseId) -> ParishId? {
  lister_of(successors, each => each.houses, id)
}

pub spec fn given_post(successors: [Successor], id: PostId) -> ParishId? {
  lister_of(successors, each => each.posts, id)
}

pub spec fn church_goes_to(draft: Draft, church: Church) -> ParishId? {
  if given_church(draft.successors, church.id) is some(parish) { return parish }
  if dissolves(draft, church.parish_id) { none } else { church.parish_id }
}

pub spec fn churches_of(churches: [Church], parish: ParishId) -> [Church] {
  churches.filter(church => church.parish_id == parish)
}

// What the draft doesn't assign stays with a parish that continues, or follows one whose churches
// all go to one successor.
pub spec fn carried_to(draft: Draft, churches: [Church], from: ParishId) -> ParishId? {
  if not dissolves(draft, from) { return from }
  sole_heir(draft, churches_of(churches, from))
}

pub spec fn sole_heir(draft: Draft, churches: [Church]) -> ParishId? {
  if churches.size == 0 { return none }
  heir = church_goes_to(draft, churches[0])
  if churches.all(church => church_goes_to(draft, church) == heir) { heir } else { none }
}

pub spec fn house_goes_to(
  draft: Draft,
  churches: [Church],
  id: HouseId,
  from: ParishId,
) -> ParishId? {
  given_house(draft.successors, id) else carried_to(draft, churches, from)
}

// No scheme gives a parish to a post that has none.
pub spec fn post_goes_to(
  draft: Draft,
  churches: [Church],
  id: PostId,
  from: ParishId?,
) -> ParishId? {
  parish = from else return none
  given_post(draft.successors, id) else carried_to(draft, churches, parish)
}

// ## Lemmas

// A draft can't list anything twice, so no successor's list is overruled by another's.
pub proof fn each_gets_what_it_lists(draft: Draft) {
  claim every each in draft.successors {
    (every id in each.churches { given_church(draft.successors, id) == each.parish_id })
      and (every id in each.houses { given_house(draft.successors, id) == each.parish_id })
      and (every id in each.posts { given_post(draft.successors, id) == each.parish_id })
  }

  lister_is_unique(draft.successors, each => each.churches)
  lister_is_unique(draft.successors, each => each.houses)
  lister_is_unique(draft.successors, each => each.posts)
}

proof fn lister_is_unique<T: Exact>(successors: [Successor], list: fn(Successor) -> List<T>) {
  require successors.flat_map(list).all_distinct(id => id)
  claim every each in successors {
    every id in list(each) { lister_of(successors, list, id) == each.parish_id }
  }

  if successors.last() is some(last) {
    earlier = successors[..successors.size - 1]
    flat_map_join(earlier, [last], list)
    prove identical(earlier + [last], successors)
    distinct_parts(earlier.flat_map(list), list(last))
    lister_is_unique(earlier, list)
    prove every each in earlier {
      every id in list(each) { earlier.flat_map(list).has(id) }
    }
  }
}

proof fn distinct_parts<T: Exact>(a: [T], b: [T]) {
  require (a + b).all_distinct(x => x)
  claim a.all_distinct(x => x)
  claim every x in a { not b.has(x) }

  prove every i in 0..a.size {
    every j in 0..b.size { (a + b)[i] != (a + b)[a.size + j] }
  }
}
