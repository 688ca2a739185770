// What a draft means, in the terms that the claims on `Plan.of` use. None of this runs, and it
// mustn't call the planning code, or one slip would change both.
import ./access { ChurchId, HouseId, ParishId, PostId }
import ./churches { Church }
import ./draft { Draft, Successor }

// ## Where things go

pub spec fn is_successor(draft: Draft, parish: ParishId) -> Bool {
  draft.successors.any(each => each.parish_id == parish)
}

pub spec fn dissolves(draft: Draft, parish: ParishId) -> Bool {
  draft.predecessors.has(parish) and not is_successor(draft, parish)
}

// Each of these three returns the successor that lists the thing, if one does.
pub spec fn given_church(successors: [Successor], id: ChurchId) -> ParishId? {
  last = successors.last() else return none
  if last.churches.has(id) { return last.parish_id }
  given_church(successors[..successors.size - 1], id)
}

pub spec fn given_house(successors: [Successor], id: HouseId) -> ParishId? {
  last = successors.last() else return none
  if last.houses.has(id) { return last.parish_id }
  given_house(successors[..successors.size - 1], id)
}

pub spec fn given_post(successors: [Successor], id: PostId) -> ParishId? {
  last = successors.last() else return none
  if last.posts.has(id) { return last.parish_id }
  given_post(successors[..successors.size - 1], id)
}

pub spec fn church_goes_to(draft: Draft, church: Church) -> ParishId? {
  if given_church(draft.successors, church.id) is some(parish) { return parish }
  if dissolves(draft, church.parish_id) { none } else { church.parish_id }
}

pub spec fn churches_of(churches: [Church], parish: ParishId) -> [Church] {
  churches.filter(church => church.parish_id == parish)
}

// What the draft doesn't assign stays with a parish that continues, or follows one whose churches
// all go to one successor.
pub spec fn carried_to(draft: Draft, churches: [Church], from: ParishId) -> ParishId? {
  if not dissolves(draft, from) { return from }
  sole_heir(draft, churches_of(churches, from))
}

pub spec fn sole_heir(draft: Draft, churches: [Church]) -> ParishId? {
  if churches.size == 0 { return none }
  heir = church_goes_to(draft, churches[0])
  if churches.all(church => church_goes_to(draft, church) == heir) { heir } else { none }
}

pub spec fn house_goes_to(
  draft: Draft,
  churches: [Church],
  id: HouseId,
  from: ParishId,
) -> ParishId? {
  given_house(draft.successors, id) else carried_to(draft, churches, from)
}

// No scheme gives a parish to a post that has none.
pub spec fn post_goes_to(
  draft: Draft,
  churches: [Church],
  id: PostId,
  from: ParishId?,
) -> ParishId? {
  parish = from else return none
  given_post(draft.successors, id) else carried_to(draft, churches, parish)
}
