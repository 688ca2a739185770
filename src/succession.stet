// Where a draft sends each church, house, post and share of a stipend.
import ./access { ChurchId, HouseId, ParishId, PostId }
import ./churches { Church }
import ./division { Division, Heir }
import ./draft { Draft }

// A draft, arranged for looking things up.
pub type Terms {
  pub readonly predecessors: Set<ParishId>,
  pub readonly successors: Set<ParishId> = Set(),
  pub readonly churches: Map<ChurchId, ParishId> = Map(),
  pub readonly houses: Map<HouseId, ParishId> = Map(),
  pub readonly posts: Map<PostId, ParishId> = Map(),
}
  claim every _, parish in @churches { @successors.has(parish) }
  claim every _, parish in @houses { @successors.has(parish) }
  claim every _, parish in @posts { @successors.has(parish) }

pub fn Terms.of(draft: Draft) -> Terms {
  claim every parish: ParishId {
    result.predecessors.has(parish) == draft.predecessors.has(parish)
      and result.successors.has(parish) == draft.successors.any(each => each.parish_id == parish)
  }

  var terms = Terms { predecessors: Set.of(draft.predecessors) }
  for successor in draft.successors {
    _ = terms.successors.add(successor.parish_id)
    for id in successor.churches { terms.churches[id] = successor.parish_id }
    for id in successor.houses { terms.houses[id] = successor.parish_id }
    for id in successor.posts { terms.posts[id] = successor.parish_id }
  }

  terms
}

pub fn Terms.dissolves(self, parish: ParishId) -> Bool {
  @predecessors.has(parish) and not @successors.has(parish)
}

// A church that the draft doesn't assign stays where it is, if that parish continues.
pub fn Terms.church_goes_to(self, church: Church) -> ParishId? {
  claim if result is some(parish) { not @dissolves(parish) }

  if @churches.get(church.id) is some(parish) { return parish }
  if @dissolves(church.parish_id) { none } else { church.parish_id }
}

spec fn Terms.weight_taken(self, churches: [Church], parish: ParishId) -> Int {
  churches.sum(church => if @church_goes_to(church) == parish { church.weight } else { 0 })
}

// Returns the parishes that take any of these churches, in order of id, so that the order of a
// draft doesn't decide who pays an odd cent.
fn Terms.heirs_of(self, churches: [Church]) -> List<Heir> {
  claim every heir in result { not @dissolves(heir.parish_id) }
  claim every heir in result { heir.weight == @weight_taken(churches, heir.parish_id) }

  var weights = Map<ParishId, Size>()
  for at, church in churches {
    invariant every parish: ParishId {
      (weights.get(parish) else 0) == @weight_taken(churches[..at], parish)
    }

    if @church_goes_to(church) is some(parish) { weights.get_or_insert(parish, 0) += church.weight }
  }

  weights
    .map((parish_id, weight) => Heir { parish_id, weight })
    .sorted_by(heir => heir.parish_id.value)
}

// Returns the parish that takes every one of these churches, if there is one.
fn Terms.sole_heir_of(self, churches: [Church]) -> ParishId? {
  heir = @church_goes_to(try churches.first())
  if churches.all(church => @church_goes_to(church) == heir) { heir } else { none }
}

// The terms, with what follows from where each predecessor's churches go.
pub type Succession {
  pub readonly terms: Terms,
  sole_heirs: Map<ParishId, ParishId> = Map(),  // for a parish whose churches all go to one

  // A parish whose churches weigh nothing has no division.
  pub readonly divisions: Map<ParishId, Division> = Map(),
}
  claim every _, heir in @sole_heirs { not @terms.dissolves(heir) }
  claim every _, division in @divisions {
    every heir in division.heirs { not @terms.dissolves(heir.parish_id) }
  }

// `churches` are all of the predecessors' churches.
pub fn Succession.of(take terms: Terms, churches: [Church]) -> Succession {
  var sole_heirs = Map<ParishId, ParishId>(), divisions = Map<ParishId, Division>()
  for parish, own_churches in churches.group_by(church => church.parish_id) {
    if terms.sole_heir_of(own_churches) is some(heir) { sole_heirs[parish] = heir }
    if Division.among(terms.heirs_of(own_churches)) is some(division) {
      divisions[parish] = division
    }
  }

  Succession { terms, sole_heirs, divisions }
}

pub fn Succession.house_goes_to(self, house: HouseId, from: ParishId) -> ParishId? {
  claim if result is some(parish) { not @terms.dissolves(parish) }

  @terms.houses.get(house) else @carried_to(from)
}

pub fn Succession.post_goes_to(self, post: PostId, from: ParishId) -> ParishId? {
  claim if result is some(parish) { not @terms.dissolves(parish) }

  @terms.posts.get(post) else @carried_to(from)
}

// Where a parish's houses and posts go if the draft doesn't assign them.
fn Succession.carried_to(self, from: ParishId) -> ParishId? {
  if @terms.dissolves(from) { @sole_heirs.get(from) } else { from }
}
