// Where a draft sends each church, house, post, share of a stipend and balance.
import ./access { ChurchId, HouseId, ParishId, PostId }
import ./churches { Church }
import ./division { Division, Heir }
import ./draft { Draft }
import ./money { Money }
import ./redistribution
import ./rules
import ./transfer { Transfer }

// A draft, arranged for looking things up.
pub type Terms {
  pub readonly draft: ProofOnly<Draft>,
  pub readonly predecessors: Set<ParishId>,
  pub readonly successors: Set<ParishId>,
  only_successor: ParishId?,
  pub readonly churches: Map<ChurchId, ParishId>,
  pub readonly houses: Map<HouseId, ParishId>,
  pub readonly posts: Map<PostId, ParishId>,
}
  claim every parish: ParishId {
    @predecessors.has(parish) == @draft.predecessors.has(parish)
      and @successors.has(parish) == rules.is_successor(@draft, parish)
  }

  claim @only_successor == rules.only_successor(@draft)
  claim every id: ChurchId {
    @churches.get(id) == rules.given_church(@draft.successors, id)
  }
  claim every id: HouseId { @houses.get(id) == rules.given_house(@draft.successors, id) }
  claim every id: PostId { @posts.get(id) == rules.given_post(@draft.successors, id) }
  claim every _, parish in @churches { @successors.has(parish) }
  claim every _, parish in @houses { @successors.has(parish) }
  claim every _, parish in @posts { @successors.has(parish) }

pub fn Terms.of(draft: Draft) -> Terms {
  claim identical(result.draft, draft)

  var successors = Set<ParishId>(), churches = Map<ChurchId, ParishId>()
  var houses = Map<HouseId, ParishId>(), posts = Map<PostId, ParishId>()
  for at, successor in draft.successors {
    invariant every id: ChurchId {
      churches.get(id) == rules.given_church(draft.successors[..at], id)
    }

    invariant every id: HouseId {
      houses.get(id) == rules.given_house(draft.successors[..at], id)
    }

    invariant every id: PostId {
      posts.get(id) == rules.given_post(draft.successors[..at], id)
    }

    _ = successors.add(successor.parish_id)
    assign(edit churches, successor.churches, successor.parish_id)
    assign(edit houses, successor.houses, successor.parish_id)
    assign(edit posts, successor.posts, successor.parish_id)
  }

  predecessors = Set.of(draft.predecessors)
  only_successor: ParishId? = if draft.successors is [only] { only.parish_id } else { none }
  Terms {
    draft: proof_only(draft),
    predecessors,
    successors,
    only_successor,
    churches,
    houses,
    posts,
  }
}

fn assign<K: Key + Copy + Owned>(edit assigned: Map<K, ParishId>, ids: [K], to: ParishId) {
  claim every id: K {
    assigned.get(id) == if ids.has(id) { some(to) } else { (old assigned).get(id) }
  }

  for id in ids { assigned[id] = to }
}

pub fn Terms.dissolves(self, parish: ParishId) -> Bool {
  claim result == rules.dissolves(@draft, parish)

  @predecessors.has(parish) and not @successors.has(parish)
}

// A church that the draft doesn't assign stays where it is, if that parish continues.
pub fn Terms.church_goes_to(self, church: Church) -> ParishId? {
  claim result == rules.church_goes_to(@draft, church)
  claim if result is some(parish) { not @dissolves(parish) }

  if @churches.get(church.id) is some(parish) { return parish }
  if @dissolves(church.parish_id) { none } else { church.parish_id }
}

// Returns the parishes that take any of these churches, in order of id, so that the order of a
// draft doesn't decide who pays an odd cent.
fn Terms.heirs_of(self, churches: [Church]) -> List<Heir> {
  claim every heir in result { not @dissolves(heir.parish_id) }
  claim every heir in result {
    heir.weight == rules.weight_taken(@draft, churches, heir.parish_id)
  }

  claim result.all_distinct(heir => heir.parish_id)
  claim result.sum(heir => heir.weight) == rules.weight_placed(@draft, churches)
  claim every parish: ParishId {
    division.weight_of(result, parish) == rules.weight_taken(@draft, churches, parish)
  }

  var weights = Map<ParishId, Size>()
  for at, church in churches {
    invariant every parish: ParishId {
      (weights.get(parish) else 0) == rules.weight_taken(@draft, churches[..at], parish)
    }

    invariant weights.values().sum() == rules.weight_placed(@draft, churches[..at])

    if @church_goes_to(church) is some(parish) { weights.get_or_insert(parish, 0) += church.weight }
  }

  weights
    .map((parish_id, weight) => Heir { parish_id, weight })
    .sorted_by(heir => heir.parish_id.value)
}

// A dissolved parish's sole heir takes every one of its churches, or if it has none, is the only
// successor.
fn Terms.sole_heir_of(self, parish: ParishId, churches: [Church]) -> ParishId? {
  claim result == rules.sole_heir(@draft, parish, churches)
  claim if result is some(heir) { not @dissolves(heir) }

  if not @dissolves(parish) { return none }
  heir = @church_goes_to(churches.first() else return @only_successor)
  if churches.all(church => @church_goes_to(church) == heir) { heir } else { none }
}

// Returns none if the parish keeps its shares, since it has no weight and no sole heir.
fn Terms.division_of(self, parish: ParishId, churches: [Church]) -> Division? {
  if Division.among(@heirs_of(churches)) is some(by_weight) { return by_weight }
  Division.among([Heir { parish_id: try @sole_heir_of(parish, churches), weight: 1 }])
}

// The terms, with what follows from where each predecessor's churches go.
pub type Succession {
  pub readonly terms: Terms,
  pub readonly churches: ProofOnly<List<Church>>,
  sole_heirs: Map<ParishId, ParishId> = Map(),

  // A parish that keeps its shares for lack of weight has no division.
  pub readonly divisions: Map<ParishId, Division> = Map(),
}
  claim every parish: ParishId {
    @sole_heirs.get(parish)
      == rules.sole_heir(@terms.draft, parish, rules.churches_of(@churches, parish))
  }

  claim every funder: ParishId {
    every parish: ParishId {
      redistribution.portion_in(@divisions, funder, parish)
        == rules.portion(@terms.draft, @churches, funder, parish)
    }
  }

  claim every _, heir in @sole_heirs { not @terms.dissolves(heir) }
  claim every _, division in @divisions {
    every heir in division.heirs { not @terms.dissolves(heir.parish_id) }
  }

// `churches` are all of the predecessors' churches.
pub fn Succession.of(take terms: Terms, churches: [Church]) -> Succession {
  claim identical(result.terms, terms) and identical(result.churches, churches)

  var sole_heirs = Map<ParishId, ParishId>(), divisions = Map<ParishId, Division>()
  var by_parish = churches.group_by(church => church.parish_id)

  // A predecessor with no churches can have a sole heir too.
  for parish in terms.predecessors {
    if not by_parish.has(parish) { by_parish[parish] = [] }
  }

  prove every parish: ParishId {
    identical(by_parish.get(parish) else [], rules.churches_of(churches, parish))
  }

  for parish, own_churches in by_parish {
    invariant every each: ParishId {
      sole_heirs.get(each)
        == if _rest.has(each) {
          none
        } else {
          rules.sole_heir(terms.draft, each, rules.churches_of(churches, each))
        }
    }

    invariant every funder: ParishId {
      if _rest.has(funder) {
        not divisions.has(funder)
      } else {
        every each: ParishId {
          redistribution.portion_in(divisions, funder, each)
            == rules.portion(terms.draft, churches, funder, each)
        }
      }
    }

    if terms.sole_heir_of(parish, own_churches) is some(heir) { sole_heirs[parish] = heir }
    if terms.division_of(parish, own_churches) is some(division) { divisions[parish] = division }
  }

  Succession { terms, churches: proof_only(churches), sole_heirs, divisions }
}

pub fn Succession.house_goes_to(self, house: HouseId, from: ParishId) -> ParishId? {
  claim result == rules.house_goes_to(@terms.draft, @churches, house, from)
  claim if result is some(parish) { not @terms.dissolves(parish) }

  @terms.houses.get(house) else @carried_to(from)
}

pub fn Succession.post_goes_to(self, post: PostId, from: ParishId) -> ParishId? {
  claim result == rules.post_goes_to(@terms.draft, @churches, post, from)
  claim if result is some(parish) { not @terms.dissolves(parish) }

  @terms.posts.get(post) else @carried_to(from)
}

// Where a parish's houses and posts go if the draft doesn't assign them.
fn Succession.carried_to(self, from: ParishId) -> ParishId? {
  if @terms.dissolves(from) { @sole_heirs.get(from) } else { from }
}

// A dissolved parish's balance passes on as its shares do, and any other parish keeps its own. The
// result is in order of `from`, and then of `to`.
pub fn Succession.transfers(self, balances: Map<ParishId, Money>) -> List<Transfer> {
  claim every from: ParishId {
    rules.gives_its_balance(@terms.draft, @churches, balances, result, from)
  } by {
    has_division_unless_it_keeps_its_shares(self, from)
  }

  claim every from: ParishId {
    every to: ParishId {
      rules.takes_fair_part(@terms.draft, @churches, balances, result, from, to)
    }
  } by {
    has_division_unless_it_keeps_its_shares(self, from)
  }

  claim every each in result {
    each.amount != 0 and @terms.dissolves(each.from) and not @terms.dissolves(each.to)
  }

  var transfers = List<Transfer>()
  for parish, balance in balances {
    invariant every from: ParishId {
      transfer.given_by(transfers, from)
        == if not _rest.has(from) and @terms.dissolves(from) and @divisions.has(from) {
          rules.balance_of(balances, from)
        } else {
          0
        }
    }

    invariant every from: ParishId {
      every to: ParishId {
        if not _rest.has(from) and @terms.dissolves(from) and @divisions.has(from) {
          redistribution.portion_in(@divisions, from, to)
            .is_near(transfer.moved(transfers, from, to), rules.balance_of(balances, from))
        } else {
          transfer.moved(transfers, from, to) == 0
        }
      }
    }

    if @terms.dissolves(parish) and @divisions.get(parish) is some(division) {
      parts = division.pass_on(parish, balance)
      proof transfer.moved_after_adding(transfers, parts, parish)
      transfers += parts
    }
  }

  transfers.sorted_by(each => (each.from.value, each.to.value))
}

// Returns the parishes that have a balance, and no division to pass it on by.
pub fn Succession.keeping_a_balance(self, balances: Map<ParishId, Money>) -> Set<ParishId> {
  claim every parish: ParishId {
    if @terms.dissolves(parish) {
      result.has(parish)
        == (rules.balance_of(balances, parish) != 0
          and rules.keeps_its_shares(@terms.draft, @churches, parish))
    }
  } by {
    has_division_unless_it_keeps_its_shares(self, parish)
  }

  Set.of(balances.keys().filter(parish => balances[parish] != 0 and not @divisions.has(parish)))
}

proof fn has_division_unless_it_keeps_its_shares(succession: Succession, parish: ParishId) {
  spec draft = succession.terms.draft
  claim if rules.dissolves(draft, parish) {
    succession.divisions.has(parish) != rules.keeps_its_shares(draft, succession.churches, parish)
  }

  // A dissolved parish inherits nothing, so look at the portion of its share that it's left with.
  if rules.dissolves(draft, parish) {
    prove redistribution.portion_in(succession.divisions, parish, parish)
      == rules.portion(draft, succession.churches, parish, parish)
    prove rules.weight_taken(draft, rules.churches_of(succession.churches, parish), parish) == 0
  }
}
