// What follows from the rules.
part of rules

// A draft can't list anything twice, so no successor's list is overruled by another's.
pub proof fn each_gets_what_it_lists(draft: Draft) {
  claim every each in draft.successors {
    (every id in each.churches { given_church(draft.successors, id) == each.parish_id })
      and (every id in each.houses { given_house(draft.successors, id) == each.parish_id })
      and (every id in each.posts { given_post(draft.successors, id) == each.parish_id })
  }

  lister_is_unique(draft.successors, each => each.churches)
  lister_is_unique(draft.successors, each => each.houses)
  lister_is_unique(draft.successors, each => each.posts)
}

proof fn lister_is_unique<T: Exact>(successors: [Successor], list: fn(Successor) -> List<T>) {
  require successors.flat_map(list).all_distinct(id => id)
  claim every each in successors {
    every id in list(each) { lister_of(successors, list, id) == each.parish_id }
  }

  if successors.last() is some(last) {
    earlier = successors[..successors.size - 1]
    lister_is_unique(earlier, list)
    prove every each in earlier {
      every id in list(each) { earlier.flat_map(list).has(id) }
    }
  }
}

// An outsider's fair part is all of its own share, and none of anyone else's.
pub proof fn outsider_pays_the_same(
  draft: Draft,
  churches: [Church],
  before: Funding,
  after: [Contribution],
  parish: ParishId,
) {
  require is_outsider(draft, churches, parish),
    pays_fair_part(draft, churches, before, after, parish)
  claim funding.paid_by(after, parish) == funding.share_in(before.shares, parish)

  pays_without_churches(draft, churches, before, after, parish)
}

// A dissolved parish is left as a funder only if it has no weight and no sole heir.
pub proof fn dissolved_funder_has_no_weight(
  draft: Draft,
  churches: [Church],
  before: Funding,
  after: [Contribution],
  parish: ParishId,
) {
  require dissolves(draft, parish), pays_fair_part(draft, churches, before, after, parish)
  require every each in after { each.amount > 0 }
  claim after.any(each => each.parish_id == parish)
    == (before.shares.has(parish) and keeps_its_shares(draft, churches, parish))

  pays_without_churches(draft, churches, before, after, parish)
}

// A parish that isn't a successor, and is left with no church, pays none of another's share. It
// keeps its own only if it has no weight and no sole heir.
proof fn pays_without_churches(
  draft: Draft,
  churches: [Church],
  before: Funding,
  after: [Contribution],
  parish: ParishId,
) {
  require not is_successor(draft, parish)
  require every church in churches { church_goes_to(draft, church) != parish }
  require pays_fair_part(draft, churches, before, after, parish)

  spec keeps = keeps_its_shares(draft, churches, parish)
  claim funding.paid_by(after, parish)
    == if keeps { funding.share_in(before.shares, parish) } else { 0 }

  shares = before.shares.entry_list()
  prove every share in shares {
    portion(draft, churches, share.key, parish).rounded_down(share.value.units)
      == if keeps and share.key == parish { share.value.units } else { 0 }
  }

  prove every share in shares {
    portion(draft, churches, share.key, parish).rounded_up(share.value.units)
      == if keeps and share.key == parish { share.value.units } else { 0 }
  }
}

pub proof fn sound_draft_has_no_obstacle(draft: Draft, holdings: Holdings) {
  require is_sound(draft, holdings)
  claim every obstacle: Obstacle { not is_obstacle(draft, holdings, obstacle) }

  prove every church in holdings.churches { church_goes_to(draft, church) is not none }
}
