// How a scheme passes each funder's share of a stipend to its heirs. Nothing here touches the
// database.
import ./access { ParishId }
import ./division { Division, Portion }
import ./funding { Contribution, Funding, paid_by, share_in }
import ./money { Amount }

// Whether `parish` takes over any of what `funder` pays.
pub spec fn inherits(
  divisions: Map<ParishId, Division>,
  funder: ParishId,
  parish: ParishId,
) -> Bool {
  division = divisions.get(funder) else return funder == parish
  division.heirs.any(heir => heir.parish_id == parish)
}

// How much of what `funder` pays falls to `parish`.
pub spec fn portion_in(
  divisions: Map<ParishId, Division>,
  funder: ParishId,
  parish: ParishId,
) -> Portion {
  division = divisions.get(funder) else return Portion.kept(funder == parish)
  division.portion(parish)
}

// Returns the funding once each funder that has a division has passed its share to its heirs. Any
// other funder keeps its share, and a parish that's given several parts pays their sum.
pub fn redistributed(before: Funding, divisions: Map<ParishId, Division>) -> Funding {
  claim result.stipend == before.stipend

  claim every parish: ParishId {
    share_in(result.shares, parish) == before.shares.entry_list()
      .sum(share => paid_by(passed_on(share.key, share.value, divisions), parish))
  }

  claim every parish: ParishId {
    before.shares.entry_list()
        .sum(share => portion_in(divisions, share.key, parish).rounded_down(share.value.units))
      <= share_in(result.shares, parish)
      <= before.shares.entry_list()
        .sum(share => portion_in(divisions, share.key, parish).rounded_up(share.value.units))
  }

  // Nobody pays who doesn't inherit from an earlier funder.
  claim every parish, _ in result.shares {
    any funder, _ in before.shares { inherits(divisions, funder, parish) }
  }

  // A parish that neither gives nor is given anything pays what it did.
  claim every parish: ParishId {
    if not divisions.has(parish)
        and every funder, _ in divisions { not inherits(divisions, funder, parish) } {
      share_in(result.shares, parish) == share_in(before.shares, parish)
    }
  }

  var shares = Map<ParishId, Amount>()
  earlier = before.shares.entry_list()
  for at, share in earlier {
    invariant shares.values().sum(each => each.units) == earlier[..at].sum(each => each.value.units)
    invariant every parish: ParishId {
      share_in(shares, parish)
        == earlier[..at].sum(each => paid_by(passed_on(each.key, each.value, divisions), parish))
    }

    invariant every parish: ParishId {
      if not divisions.has(parish)
          and every funder, _ in divisions { not inherits(divisions, funder, parish) } {
        share_in(shares, parish)
          == if earlier[..at].any(each => each.key == parish) {
            share_in(before.shares, parish)
          } else {
            0
          }
      }
    }

    add_parts(edit shares, passed_on(share.key, share.value, divisions))
  }

  Funding.of_shares(before.stipend, shares)
}

// Returns who pays the funder's share afterward.
fn passed_on(
  funder: ParishId,
  share: Amount,
  divisions: Map<ParishId, Division>,
) -> List<Contribution> {
  claim result.sum(part => part.amount.units) == share.units
  claim every part in result { inherits(divisions, funder, part.parish_id) }
  claim every parish: ParishId {
    portion_in(divisions, funder, parish).is_near(paid_by(result, parish), share.units)
  }

  division = divisions.get(funder) else return [Contribution { parish_id: funder, amount: share }]
  division.split(share)
}

fn add_parts(edit shares: Map<ParishId, Amount>, parts: [Contribution]) {
  claim every parish: ParishId {
    share_in(shares, parish) == share_in(old shares, parish) + paid_by(parts, parish)
  }

  claim shares.values().sum(share => share.units)
    == (old shares).values().sum(share => share.units) + parts.sum(part => part.amount.units)
  claim every parish, _ in shares {
    (old shares).has(parish) or parts.any(part => part.parish_id == parish)
  }

  claim if every _, share in old shares { share > 0 } {
    every _, share in shares { share > 0 }
  }

  for at, part in parts {
    invariant every parish: ParishId {
      share_in(shares, parish) == share_in(old shares, parish) + paid_by(parts[..at], parish)
    }

    if part.amount > 0 { shares.get_or_insert(part.parish_id, 0) += part.amount }
  }
}
