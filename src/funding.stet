// A post's stipend, and the parishes that pay it. Nothing here touches the database.
import json { Json }
import sql { Row }
import ./access { ParishId }
import ./division { Division, Portion }
import ./money { Amount, Money, max_amount }

pub type Percent = Decimal(2) where 0.01 <= it <= 100

pub data Contribution { parish_id: ParishId, amount: Amount }
pub Contribution is Json
pub Contribution is Row

// The shares are keyed by parish, so none can appear twice.
pub type Funding { pub readonly stipend: Amount, pub readonly shares: Map<ParishId, Amount> }
  claim @shares.values().sum(share => share.units) == @stipend.units
  claim every _, share in @shares { share > 0 }

pub type FundingError = repeated_funder(ParishId) | empty_contribution(ParishId) | wrong_total

pub fn Funding.of(stipend: Amount, contributions: [Contribution]) -> Funding {
  claim succeeds
    == (pays_exactly(contributions, stipend) and contributions.all(each => each.amount > 0))
  claim if succeeds {
    result.stipend == stipend
      and result.shares.size == contributions.size
      and every each in contributions { result.shares.get(each.parish_id) == each.amount }
  }

  var shares = Map<ParishId, Amount>(), unfunded: Money = stipend
  for at, each in contributions {
    invariant every parish, _ in shares {
      any j in 0..at { contributions[j].parish_id == parish }
    }

    if shares.has(each.parish_id) { fail FundingError.repeated_funder(each.parish_id) }
    if each.amount == 0 { fail FundingError.empty_contribution(each.parish_id) }
    if each.amount > unfunded { fail FundingError.wrong_total }
    shares[each.parish_id] = each.amount
    unfunded -= each.amount
  }

  if unfunded != 0 { fail FundingError.wrong_total }
  Funding { stipend, shares }
}

// The contributions add up to the stipend, and no parish makes two of them.
pub spec fn pays_exactly(contributions: [Contribution], stipend: Amount) -> Bool {
  contributions.sum(each => each.amount.units) == stipend.units
    and every i in 0..contributions.size {
      every j in 0..i { contributions[i].parish_id != contributions[j].parish_id }
    }
}

// The list has each funder once, with its share, and nothing else.
pub spec fn Funding.is_listed_in(self, contributions: [Contribution]) -> Bool {
  pays_exactly(contributions, @stipend)
    and contributions.size == @shares.size
    and every each in contributions {
      each.amount > 0 and @shares.get(each.parish_id) == each.amount
    }
}

// In order of parish.
pub fn Funding.contributions(self) -> List<Contribution> {
  claim @is_listed_in(result)
  claim every parish: ParishId { paid_by(result, parish) == share_in(@shares, parish) }

  @shares
    .map((parish_id, amount) => Contribution { parish_id, amount })
    .sorted_by(each => each.parish_id.value)
}

pub spec fn share_in(shares: Map<ParishId, Amount>, parish: ParishId) -> Int {
  if shares.get(parish) is some(share) { share.units } else { 0 }
}

pub spec fn paid_by(parts: [Contribution], parish: ParishId) -> Int {
  parts.sum(part => if part.parish_id == parish { part.amount.units } else { 0 })
}

// Whether `parish` takes over any of what `funder` pays.
pub spec fn inherits(
  divisions: Map<ParishId, Division>,
  funder: ParishId,
  parish: ParishId,
) -> Bool {
  division = divisions.get(funder) else return funder == parish
  division.heirs.any(heir => heir.parish_id == parish)
}

// How much of what `funder` pays falls to `parish`.
pub spec fn portion_in(
  divisions: Map<ParishId, Division>,
  funder: ParishId,
  parish: ParishId,
) -> Portion {
  division = divisions.get(funder) else return Portion.kept(funder == parish)
  division.portion(parish)
}

// Returns the funding once each funder that has a division has passed its share to its heirs. Any
// other funder keeps its share, and a parish that's given several parts pays their sum.
pub fn Funding.redistributed(self, divisions: Map<ParishId, Division>) -> Funding {
  claim result.stipend == @stipend

  claim every parish: ParishId {
    share_in(result.shares, parish) == @shares.entry_list()
      .sum(share => paid_by(parts_of(share.key, share.value, divisions), parish))
  }

  claim every parish: ParishId {
    @shares.entry_list()
        .sum(share => portion_in(divisions, share.key, parish).rounded_down(share.value.units))
      <= share_in(result.shares, parish)
      <= @shares.entry_list()
        .sum(share => portion_in(divisions, share.key, parish).rounded_up(share.value.units))
  }

  // Nobody pays who doesn't inherit from an earlier funder.
  claim every parish, _ in result.shares {
    any funder, _ in @shares { inherits(divisions, funder, parish) }
  }

  // A parish that neither gives nor is given anything pays what it did.
  claim every parish: ParishId {
    if not divisions.has(parish)
        and every funder, _ in divisions { not inherits(divisions, funder, parish) } {
      share_in(result.shares, parish) == share_in(@shares, parish)
    }
  }

  var shares = Map<ParishId, Amount>()
  earlier = @shares.entry_list()
  for at, share in earlier {
    invariant shares.values().sum(each => each.units) == earlier[..at].sum(each => each.value.units)
    invariant every parish: ParishId {
      share_in(shares, parish)
        == earlier[..at].sum(each => paid_by(parts_of(each.key, each.value, divisions), parish))
    }

    invariant every parish: ParishId {
      if not divisions.has(parish)
          and every funder, _ in divisions { not inherits(divisions, funder, parish) } {
        share_in(shares, parish)
          == if earlier[..at].any(each => each.key == parish) {
            share_in(@shares, parish)
          } else {
            0
          }
      }
    }

    add_parts(edit shares, parts_of(share.key, share.value, divisions))
  }

  Funding { stipend: @stipend, shares }
}

fn parts_of(
  funder: ParishId,
  share: Amount,
  divisions: Map<ParishId, Division>,
) -> List<Contribution> {
  claim result.sum(part => part.amount.units) == share.units
  claim every part in result { inherits(divisions, funder, part.parish_id) }
  claim every parish: ParishId {
    portion_in(divisions, funder, parish).rounded_down(share.units)
      <= paid_by(result, parish)
      <= portion_in(divisions, funder, parish).rounded_up(share.units)
  }

  division = divisions.get(funder) else return [Contribution { parish_id: funder, amount: share }]
  division.split(share)
}

fn add_parts(edit shares: Map<ParishId, Amount>, parts: [Contribution]) {
  claim every parish: ParishId {
    share_in(shares, parish) == share_in(old shares, parish) + paid_by(parts, parish)
  }

  claim shares.values().sum(share => share.units)
    == (old shares).values().sum(share => share.units) + parts.sum(part => part.amount.units)
  claim every parish, _ in shares {
    (old shares).has(parish) or parts.any(part => part.parish_id == parish)
  }

  claim if every _, share in old shares { share > 0 } {
    every _, share in shares { share > 0 }
  }

  for at, part in parts {
    invariant every parish: ParishId {
      share_in(shares, parish) == share_in(old shares, parish) + paid_by(parts[..at], parish)
    }

    if part.amount > 0 { shares.get_or_insert(part.parish_id, 0) += part.amount }
  }
}

// ## Rises

// A raised amount is worked out exactly, in ten-thousandths of a cent.
const cent = 10_000

fn exactly_raised(amount: Amount, percent: Percent) -> Int { amount.units * (cent + percent.units) }

// How far `after` cents is above `before` raised by the percentage, in ten-thousandths of a cent.
spec fn excess(before: Int, after: Int, percent: Percent) -> Int {
  (after - before) * 10_000 - before * percent.units
}

// Returns none if the stipend would pass the limit on an amount.
//
// Each share is raised by itself and rounded down, and the cents that the stipend still needs go to
// the funders that lost the most by that, or to the lower id of two that lost the same. Splitting
// the new stipend by the old shares would round twice, which can put a share over a cent out.
pub fn Funding.raised(self, percent: Percent) -> Funding? {
  // The stipend is the nearest cent, and half a cent rounds up.
  claim if result is some(after) {
    -5_000 < excess(@stipend.units, after.stipend.units, percent) <= 5_000
  }

  // It's only refused if even the largest amount would be half a cent short.
  claim (result is none) == (excess(@stipend.units, max_amount.units, percent) <= -5_000)

  // Every funder bears the same rise, to less than a cent.
  claim if result is some(after) {
    every parish: ParishId {
      -10_000 < excess(share_in(@shares, parish), share_in(after.shares, parish), percent) < 10_000
    }
  }

  // No priest is paid less, no funder is let off anything, and no parish becomes a funder.
  claim if result is some(after) {
    after.stipend >= @stipend and every parish: ParishId {
      after.shares.has(parish) == @shares.has(parish)
        and share_in(after.shares, parish) >= share_in(@shares, parish)
    }
  }

  stipend = try Amount.of(Money.units((exactly_raised(@stipend, percent) + cent / 2) / cent))
  earlier = @contributions().sorted_by(each => -(exactly_raised(each.amount, percent) % cent))
  var odd_cents = stipend.units - earlier.sum(each => exactly_raised(each.amount, percent) / cent)
  var shares = Map<ParishId, Amount>()
  prove earlier.all_distinct(each => each.parish_id)
  proof raised_shares_add_up(earlier, percent)
  prove every parish, share in @shares {
    any each in earlier { each.parish_id == parish and each.amount == share }
  }

  for at, each in earlier {
    invariant every parish, _ in shares {
      any j in 0..at { earlier[j].parish_id == parish }
    }

    invariant every j in 0..at {
      shares.get(earlier[j].parish_id) is some(share)
        and share >= earlier[j].amount
        and -10_000 < excess(earlier[j].amount.units, share.units, percent) < 10_000
    }

    // The cents that are still to be placed never outnumber the funders that can take one.
    invariant 0
      <= odd_cents * cent
      <= earlier[at..].sum(later => exactly_raised(later.amount, percent) % cent) + cent / 2
    invariant shares.values().sum(share => share.units) + odd_cents
      == stipend.units - earlier[at..].sum(later => exactly_raised(later.amount, percent) / cent)

    prove not shares.has(each.parish_id)
    exact = exactly_raised(each.amount, percent)
    odd_cent = if odd_cents > 0 and exact % cent > 0 { 1 } else { 0 }
    shares[each.parish_id] = Money.units(exact / cent + odd_cent)
    odd_cents -= odd_cent
  }

  Funding { stipend, shares }
}

// The whole cents and the fractions that rounding down leaves make up the exact stipend.
proof fn raised_shares_add_up(shares: [Contribution], percent: Percent) {
  claim shares.sum(each => exactly_raised(each.amount, percent) / cent) * cent
      + shares.sum(each => exactly_raised(each.amount, percent) % cent)
    == shares.sum(each => each.amount.units) * (cent + percent.units)

  if shares.size > 0 { raised_shares_add_up(shares[..shares.size - 1], percent) }
}
