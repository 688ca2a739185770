// What a rise does to one post's stipend and its funders. Nothing here touches the database.
import ./access { ParishId }
import ./funding { Contribution, Funding, share_in }
import ./money { Amount, Money, max_amount }

pub type Percent = Decimal(2) where 0.01 <= it <= 100

// A raised amount is worked out exactly, in ten-thousandths of a cent.
const cent = 10_000

fn exactly_raised(amount: Amount, percent: Percent) -> Int { amount.units * (cent + percent.units) }

// How far `after` cents is above `before` raised by the percentage, in ten-thousandths of a cent.
spec fn excess(before: Int, after: Int, percent: Percent) -> Int {
  (after - before) * 10_000 - before * percent.units
}

// Returns none if the stipend would pass the limit on an amount.
//
// Each share is raised by itself and rounded down, and the cents that the stipend still needs go to
// the funders that lost the most by that, or to the lower id of two that lost the same. Splitting
// the new stipend by the old shares would round twice, which can put a share over a cent out.
pub fn raised(before: Funding, percent: Percent) -> Funding? {
  // The stipend is the nearest cent, and half a cent rounds up.
  claim if result is some(after) {
    -5_000 < excess(before.stipend.units, after.stipend.units, percent) <= 5_000
  }

  // It's only refused if even the largest amount would be half a cent short.
  claim (result is none) == (excess(before.stipend.units, max_amount.units, percent) <= -5_000)

  // Every funder bears the same rise, to less than a cent.
  claim if result is some(after) {
    every parish: ParishId {
      -10_000
        < excess(share_in(before.shares, parish), share_in(after.shares, parish), percent)
        < 10_000
    }
  }

  // No priest is paid less, no funder is let off anything, and no parish becomes a funder.
  claim if result is some(after) {
    after.stipend >= before.stipend and every parish: ParishId {
      after.shares.has(parish) == before.shares.has(parish)
        and share_in(after.shares, parish) >= share_in(before.shares, parish)
    }
  }

  stipend = try Amount.of(Money.units((exactly_raised(before.stipend, percent) + cent / 2) / cent))
  earlier = before.contributions().sorted_by(each => -(exactly_raised(each.amount, percent) % cent))
  var odd_cents = stipend.units - earlier.sum(each => exactly_raised(each.amount, percent) / cent)
  var shares = Map<ParishId, Amount>()
  prove earlier.all_distinct(each => each.parish_id)
  proof raised_shares_add_up(earlier, percent)
  prove every parish, share in before.shares {
    any each in earlier { each.parish_id == parish and each.amount == share }
  }

  for at, each in earlier {
    invariant every parish, _ in shares {
      any j in 0..at { earlier[j].parish_id == parish }
    }

    invariant every j in 0..at {
      shares.get(earlier[j].parish_id) is some(share)
        and share >= earlier[j].amount
        and -10_000 < excess(earlier[j].amount.units, share.units, percent) < 10_000
    }

    // The cents that are still to be placed never outnumber the funders that can take one.
    invariant 0
      <= odd_cents * cent
      <= earlier[at..].sum(later => exactly_raised(later.amount, percent) % cent) + cent / 2
    invariant shares.values().sum(share => share.units) + odd_cents
      == stipend.units - earlier[at..].sum(later => exactly_raised(later.amount, percent) / cent)

    prove not shares.has(each.parish_id)
    exact = exactly_raised(each.amount, percent)
    odd_cent = if odd_cents > 0 and exact % cent > 0 { 1 } else { 0 }
    shares[each.parish_id] = Money.units(exact / cent + odd_cent)
    odd_cents -= odd_cent
  }

  Funding.of_shares(stipend, shares)
}

// The whole cents and the fractions that rounding down leaves make up the exact stipend.
proof fn raised_shares_add_up(shares: [Contribution], percent: Percent) {
  claim shares.sum(each => exactly_raised(each.amount, percent) / cent) * cent
      + shares.sum(each => exactly_raised(each.amount, percent) % cent)
    == shares.sum(each => each.amount.units) * (cent + percent.units)

  if shares.size > 0 { raised_shares_add_up(shares[..shares.size - 1], percent) }
}
