// What one month costs each of a post's funders. Nothing here touches the database.
import time
import ./access { ParishId }
import ./funding { Funding }
import ./money { Money }

pub data Charge { parish_id: ParishId, amount: Money }

// What a month costs a post's funders together, in cents. Who they are makes no difference.
pub spec fn month_of_stipend(stipend: Int, month: Int) -> Int {
  stipend / 12 + if month <= stipend % 12 { 1 } else { 0 }
}

spec fn charged_to(charges: [Charge], parish: ParishId) -> Int {
  charges.sum(each => if each.parish_id == parish { each.amount.units } else { 0 })
}

// Each funder is charged a twelfth of its contribution, rounded down. The cents that are left over
// are dealt one to a month, from January, and each funder goes on where the last one stopped. So
// the month's total depends on the stipend alone, and no scheme can change what a year adds up to.
pub fn for_month(post: Funding, month: time.Month) -> List<Charge> {
  claim result.sum(each => each.amount.units) == month_of_stipend(post.stipend.units, month)
  claim every each in result { each.amount > 0 }

  // Each parish is charged a twelfth of its contribution, rounded down or up to the cent.
  claim every parish: ParishId {
    funding.share_in(post.shares, parish) / 12
      <= charged_to(result, parish)
      <= (funding.share_in(post.shares, parish) + 11) / 12
  }

  contributions = post.contributions()
  var charges = List<Charge>(), dealt = 0
  for at, each in contributions {
    invariant dealt >= 0 and dealt % 12 == contributions[..at].sum(done => done.amount.units) % 12
    invariant charges.sum(done => done.amount.units)
      == month_of_stipend(contributions[..at].sum(done => done.amount.units), month)
    invariant every parish: ParishId {
      funding.paid_by(contributions[..at], parish) / 12
        <= charged_to(charges, parish)
        <= (funding.paid_by(contributions[..at], parish) + 11) / 12
    }

    (twelfth, left_over) = (each.amount.units / 12, each.amount.units % 12)
    has_odd_cent = (month - 1 - dealt).floor_mod(12) < left_over
    cents = if has_odd_cent { twelfth + 1 } else { twelfth }
    if cents > 0 {
      charges.push(Charge { parish_id: each.parish_id, amount: Money.units(cents) })
    }

    dealt += left_over
  }

  charges
}

// Twelve months in a row charge exactly the stipend, from any month, and whoever funds each of
// them.
pub proof fn twelve_months_charge_the_stipend(stipend: Int, first: time.Month) {
  require stipend >= 0
  claim range_list(0, 12).sum(i => month_of_stipend(stipend, (first - 1 + i) % 12 + 1)) == stipend
}

// A scheme can move the months of a parish's odd cents. But while its contribution stays the same,
// twelve charges that are each a twelfth of it, as `for_month`'s are, come within 11 cents of it.
pub proof fn twelve_charges_are_near_the_contribution(contribution: Int, charged: [Int]) {
  require contribution >= 0, charged.size == 12
  require every cents in charged { contribution / 12 <= cents <= (contribution + 11) / 12 }
  claim contribution - 11 <= charged.sum() <= contribution + 11
}
