// What one month costs each of a post's funders. Nothing here touches the database.
import time
import ./access { ParishId }
import ./funding { Funding, Money }

pub data Charge { parish_id: ParishId, amount: Money }

// Each funder is charged a twelfth of its contribution, rounded down. The cents that are left over
// are dealt one to a month, from January, and each funder goes on where the last one stopped. So
// the month's total depends on the stipend alone, and no scheme can change what a year adds up to.
pub fn for_month(funding: Funding, month: time.Month) -> List<Charge> {
  var charges = List<Charge>(), dealt = 0
  for each in funding.contributions() {
    (twelfth, left_over) = (each.amount.units / 12, each.amount.units % 12)
    has_odd_cent = (month - 1 - dealt).floor_mod(12) < left_over
    cents = if has_odd_cent { twelfth + 1 } else { twelfth }
    if cents > 0 {
      charges.push(Charge { parish_id: each.parish_id, amount: Money.units(cents) })
    }

    dealt += left_over
  }

  charges
}
