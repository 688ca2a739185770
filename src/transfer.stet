// How a scheme passes a dissolved parish's balance on. Nothing here touches the database.
import json { Json }
import ./access { ParishId }
import ./funding { Money }

// The amount is negative if it's part of a credit.
pub data Transfer is Json { from: ParishId, to: ParishId, amount: Money }

// Returns what the transfers add to the balance of each parish, unless that's 0.
pub fn net_changes(transfers: [Transfer]) -> Map<ParishId, Money> {
  var changes = Map<ParishId, Money>()
  for each in transfers {
    changes.get_or_insert(each.from, 0) -= each.amount
    changes.get_or_insert(each.to, 0) += each.amount
  }

  changes.retain((_, change) => change != 0)
  changes
}
