// How a scheme passes a dissolved parish's balance on. Nothing here touches the database.
import json { Json }
import ./access { ParishId }
import ./money { Money }
import ./rules

// The amount is negative if it's part of a credit.
pub data Transfer is Json { from: ParishId, to: ParishId, amount: Money }

// These three are in cents.
pub spec fn given_by(transfers: [Transfer], parish: ParishId) -> Int {
  transfers.sum(each => if each.from == parish { each.amount.units } else { 0 })
}

pub spec fn taken_by(transfers: [Transfer], parish: ParishId) -> Int {
  transfers.sum(each => if each.to == parish { each.amount.units } else { 0 })
}

pub spec fn moved(transfers: [Transfer], from: ParishId, to: ParishId) -> Int {
  transfers.sum(each => if each.from == from and each.to == to { each.amount.units } else { 0 })
}

// Returns what the transfers add to the balance of each parish, unless that's 0.
pub fn net_changes(transfers: [Transfer]) -> Map<ParishId, Money> {
  claim every parish: ParishId {
    rules.balance_of(result, parish) == taken_by(transfers, parish) - given_by(transfers, parish)
  }

  claim result.values().sum(change => change.units) == 0
  claim every _, change in result { change != 0 }

  var changes = Map<ParishId, Money>()
  for at, each in transfers {
    invariant changes.values().sum(change => change.units) == 0
    invariant every parish: ParishId {
      rules.balance_of(changes, parish)
        == taken_by(transfers[..at], parish) - given_by(transfers[..at], parish)
    }

    changes.get_or_insert(each.from, 0) -= each.amount
    changes.get_or_insert(each.to, 0) += each.amount
  }

  changes.retain((_, change) => change != 0)
  changes
}

// Adding one parish's transfers changes what has moved from it, and from no other.
pub proof fn moved_after_adding(earlier: [Transfer], added: [Transfer], giver: ParishId) {
  require every each in added { each.from == giver }
  claim every from: ParishId {
    every to: ParishId {
      moved(earlier + added, from, to)
        == moved(earlier, from, to) + if from == giver { taken_by(added, to) } else { 0 }
    }
  }
}
