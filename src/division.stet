// How one parish's share of a stipend is divided among its successors.
import ./access { ParishId }
import ./funding { Amount, Contribution }

// A successor, with the total weight of the churches that it takes from the parish.
pub data Heir { parish_id: ParishId, weight: Size }

pub type Division { pub readonly heirs: List<Heir> }
  claim @heirs.sum(heir => heir.weight) > 0

// Returns none if there's no weight to divide by.
pub fn Division.among(take heirs: List<Heir>) -> Division? {
  claim (result is none) == heirs.all(heir => heir.weight == 0)
  claim if result is some(division) { division.heirs == heirs }

  if heirs.all(heir => heir.weight == 0) { return none }
  Division { heirs }
}

// Returns each heir's part. Parts are rounded down to the cent, and the cents that are left go to
// the heirs that lost the most by that, or to the earlier of two that lost the same.
pub fn Division.split(self, amount: Amount) -> List<Contribution> {
  claim result.sum(part => part.amount.units) == amount.units
  claim result.size == @heirs.size

  // Each part is less than a cent away from the heir's exact proportion.
  spec whole = @heirs.sum(heir => heir.weight)
  claim every i, heir in @heirs {
    result[i].parish_id == heir.parish_id
      and -whole < result[i].amount.units * whole - amount.units * heir.weight < whole
  }

  parts = amount.split_by_weights(@heirs.map(heir => Int(heir.weight)))
    else panic("a division has some weight")
  List.filled_by(parts.size, i => Contribution { parish_id: @heirs[i].parish_id, amount: parts[i] })
}
