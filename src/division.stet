// How one parish's share of a stipend, or its balance, is divided among its successors.
import ./access { ParishId }
import ./funding { Contribution }
import ./money { Amount, Money }
import ./transfer { Transfer }

// A successor, with the total weight of the churches that it takes from the parish.
pub data Heir { parish_id: ParishId, weight: Size }

pub type Division { pub readonly heirs: List<Heir> }
  claim @heirs.sum(heir => heir.weight) > 0
  claim @heirs.all_distinct(heir => heir.parish_id)

// An exact fraction, for claims.
pub spec data Portion { part: Int, whole: Int }

pub spec fn Portion.kept(is_kept: Bool) -> Portion {
  Portion { part: if is_kept { 1 } else { 0 }, whole: 1 }
}

// `cents` may be negative in these three.
pub spec fn Portion.rounded_down(self, cents: Int) -> Int {
  if @whole <= 0 { 0 } else { (cents * @part).floor_div(@whole) }
}

pub spec fn Portion.rounded_up(self, cents: Int) -> Int {
  if @whole <= 0 { 0 } else { (cents * @part + @whole - 1).floor_div(@whole) }
}

// Whether `part` is this portion of `cents`, rounded down or up to the cent.
pub spec fn Portion.is_near(self, part: Int, cents: Int) -> Bool {
  @whole > 0 and @rounded_down(cents) <= part <= @rounded_up(cents)
}

pub spec fn weight_of(heirs: [Heir], parish: ParishId) -> Int {
  heirs.sum(heir => if heir.parish_id == parish { heir.weight } else { 0 })
}

pub spec fn Division.portion(self, parish: ParishId) -> Portion {
  Portion { part: weight_of(@heirs, parish), whole: @heirs.sum(heir => heir.weight) }
}

// Returns none if there's no weight to divide by.
pub fn Division.among(take heirs: List<Heir>) -> Division? {
  proved require heirs.all_distinct(heir => heir.parish_id)
  claim (result is none) == heirs.all(heir => heir.weight == 0)
  claim if result is some(division) { division.heirs == heirs }

  if heirs.all(heir => heir.weight == 0) { return none }
  Division { heirs }
}

// Returns each heir's part. Parts are rounded down to the cent, and the cents that are left go to
// the heirs that lost the most by that, or to the earlier of two that lost the same.
pub fn Division.split(self, amount: Amount) -> List<Contribution> {
  claim result.sum(part => part.amount.units) == amount.units
  claim result.size == @heirs.size
  claim every i, heir in @heirs { result[i].parish_id == heir.parish_id }
  claim every parish: ParishId {
    @portion(parish).is_near(funding.paid_by(result, parish), amount.units)
  } by {
    parts_are_near(
      self,
      amount.units,
      result,
      part => part.parish_id,
      part => part.amount.units,
      parish,
    )
  }

  parts = @amounts_by_weight(amount)
  List.filled_by(parts.size, i => Contribution { parish_id: @heirs[i].parish_id, amount: parts[i] })
}

// Divides a balance as `split` does a share, and a credit as it would the same debt.
pub fn Division.pass_on(self, from: ParishId, balance: Money) -> List<Transfer> {
  claim result.sum(each => each.amount.units) == balance.units
  claim every each in result {
    each.from == from and each.amount != 0 and @heirs.any(heir => heir.parish_id == each.to)
  }

  claim every to: ParishId {
    @portion(to).is_near(transfer.taken_by(result, to), balance.units)
  }

  parts = @amounts_by_weight(balance)
  transfers =
    List.filled_by(parts.size, i => Transfer { from, to: @heirs[i].parish_id, amount: parts[i] })
  prove every to: ParishId {
    @portion(to).is_near(transfer.taken_by(transfers, to), balance.units)
  } by {
    parts_are_near(self, balance.units, transfers, each => each.to, each => each.amount.units, to)
  }

  transfers.filter(each => each.amount != 0)
}

fn Division.amounts_by_weight(self, amount: Money) -> List<Money> {
  amount.split_by_weights(@heirs.map(heir => Int(heir.weight)))
    else panic("a division has some weight")
}

// If each heir's part is less than a cent from its exact figure, any parish gets its portion,
// rounded down or up.
proof fn parts_are_near<Part>(
  division: Division,
  cents: Int,
  parts: [Part],
  taker_of: fn(Part) -> ParishId,
  cents_of: fn(Part) -> Int,
  parish: ParishId,
) {
  spec whole = division.heirs.sum(heir => heir.weight)
  spec taken = parts.sum(part => if taker_of(part) == parish { cents_of(part) } else { 0 })

  require parts.size == division.heirs.size
  require every i, heir in division.heirs {
    taker_of(parts[i]) == heir.parish_id
      and -whole < cents_of(parts[i]) * whole - cents * heir.weight < whole
  }

  claim division.portion(parish).is_near(taken, cents)

  if division.heirs.find_where(heir => heir.parish_id == parish) is some(at) {
    prove weight_of(division.heirs, parish) == division.heirs[at].weight
    prove taken == cents_of(parts[at])
  }
}
