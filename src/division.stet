// How one parish's share of a stipend, or its balance, is divided among its successors.
import ./access { ParishId }
import ./funding { Contribution }
import ./money { Amount, Money }
import ./transfer { Transfer }

// A successor, with the total weight of the churches that it takes from the parish.
pub data Heir { parish_id: ParishId, weight: Size }

pub type Division { pub readonly heirs: List<Heir> }
  claim @heirs.sum(heir => heir.weight) > 0
  claim @heirs.all_distinct(heir => heir.parish_id)

// An exact fraction, for claims.
pub spec data Portion { part: Int, whole: Int }

pub spec fn Portion.kept(is_kept: Bool) -> Portion {
  Portion { part: if is_kept { 1 } else { 0 }, whole: 1 }
}

pub spec fn Portion.rounded_down(self, cents: Int) -> Int {
  if @whole <= 0 { 0 } else { cents * @part / @whole }
}

pub spec fn Portion.rounded_up(self, cents: Int) -> Int {
  if @whole <= 0 { 0 } else { (cents * @part + @whole - 1) / @whole }
}

// Whether `part` is less than a cent away from this portion of `cents`, which may be negative.
pub spec fn Portion.is_near(self, part: Int, cents: Int) -> Bool {
  opaque
  -@whole < part * @whole - cents * @part < @whole
}

pub spec fn weight_of(heirs: [Heir], parish: ParishId) -> Int {
  heirs.sum(heir => if heir.parish_id == parish { heir.weight } else { 0 })
}

pub spec fn Division.portion(self, parish: ParishId) -> Portion {
  Portion { part: weight_of(@heirs, parish), whole: @heirs.sum(heir => heir.weight) }
}

// Returns none if there's no weight to divide by.
pub fn Division.among(take heirs: List<Heir>) -> Division? {
  proved require heirs.all_distinct(heir => heir.parish_id)
  claim (result is none) == heirs.all(heir => heir.weight == 0)
  claim if result is some(division) { division.heirs == heirs }

  if heirs.all(heir => heir.weight == 0) { return none }
  Division { heirs }
}

// Returns each heir's part. Parts are rounded down to the cent, and the cents that are left go to
// the heirs that lost the most by that, or to the earlier of two that lost the same.
pub fn Division.split(self, amount: Amount) -> List<Contribution> {
  claim result.sum(part => part.amount.units) == amount.units
  claim result.size == @heirs.size

  // Each part is less than a cent away from the heir's exact proportion.
  spec whole = @heirs.sum(heir => heir.weight)
  claim every i, heir in @heirs {
    result[i].parish_id == heir.parish_id
      and -whole < result[i].amount.units * whole - amount.units * heir.weight < whole
  }

  claim every parish: ParishId {
    @portion(parish).rounded_down(amount.units)
      <= funding.paid_by(result, parish)
      <= @portion(parish).rounded_up(amount.units)
  } by {
    parts_are_rounded(self, amount.units, result, parish)
  }

  parts = @parts_of(amount)
  List.filled_by(parts.size, i => Contribution { parish_id: @heirs[i].parish_id, amount: parts[i] })
}

// Divides a balance as `split` does a share, and a credit as it would the same debt.
pub fn Division.pass_on(self, from: ParishId, balance: Money) -> List<Transfer> {
  claim result.sum(each => each.amount.units) == balance.units
  claim every each in result {
    each.from == from and each.amount != 0 and @heirs.any(heir => heir.parish_id == each.to)
  }

  claim every to: ParishId {
    @portion(to).is_near(transfer.taken_by(result, to), balance.units)
  }

  parts = @parts_of(balance)
  transfers =
    List.filled_by(parts.size, i => Transfer { from, to: @heirs[i].parish_id, amount: parts[i] })
  prove every to: ParishId {
    @portion(to).is_near(transfer.taken_by(transfers, to), balance.units)
  } by {
    transfers_are_near(self, balance.units, transfers, to)
  }

  transfers.filter(each => each.amount != 0)
}

fn Division.parts_of(self, amount: Money) -> List<Money> {
  amount.split_by_weights(@heirs.map(heir => Int(heir.weight)))
    else panic("a division has some weight")
}

proof fn parts_are_rounded(
  division: Division,
  cents: Int,
  parts: [Contribution],
  parish: ParishId,
) {
  spec whole = division.heirs.sum(heir => heir.weight)

  require cents >= 0, parts.size == division.heirs.size
  require every i, heir in division.heirs {
    parts[i].parish_id == heir.parish_id
      and -whole < parts[i].amount.units * whole - cents * heir.weight < whole
  }

  claim division.portion(parish).rounded_down(cents)
    <= funding.paid_by(parts, parish)
    <= division.portion(parish).rounded_up(cents)

  if division.heirs.find_where(heir => heir.parish_id == parish) is some(at) {
    prove weight_of(division.heirs, parish) == division.heirs[at].weight
    prove funding.paid_by(parts, parish) == parts[at].amount.units
  }
}

proof fn transfers_are_near(division: Division, cents: Int, transfers: [Transfer], to: ParishId) {
  spec whole = division.heirs.sum(heir => heir.weight)

  require transfers.size == division.heirs.size
  require every i, heir in division.heirs {
    transfers[i].to == heir.parish_id
      and -whole < transfers[i].amount.units * whole - cents * heir.weight < whole
  }

  claim division.portion(to).is_near(transfer.taken_by(transfers, to), cents)

  if division.heirs.find_where(heir => heir.parish_id == to) is some(at) {
    prove transfer.taken_by(transfers, to) == transfers[at].amount.units
  }
}
