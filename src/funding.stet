// A post's stipend, and the parishes that pay it. Nothing here touches the database.
import json { Json }
import sql { Row }
import ./access { ParishId }
import ./money { Amount, Money }

pub data Contribution { parish_id: ParishId, amount: Amount }
pub Contribution is Json
pub Contribution is Row

// The shares are keyed by parish, so none can appear twice.
pub type Funding { pub readonly stipend: Amount, pub readonly shares: Map<ParishId, Amount> }
  claim @shares.values().sum(share => share.units) == @stipend.units
  claim every _, share in @shares { share > 0 }

pub type FundingError = repeated_funder(ParishId) | empty_contribution(ParishId) | wrong_total

pub fn Funding.of(stipend: Amount, contributions: [Contribution]) -> Funding {
  claim succeeds
    == (pays_exactly(contributions, stipend) and contributions.all(each => each.amount > 0))
  claim if succeeds {
    result.stipend == stipend
      and result.shares.size == contributions.size
      and every each in contributions { result.shares.get(each.parish_id) == each.amount }
  }

  var shares = Map<ParishId, Amount>(), unfunded: Money = stipend
  for at, each in contributions {
    invariant every parish, _ in shares {
      any j in 0..at { contributions[j].parish_id == parish }
    }

    if shares.has(each.parish_id) { fail FundingError.repeated_funder(each.parish_id) }
    if each.amount == 0 { fail FundingError.empty_contribution(each.parish_id) }
    if each.amount > unfunded { fail FundingError.wrong_total }
    shares[each.parish_id] = each.amount
    unfunded -= each.amount
  }

  if unfunded != 0 { fail FundingError.wrong_total }
  Funding { stipend, shares }
}

// For shares that have been worked out, and are proved to be sound.
pub fn Funding.of_shares(stipend: Amount, take shares: Map<ParishId, Amount>) -> Funding {
  proved require shares.values().sum(share => share.units) == stipend.units
  proved require every _, share in shares { share > 0 }
  claim result.stipend == stipend and identical(result.shares, shares)

  Funding { stipend, shares }
}

// The contributions add up to the stipend, and no parish makes two of them.
pub spec fn pays_exactly(contributions: [Contribution], stipend: Amount) -> Bool {
  contributions.sum(each => each.amount.units) == stipend.units
    and every i in 0..contributions.size {
      every j in 0..i { contributions[i].parish_id != contributions[j].parish_id }
    }
}

// The list has each funder once, with its share, and nothing else.
pub spec fn Funding.is_listed_in(self, contributions: [Contribution]) -> Bool {
  pays_exactly(contributions, @stipend)
    and contributions.size == @shares.size
    and every each in contributions {
      each.amount > 0 and @shares.get(each.parish_id) == each.amount
    }
}

// In order of parish.
pub fn Funding.contributions(self) -> List<Contribution> {
  claim @is_listed_in(result)
  claim every parish: ParishId { paid_by(result, parish) == share_in(@shares, parish) }

  @shares
    .map((parish_id, amount) => Contribution { parish_id, amount })
    .sorted_by(each => each.parish_id.value)
}

pub spec fn share_in(shares: Map<ParishId, Amount>, parish: ParishId) -> Int {
  if shares.get(parish) is some(share) { share.units } else { 0 }
}

pub spec fn paid_by(parts: [Contribution], parish: ParishId) -> Int {
  parts.sum(part => if part.parish_id == parish { part.amount.units } else { 0 })
}
