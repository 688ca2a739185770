// A post's stipend, and the parishes that pay it. Nothing here touches the database.
import json { Json }
import sql { Row }
import ./access { ParishId }

pub type Money = Decimal(2)

// An unpaid post has a stipend of 0, and no funders.
pub type Amount = Money where 0 <= it <= 10_000_000_000

pub data Contribution { parish_id: ParishId, amount: Amount }
pub Contribution is Json
pub Contribution is Row

// The shares are keyed by parish, so none can appear twice.
pub type Funding { pub readonly stipend: Amount, pub readonly shares: Map<ParishId, Amount> }
  claim @shares.values().sum(share => share.units) == @stipend.units

pub type FundingError = repeated_funder(ParishId) | empty_contribution(ParishId) | wrong_total

pub fn Funding.of(stipend: Amount, contributions: [Contribution]) -> Funding {
  claim succeeds
    == (contributions.sum(each => each.amount.units) == stipend.units
      and (every each in contributions { each.amount > 0 })
      and every i in 0..contributions.size {
        every j in 0..i { contributions[i].parish_id != contributions[j].parish_id }
      })

  claim if succeeds {
    result.stipend == stipend
      and result.shares.size == contributions.size
      and every each in contributions { result.shares.get(each.parish_id) == each.amount }
  }

  var shares = Map<ParishId, Amount>(), unfunded: Money = stipend
  for at, each in contributions {
    invariant every parish, _ in shares {
      any j in 0..at { contributions[j].parish_id == parish }
    }

    if shares.has(each.parish_id) { fail FundingError.repeated_funder(each.parish_id) }
    if each.amount == 0 { fail FundingError.empty_contribution(each.parish_id) }
    if each.amount > unfunded { fail FundingError.wrong_total }
    shares[each.parish_id] = each.amount
    unfunded -= each.amount
  }

  if unfunded != 0 { fail FundingError.wrong_total }
  Funding { stipend, shares }
}

// In order of parish.
pub fn Funding.contributions(self) -> List<Contribution> {
  @shares
    .map((parish_id, amount) => Contribution { parish_id, amount })
    .sorted_by(each => each.parish_id.value)
}
