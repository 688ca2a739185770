// Helpers for the tests of a post's funding that need no server.
import ./access { ParishId }
import ./funding { Contribution, Funding }
import ./money { Amount, Money }

pub fn pays(parish: Int, amount: Amount) -> Contribution {
  Contribution { parish_id: ParishId(parish), amount }
}

// The stipend is their sum.
pub fn funding_of(contributions: [Contribution]) -> Funding {
  Funding.of(contributions.sum(each => Money(each.amount)), contributions)
}
