// Sums of money, in the diocese's one currency.

// A total or a balance, which has no limit of its own.
pub type Money = Decimal(2)

// The limit on an amount, which is the most that a stipend, a contribution or a payment can be.
pub const max_amount: Money = 10_000_000_000

// A stipend or a contribution. An unpaid post has a stipend of 0, and no funders.
pub type Amount = Money where 0 <= it <= max_amount
