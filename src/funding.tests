fn pays(parish: Int, amount: Amount) -> Contribution {
  Contribution { parish_id: ParishId(parish), amount }
}

test "contributions have to add up to the stipend, to the cent" {
  funding = Funding.of(100, [pays(2, 40.01), pays(1, 59.99)])
  expect funding.contributions() == [pays(1, 59.99), pays(2, 40.01)]
  expect Funding.of(100, [pays(1, 59.99), pays(2, 40)]) fails :wrong_total
  expect Funding.of(100, [pays(1, 60.01), pays(2, 40)]) fails :wrong_total
  expect Funding.of(100, []) fails :wrong_total
  expect Funding.of(0, []).contributions().is_empty()
}

test "a funder appears once, and pays something" {
  expect Funding.of(100, [pays(1, 50), pays(1, 50)]) fails :repeated_funder(_)
  expect Funding.of(100, [pays(1, 100), pays(2, 0)]) fails :empty_contribution(_)
}

fn among(heirs: [(Int, Size)]) -> Division {
  Division.among(heirs.map(((parish, weight)) => division.Heir {
    parish_id: ParishId(parish),
    weight,
  })) else panic("these have some weight")
}

test "parts that reach one parish become one contribution" {
  before = Funding.of(100, [pays(1, 50), pays(2, 30), pays(3, 15), pays(4, 5)])
  divisions =
    Map.of_pairs([(ParishId(1), among([(3, 1), (5, 4), (6, 0)])), (ParishId(2), among([(3, 7)]))])

  expect before.redistributed(divisions).contributions() == [pays(3, 55), pays(4, 5), pays(5, 40)]
}

test "two parishes that exchange churches each pass on only what they had before" {
  before = Funding.of(100, [pays(1, 80), pays(2, 20)])
  halves = among([(1, 1), (2, 1)])
  divisions = Map.of_pairs([(ParishId(1), copy halves), (ParishId(2), halves)])
  expect before.redistributed(divisions).contributions() == [pays(1, 50), pays(2, 50)]
}

// Parish 1 pays the first share, parish 2 the second, and so on.
fn funded_by(shares: [Amount]) -> Funding {
  Funding.of(
    shares.sum(share => Money(share)),
    List.filled_by(shares.size, i => pays(i + 1, shares[i])),
  )
}

test "a stipend rises to the nearest cent, and half a cent rounds up" {
  expect funded_by([100.10]).raised(5) == funded_by([105.11])
  expect funded_by([100.09]).raised(5) == funded_by([105.09])
  expect funded_by([0.01]).raised(49.99) == funded_by([0.01])
  expect funded_by([0.01]).raised(50) == funded_by([0.02])
  expect funded_by([]).raised(100) == funded_by([])
}

test "a stipend may be rounded down to the limit, but can't pass it" {
  expect funded_by([9_999_000_099.99]).raised(0.01) == funded_by([10_000_000_000])
  expect funded_by([8_000_000_000]).raised(25) == funded_by([10_000_000_000])
  expect funded_by([8_000_000_000, 0.01]).raised(25) is none
  expect funded_by([10_000_000_000]).raised(each(0.01, 100)) is none
}

test "a rise's odd cents go to the funders that lost most by rounding down, and then by id" {
  expect funded_by([1.02, 1.07, 1.04]).raised(10) == funded_by([1.12, 1.18, 1.14])
  expect funded_by([1, 1.05, 1.05, 1.05]).raised(10) == funded_by([1.10, 1.16, 1.16, 1.15])

  backward = Funding.of(2.10, [pays(2, 1.05), pays(1, 1.05)])
  expect backward.raised(10) == funded_by([1.16, 1.15])
}

test "a large funder doesn't bear the rounding of the stipend" {
  // In proportion to the new stipend of 110.06, it would pay 110.01, where 110 is exact.
  expect funded_by([100, 0.01, 0.01, 0.01, 0.01, 0.01]).raised(10)
    == funded_by([110, 0.02, 0.01, 0.01, 0.01, 0.01])
}
