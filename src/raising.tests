import ./sample_fundings { funding_of, pays }

// Parish 1 pays the first share, parish 2 the second, and so on.
fn funded_by(shares: [Amount]) -> Funding {
  funding_of(List.filled_by(shares.size, i => pays(i + 1, shares[i])))
}

test "a stipend rises to the nearest cent, and half a cent rounds up" {
  expect raised(funded_by([100.10]), 5) == funded_by([105.11])
  expect raised(funded_by([100.09]), 5) == funded_by([105.09])
  expect raised(funded_by([0.01]), 49.99) == funded_by([0.01])
  expect raised(funded_by([0.01]), 50) == funded_by([0.02])
  expect raised(funded_by([]), 100) == funded_by([])
}

test "a stipend may be rounded down to the limit, but can't pass it" {
  expect raised(funded_by([9_999_000_099.99]), 0.01) == funded_by([10_000_000_000])
  expect raised(funded_by([8_000_000_000]), 25) == funded_by([10_000_000_000])
  expect raised(funded_by([8_000_000_000, 0.01]), 25) is none
  expect raised(funded_by([10_000_000_000]), each(0.01, 100)) is none
}

test "a rise's odd cents go to the funders that lost most by rounding down, and then by id" {
  expect raised(funded_by([1.02, 1.07, 1.04]), 10) == funded_by([1.12, 1.18, 1.14])
  expect raised(funded_by([1, 1.05, 1.05, 1.05]), 10) == funded_by([1.10, 1.16, 1.16, 1.15])

  backward = Funding.of(2.10, [pays(2, 1.05), pays(1, 1.05)])
  expect raised(backward, 10) == funded_by([1.16, 1.15])
}

test "a large funder doesn't bear the rounding of the stipend" {
  // In proportion to the new stipend of 110.06, it would pay 110.01, where 110 is exact.
  expect raised(funded_by([100, 0.01, 0.01, 0.01, 0.01, 0.01]), 10)
    == funded_by([110, 0.02, 0.01, 0.01, 0.01, 0.01])
}
