import ./money { Amount }
import ./sample_fundings { funding_of, pays }

fn charged(shares: [(Int, Amount)], month: time.Month) -> List<(Int, Money)> {
  post = funding_of(shares.map(((parish, amount)) => pays(parish, amount)))
  for_month(post, month).map(charge => (charge.parish_id.value, charge.amount))
}

test "the funder with the lowest id has its odd cents from January, and the next goes on from there" {
  month = each(1..=12)
  expect charged([(4, 10_000), (1, 20_000)], month)
    == if month <= 8 { [(1, 1_666.67), (4, 833.33)] } else { [(1, 1_666.66), (4, 833.34)] }
}

test "odd cents go on to January after December" {
  shares: List<(Int, Amount)> = [(1, 100.07), (4, 100)]
  expect charged(shares, 11) == [(1, 8.34), (4, 8.33)]
  expect charged(shares, 12) == [(1, 8.33), (4, 8.34)]
  expect charged(shares, 3) == [(1, 8.34), (4, 8.34)]
  expect charged(shares, 4) == [(1, 8.34), (4, 8.33)]
}

test "a charge of 0 is left out" {
  shares: List<(Int, Amount)> = [(1, 0.01), (2, 0.01)]
  expect charged(shares, 1) == [(1, 0.01)] and charged(shares, 2) == [(2, 0.01)]
  expect charged(shares, 3) == [] and charged([], 1) == []
}
