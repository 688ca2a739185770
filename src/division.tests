fn split_by(amount: Amount, weights: [Size]) -> List<Amount>? {
  heirs = List.filled_by(weights.size, i => Heir { parish_id: ParishId(i), weight: weights[i] })
  Division.among(heirs).map(division => division.split(amount).map(part => part.amount))
}

test "a share is split by weight, and an odd cent goes to whoever lost most by rounding" {
  expect split_by(100, [3, 1]) == [75, 25]
  expect split_by(100, [1, 2]) == [33.33, 66.67]
  expect split_by(100, [1, 1, 1]) == [33.34, 33.33, 33.33]
  expect split_by(0.01, [0, 1, 1]) == [0, 0.01, 0]
  expect split_by(10_000_000_000, [1 << 50, 1 << 50]) == [5_000_000_000, 5_000_000_000]
}

test "a share can't be split without any weight" {
  expect split_by(100, []) is none and split_by(100, [0, 0]) is none
}
