import ./sample_fundings { pays }

fn among(heirs: [(Int, Size)]) -> Division {
  Division.among(heirs.map(((parish, weight)) => division.Heir {
    parish_id: ParishId(parish),
    weight,
  })) else panic("these have some weight")
}

test "parts that reach one parish become one contribution" {
  before = Funding.of(100, [pays(1, 50), pays(2, 30), pays(3, 15), pays(4, 5)])
  divisions =
    Map.of_pairs([(ParishId(1), among([(3, 1), (5, 4), (6, 0)])), (ParishId(2), among([(3, 7)]))])

  expect redistributed(before, divisions).contributions() == [pays(3, 55), pays(4, 5), pays(5, 40)]
}

test "two parishes that exchange churches each pass on only what they had before" {
  before = Funding.of(100, [pays(1, 80), pays(2, 20)])
  halves = among([(1, 1), (2, 1)])
  divisions = Map.of_pairs([(ParishId(1), copy halves), (ParishId(2), halves)])
  expect redistributed(before, divisions).contributions() == [pays(1, 50), pays(2, 50)]
}
