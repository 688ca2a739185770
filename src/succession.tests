import ./draft { Successor }

const ashby = ParishId(1)
const east = ParishId(2)
const west = ParishId(3)

// Ashby's churches 0, 1 and 2 weigh 5, 3 and 2.
fn ashby_goes_to(successors: List<Successor>) -> Succession {
  weights = [5, 3, 2]
  own = List.filled_by(3, i => {
    Church { id: ChurchId(i), parish_id: ashby, name: "St Mary", weight: weights[i] }
  })

  Succession.of(Terms.of(Draft { predecessors: [ashby], successors }), own)
}

fn takes(parish_id: ParishId, ids: [Int]) -> Successor {
  Successor { parish_id, churches: ids.map(id => ChurchId(id)) }
}

test "houses and posts follow a parish that passes whole, unless they're assigned" {
  whole = ashby_goes_to([takes(east, [0, 1, 2]), Successor { parish_id: west, posts: [PostId(8)] }])
  expect whole.house_goes_to(HouseId(7), ashby) == east
  expect whole.post_goes_to(PostId(7), ashby) == east
  expect whole.post_goes_to(PostId(8), ashby) == west
}

test "a division weighs each successor's churches, and carries only what's assigned" {
  divided =
    ashby_goes_to([Successor { ..takes(west, [0, 2]), houses: [HouseId(8)] }, takes(east, [1])])
  expect divided.divisions[ashby].heirs
    == [Heir { parish_id: east, weight: 3 }, Heir { parish_id: west, weight: 7 }]
  expect divided.house_goes_to(HouseId(8), ashby) == west
  expect divided.house_goes_to(HouseId(7), ashby) is none
  expect divided.post_goes_to(PostId(8), ashby) is none
}

test "a parish that's its own successor keeps whatever isn't assigned" {
  smaller = ashby_goes_to([takes(ashby, []), takes(east, [2])])
  expect not smaller.terms.dissolves(ashby)
  expect smaller.divisions[ashby].heirs
    == [Heir { parish_id: ashby, weight: 8 }, Heir { parish_id: east, weight: 2 }]
  expect smaller.post_goes_to(PostId(7), ashby) == ashby
}

test "nothing follows a parish while one of its churches has no successor" {
  unfinished = ashby_goes_to([takes(east, [0, 1]), takes(west, [])])
  expect unfinished.house_goes_to(HouseId(7), ashby) is none
  expect unfinished.post_goes_to(PostId(8), ashby) is none
}
