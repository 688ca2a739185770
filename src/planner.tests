import ./access { ChurchId, HouseId, PostId }
import ./churches { Church }
import ./draft { Successor }
import ./funding { Contribution, Funding }
import ./holdings { Post }
import ./houses { House }
import ./plan { Standing }

const ashby = ParishId(1)
const east = ParishId(2)
const west = ParishId(3)

// Ashby has two churches, and pays for one post, which has its only house.
fn holdings(is_occupied: Bool, weights: [churches.Weight] = [2, 1]) -> Holdings {
  Holdings {
    active_parishes: Set.of([ashby, east, west]),
    churches: List.filled_by(weights.size, i => {
      Church { id: ChurchId(i), parish_id: ashby, name: "St Mary", weight: weights[i] }
    }),
    houses: [House { id: HouseId(7), parish_id: ashby, address: "The Vicarage" }],
    posts: [
      Post {
        id: PostId(8),
        is_occupied,
        placement: Placement { parish_id: ashby, house_id: HouseId(7) },
        funding: Funding.of(100, [Contribution { parish_id: ashby, amount: 100 }]),
      },
    ],
    balances: Map(),
  }
}

// East and West take a church each.
fn division(house_to: ParishId?, post_to: ParishId?) -> Draft {
  successors = [(east, 0), (west, 1)].map(((parish_id, church)) => Successor {
    parish_id,
    churches: [ChurchId(church)],
    houses: if house_to == parish_id { [HouseId(7)] } else { [] },
    posts: if post_to == parish_id { [PostId(8)] } else { [] },
  })

  Draft { predecessors: [ashby], successors }
}

fn obstacle_names(draft: Draft, holdings: Holdings) -> List<Text> {
  plan_of(draft, holdings).obstacles.map(each => "{each.kind.name} {each.id}")
}

test "a division shares out the funding, and a post keeps a house that goes with it" {
  plan = plan_of(division(house_to: west, post_to: west), holdings(is_occupied: true))
  expect plan.obstacles.is_empty() and plan.dissolved == [ashby] and plan.posts[0].flags.is_empty()
  expect plan.posts[0].after == Standing {
    parish_id: west,
    house_id: HouseId(7),
    contributions: [
      Contribution { parish_id: east, amount: 66.67 },
      Contribution { parish_id: west, amount: 33.33 },
    ],
  }
}

test "a post that's parted from its house is flagged, and so is a vacant one with no successor" {
  parted = plan_of(division(house_to: east, post_to: west), holdings(is_occupied: true))
  expect parted.obstacles.is_empty() and parted.posts[0].flags == [:no_house]

  left = plan_of(division(house_to: east, post_to: none), holdings(is_occupied: false))
  expect left.obstacles.is_empty() and left.posts[0].flags == [:no_parish, :no_house]
}

test "a priest, a house, a church or a share with nowhere to go is an obstacle" {
  expect obstacle_names(division(east, none), holdings(true)) == ["post_without_successor 8"]
  expect obstacle_names(division(none, east), holdings(false)) == ["house_without_successor 7"]
  expect obstacle_names(division(east, east), holdings(true, [1, 1, 1]))
    == ["church_without_successor 2"]
  expect obstacle_names(division(east, east), holdings(true, [0, 0])) == ["parish_without_weight 1"]
}

test "a scheme can't assign what isn't its predecessors', or use a parish that isn't active" {
  draft = Draft { predecessors: [ParishId(4)], successors: division(east, east).successors }
  only_funded = Holdings {
    active_parishes: Set.of([east]),
    churches: [],
    houses: [],
    posts: holdings(true).posts,
    balances: Map(),
  }

  expect obstacle_names(draft, only_funded) == [
    "parish_not_active 4",
    "parish_not_active 3",
    "church_not_in_scheme 0",
    "church_not_in_scheme 1",
    "house_not_in_scheme 7",
    "post_not_in_scheme 8",
  ]
}
