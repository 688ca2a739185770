// What enacting a scheme would do, and what stops it, as src/planner.stet works it out. These types
// are hashed and saved as JSON, so a change to them has to read the old plans, and write them as
// they were.
import json { Json }
import ./access { ChurchId, HouseId, ParishId, PostId }
import ./funding { Contribution }
import ./money { Amount }
import ./placement { Flag }
import ./transfer { Transfer }

// `id` is that of the parish, church, house or post that the kind begins with.
pub data Obstacle { kind: ObstacleKind, id: Int }

pub type ObstacleKind =
  | parish_not_active
  | parish_without_weight
  | church_not_in_scheme
  | church_without_successor
  | house_not_in_scheme
  | house_without_successor
  | post_not_in_scheme
  | post_without_successor

// `to` is none if it has no successor.
pub data ChurchMove { id: ChurchId, from: ParishId, to: ParishId? }
pub data HouseMove { id: HouseId, from: ParishId, to: ParishId? }

pub data Standing { parish_id: ParishId?, house_id: HouseId?, contributions: List<Contribution> }

// The flags are for what it lacks afterward.
pub data PostChange {
  id: PostId,
  occupied: Bool?,  // A plan that was saved before this was shown has none, and keeps its JSON.
  stipend: Amount,
  before: Standing,
  after: Standing,
  flags: List<Flag>,
}

// It can be enacted only if it has no obstacles.
pub data Plan {
  obstacles: List<Obstacle>,
  dissolved: List<ParishId>,
  churches: List<ChurchMove>,
  houses: List<HouseMove>,
  posts: List<PostChange>,
  transfers: List<Transfer> = [],  // A plan that was saved before there were balances has none.
}

pub Plan is Json { is_saved = true }
pub ChurchMove is Json { writes_null = true }
pub HouseMove is Json { writes_null = true }
pub Standing is Json { writes_null = true }
