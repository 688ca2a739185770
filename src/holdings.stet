// What the planner is shown of the diocese.
import ./access { ParishId, PostId }
import ./churches { Church }
import ./funding { Funding }
import ./houses { House }
import ./money { Money }
import ./placement { Placement }

pub data Post { id: PostId, is_occupied: Bool, placement: Placement, funding: Funding }

// The part of the diocese that a draft concerns.
pub data Holdings {
  active_parishes: Set<ParishId>,  // of those that the draft names
  churches: List<Church>,          // the predecessors'
  houses: List<House>,             // the predecessors'
  posts: List<Post>,               // those that a predecessor has or funds
  balances: Map<ParishId, Money>,  // the predecessors'
}
