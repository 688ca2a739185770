// A scheme as the office writes it. Drafts are saved as JSON, so a change to these types has to be
// able to read the old ones.
import json { Json }
import ./access { ChurchId, HouseId, ParishId, PostId }

// A parish, and what the scheme assigns to it.
pub data Successor {
  parish_id: ParishId,
  churches: List<ChurchId> = [],
  houses: List<HouseId> = [],
  posts: List<PostId> = [],
}

pub type Predecessors = List<ParishId>
  where not it.is_empty() and is_unique(it), "must list one or more parishes, once each"

pub type Successors = List<Successor>
  where is_unambiguous(it), "can't list a parish, church, house or post twice"

// Each predecessor is dissolved, unless it's also a successor.
pub data Draft { predecessors: Predecessors, successors: Successors }
pub Draft is Json { is_saved = true }

fn is_unambiguous(successors: [Successor]) -> Bool {
  is_unique(successors.map(each => each.parish_id))
    and is_unique(successors.flat_map(each => copy each.churches))
    and is_unique(successors.flat_map(each => copy each.houses))
    and is_unique(successors.flat_map(each => copy each.posts))
}

fn is_unique<T: Key + Copy + Owned>(ids: [T]) -> Bool { Set.of(ids).size == ids.size }
