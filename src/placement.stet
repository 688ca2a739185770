// Where a post is, and what the office should be told that it lacks.
import json { Json }
import ./access { HouseId, ParishId }

pub data Placement { parish_id: ParishId?, house_id: HouseId? }

pub type Flag = no_parish | no_house
pub Flag is Json

pub fn Placement.flags(self) -> List<Flag> {
  claim result.has(:no_parish) == (@parish_id is none)
  claim result.has(:no_house) == (@house_id is none)

  var flags = List<Flag>()
  if @parish_id is none { flags.push(:no_parish) }
  if @house_id is none { flags.push(:no_house) }
  flags
}
