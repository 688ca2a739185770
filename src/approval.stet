// How the office names the plan that it has read.
import codec
import format { Flat }
import json { Json }
import sha256
import server/row_ids
import ./access { ParishId }
import ./plan { ChurchMove, HouseMove, Obstacle, Plan, PostChange }
import ./transfer { Transfer }

// This is a hash of all that the plan shows.
pub fn fingerprint(plan: Plan) -> Text { codec.hex(sha256.sha256(json.encode(Hashed.of(plan)))) }

// A fingerprint isn't saved, so an enacted scheme keeps its own only while this JSON stays the
// same. That's why a field that plans didn't always have is left out when it's empty.
data Hashed {
  obstacles: List<Obstacle>,
  dissolved: List<ParishId>,
  churches: List<ChurchMove>,
  houses: List<HouseMove>,
  posts: List<PostChange>,
  transfers: List<Transfer> = [],
}

Hashed is Json { omits_defaults = true }

fn Hashed.of(take plan: Plan) -> Hashed {
  Plan { obstacles, dissolved, churches, houses, posts, transfers } = take plan
  Hashed { obstacles, dissolved, churches, houses, posts, transfers }
}

// What's hashed leaves nothing out, so two plans share a fingerprint only if SHA-256 collides.
pub proof fn plans_are_written_apart(a: Plan, b: Plan) {
  claim if json.encode(Hashed.of(a)) == json.encode(Hashed.of(b)) {
    json.try_decode<Hashed>(json.encode(Hashed.of(a))) == Hashed.of(a) and a == b
  }
}

// A plan as the office reads it.
pub data ShownPlan { fingerprint: Text, plan: Flat<Plan> }
pub ShownPlan is Json
pub ShownPlan is row_ids.Searchable { skip fingerprint }

pub fn ShownPlan.of(take plan: Plan) -> ShownPlan {
  ShownPlan { fingerprint: fingerprint(plan), plan: Flat(plan) }
}

// The body of an enactment. Any text is well formed, even one that no plan could have.
pub data Approval is Json { fingerprint: Text }
