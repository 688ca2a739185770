// How the office names the plan that it has read.
import codec
import format { Flat }
import json { Json }
import sha256
import server/row_ids
import ./plan { Plan }

// This is a hash of all that the plan shows. It isn't saved, so a change to the plan's JSON would
// change the fingerprints of enacted schemes, unless it began by saving those.
pub fn fingerprint(plan: Plan) -> Text { codec.hex(sha256.sha256(json.encode(plan))) }

// What's hashed leaves nothing out, so two plans share a fingerprint only if SHA-256 collides.
pub proof fn plans_are_written_apart(a: Plan, b: Plan) {
  claim if json.encode(a) == json.encode(b) {
    json.try_decode<Plan>(json.encode(a)) == a and a == b
  }
}

// A plan as the office reads it.
pub data ShownPlan { fingerprint: Text, plan: Flat<Plan> }
pub ShownPlan is Json
pub ShownPlan is row_ids.Searchable { skip fingerprint }

pub fn ShownPlan.of(take plan: Plan) -> ShownPlan {
  ShownPlan { fingerprint: fingerprint(plan), plan: Flat(plan) }
}

// The body of an enactment. Any text is well formed, even one that no plan could have.
pub data Approval is Json { fingerprint: Text }
