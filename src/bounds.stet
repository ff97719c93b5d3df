// What it means to narrow a walk by a score's key. The prover doesn't see this by itself for keys
// of three parts.

import server/store
import ./state { ScoreKey }

pub proof fn go_by_number(key: ScoreKey) {
  claim every other: ScoreKey {
    if other.0 == key.0 and other.1 == key.1 { bound_at(key).follows(other) == (other.2 < key.2) }
  } by {
    goes_by_number(key, other)
  }
}

proof fn goes_by_number(key: ScoreKey, other: ScoreKey) {
  claim if other.0 == key.0 and other.1 == key.1 {
    bound_at(key).follows(other) == (other.2 < key.2)
  }
}

pub fn bound_at(key: ScoreKey) -> store.Prefix<ScoreKey> { key }
