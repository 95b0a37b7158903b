// Gives each state a 64-bit key, which a step changes by one addition, whatever the state.
import random
import ./net { Net, Step }

// The start's key is 0, and each step adds its gain. Equal states have equal keys.
pub data Keys { gains: List<u64> }

// A key is the sum of a random number for each token, which depends on the token's place.
pub fn hashed_by_place(net: Net) -> Keys {
  var rng = random.new(1)
  weights = net.places.map(_ => rng.next())
  Keys { gains: net.steps.map(step => gain(step, weights)) }
}

// A key is the sum of a random number for each step on the route, so the net has to have a tally.
pub fn hashed_by_step(net: Net) -> Keys {
  var rng = random.new(1)
  Keys { gains: net.steps.map(_ => rng.next()) }
}

fn gain(step: Step, weights: [u64]) -> u64 {
  var sum: u64 = 0
  for effect in step.effects() { sum +%= weights[effect.place] *% u64.wrap(effect.gain) }
  sum
}

// Returns which of 2^bits shards a key belongs to.
pub inline fn shard_of(key: u64, bits: ShardBits) -> u8 { u8(key >> 56 >> (8 - bits)) }

pub type ShardBits = Int where 0 <= it <= 8
