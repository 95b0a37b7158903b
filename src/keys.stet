// Gives each state a 64-bit key, which a step changes by one addition, whatever the state.
import random
import ./lines
import ./net { Effect, Net }
import ./packed_net { PackedNet }
import ./tally { Tally, Witness }

// Multiplying by an odd number keeps different keys different, and spreads them over the shards.
const spread: u64 = 0x9e37_79b9_7f4a_7c15

// The start's key is 0, and each step adds its gain. Equal states have equal keys. If they're
// exact, different states have different keys too, even one step past the end of a lane.
pub data Keys { gains: List<u64>, are_exact: Bool }

pub fn Keys.new(net: Net, packed: PackedNet, known_tally: Tally?) -> Keys {
  proved require if known_tally is some(tally) { tally.is_of(net) }

  var rng = random.new(1)
  some(tally) = known_tally else {
    weights = net.places.map(_ => rng.next())
    return Keys { gains: net.steps.map(step => gain(step.effects(), weights)), are_exact: false }
  }

  if exact_gains(net, packed, tally) is some(gains) {
    return Keys { gains: gains.map(exact => exact *% spread), are_exact: true }
  }

  // Every route to a state has the same steps, so any gains will do.
  Keys { gains: net.steps.map(_ => rng.next()), are_exact: false }
}

// Each token adds its place's weight to the key.
fn gain(effects: [Effect], weights: [u64]) -> u64 {
  var sum: u64 = 0
  for effect in effects { sum +%= weights[effect.place] *% u64.wrap(effect.gain) }
  sum
}

// The witnesses' places determine the whole state, so their counts are made the digits of one
// number. Returns none if that doesn't fit in a word.
fn exact_gains(net: Net, packed: PackedNet, tally: Tally) -> List<u64>? {
  proved require tally.is_of(net)

  var largest_gains = List.filled(net.places.size, 0)
  for effects in tally.effects {
    for Effect { place, gain } in effects { largest_gains[place] = max(largest_gains[place], gain) }
  }

  all_lines = lines.find(net, tally)
  ceilings = lines.ceilings(net, tally, all_lines)
  var gains = List.filled(net.steps.size, u64(0)), weights = List.filled(net.places.size, u64(0))
  var unit: u64 = 1
  for line in all_lines {
    // A line with one batch needs only one digit, for how far that batch has come.
    if line.batches is some(batches) and batches <= 1 {
      for witness in line.witnesses { gains[witness.step] = unit }
      unit = try unit.checked_mul(u64(batches * line.witnesses.size + 1))
      continue
    }

    for Witness { place, .. } in line.witnesses {
      overflowed = u64(packed.capacity(place)) + u64(largest_gains[place])
      largest = if ceilings[place] is some(most) { min(u64(most), overflowed) } else { overflowed }
      weights[place] = unit
      unit = try unit.checked_mul(largest + 1)
    }
  }

  for step, effects in tally.effects { gains[step] +%= gain(effects, weights) }
  gains
}

pub type ShardBits = Int where 0 <= it <= 8

// Returns which of 2^bits shards a key belongs to.
pub inline fn shard_of(key: u64, bits: ShardBits) -> u8 { u8(key >> 56 >> (8 - bits)) }
