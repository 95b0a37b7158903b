// Gives each state a 64-bit key, which a step changes by one addition, whatever the state.
import random
import ./lines { Line }
import ./net { Effect, Net }
import ./order { Walk }
import ./packed_net { PackedNet }
import ./runs
import ./tally { Tally, Witness, witnesses_tell_state }

part proofs/keys

// Multiplying by an odd number keeps different keys different, and spreads them over the shards.
const spread: u64 = 0x9e37_79b9_7f4a_7c15

// The start's key is 0, and each step adds its gain. Equal states have equal keys. If they're
// exact, different states have different keys too, even one step past the end of a lane.
pub data Keys { gains: List<u64>, are_exact: Bool }

pub spec fn key_after(gains: [u64], route: [Int]) -> u64 {
  last = route.last() else return 0
  key_after(gains, route[..route.size - 1]) +% (gains.get(last) else 0)
}

pub spec fn tell_states_apart(net: Net, packed: PackedNet, gains: [u64]) -> Bool {
  every a: Walk {
    every b: Walk {
      not (is_at_most_one_past(net, packed, a.steps) and is_at_most_one_past(net, packed, b.steps))
        or key_after(gains, a.steps) != key_after(gains, b.steps)
        or runs.is_same_state(net, a.steps, b.steps)
    }
  }
}

// The counts fitted their lanes before the route's last step.
pub spec fn is_at_most_one_past(net: Net, packed: PackedNet, route: [Int]) -> Bool {
  runs.is_run(net, route) and packed.fits(net, route[..max(route.size - 1, 0)])
}

pub fn Keys.new(net: Net, packed: PackedNet, known_tally: Tally?) -> Keys {
  proved require if known_tally is some(tally) { tally.is_of(net) }
  proved require packed.is_packing_of(net)
  claim result.gains.size == net.steps.size
  claim if result.are_exact { tell_states_apart(net, packed, result.gains) }

  var rng = random.new(1)
  some(tally) = known_tally else {
    weights = net.places.map(_ => rng.next())
    return Keys { gains: net.steps.map(step => gain(step.effects(), weights)), are_exact: false }
  }

  if exact_gains(net, packed, tally) is some(gains) {
    proof spread_keys_stay_apart(net, packed, gains)
    return Keys { gains: gains.map(exact => exact *% spread), are_exact: true }
  }

  // Every route to a state has the same steps, so any gains will do.
  Keys { gains: net.steps.map(_ => rng.next()), are_exact: false }
}

// Each token adds its place's weight to the key.
fn gain(effects: [Effect], weights: [u64]) -> u64 {
  claim wraps_to(weigh_effects(effects, weights), result)

  var sum: u64 = 0
  for effect in effects { sum +%= weights[effect.place] *% u64.wrap(effect.gain) }

  sum
}

// The witnesses' places determine the whole state, so their counts are made the digits of one
// number. Returns none if that doesn't fit in a word.
fn exact_gains(net: Net, packed: PackedNet, tally: Tally) -> List<u64>? {
  proved require tally.is_of(net) and packed.is_packing_of(net)
  claim if result is some(gains) {
    gains.size == net.steps.size and tell_states_apart(net, packed, gains)
  }

  most_gained = largest_gains(net, tally)
  all_lines = lines.find(net, tally)
  ceilings = lines.ceilings(net, tally, all_lines)
  var gains = List.filled(net.steps.size, u64(0)), weights = List.filled(net.places.size, u64(0))
  var unit: u64 = 1
  spec var told: List<Witness> = []
  for n, line in all_lines {
    invariant told == lines.witnesses_of(all_lines[..n])
    invariant Weights { of_steps: gains, of_places: weights }.has_digits(net, packed, unit, told)

    // A line with one batch needs only one digit, for how far that batch has come.
    if line.batches is some(batches) and batches <= 1 {
      spec before = Weights { of_steps: gains, of_places: weights }
      for done, witness in line.witnesses {
        spec earlier = gains
        gains[witness.step] += unit
        proof counts_one_more(before.of_steps, earlier, unit, line.witnesses, done)
      }

      proof progress_is_a_digit(net, packed, before, gains, unit, told, line, batches)
      spec told = told + line.witnesses
      unit = try unit.checked_mul(u64(batches * line.witnesses.size + 1))
      continue
    }

    for witness in line.witnesses {
      invariant Weights { of_steps: gains, of_places: weights }.has_digits(net, packed, unit, told)

      place = witness.place
      overflowed = u64(packed.capacity(place)) + u64(most_gained[place])
      largest = if ceilings[place] is some(most) { min(u64(most), overflowed) } else { overflowed }
      spec before = Weights { of_steps: gains, of_places: weights }
      weights[place] += unit
      proof count_is_a_digit(net, packed, before, unit, largest, told, witness, most_gained[place])
      spec told = told + [witness]
      unit = try unit.checked_mul(largest + 1)
    }
  }

  spec digits = Weights { of_steps: gains, of_places: weights }
  for step, effects in tally.effects {
    invariant every i, added in gains {
      if i < step {
        wraps_to(digits.of_steps[i] + weigh(weights, place => runs.gain(net, i, place)), added)
      } else {
        added == digits.of_steps[i]
      }
    }

    proof effects_are_weighed(net, step, effects, weights)
    gains[step] +%= gain(effects, weights)
  }

  proof digits_tell_state(net, packed, tally, digits, unit, gains)
  gains
}

// Returns the most that one step adds to each place.
fn largest_gains(net: Net, tally: Tally) -> List<Int> {
  proved require tally.is_of(net)
  claim result.size == net.places.size
  claim every place, most in result {
    most >= 0 and every step in 0..net.steps.size { runs.gain(net, step, place) <= most }
  }

  var largest = List.filled(net.places.size, 0)
  for effects in tally.effects {
    spec before = largest
    for i, Effect { place, gain } in effects {
      invariant every other, most in largest { most >= before[other] }
      invariant every effect in effects[..i] { effect.gain <= largest[effect.place] }

      largest[place] = max(largest[place], gain)
    }
  }

  largest
}

pub type ShardBits = Int where 0 <= it <= 8

// Returns which of 2^bits shards a key belongs to.
pub inline fn shard_of(key: u64, bits: ShardBits) -> u8 { u8(key >> 56 >> (8 - bits)) }
