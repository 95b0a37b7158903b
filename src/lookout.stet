// Tests whether a move leads to a deadlock, nearly always without building the state it leads to.
//
// When each level is much larger than the last, most of a search's work is in the level that has
// the deadlock, and in finding the one after. Seeing the deadlock a level early saves both.
import ./bits
import ./net { Net, unlisted_count_is_zero }
import ./runs

// For each step, a mask of the steps that it could block. Step n has bit n % 64.
pub type Lookout { threats: List<u64> }

// If one step lowers a place that another needs, the other is among its threats.
pub spec fn Lookout.is_of(self, net: Net) -> Bool {
  @threats.size == net.steps.size and every step, mask in @threats { has_threats(net, step, mask) }
}

spec fn has_threats(net: Net, step: Int, mask: u64) -> Bool {
  every place in 0..net.places.size {
    runs.gain(net, step, place) >= 0 or has_users(net, place, net.steps.size, mask)
  }
}

// The mask has each of the first `steps` steps that needs the place.
spec fn has_users(net: Net, place: Int, steps: Int, mask: u64) -> Bool {
  every step in 0..steps {
    runs.needs(net, step, place) == 0 or has_bit(mask, step % 64)
  }
}

pub fn Lookout.new(net: Net) -> Lookout {
  proved require net.is_valid()
  claim result.is_of(net)

  var users = List.filled(net.places.size, u64(0))
  for index, step in net.steps {
    invariant every place, mask in users { has_users(net, place, index, mask) }

    for done, arc in step.inputs {
      invariant every place, mask in users { has_users(net, place, index, mask) }
      invariant every earlier in step.inputs[..done] { has_bit(users[earlier.place], index % 64) }

      users[arc.place] |= u64(1) << (index % 64)
    }
  }

  var threats = List.filled(net.steps.size, u64(0))
  for index, step in net.steps {
    effects = step.effects()
    for done, effect in effects {
      invariant every earlier in 0..index { has_threats(net, earlier, threats[earlier]) }
      invariant every earlier in effects[..done] {
        earlier.gain >= 0 or has_users(net, earlier.place, net.steps.size, threats[index])
      }

      if effect.gain < 0 { threats[index] |= users[effect.place] }
    }
  }

  Lookout { threats }
}

// Returns false if the step is sure to leave some step able to fire. `enabled` is the union of the
// words of the mask of steps that could fire before it.
pub inline fn Lookout.may_deadlock(self, step: Size, enabled: u64) -> Bool {
  claim result == @suspects(step, enabled)

  enabled & ~@threats[step] == 0
}

pub spec fn Lookout.suspects(self, step: Int, enabled: u64) -> Bool {
  enabled & ~(@threats.get(step) else 0) == 0
}

// Each bit of the word stands for some step that can fire after the route.
pub spec fn are_enabled(net: Net, route: [Int], enabled: u64) -> Bool {
  every bit in 0..64 {
    not has_bit(enabled, bit)
      or any step in 0..net.steps.size { step % 64 == bit and runs.is_enabled(net, route, step) }
  }
}

// So a move that the lookout rules out never leads to a deadlock.
pub proof fn misses_no_deadlock(lookout: Lookout, net: Net, route: [Int], step: Int, enabled: u64) {
  require lookout.is_of(net), runs.is_run(net, route + [step]), are_enabled(net, route, enabled)
  require not lookout.suspects(step, enabled)
  claim not runs.is_stuck(net, route + [step])

  spec spared = enabled & ~lookout.threats[step]

  // A step that this one doesn't threaten can still fire after it.
  prove every other in 0..net.steps.size {
    if other % 64 == spared.trailing_zeros() and runs.is_enabled(net, route, other) {
      runs.is_enabled(net, route + [step], other)
    }
  }
}
