// Tests whether a move leads to a deadlock, nearly always without building the state it leads to.
//
// When each level is much larger than the last, most of a search's work is in the level that has
// the deadlock, and in finding the one after. Seeing the deadlock a level early saves both.
import ./net { Net }

// For each step, a mask of the steps that it could block. Step n has bit n % 64.
pub type Lookout { threats: List<u64> }

pub fn Lookout.new(net: Net) -> Lookout {
  var users = List.filled(net.places.size, u64(0))
  for index, step in net.steps {
    for arc in step.inputs { users[arc.place] |= u64(1) << (index % 64) }
  }

  var threats = List.filled(net.steps.size, u64(0))
  for index, step in net.steps {
    for effect in step.effects() {
      if effect.gain < 0 { threats[index] |= users[effect.place] }
    }
  }

  Lookout { threats }
}

// Returns false if the step is sure to leave some step able to fire. `enabled` is the union of the
// words of the mask of steps that could fire before it.
pub inline fn Lookout.may_jam(self, step: Size, enabled: u64) -> Bool {
  enabled & ~@threats[step] == 0
}
