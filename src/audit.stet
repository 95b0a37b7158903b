// Checks a search's outcome with ordinary counters, before it's reported. Nothing here uses the
// packed code, so a slip there would have to be made here too to get past.
import ./net { Net }
import ./search { Outcome, Overflow }

// Returns false if the outcome is shown to be wrong.
pub fn accepts(net: Net, outcome: Outcome) -> Bool {
  match outcome.verdict {
    :deadlock(route) => net.replay(route) is some(counts) and net.is_deadlock(counts)
    :overflow(overflow) => is_real(net, overflow)
    :deadlock_free(_) | :out_of_states => true
  }
}

// After the route, the step has to be able to fire, and take the place from within the capacity to
// beyond it.
fn is_real(net: Net, overflow: Overflow) -> Bool {
  counts = net.replay(overflow.route) else return false
  step = net.steps[overflow.step]
  room = overflow.capacity - counts[overflow.place]
  step.can_fire(counts)
    and step.effects().any(effect => effect.place == overflow.place and effect.gain > room >= 0)
}
