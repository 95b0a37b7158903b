// Decides which steps the search may leave asleep.
//
// Suppose that `a` and `b` can both fire in some state, and that the search finds the state after
// `b` earlier than the one after `a`. Then it tries `b a` earlier than `a b`. The two lead to the
// same state, so there's no need to try `b` after `a`, as long as `a` can follow `b` whenever `b`
// can follow `a`. Unlike a partial-order reduction, this skips no state and changes no route.
import ./net { Effect, Net }

// Returns a flag for each step.
pub fn may_sleep(net: Net) -> List<Bool> {
  // Two steps that take from one place can swap, since either order needs the sum of what they
  // take. That doesn't hold if one of them gives some back.
  var is_borrowed = List.filled(net.places.size, false)
  for step in net.steps {
    outputs = Set.of(step.outputs.map(arc => arc.place))
    for arc in step.inputs {
      if outputs.has(arc.place) { is_borrowed[arc.place] = true }
    }
  }

  // The search takes a step whose state isn't new to have lost to an earlier state's move. One with
  // an earlier step's effects may have lost to that step in the same state, and so has to be tried.
  var seen = Set<List<Effect>>(), flags = List<Bool>()
  for step in net.steps {
    effects = step.effects()
    drains_borrowed = effects.any(effect => effect.gain < 0 and is_borrowed[effect.place])
    flags.push(not drains_borrowed and not seen.has(effects))
    seen.add(effects)
  }

  flags
}
