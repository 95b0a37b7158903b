// Decides which steps the search may leave asleep.
//
// Suppose that `a` and `b` can both fire in some state, and that the search finds the state after
// `b` earlier than the one after `a`. Then it tries `b a` earlier than `a b`. The two lead to the
// same state, so there's no need to try `b` after `a`, as long as `a` can follow `b` whenever `b`
// can follow `a`. Unlike a partial-order reduction, this skips no state and changes no route.
//
// An idle step, which changes nothing, is left out for another reason: it's never worth trying in
// any state (see `Step.is_idle`). So it's never the `a` above, and no step has to stay awake for
// the sake of what it borrows.
import ./net { Effect, Net, Step, unlisted_count_is_zero }
import ./order { Walk }
import ./runs

part proofs/sleep

// The step drains no place that's borrowed, and no earlier step has the same effects.
pub spec fn can_sleep(net: Net, step: Int) -> Bool {
  (every place in 0..net.places.size {
    runs.gain(net, step, place) >= 0 or not is_lent(net, net.steps.size, place)
  })
    and every earlier in 0..step {
      any place in 0..net.places.size {
        runs.gain(net, earlier, place) != runs.gain(net, step, place)
      }
    }
}

// One of the first `steps` steps that aren't idle takes from the place, and gives some back.
spec fn is_lent(net: Net, steps: Int, place: Int) -> Bool {
  any step in 0..steps {
    not runs.is_idle(net, step)
      and runs.needs(net, step, place) > 0
      and runs.gain(net, step, place) > -runs.needs(net, step, place)
  }
}

// Returns a flag for each step.
pub fn may_sleep(net: Net) -> List<Bool> {
  proved require net.is_valid()
  claim result.size == net.steps.size
  claim every step, flag in result { not flag or can_sleep(net, step) }

  // Two steps that take from one place can swap, since either order needs the sum of what they
  // take. That doesn't hold if one of them gives some back.
  var is_borrowed = List.filled(net.places.size, false)
  for done, step in net.steps {
    invariant every place in 0..net.places.size {
      is_borrowed[place] or not is_lent(net, done, place)
    }

    if step.is_idle() { continue }
    outputs = Set.of(step.outputs.map(arc => arc.place))
    for arc in step.inputs {
      if outputs.has(arc.place) { is_borrowed[arc.place] = true }
    }

    prove every place in 0..net.places.size {
      is_borrowed[place] or step.needs(place) == 0 or step.gain(place) == -step.needs(place)
    }
  }

  // The search takes a step whose state isn't new to have lost to an earlier state's move. One with
  // an earlier step's effects may have lost to that step in the same state, and so has to be tried.
  var seen = Set<List<Effect>>(), flags = List<Bool>()
  for done, step in net.steps {
    invariant flags.size == done and every i, flag in flags { not flag or can_sleep(net, i) }

    // The effects of every earlier step have been seen.
    invariant every i in 0..done {
      any list in seen { net.steps[i].has_effects(list, net.places.size) }
    }

    effects = step.effects()
    prove every i in 0..done {
      seen.has(effects)
        or any place in 0..net.places.size { net.steps[i].gain(place) != step.gain(place) }
    } by {
      prove every list in seen {
        if net.steps[i].has_effects(list, net.places.size) { list == effects }
      } by {
        effects_are_unique(net.steps[i], step, list, effects, net.places.size)
      }
    }

    drains_borrowed = effects.any(effect => effect.gain < 0 and is_borrowed[effect.place])
    flags.push(not drains_borrowed and not seen.has(effects))
    seen.add(effects)
  }

  flags
}

// A step that's asleep after `step` would only have led to a state that an earlier route finds.
pub proof fn sleeper_finds_nothing_new(net: Net, parent: [Int], step: Int, sleeper: Int) {
  require can_sleep(net, sleeper), runs.is_enabled(net, parent, sleeper)
  require sleeper < step or not order.is_first(net, parent + [sleeper])
  claim not order.is_first(net, parent + [step] + [sleeper])

  spec route = parent + [step] + [sleeper]
  if runs.is_idle(net, step) {
    // No first route has an idle step in it.
    order.idle_step_is_not_first(net, parent, step)
    if order.is_first(net, route) { order.first_has_first_parent(net, parent + [step], sleeper) }
  } else if runs.is_run(net, route) {
    can_go_first(net, parent, step, sleeper)
    if sleeper < step {
      // The same two steps come earlier in the other order.
      order.beaten_is_not_first(net, parent + [sleeper] + [step], route)
    } else {
      prove every rival: Walk {
        if order.beats(net, rival.steps, parent + [sleeper]) { not order.is_first(net, route) }
      } by {
        rival_is_earlier(net, rival.steps, parent, step, sleeper)
        runs.one_more_step(net, rival.steps, step)
        order.beaten_is_not_first(net, rival.steps + [step], route)
      }
    }
  }
}
