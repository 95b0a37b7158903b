// What a net does, in the words that the claims use. None of this is built into the program.
//
// A state is named by a route that leads to it, and its counts have no limits.
import ./net { Net }
import ./order { Walk }

pub spec fn needs(net: Net, step: Int, place: Int) -> Int {
  claim result >= 0

  if 0 <= step < net.steps.size { net.steps[step].needs(place) } else { 0 }
}

pub spec fn gain(net: Net, step: Int, place: Int) -> Int {
  claim result >= -needs(net, step, place)

  if 0 <= step < net.steps.size { net.steps[step].gain(place) } else { 0 }
}

pub spec fn is_idle(net: Net, step: Int) -> Bool {
  every place in 0..net.places.size { gain(net, step, place) == 0 }
}

pub spec fn count_after(net: Net, route: [Int], place: Int) -> Int {
  start = if 0 <= place < net.places.size { net.places[place].start } else { 0 }
  start + route.sum(step => gain(net, step, place))
}

pub spec fn is_enabled(net: Net, route: [Int], step: Int) -> Bool {
  0 <= step < net.steps.size and every place in 0..net.places.size {
    count_after(net, route, place) >= needs(net, step, place)
  }
}

// Each of the route's steps can fire in its turn.
pub spec fn is_run(net: Net, route: [Int]) -> Bool {
  claim if result {
    every step in route { 0 <= step < net.steps.size }
  }

  last = route.last() else return true
  is_run(net, route[..route.size - 1]) and is_enabled(net, route[..route.size - 1], last)
}

pub spec fn is_same_state(net: Net, a: [Int], b: [Int]) -> Bool {
  every place in 0..net.places.size { count_after(net, a, place) == count_after(net, b, place) }
}

pub spec fn is_stuck(net: Net, route: [Int]) -> Bool {
  every step in 0..net.steps.size { not is_enabled(net, route, step) }
}

pub spec fn is_finish(net: Net, route: [Int]) -> Bool {
  any finish in net.finishes {
    every tokens in finish.counts { count_after(net, route, tokens.place) == tokens.count }
  }
}

pub spec fn ends_in_deadlock(net: Net, route: [Int]) -> Bool {
  is_run(net, route) and is_stuck(net, route) and not is_finish(net, route)
}

pub spec fn has_no_deadlock(net: Net) -> Bool {
  every route: Walk { not ends_in_deadlock(net, route.steps) }
}

pub spec fn has_no_deadlock_nearer(net: Net, distance: Int) -> Bool {
  every route: Walk {
    route.steps.size >= distance or not ends_in_deadlock(net, route.steps)
  }
}

// Some more steps, or none, lead on from the route to a state that matches a finish line.
pub spec fn can_finish(net: Net, route: [Int]) -> Bool {
  any rest: Walk {
    is_run(net, route + rest.steps) and is_finish(net, route + rest.steps)
  }
}

pub spec fn ends_in_jam(net: Net, route: [Int]) -> Bool {
  is_run(net, route) and not can_finish(net, route)
}

pub spec fn has_no_jam(net: Net) -> Bool {
  every route: Walk { not ends_in_jam(net, route.steps) }
}

pub spec fn has_no_jam_nearer(net: Net, distance: Int) -> Bool {
  every route: Walk {
    route.steps.size >= distance or not ends_in_jam(net, route.steps)
  }
}

// The step can fire in place of the route's last one, and a finish can be reached after it.
pub spec fn is_safe_instead(net: Net, route: [Int], step: Int) -> Bool {
  if route.is_empty() { return false }
  other = route[..route.size - 1] + [step]
  is_run(net, other) and can_finish(net, other)
}

pub spec fn is_risky(net: Net, step: Int) -> Bool {
  any route: Walk {
    can_finish(net, route.steps) and ends_in_jam(net, route.steps + [step])
  }
}

pub spec fn leads_to(net: Net, route: [Int], counts: [Int]) -> Bool {
  counts.size == net.places.size
    and every place in 0..net.places.size { counts[place] == count_after(net, route, place) }
}

pub proof fn one_more_step(net: Net, route: [Int], step: Int) {
  claim is_run(net, route + [step]) == (is_run(net, route) and is_enabled(net, route, step))
  claim every place in 0..net.places.size {
    count_after(net, route + [step], place)
      == count_after(net, route, place) + gain(net, step, place)
  }
}

pub proof fn counts_are_never_negative(net: Net, route: [Int], place: Int) {
  require is_run(net, route), 0 <= place < net.places.size
  claim count_after(net, route, place) >= 0

  if route.size > 0 {
    counts_are_never_negative(net, route[..route.size - 1], place)
  }
}

pub proof fn rest_finishes(net: Net, route: [Int], rest: Walk) {
  require is_run(net, route + rest.steps), is_finish(net, route + rest.steps)
  claim can_finish(net, route)
}

pub proof fn parent_can_finish(net: Net, route: [Int], step: Int) {
  require can_finish(net, route + [step])
  claim can_finish(net, route)

  prove every rest: Walk {
    if is_run(net, route + [step] + rest.steps) and is_finish(net, route + [step] + rest.steps) {
      can_finish(net, route)
    }
  } by {
    rest_finishes(net, route, Walk { steps: [step] + rest.steps })
  }
}
