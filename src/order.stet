// The order in which a breadth-first search tries routes. None of this is built into the program.
import ./net { Net }
import ./runs { is_run, is_same_state }

// A route of any length, for claims about all of them.
pub spec data Walk { steps: List<Int> }

// Shorter routes come first, and then those whose steps come earliest in the file.
pub spec fn is_earlier(a: [Int], b: [Int]) -> Bool {
  claim if result { a.size <= b.size and a != b }

  if a.size != b.size or a.size == 0 { return a.size < b.size }
  last = a.size - 1
  is_earlier(a[..last], b[..last]) or (a[..last] == b[..last] and a[last] < b[last])
}

// No earlier route leads to the same state. So this is the one that a plain search keeps.
pub spec fn is_first(net: Net, route: [Int]) -> Bool {
  is_run(net, route) and every other: Walk { not beats(net, other.steps, route) }
}

pub spec fn beats(net: Net, a: [Int], b: [Int]) -> Bool {
  is_run(net, a) and is_same_state(net, a, b) and is_earlier(a, b)
}

pub proof fn beaten_is_not_first(net: Net, a: [Int], b: [Int]) {
  require beats(net, a, b)
  claim not is_first(net, b)
}

pub proof fn idle_step_is_not_first(net: Net, route: [Int], step: Int) {
  require runs.is_idle(net, step)
  claim not is_first(net, route + [step])
}

pub proof fn longer_keeps_order(a: [Int], b: [Int], x: Int, y: Int) {
  claim is_earlier(a + [x], b + [y]) == (is_earlier(a, b) or (a == b and x < y))
}

pub proof fn first_has_first_parent(net: Net, route: [Int], step: Int) {
  require is_first(net, route + [step])
  claim is_first(net, route)

  prove every other: Walk { not beats(net, other.steps, route) } by {
    runs.one_more_step(net, other.steps, step)
  }
}

// Every state that can be reached has a first route, which is as short as any.
pub proof fn state_has_first_route(net: Net, route: [Int]) {
  require is_run(net, route)
  decreases rank(net, route)
  claim has_first_route(net, route)

  if not is_first(net, route) {
    prove every other: Walk {
      if beats(net, other.steps, route) { has_first_route(net, route) }
    } by {
      earlier_has_lower_rank(net, other.steps, route)
      state_has_first_route(net, other.steps)
    }
  }
}

pub spec fn has_first_route(net: Net, route: [Int]) -> Bool {
  any first: Walk {
    is_first(net, first.steps)
      and is_same_state(net, first.steps, route)
      and first.steps.size <= route.size
  }
}

// How many lists of steps are earlier than this one.
spec fn rank(net: Net, route: [Int]) -> Int {
  claim result >= 0

  last = route.last() else return 0
  rank(net, route[..route.size - 1]) * net.steps.size + max(last, 0) + 1
}

proof fn earlier_has_lower_rank(net: Net, a: [Int], b: [Int]) {
  require is_run(net, a), is_run(net, b), is_earlier(a, b)
  claim rank(net, a) < rank(net, b)

  if a.size > 0 and a[..a.size - 1] != b[..b.size - 1] {
    earlier_has_lower_rank(net, a[..a.size - 1], b[..b.size - 1])
  }
}

pub spec fn are_rising(routes: [Walk]) -> Bool {
  every j in 0..routes.size {
    every i in 0..j { is_earlier(routes[i].steps, routes[j].steps) }
  }
}

pub spec fn come_before(earlier: [Walk], later: [Walk]) -> Bool {
  every a in earlier {
    every b in later { is_earlier(a.steps, b.steps) }
  }
}

// The list has every first route of that many steps, as a plain search's level does.
pub spec fn has_firsts(net: Net, routes: [Walk], depth: Int) -> Bool {
  every route: Walk {
    route.steps.size != depth or not is_first(net, route.steps) or routes.has(route)
  }
}

pub spec fn are_safe(net: Net, routes: [Walk]) -> Bool {
  every route in routes { not runs.ends_in_deadlock(net, route.steps) }
}

spec fn has_first_deadlock(net: Net, depth: Int) -> Bool {
  any first: Walk {
    first.steps.size <= depth
      and is_first(net, first.steps)
      and runs.ends_in_deadlock(net, first.steps)
  }
}

proof fn deadlock_has_first_route(net: Net, route: [Int]) {
  require net.is_valid(), runs.ends_in_deadlock(net, route)
  claim has_first_deadlock(net, route.size)

  state_has_first_route(net, route)
}

pub proof fn safe_level_clears_its_depth(net: Net, routes: [Walk], depth: Int) {
  require net.is_valid(), runs.has_no_deadlock_nearer(net, depth)
  require has_firsts(net, routes, depth), are_safe(net, routes)
  claim runs.has_no_deadlock_nearer(net, depth + 1)

  prove every route: Walk {
    if runs.ends_in_deadlock(net, route.steps) { has_first_deadlock(net, route.steps.size) }
  } by {
    deadlock_has_first_route(net, route.steps)
  }
}

pub proof fn empty_level_ends_search(net: Net, depth: Int) {
  require net.is_valid(),
    runs.has_no_deadlock_nearer(net, depth),
    has_firsts(net, [], depth),
    depth >= 0
  claim runs.has_no_deadlock(net)

  prove every route: Walk {
    if is_first(net, route.steps) { route.steps.size < depth }
  } by {
    first_route_is_nearer(net, route.steps, depth)
  }

  prove every route: Walk {
    if runs.ends_in_deadlock(net, route.steps) { has_first_deadlock(net, route.steps.size) }
  } by {
    deadlock_has_first_route(net, route.steps)
  }
}

proof fn first_route_is_nearer(net: Net, route: [Int], depth: Int) {
  require has_firsts(net, [], depth), depth >= 0, is_first(net, route)
  claim route.size < depth

  if route.last() is some(step) {
    first_has_first_parent(net, route[..route.size - 1], step)
    first_route_is_nearer(net, route[..route.size - 1], depth)
  }
}
