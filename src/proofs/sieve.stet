// What the sieve knows about its scratch lists as it works.
part of sieve

spec fn are_keys(plan: Plan, routes: [Walk], found: [u64]) -> Bool {
  found.size == routes.size
    and every i, route in routes { found[i] == key_after(plan.keys.gains, route.steps) }
}

// Key `i` points to itself, or to an earlier one that's equal to it.
spec fn is_settled(all: [u64], firsts: [u32], i: Int) -> Bool {
  firsts.get(i) is some(first) and first <= i < 1 << 32 and all.get(first) == all.get(i)
}

// The first `count` items are in order, and list each key that isn't settled.
spec fn Sieve.has_left(self, count: Int) -> Bool {
  0 <= count <= @unsettled.size and is_rising(@unsettled[..count]) and every i in 0..@keys.size {
    is_settled(@keys, @firsts, i) or any n in 0..count { @unsettled[n] == i }
  }
}

spec fn is_rising(list: [u32]) -> Bool {
  every j in 0..list.size {
    every i in 0..j { list[i] < list[j] }
  }
}

spec fn are_origins(plan: Plan, level: [Block], routes: [Walk], origins: [Origin]) -> Bool {
  origins.size == routes.size and every i, origin in origins {
    level.get(origin.block) is some(block)
      and block.states.has_route(
        plan,
        plan.state_of(origin.move),
        plan.route_before(origin.move, block.routes),
      )
      and routes[i].steps == plan.route_after(origin.move, block.routes)
  }
}

spec fn is_like_first(plan: Plan, routes: [Walk], firsts: [u32], i: Int) -> Bool {
  0 <= i < routes.size
    and firsts.get(i) is some(first)
    and first < routes.size
    and look_alike(plan, routes[first], routes[i])
}
