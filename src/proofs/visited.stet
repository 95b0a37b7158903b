// Why a move that a plain search would keep is always flagged as new.
part of visited

// A route of at most that many steps leads to each state.
spec fn are_near(plan: Plan, states: [List<u64>], depth: Int) -> Bool {
  every state in states {
    any route: Walk { route.steps.size <= depth and reaches(plan, route, state) }
  }
}

spec fn reaches(plan: Plan, route: Walk, state: [u64]) -> Bool {
  plan.net.can_try(plan.source, route.steps) and plan.net.words_after(route.steps) == state
}

// The flags of one block's moves in a shard begin at `start`.
spec fn flags_firsts(plan: Plan, block: Block, members: [Move], is_new: [u8], start: Int) -> Bool {
  0 <= start and start + members.size <= is_new.size and every rank, move in members {
    is_new[start + rank] != 0
      or not order.is_first(plan.source, plan.route_after(move, block.routes))
  }
}

// `starts` says where each block's flags begin, in a list of which `is_new` begins at `offset`.
spec fn flags_shard(
  plan: Plan,
  level: [Block],
  sorted: [Shards],
  shard: Int,
  is_new: [u8],
  offset: Int,
  starts: [Size],
  row: Int,
) -> Bool {
  sorted.size == level.size and every i, block in level {
    starts.get(row * level.size + i) is some(start)
      and flags_firsts(plan, block, sorted[i].members_of(shard), is_new, start - offset)
  }
}

proof fn repeats_are_not_first(
  plan: Plan,
  known: [List<u64>],
  routes: [Walk],
  is_new: [u8],
  depth: Int,
) {
  require plan.is_sound(), are_near(plan, known, depth), sifting.are_tries(plan, routes, depth + 1)
  require sifting.drops_only_repeats(plan, known, routes, is_new)
  claim every i, route in routes {
    if is_new.get(i) == 0 { not order.is_first(plan.source, route.steps) }
  } by {
    has_no_earlier_twin(plan, route)
  }
}

proof fn has_no_earlier_twin(plan: Plan, route: Walk) {
  require plan.is_sound(), plan.net.can_try(plan.source, route.steps)
  claim every earlier: Walk {
    if plan.net.can_try(plan.source, earlier.steps)
        and order.is_earlier(earlier.steps, route.steps)
        and sifting.look_alike(plan, earlier, route) {
      not order.is_first(plan.source, route.steps)
    }
  } by {
    sifting.repeat_is_not_first(plan, earlier, route)
  }
}

// Each state in the archives is that of a route which is earlier than this one.
spec fn Visited.precedes(self, plan: Plan, later: [Int]) -> Bool {
  every worker in @workers {
    every state in worker.archive.states() {
      any route: Walk {
        order.is_earlier(route.steps, later) and reaches(plan, route, state)
      }
    }
  }
}

spec fn Visited.adds_only(self, plan: Plan, before: Visited, routes: [Walk]) -> Bool {
  @workers.size == before.workers.size and every i, worker in @workers {
    sifting.adds_only(plan, before.workers[i].archive.states(), routes, worker.archive.states())
  }
}

spec fn keeps_firsts(plan: Plan, routes: [Walk], kept: [Move], moves: [Move]) -> Bool {
  every move in moves {
    kept.has(move) or not order.is_first(plan.source, plan.route_after(move, routes))
  }
}
