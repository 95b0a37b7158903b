// What it takes to drop a level's repeats safely. None of this is built into the program.
import ./block { Block }
import ./keys { ShardBits, key_after }
import ./order { Walk }
import ./packed_net
import ./plan { Move, Plan }
import ./runs
import ./shards { Shards }
import ./visited { worker_bits }

pub spec fn routes_after(plan: Plan, block: Block, moves: [Move]) -> [Walk] {
  moves.map(move => Walk { steps: plan.route_after(move, block.routes) })
}

// The routes that one shard's moves make, in the first `count` blocks.
pub spec fn candidates(
  plan: Plan,
  level: [Block],
  sorted: [Shards],
  shard: Int,
  count: Int,
) -> [Walk] {
  if not (0 < count <= min(level.size, sorted.size)) { return [] }
  candidates(plan, level, sorted, shard, count - 1)
    + routes_after(plan, level[count - 1], sorted[count - 1].members_of(shard))
}

// The states that the moves lead to can be read from the block.
pub spec fn can_read(plan: Plan, block: Block, moves: [Move]) -> Bool {
  block.states.have_routes(plan, block.routes)
    and every move in moves { plan.state_of(move) < block.routes.size }
}

// The shard has the keys or the moves by which this net's repeats are found.
pub spec fn is_ready(plan: Plan, block: Block, sorted: Shards, shard: Int) -> Bool {
  members = sorted.members_of(shard)
  sorted.start(shard + 1) == sorted.start(shard) + members.size
    and (plan.keys.are_exact or (sorted.has_moves(shard) and can_read(plan, block, members)))
    and (plan.tally is none or every rank, move in members {
      sorted.key(shard, rank) == key_after(plan.keys.gains, plan.route_after(move, block.routes))
    })
}

pub spec fn are_ready(plan: Plan, level: [Block], sorted: [Shards], shard: Int) -> Bool {
  plan.is_consistent()
    and sorted.size == level.size
    and every i, block in level { is_ready(plan, block, sorted[i], shard) }
}

pub spec fn look_alike(plan: Plan, a: Walk, b: Walk) -> Bool {
  plan.net.words_after(a.steps) == plan.net.words_after(b.steps)
    or (plan.keys.are_exact
      and key_after(plan.keys.gains, a.steps) == key_after(plan.keys.gains, b.steps))
}

// A route is only left unflagged if its state was known, or looks like an earlier route's.
pub spec fn drops_only_repeats(
  plan: Plan,
  known: [List<u64>],
  routes: [Walk],
  is_new: [u8],
) -> Bool {
  every i, route in routes {
    is_new.get(i) != 0
      or known.has(plan.net.words_after(route.steps))
      or any j in 0..i { look_alike(plan, routes[j], route) }
  }
}

pub spec fn adds_only(plan: Plan, before: [List<u64>], routes: [Walk], after: [List<u64>]) -> Bool {
  every state in after {
    before.has(state) or any route in routes { plan.net.words_after(route.steps) == state }
  }
}

pub spec fn is_sorted(plan: Plan, block: Block, sorted: Shards, bits: ShardBits) -> Bool {
  sorted.is_sorting_of(plan, block.moves, bits)
    and every shard in 0..1 << bits { is_ready(plan, block, sorted, shard) }
}

pub spec fn is_at_depth(plan: Plan, block: Block, depth: Int) -> Bool {
  block.is_sound(plan)
    and order.are_rising(block.routes)
    and every route in block.routes { route.steps.size == depth }
}

// The blocks' routes all have that many steps, and are in a plain search's order.
pub spec fn is_level(plan: Plan, level: [Block], depth: Int) -> Bool {
  every j, block in level {
    is_at_depth(plan, block, depth)
      and every i in 0..j { order.come_before(level[i].routes, block.routes) }
  }
}

// Each route has that many steps, of which only the last may overflow, and they're in order.
pub spec fn are_tries(plan: Plan, routes: [Walk], depth: Int) -> Bool {
  order.are_rising(routes) and every route in routes {
    route.steps.size == depth and plan.net.can_try(plan.source, route.steps)
  }
}

pub proof fn moves_are_tries(plan: Plan, block: Block, moves: [Move], depth: Int) {
  require is_at_depth(plan, block, depth), plan.are_among(moves, block.moves)
  claim are_tries(plan, routes_after(plan, block, moves), depth + 1)

  prove every a in moves {
    every b in moves {
      if plan.is_before(a, b) {
        order.is_earlier(plan.route_after(a, block.routes), plan.route_after(b, block.routes))
      }
    }
  }
}

pub proof fn moves_follow_blocks(plan: Plan, level: [Block], depth: Int, j: Int) {
  require is_level(plan, level, depth), 0 <= j < level.size
  claim every i in 0..j {
    every a in level[i].moves {
      every b in level[j].moves {
        order.is_earlier(plan.route_after(a, level[i].routes), plan.route_after(b, level[j].routes))
      }
    }
  }
}

// Each route is made by a move in one of the first `count` blocks.
pub spec fn come_from(plan: Plan, routes: [Walk], level: [Block], count: Int) -> Bool {
  every route in routes {
    any i in 0..min(count, level.size) {
      any move in level[i].moves { route.steps == plan.route_after(move, level[i].routes) }
    }
  }
}

pub spec fn can_sift(
  plan: Plan,
  level: [Block],
  sorted: [Shards],
  bits: ShardBits,
  depth: Int,
) -> Bool {
  plan.is_sound()
    and is_level(plan, level, depth)
    and (bits == worker_bits or plan.tally is not none)
    and sorted.size == level.size
    and every i, block in level { is_sorted(plan, block, sorted[i], bits) }
}

pub proof fn candidates_are_tries(
  plan: Plan,
  level: [Block],
  sorted: [Shards],
  bits: ShardBits,
  depth: Int,
  shard: Int,
  count: Int,
) {
  require can_sift(plan, level, sorted, bits, depth), 0 <= count <= level.size

  spec routes = candidates(plan, level, sorted, shard, count)
  claim are_tries(plan, routes, depth + 1) and come_from(plan, routes, level, count)

  if count > 0 {
    candidates_are_tries(plan, level, sorted, bits, depth, shard, count - 1)
    moves_are_tries(plan, level[count - 1], sorted[count - 1].members_of(shard), depth)
    moves_follow_blocks(plan, level, depth, count - 1)
  }
}

pub proof fn members_are_candidates(
  plan: Plan,
  level: [Block],
  sorted: [Shards],
  shard: Int,
  count: Int,
) {
  require 0 <= count <= level.size == sorted.size
  claim every i in 0..count {
    every rank, move in sorted[i].members_of(shard) {
      at = candidates(plan, level, sorted, shard, i).size + rank
      candidates(plan, level, sorted, shard, count).get(at) is some(route)
        and route.steps == plan.route_after(move, level[i].routes)
    }
  }

  if count > 0 {
    members_are_candidates(plan, level, sorted, shard, count - 1)
  }
}

// A plain search wouldn't keep a route that looks like an earlier one.
pub proof fn repeat_is_not_first(plan: Plan, earlier: Walk, route: Walk) {
  require plan.is_sound(),
    look_alike(plan, earlier, route),
    order.is_earlier(earlier.steps, route.steps)
  require plan.net.can_try(plan.source, earlier.steps), plan.net.can_try(plan.source, route.steps)
  claim not order.is_first(plan.source, route.steps)

  if plan.net.words_after(earlier.steps) == plan.net.words_after(route.steps) {
    packed_net.words_tell_state(plan.net, plan.source, earlier.steps, route.steps)
  }
}
