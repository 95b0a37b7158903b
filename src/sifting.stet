// What it takes to drop a level's repeats safely. None of this is built into the program.
import ./block { Block }
import ./keys { key_after }
import ./order { Walk }
import ./plan { Move, Plan }
import ./shards { Shards }

pub spec fn routes_after(plan: Plan, block: Block, moves: [Move]) -> [Walk] {
  moves.map(move => Walk { steps: plan.route_after(move, block.routes) })
}

// The routes that one shard's moves make, in the first `count` blocks.
pub spec fn candidates(
  plan: Plan,
  level: [Block],
  sorted: [Shards],
  shard: Int,
  count: Int,
) -> [Walk] {
  if not (0 < count <= min(level.size, sorted.size)) { return [] }
  candidates(plan, level, sorted, shard, count - 1)
    + routes_after(plan, level[count - 1], sorted[count - 1].members_of(shard))
}

// The states that the moves lead to can be read from the block.
pub spec fn can_read(plan: Plan, block: Block, moves: [Move]) -> Bool {
  block.states.have_routes(plan, block.routes)
    and every move in moves { plan.state_of(move) < block.routes.size }
}

// The shard has the keys or the moves by which this net's repeats are found.
pub spec fn is_ready(plan: Plan, block: Block, sorted: Shards, shard: Int) -> Bool {
  members = sorted.members_of(shard)
  sorted.start(shard + 1) == sorted.start(shard) + members.size
    and (plan.keys.are_exact or (sorted.has_moves(shard) and can_read(plan, block, members)))
    and (plan.tally is none or every rank, move in members {
      sorted.key(shard, rank) == key_after(plan.keys.gains, plan.route_after(move, block.routes))
    })
}

pub spec fn are_ready(plan: Plan, level: [Block], sorted: [Shards], shard: Int) -> Bool {
  plan.is_consistent()
    and sorted.size == level.size
    and every i, block in level { is_ready(plan, block, sorted[i], shard) }
}

pub spec fn look_alike(plan: Plan, a: Walk, b: Walk) -> Bool {
  plan.net.words_after(a.steps) == plan.net.words_after(b.steps)
    or (plan.keys.are_exact
      and key_after(plan.keys.gains, a.steps) == key_after(plan.keys.gains, b.steps))
}

// A route is only left unflagged if its state was known, or looks like an earlier route's.
pub spec fn drops_only_repeats(
  plan: Plan,
  known: [List<u64>],
  routes: [Walk],
  is_new: [u8],
) -> Bool {
  every i, route in routes {
    is_new.get(i) != 0
      or known.has(plan.net.words_after(route.steps))
      or any j in 0..i { look_alike(plan, routes[j], route) }
  }
}

pub spec fn adds_only(plan: Plan, before: [List<u64>], routes: [Walk], after: [List<u64>]) -> Bool {
  every state in after {
    before.has(state) or any route in routes { plan.net.words_after(route.steps) == state }
  }
}
