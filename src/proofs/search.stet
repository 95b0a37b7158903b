// Why each level has the states of the routes that the proofs keep for it.
part of search

// The routes to the states of the level that's next, or is being explored. They're numbered from
// `first` on.
spec data Roster { first: Int, routes: List<Walk> }

spec fn Roster.has(self, first: Int, size: Int) -> Bool {
  @first <= first <= first + size <= @first + @routes.size
}

spec fn Roster.routes_of(self, first: Int, size: Int) -> [Walk] {
  if @has(first, size) { @routes[first - @first..first - @first + size] } else { [] }
}

// A closure can't make a proof-only value for itself.
inline fn share_of(roster: ProofOnly<Roster>, first: Size, size: Size) -> Routes {
  claim result == roster.routes_of(first, size)

  proof_only(roster.routes_of(first, size))
}

spec fn Roster.has_routes_of(self, block: Block) -> Bool {
  @has(block.first, block.size) and block.routes == @routes_of(block.first, block.size)
}

spec fn Roster.is_safe_up_to(self, plan: Plan, end: Int) -> Bool {
  every i, route in @routes {
    @first + i >= end or not runs.ends_in_deadlock(plan.source, route.steps)
  }
}

spec fn Roster.has_block(self, plan: Plan, block: Block, keeps_states: Bool) -> Bool {
  @has_routes_of(block)
    and block.is_sound(plan)
    and block.has_no_deadlock(plan)
    and (block.has_its_states(plan) or not keeps_states)
}

spec fn Search.has_built(self, block: Block) -> Bool {
  @roster.has_block(@plan, block, @keeps_states)
}

// The roster ends with the states that are waiting. Only the start has the number 0.
spec fn Search.has_roster(self) -> Bool {
  0 <= @roster.first <= @explored
    and @explored + @waiting == @roster.first + @roster.routes.size
    and (@roster.first > 0 or @roster.routes == [Walk { steps: [] }])
    and every route in @roster.routes { @plan.net.can_try(@plan.source, route.steps) }
}

// The states that are waiting can be built from the lineage.
spec fn Search.can_go_on(self) -> Bool {
  @has_roster()
    and can_build(@plan, @lineage, @roster.first, @roster.routes)
    and (@forecast.is_grim() or are_complete(@plan, @lineage[@lineage.size - 1]))
}

// They can be once the latest level has joined it.
spec fn Search.is_between_levels(self) -> Bool {
  @has_roster()
    and @roster.first == @explored
    and (@forecast.is_grim() or are_complete(@plan, @level))
    and lead_to(@plan, @level, @explored, @roster.routes)
    and is_lineage(@plan, if @keeps_states { [@level] } else { @lineage + [@level] })
}

spec fn Orders.suit(self, plan: Plan) -> Bool {
  (@keeps_states or plan.keys.are_exact)
    and (not @looks_ahead or plan.never_overflows)
    and match @shard_bits {
      some(bits) => bits == visited.worker_bits or plan.tally is not none
      none => plan.tally is none
    }
}

spec fn Search.can_follow(self, orders: Orders) -> Bool {
  orders.suit(@plan) and orders.keeps_states == @keeps_states
}

spec fn Orders.are_met(self, plan: Plan, block: Block, sorted: Shards) -> Bool {
  block.is_complete(plan)
    and (not @looks_ahead or block.leads_to_no_deadlock(plan))
    and if @shard_bits is some(bits) { sifting.is_sorted(plan, block, sorted, bits) } else { true }
}

spec fn Search.is_ready_to_sift(self, orders: Orders, i: Int) -> Bool {
  0 <= i < min(@level.size, @sorted.size) and orders.are_met(@plan, @level[i], @sorted[i])
}

// What's known of the level so far. Once a deadlock has been seen ahead, less of it matters.
spec fn Search.has_explored(self, orders: Orders, next: Forecast) -> Bool {
  (every block in @level { @has_built(block) })
    and (@forecast.is_grim() or @roster.is_safe_up_to(@plan, @explored))
    and (@forecast.is_grim()
      or next.is_grim()
      or (has_states(@level, @roster.first, @explored) and every i, block in @level {
        block.findings.is_clear() and @is_ready_to_sift(orders, i)
      }))
}

spec fn Search.can_sift(self, orders: Orders) -> Bool {
  @can_follow(orders)
    and sifting.is_level(@plan, @level, @depth)
    and @visited.is_within(@plan, @depth)
    and every i, block in @level { @has_built(block) and @is_ready_to_sift(orders, i) }
}

proof fn blocks_are_apart(blocks: [Block], first: Int, end: Int) {
  require has_states(blocks, first, end)
  claim every j, block in blocks {
    block.first + block.size <= end
      and every i in 0..j { blocks[i].first + blocks[i].size <= block.first }
  }

  claim every number in first..end {
    any block in blocks { block.first <= number < block.first + block.size }
  }

  if blocks.last() is some(last) {
    blocks_are_apart(blocks[..blocks.size - 1], first, last.first)
  }
}

proof fn blocks_have_every_route(roster: Roster, blocks: [Block], first: Int, end: Int) {
  require has_states(blocks, first, end), every block in blocks { roster.has_routes_of(block) }
  claim every i, route in roster.routes {
    not (first <= roster.first + i < end) or any block in blocks { block.routes.has(route) }
  } by {
    blocks_are_apart(blocks, first, end)
  }
}

// The blocks have every first route of that many steps.
spec fn is_whole_level(plan: Plan, level: [Block], depth: Int) -> Bool {
  sifting.is_level(plan, level, depth) and every route: Walk {
    route.steps.size != depth
      or not order.is_first(plan.source, route.steps)
      or any block in level { block.routes.has(route) }
  }
}

proof fn blocks_make_a_level(plan: Plan, roster: Roster, level: [Block], depth: Int) {
  spec end = roster.first + roster.routes.size

  require has_states(level, roster.first, end)
  require sifting.are_tries(plan, roster.routes, depth),
    order.has_firsts(plan.source, roster.routes, depth)
  require every block in level { roster.has_routes_of(block) and block.is_sound(plan) }

  claim is_whole_level(plan, level, depth)

  blocks_have_every_route(roster, level, roster.first, end)
}

proof fn wave_follows_on(level: [Block], wave: Int, first: Int, middle: Int, end: Int) {
  require 0 <= wave <= level.size, has_states(level[wave..], middle, end)
  claim if has_states(level[..wave], first, middle) { has_states(level, first, end) }
}

spec fn are_renumbered(after: [Block], before: [Block]) -> Bool {
  after.size == before.size and every i, block in after {
    identical(block, Block { ..before[i], first_child: block.first_child })
  }
}

// The routes that the level's moves make.
spec fn children(plan: Plan, level: [Block]) -> [Walk] {
  last = level.last() else return []
  children(plan, level[..level.size - 1]) + sifting.routes_after(plan, last, last.moves)
}

proof fn children_can_be_tried(plan: Plan, level: [Block]) {
  require every block in level { block.is_sound(plan) }
  claim every child in children(plan, level) { plan.net.can_try(plan.source, child.steps) }

  if level.last() is some(last) { children_can_be_tried(plan, level[..level.size - 1]) }
}

proof fn children_are_tries(plan: Plan, level: [Block], depth: Int) {
  require sifting.is_level(plan, level, depth)

  spec routes = children(plan, level)
  claim sifting.are_tries(plan, routes, depth + 1)
    and sifting.come_from(plan, routes, level, level.size)
  claim every block in level {
    every move in block.moves {
      routes.has(Walk { steps: plan.route_after(move, block.routes) })
    }
  }

  if level.last() is some(last) {
    children_are_tries(plan, level[..level.size - 1], depth)
    sifting.moves_are_tries(plan, last, last.moves, depth)
    sifting.moves_follow_blocks(plan, level, depth, level.size - 1)
  }
}

proof fn first_child_has_a_move(plan: Plan, block: Block, parent: Walk, step: Int) {
  require plan.is_sound(), block.is_complete(plan), block.routes.has(parent)
  require order.is_first(plan.source, parent.steps + [step])
  claim any move in block.moves {
    plan.route_after(move, block.routes) == parent.steps + [step]
  }

  runs.one_more_step(plan.source, parent.steps, step)
}

proof fn children_make_next_level(plan: Plan, unsifted: [Block], level: [Block], depth: Int) {
  require is_whole_level(plan, unsifted, depth), are_thinned(plan, level, unsifted)
  require are_complete(plan, level), depth >= 0, plan.is_sound()

  spec routes = children(plan, level)
  claim sifting.are_tries(plan, routes, depth + 1)
    and order.has_firsts(plan.source, routes, depth + 1)
  claim if (every block in unsifted { block.leads_to_no_deadlock(plan) }) {
    order.are_safe(plan.source, routes)
  }

  children_are_tries(plan, level, depth)
  prove every route: Walk {
    if route.steps.size == depth + 1 and order.is_first(plan.source, route.steps) {
      routes.has(route)
    }
  } by {
    spec parent = Walk { steps: route.steps[..depth] }
    prove route.steps == parent.steps + [route.steps[depth]]
    order.first_has_first_parent(plan.source, parent.steps, route.steps[depth])
    prove every block in level {
      if block.routes.has(parent) { routes.has(route) }
    } by {
      first_child_has_a_move(plan, block, parent, route.steps[depth])
    }
  }
}
