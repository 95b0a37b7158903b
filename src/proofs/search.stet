// Why each level has the states of the routes that the proofs keep for it.
part of search

// The routes to the states of the level that's next, or is being explored. They're numbered from
// `first` on.
spec data Roster { first: Int, routes: List<Walk> }

spec fn Roster.has(self, first: Int, size: Int) -> Bool {
  @first <= first <= first + size <= @first + @routes.size
}

spec fn Roster.routes_of(self, first: Int, size: Int) -> [Walk] {
  if @has(first, size) { @routes[first - @first..first - @first + size] } else { [] }
}

// A closure can't make a proof-only value for itself.
inline fn share_of(roster: ProofOnly<Roster>, first: Size, size: Size) -> Routes {
  claim result == roster.routes_of(first, size)

  proof_only(roster.routes_of(first, size))
}

spec fn Roster.has_block(self, plan: Plan, block: Block, keeps_states: Bool) -> Bool {
  @has(block.first, block.size)
    and block.routes == @routes_of(block.first, block.size)
    and block.is_sound(plan)
    and (block.has_its_states(plan) or not keeps_states)
}

spec fn Search.has_built(self, block: Block) -> Bool {
  @roster.has_block(@plan, block, @keeps_states)
}

// The roster ends with the states that are waiting. Only the start has the number 0.
spec fn Search.has_roster(self) -> Bool {
  0 <= @roster.first <= @explored
    and @explored + @waiting == @roster.first + @roster.routes.size
    and (@roster.first > 0 or @roster.routes == [Walk { steps: [] }])
    and every route in @roster.routes { @plan.net.can_try(@plan.source, route.steps) }
}

// The states that are waiting can be built from the lineage.
spec fn Search.can_go_on(self) -> Bool {
  @has_roster() and can_build(@plan, @lineage, @roster.first, @roster.routes)
}

// They can be once the latest level has joined it.
spec fn Search.is_between_levels(self) -> Bool {
  @has_roster()
    and @roster.first == @explored
    and lead_to(@plan, @level, @explored, @roster.routes)
    and is_lineage(@plan, if @keeps_states { [@level] } else { @lineage + [@level] })
}

proof fn wave_follows_on(level: [Block], wave: Int, first: Int, middle: Int, end: Int) {
  require 0 <= wave <= level.size, has_states(level[wave..], middle, end)
  claim if has_states(level[..wave], first, middle) { has_states(level, first, end) }
}

spec fn are_renumbered(after: [Block], before: [Block]) -> Bool {
  after.size == before.size and every i, block in after {
    identical(block, Block { ..before[i], first_child: block.first_child })
  }
}

// The routes that the level's moves make.
spec fn children(plan: Plan, level: [Block]) -> [Walk] {
  last = level.last() else return []
  children(plan, level[..level.size - 1])
    + last.moves.map(move => Walk { steps: plan.route_after(move, last.routes) })
}

proof fn children_can_be_tried(plan: Plan, level: [Block]) {
  require every block in level { block.is_sound(plan) }
  claim every child in children(plan, level) { plan.net.can_try(plan.source, child.steps) }

  if level.last() is some(last) {
    children_can_be_tried(plan, level[..level.size - 1])
    prove every move in last.moves {
      plan.net.can_try(plan.source, plan.route_after(move, last.routes))
    } by {
      runs.one_more_step(plan.source, plan.route_before(move, last.routes), plan.step_of(move))
    }
  }
}
