// A piece of a level, which is one core's work at a time: some states, and the moves out of them.
import ./order { Walk }
import ./plan { Move, Plan }
import ./runs
import ./states { States }

// A state, with its number in the order that states are found.
pub data Found { number: Size, state: List<u64>, key: u64 }

// The route by which the search came to each of some states. Only the proofs keep these.
pub type Routes = ProofOnly<List<Walk>>

pub data Block {
  first: Size = 0,  // The first state's number.
  size: Size = 0,
  routes: Routes = proof_only([]),
  states: States = States.new(),  // Empty if the level doesn't keep its states.

  // These are in the order that a plain search would try them. Once the level has been sifted, each
  // leads to a new state, and those are numbered from `first_child` on.
  moves: List<Move> = [],
  first_child: Size = 0,

  findings: Findings = Findings {},
}

pub data Findings {
  deadlock: Found? = none,  // The first one. The states after it have no moves listed.
  finishes: Size = 0,
  has_overflowed: Bool = false,     // One of the states has a guard bit set.
  leads_to_deadlock: Bool = false,  // The last move does, and those after it were dropped.
}

// Returns the number after its last child's.
pub inline fn Block.children_end(self) -> Size { @first_child + @moves.size }

// Reads the state that a move leads to. It has a guard bit set if the move overflows.
pub inline fn Block.read_child(self, plan: Plan, move: Move, edit state: [u64]) {
  claim if plan.is_consistent()
      and state.size == plan.net.start.size
      and @states.has_route(plan, plan.state_of(move), plan.route_before(move, @routes)) {
    state == plan.net.words_after(plan.route_after(move, @routes))
  }

  @states.read_child(plan, move, edit state)
}

pub fn Findings.has_trouble(self) -> Bool { @has_overflowed or @deadlock is not none }

// The block has no deadlock or overflow, and the lookout has dropped none of its moves.
pub spec fn Findings.is_clear(self) -> Bool {
  @deadlock is none and not @has_overflowed and not @leads_to_deadlock
}

// The routes can be followed, and the moves can be made after them.
pub spec fn Block.is_sound(self, plan: Plan) -> Bool {
  (every route in @routes { plan.net.can_follow(plan.source, route.steps) })
    and plan.are_in_order(@moves)
    and every move in @moves {
      plan.state_of(move) < @routes.size
        and runs.is_enabled(plan.source, plan.route_before(move, @routes), plan.step_of(move))
    }
}

// It has every move that a plain search would keep.
pub spec fn Block.is_complete(self, plan: Plan) -> Bool {
  every index, route in @routes {
    every step in 0..plan.net.steps.size {
      not order.is_first(plan.source, route.steps + [step]) or plan.has_move(@moves, index, step)
    }
  }
}

pub spec fn are_complete(plan: Plan, level: [Block]) -> Bool {
  every block in level { block.is_complete(plan) }
}

pub spec fn Block.has_no_deadlock(self, plan: Plan) -> Bool {
  every route in @routes { not runs.ends_in_deadlock(plan.source, route.steps) }
}

pub spec fn Block.leads_to_no_deadlock(self, plan: Plan) -> Bool {
  every move in @moves {
    not runs.ends_in_deadlock(plan.source, plan.route_after(move, @routes))
  }
}

pub spec fn Block.has_its_states(self, plan: Plan) -> Bool {
  @states.have_routes(plan, @routes) and @states.have_true_masks(plan, @routes.size)
}

// Those of the parents' children that are numbered from `first` on have these routes.
pub spec fn lead_to(plan: Plan, parents: [Block], first: Int, routes: [Walk]) -> Bool {
  every parent in parents {
    every i, move in parent.moves {
      if routes.get(parent.first_child + i - first) is some(route) {
        route.steps == plan.route_after(move, parent.routes)
      }
    }
  }
}

// Each level leads to the next, and the oldest has its states.
pub spec fn is_lineage(plan: Plan, lineage: [List<Block>]) -> Bool {
  lineage.size > 0 and every age, level in lineage {
    every block in level {
      block.is_sound(plan)
        and if age == 0 {
          block.has_its_states(plan)
        } else {
          lead_to(plan, lineage[age - 1], block.first, block.routes)
        }
    }
  }
}

pub spec fn can_build(plan: Plan, lineage: [List<Block>], first: Int, routes: [Walk]) -> Bool {
  plan.is_sound()
    and is_lineage(plan, lineage)
    and lead_to(plan, lineage[lineage.size - 1], first, routes)
}

// The blocks are as they were, except that some moves may have been dropped.
pub spec fn are_thinned(plan: Plan, after: [Block], before: [Block]) -> Bool {
  after.size == before.size and every i, block in after {
    identical(block, Block { ..before[i], moves: block.moves })
      and plan.are_among(block.moves, before[i].moves)
  }
}
