// Why a block's states and moves are those of its routes.
part of explorer

// The first moves lead from the parents' routes to the children's.
spec fn are_children(plan: Plan, parents: [Walk], moves: [Move], children: [Walk]) -> Bool {
  children.size <= moves.size and every i, child in children {
    plan.state_of(moves[i]) < parents.size
      and plan.step_of(moves[i]) < plan.net.steps.size
      and child.steps == plan.route_after(moves[i], parents)
  }
}

// It has the first `count` moves, and the others that are made in the same states.
spec fn StandIn.stands_for(self, plan: Plan, routes: [Walk], moves: [Move], count: Int) -> Bool {
  0 < count <= @moves.size <= moves.size
    and (every i, move in @moves {
      plan.state_of(move) == plan.state_of(moves[i]) - plan.state_of(moves[0])
        and plan.state_of(move) < @routes.size
        and plan.step_of(move) == plan.step_of(moves[i])
        and plan.route_before(move, @routes) == plan.route_before(moves[i], routes)
    })
    and every i in @moves.size..moves.size {
      plan.state_of(moves[i]) > plan.state_of(moves[count - 1])
    }
}

spec fn is_awake(plan: Plan, states: States, index: Int, step: Int) -> Bool {
  plan.net.allows(states.state(plan, index), step) and not states.is_asleep(plan, index, step)
}

// The moves are those that are awake in the first `count` states, in order.
spec fn are_awake_moves(plan: Plan, states: States, count: Int, moves: [Move]) -> Bool {
  plan.are_in_order(moves)
    and (every move in moves {
      plan.state_of(move) < count
        and is_awake(plan, states, plan.state_of(move), plan.step_of(move))
    })
    and every index in 0..count {
      every step in 0..plan.net.steps.size {
        not is_awake(plan, states, index, step) or plan.has_move(moves, index, step)
      }
    }
}

spec fn are_awake_masks(plan: Plan, states: States, masks: Masks, to: Int) -> Bool {
  every offset in 0..to - masks.first {
    every step in 0..plan.net.steps.size {
      masks.has(offset, step) == is_awake(plan, states, masks.first + offset, step)
    }
  }
}

// The states are given as they were built, and just before and after one span was tested.
proof fn tests_leave_awake(
  plan: Plan,
  built: States,
  before: States,
  after: States,
  candidates: [u64],
  masks: Masks,
) {
  spec to = min(masks.first + span, after.size)

  require plan.is_consistent(),
    candidates.size == plan.mask_words,
    masks.stride == span,
    masks.first >= 0
  require after.has_tested(before, plan, masks.first, candidates, plan.mask_words, masks.columns)
  require every index in masks.first..to {
    after.is_tested(plan, index)
      and after.state(plan, index) == built.state(plan, index)
      and every column in 0..plan.mask_words {
        before.mask(column, index) == built.mask(column, index)
      }
  }

  claim are_awake_masks(plan, built, masks, to)

  prove every offset in 0..to - masks.first {
    every step in 0..plan.net.steps.size {
      masks.has(offset, step) == is_awake(plan, built, masks.first + offset, step)
    }
  } by {
    spec enabled = after.mask(step / 64, masks.first + offset)
    spec asleep = before.mask(step / 64, masks.first + offset)
    spec may_sleep = plan.may_sleep.get(step / 64) else 0
    prove masks.word(offset, step / 64) == enabled & ~(asleep & may_sleep)
    bits.of_intersection(asleep, may_sleep)
    bits.of_difference(enabled, asleep & may_sleep)
  }
}

proof fn span_adds_its_moves(
  plan: Plan,
  states: States,
  masks: Masks,
  to: Int,
  before: [Move],
  after: [Move],
) {
  require after.size >= before.size, after[..before.size] == before, masks.first <= to
  require are_awake_moves(plan, states, masks.first, before),
    are_awake_masks(plan, states, masks, to)
  require masks.are_listed(plan, to - masks.first, after[before.size..])
  claim are_awake_moves(plan, states, to, after)
}

proof fn tests_tell_of_routes(plan: Plan, states: States, routes: [Walk]) {
  require plan.is_sound(), states.have_routes(plan, routes), are_safe(plan, states, routes.size)
  require every route in routes { plan.net.can_try(plan.source, route.steps) }
  claim every index, route in routes {
    plan.net.can_follow(plan.source, route.steps)
      and not runs.ends_in_deadlock(plan.source, route.steps)
      and every step in 0..plan.net.steps.size {
        plan.net.allows(states.state(plan, index), step)
          == runs.is_enabled(plan.source, route.steps, step)
      }
  } by {
    prove states.state(plan, index) == plan.net.words_after(route.steps)
    packed_net.words_are_right(plan.net, plan.source, route.steps)
    packed_net.tests_are_right(plan.net, plan.source, route.steps)
  }
}
