// Why a block's states and moves are those of its routes.
part of explorer

// The first moves lead from the parents' routes to the children's.
spec fn are_children(plan: Plan, parents: [Walk], moves: [Move], children: [Walk]) -> Bool {
  children.size <= moves.size and every i, child in children {
    plan.state_of(moves[i]) < parents.size
      and plan.step_of(moves[i]) < plan.net.steps.size
      and child.steps == plan.route_after(moves[i], parents)
  }
}

// It has the first `count` moves, and the others that are made in the same states.
spec fn StandIn.stands_for(self, plan: Plan, routes: [Walk], moves: [Move], count: Int) -> Bool {
  0 < count <= @moves.size <= moves.size
    and (every i, move in @moves {
      plan.state_of(move) == plan.state_of(moves[i]) - plan.state_of(moves[0])
        and plan.state_of(move) < @routes.size
        and plan.step_of(move) == plan.step_of(moves[i])
        and plan.route_before(move, @routes) == plan.route_before(moves[i], routes)
    })
    and every i in @moves.size..moves.size {
      plan.state_of(moves[i]) > plan.state_of(moves[count - 1])
    }
}

// The step can fire, and is neither asleep nor idle.
spec fn is_worth_trying(plan: Plan, states: States, index: Int, step: Int) -> Bool {
  plan.net.allows(states.state(plan, index), step)
    and not states.is_asleep(plan, index, step)
    and not plan.is_idle(step)
}

// The moves are those worth trying in the first `count` states, in order.
spec fn are_moves_to_try(plan: Plan, states: States, count: Int, moves: [Move]) -> Bool {
  plan.are_in_order(moves)
    and (every move in moves {
      plan.state_of(move) < count
        and is_worth_trying(plan, states, plan.state_of(move), plan.step_of(move))
    })
    and every index in 0..count {
      every step in 0..plan.net.steps.size {
        not is_worth_trying(plan, states, index, step) or plan.has_move(moves, index, step)
      }
    }
}

spec fn are_masks_to_try(plan: Plan, states: States, masks: Masks, to: Int) -> Bool {
  every offset in 0..to - masks.first {
    every step in 0..plan.net.steps.size {
      masks.has(offset, step) == is_worth_trying(plan, states, masks.first + offset, step)
    }
  }
}

// The states are given as they were built, and just before and after one span was tested.
proof fn tests_leave_steps_to_try(
  plan: Plan,
  built: States,
  before: States,
  after: States,
  candidates: [u64],
  masks: Masks,
) {
  spec to = min(masks.first + span, after.size)

  require plan.is_consistent(),
    candidates.size == plan.mask_words,
    masks.stride == span,
    masks.first >= 0
  require after.has_tested(before, plan, masks.first, candidates, plan.mask_words, masks.columns)
  require every index in masks.first..to {
    after.is_tested(plan, index)
      and after.state(plan, index) == built.state(plan, index)
      and every column in 0..plan.mask_words {
        before.mask(column, index) == built.mask(column, index)
      }
  }

  claim are_masks_to_try(plan, built, masks, to)

  prove every offset in 0..to - masks.first {
    every step in 0..plan.net.steps.size {
      masks.has(offset, step) == is_worth_trying(plan, built, masks.first + offset, step)
    }
  } by {
    spec enabled = after.mask(step / 64, masks.first + offset)
    spec asleep = before.mask(step / 64, masks.first + offset)
    spec may_sleep = plan.may_sleep.get(step / 64) else 0
    prove masks.word(offset, step / 64)
      == enabled & ~(asleep & may_sleep) & ~(plan.idle.get(step / 64) else 0)
  }
}

proof fn span_adds_its_moves(
  plan: Plan,
  states: States,
  masks: Masks,
  to: Int,
  before: [Move],
  after: [Move],
) {
  require after.size >= before.size, after[..before.size] == before, masks.first <= to
  require are_moves_to_try(plan, states, masks.first, before),
    are_masks_to_try(plan, states, masks, to)
  require masks.are_listed(plan, to - masks.first, after[before.size..])
  claim are_moves_to_try(plan, states, to, after)
}

proof fn tests_tell_of_routes(plan: Plan, states: States, routes: [Walk]) {
  require plan.is_sound(), states.have_routes(plan, routes), are_safe(plan, states, routes.size)
  require every route in routes { plan.net.can_try(plan.source, route.steps) }
  claim every index, route in routes {
    plan.net.can_follow(plan.source, route.steps)
      and not runs.ends_in_deadlock(plan.source, route.steps)
      and every step in 0..plan.net.steps.size {
        plan.net.allows(states.state(plan, index), step)
          == runs.is_enabled(plan.source, route.steps, step)
      }
  } by {
    prove states.state(plan, index) == plan.net.words_after(route.steps)
    packed_net.words_are_right(plan.net, plan.source, route.steps)
  }
}

// A plain search would keep no move that has been put to sleep.
spec fn sleep_soundly(plan: Plan, states: States, routes: [Walk]) -> Bool {
  every index, route in routes {
    every step in 0..plan.net.steps.size {
      not states.is_asleep(plan, index, step)
        or not order.is_first(plan.source, route.steps + [step])
    }
  }
}

// Each of the first `count` moves is followed by its state's later ones that a plain search keeps.
spec fn has_later_moves(plan: Plan, routes: [Walk], moves: [Move], count: Int) -> Bool {
  count <= moves.size and plan.are_in_order(moves) and every i in 0..count {
    route = plan.route_before(moves[i], routes)
    plan.net.can_follow(plan.source, route)
      and every step in plan.step_of(moves[i])..plan.net.steps.size {
        not order.is_first(plan.source, route + [step])
          or plan.has_move(moves[i..], plan.state_of(moves[i]), step)
      }
  }
}

proof fn later_moves_are_kept(plan: Plan, block: Block, from: Int, count: Int) {
  require block.is_sound(plan),
    block.is_complete(plan),
    0 <= from <= from + count <= block.moves.size
  claim has_later_moves(plan, block.routes, block.moves[from..], count)
}

proof fn stand_in_has_later_moves(
  plan: Plan,
  stand_in: StandIn,
  routes: [Walk],
  moves: [Move],
  count: Int,
) {
  require stand_in.stands_for(plan, routes, moves, count),
    has_later_moves(plan, routes, moves, count)
  claim has_later_moves(plan, stand_in.routes, stand_in.moves, count)
}

proof fn sleeper_is_needless(
  plan: Plan,
  parents: States,
  routes: [Walk],
  moves: [Move],
  count: Int,
  i: Int,
  sleeper: Int,
) {
  require plan.is_sound(), has_later_moves(plan, routes, moves, count), 0 <= i < count
  require parents.have_routes(plan, routes), parents.have_true_masks(plan, routes.size)

  spec index = plan.state_of(moves[i])

  require index < routes.size,
    0 <= sleeper < plan.net.steps.size,
    sleep.can_sleep(plan.source, sleeper)
  require has_bit(parents.mask(sleeper / 64, index), sleeper % 64)
  require not plan.has_move(moves[i..], index, sleeper)

  claim not order.is_first(plan.source, plan.route_after(moves[i], routes) + [sleeper])

  spec route = routes[index].steps
  prove parents.state(plan, index) == plan.net.words_after(route)
  prove plan.net.allows(parents.state(plan, index), sleeper)
  packed_net.tests_are_right(plan.net, plan.source, route)
  sleep.sleeper_finds_nothing_new(plan.source, route, plan.step_of(moves[i]), sleeper)
}

proof fn moves_to_try_are_enough(plan: Plan, built: States, block: Block) {
  require plan.is_sound(), sleep_soundly(plan, built, block.routes)
  require are_moves_to_try(plan, built, block.routes.size, block.moves)
  require every index, route in block.routes {
    every step in 0..plan.net.steps.size {
      plan.net.allows(built.state(plan, index), step)
        == runs.is_enabled(plan.source, route.steps, step)
    }
  }

  claim block.is_complete(plan)

  // A plain search keeps no move by an idle step either, since it leads back to the same state.
  prove every route in block.routes {
    every step in 0..plan.net.steps.size {
      if plan.is_idle(step) { not order.is_first(plan.source, route.steps + [step]) }
    }
  }
}

spec fn can_look_ahead(plan: Plan, block: Block) -> Bool {
  plan.is_sound() and plan.never_overflows and block.is_sound(plan) and block.has_its_states(plan)
}

spec fn is_fatal(plan: Plan, block: Block, move: Move) -> Bool {
  runs.ends_in_deadlock(plan.source, plan.route_after(move, block.routes))
}

spec fn is_risk(plan: Plan, move: Move, folded: [u64]) -> Bool {
  plan.lookout.suspects(plan.step_of(move), folded.get(plan.state_of(move)) else 0)
}

proof fn only_risks_are_fatal(plan: Plan, block: Block, move: Move, folded: [u64]) {
  require can_look_ahead(plan, block), block.moves.has(move), not is_risk(plan, move, folded)
  require block.states.has_folded(folded, max(plan.mask_words, 1))
  claim not is_fatal(plan, block, move)

  spec index = plan.state_of(move)
  spec route = plan.route_before(move, block.routes)
  spec enabled = folded.get(index) else 0
  prove block.states.state(plan, index) == plan.net.words_after(route)
  packed_net.tests_are_right(plan.net, plan.source, route)
  prove every column in 0..max(plan.mask_words, 1) {
    every k in 0..64 {
      not has_bit(block.states.mask(column, index), k)
        or runs.is_enabled(plan.source, route, 64 * column + k)
    }
  }

  runs.one_more_step(plan.source, route, plan.step_of(move))
  lookout.misses_no_deadlock(plan.lookout, plan.source, route, plan.step_of(move), enabled)
}

proof fn child_tells_if_fatal(plan: Plan, block: Block, move: Move, child: [u64], enabled: [u64]) {
  require can_look_ahead(plan, block), block.moves.has(move), is_fatal(plan, block, move)
  require plan.net.steps[plan.step_of(move)].leads(
    block.states.state(plan, plan.state_of(move)),
    child,
  )
  require not plan.net.is_clear(child)
    or every column, mask in enabled { plan.net.is_mask(mask, child, column) }
  claim not plan.net.matches_finish(child) and every mask in enabled { mask == 0 }

  spec route = plan.route_before(move, block.routes)
  spec longer = Walk { steps: route + [plan.step_of(move)] }
  prove child == plan.net.words_after(longer.steps)
  packed_net.words_are_right(plan.net, plan.source, longer.steps)
  packed_net.tests_are_right(plan.net, plan.source, longer.steps)
}
