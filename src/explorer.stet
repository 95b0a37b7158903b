// Builds a block's states from the level before, and finds the moves out of them.
//
// A *lineage* is the levels that lead up to a new one, oldest first. The oldest has its states, and
// any others have only their moves, by which their states can be built again a few at a time.
import ./bits
import ./block { Block, Findings, Found, Routes, are_complete, can_build }
import ./lookout
import ./move_list { Masks, MoveLister }
import ./order { Walk }
import ./packed_net
import ./plan { Move, Plan, code_reads_back }
import ./runs
import ./sleep
import ./states { States, deadlock_has_empty_mask, span }

part proofs/explorer

// This is all scratch space, which is kept so that it needn't be allocated for each block.
pub type Explorer {
  pub loan: States = States.new(),  // It's for a block that won't keep its states.
  state: List<u64>,
  candidates: List<u64>,
  to_try: List<u64>,
  folded: List<u64> = [],
  lister: MoveLister = MoveLister.new(),
  stand_ins: List<StandIn> = [],  // One for each level of the lineage that has no states.
}

// Some of a block's states that have been built again, and its moves with their indexes to match.
type StandIn {
  states: States = States.new(),
  routes: Routes = proof_only([]),
  moves: List<Move> = [],
}

pub spec fn Explorer.suits(self, plan: Plan) -> Bool {
  plan.is_consistent()
    and @state.size == plan.net.start.size
    and @candidates.size == plan.mask_words
    and @to_try.size == span * plan.mask_words
}

pub fn Explorer.new(plan: Plan) -> Explorer {
  claim if plan.is_consistent() { result.suits(plan) }

  Explorer {
    state: copy plan.net.start,
    candidates: List.filled(plan.mask_words, 0),
    to_try: List.filled(span * plan.mask_words, 0),
  }
}

// None of the first `count` states has a guard bit set, or is a deadlock.
spec fn are_safe(plan: Plan, states: States, count: Int) -> Bool {
  every index in 0..count {
    states.is_tested(plan, index) and not plan.net.is_deadlocked(states.state(plan, index))
  }
}

// Makes the block hold the `size` states from number `first` on, and explores them.
pub fn Explorer.explore(
  edit self,
  plan: Plan,
  lineage: [List<Block>],
  first: Size,
  size: Size,
  routes: Routes,
  edit block: Block,
) {
  proved require can_build(plan, lineage, first, routes) and routes.size == size
  proved require every route in routes { plan.net.can_try(plan.source, route.steps) }
  proved require first > 0 or (size == 1 and routes[0].steps.is_empty())
  proved require @suits(plan)
  proved require plan.can_number(size)
  claim block.first == first and block.size == size
  claim @suits(plan)
  claim block.routes == routes and not block.findings.leads_to_deadlock
  claim if block.findings.is_clear() {
    block.is_sound(plan) and block.has_its_states(plan) and block.has_no_deadlock(plan)
  }

  claim if block.findings.is_clear() and are_complete(plan, lineage[lineage.size - 1]) {
    block.is_complete(plan)
  }

  // No time or memory goes on a move that leads back to its own state.
  claim if block.findings.is_clear() {
    every move in block.moves { not runs.is_idle(plan.source, plan.step_of(move)) }
  }

  (block.first, block.size, block.findings) = (first, size, Findings {})
  block.routes = routes
  block.moves.clear()
  block.states.reset(plan, size)
  if first == 0 {
    block.states.put_start(plan)
  } else {
    @build(plan, lineage, first, routes, edit block.states, wants_sleep: true)
  }

  // No step that a plain search would keep has been put to sleep.
  prove if are_complete(plan, lineage[lineage.size - 1]) {
    sleep_soundly(plan, block.states, routes)
  }

  spec built = block.states
  @list_moves(plan, edit block)
  proof if block.findings.is_clear() { tests_tell_of_routes(plan, block.states, routes) }
  proof if block.findings.is_clear() and are_complete(plan, lineage[lineage.size - 1]) {
    moves_to_try_are_enough(plan, built, block)
  }
}

// Fills in the states from number `first` on, which belong to the level after the lineage.
fn Explorer.build(
  edit self,
  plan: Plan,
  lineage: [List<Block>],
  first: Size,
  routes: Routes,
  edit states: States,
  wants_sleep: Bool,
) {
  proved require can_build(plan, lineage, first, routes) and routes.size == states.size
  proved require @suits(plan)
  claim @suits(plan)
  claim states.size == old states.size and states.have_routes(plan, routes)

  spec can_trust = wants_sleep and are_complete(plan, lineage[lineage.size - 1])
  claim if can_trust { sleep_soundly(plan, states, routes) }

  parents = lineage[lineage.size - 1]
  var at = 0
  for parent in parents[parents.partition_point(block => block.children_end() <= first)..] {
    invariant 0 <= at <= states.size and states.have_routes(plan, routes[..at])
    invariant if can_trust { sleep_soundly(plan, states, routes[..at]) }

    moves = parent.moves[first + at - parent.first_child..]
    count = min(moves.size, states.size - at)
    if count == 0 { continue }

    spec children = routes[at..at + count]
    prove are_children(plan, parent.routes, moves, children)
    proof if can_trust {
      later_moves_are_kept(plan, parent, first + at - parent.first_child, count)
    }

    if lineage.size == 1 {
      add_children(
        plan,
        parent.states,
        parent.routes,
        moves,
        count,
        routes,
        at,
        edit states,
        wants_sleep,
      )
    } else {
      var stand_in = @stand_ins.pop() else StandIn {}
      @rebuild(plan, lineage[..lineage.size - 1], parent, moves, count, edit stand_in)
      if wants_sleep { @find_all_enabled(plan, edit stand_in.states) }
      proof if can_trust {
        stand_in_has_later_moves(plan, stand_in, parent.routes, moves, count)
      }

      add_children(
        plan,
        stand_in.states,
        stand_in.routes,
        stand_in.moves,
        count,
        routes,
        at,
        edit states,
        wants_sleep,
      )
      @stand_ins.push(stand_in)
    }

    at += count
    prove if can_trust { sleep_soundly(plan, states, routes[..at]) }
    if at == states.size { return }
  }

  panic("there's a move for each state that's waiting")
}

// Makes the first `count` moves, to fill in the states from index `at` on.
fn add_children(
  plan: Plan,
  parents: States,
  parent_routes: Routes,
  moves: [Move],
  count: Size,
  routes: Routes,
  at: Size,
  edit states: States,
  wants_sleep: Bool,
) {
  proved require plan.is_sound() and at + count <= states.size == routes.size
  proved require parents.have_routes(plan, parent_routes) and states.have_routes(plan, routes[..at])
  proved require not wants_sleep or parents.have_true_masks(plan, parent_routes.size)
  proved require are_children(plan, parent_routes, moves, routes[at..at + count])
  claim states.have_routes(plan, routes[..at + count])

  spec can_trust = wants_sleep and has_later_moves(plan, parent_routes, moves, count)
  claim if can_trust and sleep_soundly(plan, old states, routes[..at]) {
    sleep_soundly(plan, states, routes[..at + count])
  }

  states.fire(plan, at, parents, moves[..count])
  prove every index in at..at + count { states.has_route(plan, index, routes[index].steps) }

  if wants_sleep { states.put_to_sleep(plan, at, parents, moves, count) }
  prove every index in at..at + count {
    every step in 0..plan.net.steps.size {
      if can_trust and states.is_asleep(plan, index, step) {
        not order.is_first(plan.source, routes[index].steps + [step])
      }
    }
  } by {
    spec move = moves[index - at]
    prove parents.passes_over(
      plan,
      plan.state_of(move),
      moves[index - at..],
      step / 64,
      states.mask(step / 64, index),
    )
    sleeper_is_needless(plan, parents, parent_routes, moves, count, index - at, step)
  }
}

// Builds the parent's states that the first `count` moves are made in.
fn Explorer.rebuild(
  edit self,
  plan: Plan,
  lineage: [List<Block>],
  parent: Block,
  moves: [Move],
  count: Size,
  edit stand_in: StandIn,
) {
  proved require @suits(plan) and can_build(plan, lineage, parent.first, parent.routes)
  proved require plan.are_in_order(moves)
  proved require every move in moves { plan.state_of(move) < parent.routes.size }
  claim @suits(plan) and stand_in.states.size == stand_in.routes.size
  claim stand_in.states.have_routes(plan, stand_in.routes)
  claim stand_in.stands_for(plan, parent.routes, moves, count)

  (low, high) = (plan.state_of(moves[0]), plan.state_of(moves[count - 1]))
  stand_in.routes = proof_only(parent.routes[low..high + 1])
  stand_in.states.reset(plan, high + 1 - low)
  @build(
    plan,
    lineage,
    parent.first + low,
    stand_in.routes,
    edit stand_in.states,
    wants_sleep: false,
  )
  renumber(plan, moves, low, high, edit stand_in.moves)
}

// Copies the moves of the states up to `high`, with indexes that count from `low`.
inline fn renumber(plan: Plan, moves: [Move], low: Size, high: Size, edit copies: List<Move>) {
  proved require plan.are_in_order(moves)
  claim copies.size <= moves.size
  claim every i, move in moves { (i < copies.size) == (plan.state_of(move) <= high) }
  claim every i, move in copies {
    plan.state_of(move) == plan.state_of(moves[i]) - low
      and plan.step_of(move) == plan.step_of(moves[i])
  } by {
    code_reads_back(plan, move, plan.state_of(moves[i]) - low, plan.step_of(moves[i]))
  }

  offset = plan.move(low, 0)
  copies.clear()
  copies.extend(moves[..moves.partition_point(move => plan.state_of(move) <= high)])
  for edit move in copies { move -= offset }
}

simd fn Explorer.find_all_enabled(edit self, plan: Plan, edit states: States) {
  proved require @suits(plan)
  claim @suits(plan)
  claim states.have_true_masks(plan, states.size)

  for from in 0..states.size by span { @find_enabled(plan, from, edit states) }
}

// Tests the span that starts at `from`. It leaves the union of those states in `state`.
inline fn Explorer.find_enabled(edit self, plan: Plan, from: Size, edit states: States) {
  proved require @suits(plan) and from % span == 0 and from < states.size
  claim states.has_tested(old states, plan, from, @candidates, plan.mask_words, @to_try)
  claim every index in from..min(from + span, states.size) {
    if plan.net.is_clear(@state) { states.is_tested(plan, index) }
  } by {
    packed_net.union_covers_steps(plan.net, states.state(plan, index), @state)
  }

  to = min(from + span, states.size)
  states.unite(from, to, edit @state)
  plan.screen.find_enabled(@state, edit @candidates)
  states.find_enabled(plan, from, @candidates, edit @to_try)
}

// Lists the steps that can fire and are worth trying, in each state up to the first deadlock.
simd fn Explorer.list_moves(edit self, plan: Plan, edit block: Block) {
  proved require @suits(plan)
  proved require plan.can_number(block.states.size) and block.moves.is_empty()
  claim @suits(plan)
  claim if block.findings.is_clear() { are_safe(plan, block.states, block.states.size) }
  claim if block.findings.is_clear() {
    are_moves_to_try(plan, old block.states, block.states.size, block.moves)
  }

  for from in 0..block.states.size by span {
    invariant every index in from..block.states.size {
      every column in 0..plan.mask_words {
        block.states.mask(column, index) == (old block.states).mask(column, index)
      }
    }

    to = min(from + span, block.states.size)
    spec untested = block.states
    @find_enabled(plan, from, edit block.states)
    spec masks = Masks { columns: @to_try, stride: span, first: from }
    proof if plan.net.is_clear(@state) {
      tests_leave_steps_to_try(plan, old block.states, untested, block.states, @candidates, masks)
    }

    if plan.net.has_overflowed(@state) { block.findings.has_overflowed = true }

    deadlock = @find_deadlock(plan, from, to, edit block)
    spec earlier = block.moves
    @lister.list(plan, @to_try, span, from, (deadlock else to) - from, edit block.moves)
    proof if block.findings.is_clear() and deadlock is none {
      span_adds_its_moves(plan, old block.states, masks, to, earlier, block.moves)
    }

    if deadlock is some(index) {
      block.findings.deadlock = Found {
        number: block.first + index,
        state: @state,
        key: block.states.keys[index],
      }

      return
    }
  }
}

spec fn goes_on_or_finishes(plan: Plan, states: States, index: Int) -> Bool {
  not states.has_empty_mask(plan, index) or plan.net.matches_finish(states.state(plan, index))
}

// Counts the finishes up to the first deadlock. Returns that one's index, and leaves it in `state`.
inline fn Explorer.find_deadlock(
  edit self,
  plan: Plan,
  from: Size,
  to: Size,
  edit block: Block,
) -> Size? {
  proved require @suits(plan) and to == min(from + span, block.states.size)
  claim if result is some(index) { from <= index < to }
  claim if result is none {
    every index in from..to {
      if block.states.is_tested(plan, index) {
        not plan.net.is_deadlocked(block.states.state(plan, index))
      }
    }
  } by {
    if plan.net.is_deadlocked(block.states.state(plan, index)) {
      deadlock_has_empty_mask(block.states, plan, index)
    }
  }

  for at in from..to by 64 {
    prove at == from or at == from + 64
    var stuck = block.states.stuck(plan, at)
    while stuck != 0 {
      invariant every k in 0..64 { not has_bit(stuck, k) or at + k < to }
      invariant every index in at..min(at + 64, to) {
        has_bit(stuck, index - at) or goes_on_or_finishes(plan, block.states, index)
      }

      proof bits.takes_lowest(stuck)
      index = at + stuck.trailing_zeros()
      block.states.read(index, edit @state)
      if not plan.net.is_finish(@state) { return index }
      block.findings.finishes += 1
      stuck &= stuck - 1
    }
  }

  none
}

// If one of the block's moves leads to a deadlock, drops those after it. No move may overflow.
pub simd fn Explorer.look_ahead(edit self, plan: Plan, edit block: Block) {
  claim block.findings.leads_to_deadlock or identical(block, old block)
  claim plan.are_among(block.moves, old block.moves)

  spec can_trust = old @suits(plan) and can_look_ahead(plan, old block)
  claim if can_trust and not block.findings.leads_to_deadlock { block.leads_to_no_deadlock(plan) }

  block.states.fold_enabled(plan, edit @folded)
  prove every move in block.moves {
    if can_trust and not is_risk(plan, move, @folded) { not is_fatal(plan, block, move) }
  } by {
    only_risks_are_fatal(plan, block, move, @folded)
  }

  var from = 0
  while find_risk(plan, block.moves[from..], @folded) is some(offset) {
    invariant if can_trust {
      every move in block.moves[..from] { not is_fatal(plan, block, move) }
    }

    from += offset + 1
    block.states.read_child(plan, block.moves[from - 1], edit @state)
    plan.screen.find_enabled(@state, edit @candidates)
    proof if can_trust and is_fatal(plan, block, block.moves[from - 1]) {
      child_tells_if_fatal(plan, block, block.moves[from - 1], @state, @candidates)
    }

    if @candidates.all(mask => mask == 0) and not plan.net.is_finish(@state) {
      block.moves.truncate(from)
      block.findings.leads_to_deadlock = true
      return
    }
  }
}

// Returns the position of the first move that the lookout can't rule out.
simd fn find_risk(plan: Plan, moves: [Move], folded: [u64]) -> Int? {
  claim if result is some(at) { 0 <= at < moves.size }
  claim every i, move in moves {
    i >= (result else moves.size) or not is_risk(plan, move, folded)
  }

  moves.find_where(
    move => plan.lookout.may_deadlock(plan.step_of(move), folded[plan.state_of(move)])
  )
}
