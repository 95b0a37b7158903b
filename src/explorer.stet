// Builds a block's states from the level before, and finds the moves out of them.
//
// A *lineage* is the levels that lead up to a new one, oldest first. The oldest has its states, and
// any others have only their moves, by which their states can be built again a few at a time.
import ./bits
import ./block { Block, Findings, Found }
import ./move_list { MoveLister }
import ./packed_net
import ./plan { Move, Plan }
import ./states { States, jam_has_empty_mask, span }

// This is all scratch space, which is kept so that it needn't be allocated for each block.
pub type Explorer {
  pub loan: States = States.new(),  // It's for a block that won't keep its states.
  state: List<u64>,
  candidates: List<u64>,
  awake: List<u64>,
  folded: List<u64> = [],
  lister: MoveLister = MoveLister.new(),
  stand_ins: List<StandIn> = [],  // One for each level of the lineage that has no states.
}

// Some of a block's states that have been built again, and its moves with their indexes to match.
type StandIn { states: States = States.new(), moves: List<Move> = [] }

pub spec fn Explorer.suits(self, plan: Plan) -> Bool {
  plan.is_consistent()
    and @state.size == plan.net.start.size
    and @candidates.size == plan.mask_words
    and @awake.size == span * plan.mask_words
}

pub fn Explorer.new(plan: Plan) -> Explorer {
  claim if plan.is_consistent() { result.suits(plan) }

  Explorer {
    state: copy plan.net.start,
    candidates: List.filled(plan.mask_words, 0),
    awake: List.filled(span * plan.mask_words, 0),
  }
}

// None of the first `count` states has a guard bit set, or is a deadlock.
spec fn are_safe(plan: Plan, states: States, count: Int) -> Bool {
  every index in 0..count {
    states.is_tested(plan, index) and not plan.net.is_jammed(states.state(plan, index))
  }
}

// Makes the block hold the `size` states from number `first` on, and explores them.
pub fn Explorer.explore(
  edit self,
  plan: Plan,
  lineage: [List<Block>],
  first: Size,
  size: Size,
  edit block: Block,
) {
  proved require @suits(plan)
  proved require plan.can_number(size)
  claim block.first == first and block.size == size
  claim @suits(plan)
  claim if block.findings.is_clear() { are_safe(plan, block.states, size) }

  (block.first, block.size, block.findings) = (first, size, Findings {})
  block.moves.clear()
  block.states.reset(plan, size)
  if first == 0 {
    block.states.put_start(plan)
  } else {
    @build(plan, lineage, first, edit block.states, wants_sleep: true)
  }

  @list_moves(plan, edit block)
}

// Fills in the states from number `first` on, which belong to the level after the lineage.
fn Explorer.build(
  edit self,
  plan: Plan,
  lineage: [List<Block>],
  first: Size,
  edit states: States,
  wants_sleep: Bool,
) {
  proved require @suits(plan)
  claim @suits(plan)

  parents = lineage[lineage.size - 1]
  var at = 0
  for parent in parents[parents.partition_point(block => block.children_end() <= first)..] {
    moves = parent.moves[first + at - parent.first_child..]
    count = min(moves.size, states.size - at)
    if count == 0 { continue }

    if lineage.size == 1 {
      states.fire(plan, at, parent.states, moves[..count])
      if wants_sleep { states.put_to_sleep(plan, at, parent.states, moves, count) }
    } else {
      var stand_in = @stand_ins.pop() else StandIn {}
      @rebuild(plan, lineage[..lineage.size - 1], parent.first, moves, count, edit stand_in)
      states.fire(plan, at, stand_in.states, stand_in.moves[..count])
      if wants_sleep {
        @find_all_enabled(plan, edit stand_in.states)
        states.put_to_sleep(plan, at, stand_in.states, stand_in.moves, count)
      }

      @stand_ins.push(stand_in)
    }

    at += count
    if at == states.size { return }
  }

  panic("there's a move for each state that's waiting")
}

// Builds the states that the first `count` moves are made in. Their block starts at number `first`.
fn Explorer.rebuild(
  edit self,
  plan: Plan,
  lineage: [List<Block>],
  first: Size,
  moves: [Move],
  count: Size,
  edit stand_in: StandIn,
) {
  proved require @suits(plan)
  claim @suits(plan)

  (low, high) = (plan.state_of(moves[0]), plan.state_of(moves[count - 1]))
  stand_in.states.reset(plan, high + 1 - low)
  @build(plan, lineage, first + low, edit stand_in.states, wants_sleep: false)

  offset = plan.move(low, 0)
  stand_in.moves.clear()
  stand_in.moves.extend(moves[..moves.partition_point(move => plan.state_of(move) <= high)])
  for edit move in stand_in.moves { move -= offset }
}

simd fn Explorer.find_all_enabled(edit self, plan: Plan, edit states: States) {
  proved require @suits(plan)
  claim @suits(plan)

  for from in 0..states.size by span { @find_enabled(plan, from, edit states) }
}

// Tests the span that starts at `from`. It leaves the union of those states in `state`.
inline fn Explorer.find_enabled(edit self, plan: Plan, from: Size, edit states: States) {
  proved require @suits(plan) and from % span == 0 and from < states.size
  claim states.has_tested(old states, plan, from, @candidates, plan.mask_words, @awake)
  claim every index in from..min(from + span, states.size) {
    if plan.net.is_clear(@state) { states.is_tested(plan, index) }
  } by {
    packed_net.union_covers_steps(plan.net, states.state(plan, index), @state)
  }

  to = min(from + span, states.size)
  states.unite(from, to, edit @state)
  plan.screen.find_enabled(@state, edit @candidates)
  states.find_enabled(plan, from, @candidates, edit @awake)
}

// Lists the steps that can fire and are awake, in each state up to the first deadlock.
simd fn Explorer.list_moves(edit self, plan: Plan, edit block: Block) {
  proved require @suits(plan)
  proved require plan.can_number(block.states.size)
  claim @suits(plan)
  claim if block.findings.is_clear() { are_safe(plan, block.states, block.states.size) }

  for from in 0..block.states.size by span {
    invariant if block.findings.is_clear() {
      are_safe(plan, block.states, min(from, block.states.size))
    }

    to = min(from + span, block.states.size)
    @find_enabled(plan, from, edit block.states)
    if plan.net.has_overflowed(@state) { block.findings.has_overflowed = true }

    deadlock = @find_deadlock(plan, from, to, edit block)
    @lister.list(plan, @awake, span, from, (deadlock else to) - from, edit block.moves)
    if deadlock is some(index) {
      block.findings.deadlock = Found {
        number: block.first + index,
        state: @state,
        key: block.states.keys[index],
      }

      return
    }
  }
}

spec fn goes_on_or_finishes(plan: Plan, states: States, index: Int) -> Bool {
  not states.has_empty_mask(plan, index) or plan.net.matches_finish(states.state(plan, index))
}

// Counts the finishes up to the first deadlock. Returns that one's index, and leaves it in `state`.
inline fn Explorer.find_deadlock(
  edit self,
  plan: Plan,
  from: Size,
  to: Size,
  edit block: Block,
) -> Size? {
  proved require @suits(plan) and to == min(from + span, block.states.size)
  claim if result is some(index) { from <= index < to }
  claim if result is none {
    every index in from..to {
      if block.states.is_tested(plan, index) {
        not plan.net.is_jammed(block.states.state(plan, index))
      }
    }
  } by {
    if plan.net.is_jammed(block.states.state(plan, index)) {
      jam_has_empty_mask(block.states, plan, index)
    }
  }

  for at in from..to by 64 {
    invariant every index in from..min(at, to) { goes_on_or_finishes(plan, block.states, index) }

    prove at == from or at == from + 64
    prove to == min(from + span, block.states.size)
    var stuck = block.states.stuck(plan, at)
    while stuck != 0 {
      invariant every k in 0..64 { not has_bit(stuck, k) or at + k < to }
      invariant every index in at..min(at + 64, to) {
        has_bit(stuck, index - at) or goes_on_or_finishes(plan, block.states, index)
      }

      proof bits.takes_lowest(stuck)
      index = at + stuck.trailing_zeros()
      block.states.read(index, edit @state)
      if not plan.net.is_finish(@state) { return index }
      block.findings.finishes += 1
      stuck &= stuck - 1
    }
  }

  none
}

// If one of the block's moves leads to a deadlock, drops those after it. No move may overflow.
pub simd fn Explorer.look_ahead(edit self, plan: Plan, edit block: Block) {
  claim block.findings.leads_to_deadlock or block == old block

  block.states.fold_enabled(plan, edit @folded)
  var from = 0
  while find_risk(plan, block.moves[from..], @folded) is some(offset) {
    from += offset + 1
    block.states.read_child(plan, block.moves[from - 1], edit @state)
    plan.screen.find_enabled(@state, edit @candidates)
    if @candidates.all(mask => mask == 0) and not plan.net.is_finish(@state) {
      block.moves.truncate(from)
      block.findings.leads_to_deadlock = true
      return
    }
  }
}

// Returns the position of the first move that the lookout can't rule out.
simd fn find_risk(plan: Plan, moves: [Move], folded: [u64]) -> Int? {
  moves.find_where(move => plan.lookout.may_jam(plan.step_of(move), folded[plan.state_of(move)]))
}
