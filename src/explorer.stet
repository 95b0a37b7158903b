// Builds a block's states from the level before, and finds the moves out of them.
import ./block { Block, Findings, Found }
import ./move_list { MoveLister }
import ./plan { Plan }
import ./states { States, span, tile }

// This is all scratch space, which is kept so that it needn't be allocated for each block.
pub type Explorer {
  state: List<u64>,
  candidates: List<Size>,
  awake: List<u64>,
  lister: MoveLister = MoveLister.new(),
}

pub fn Explorer.new(plan: Plan) -> Explorer {
  Explorer {
    state: copy plan.net.start,
    candidates: List.filled(plan.net.steps.size, 0),
    awake: List.filled(span * plan.mask_words, 0),
  }
}

// Makes the block hold the `size` states from number `first` on, and explores them.
pub fn Explorer.explore(
  edit self,
  plan: Plan,
  parents: [Block],
  first: Size,
  size: Size,
  edit block: Block,
) {
  (block.first, block.findings) = (first, Findings {})
  block.moves.clear()
  block.states.reset(plan, size)
  if first == 0 {
    block.states.put_start(plan)
  } else {
    build(plan, parents, first, edit block.states)
  }

  @list_moves(plan, edit block)
}

fn build(plan: Plan, parents: [Block], first: Size, edit states: States) {
  var at = 0
  for parent in parents[parents.partition_point(block => block.children_end() <= first)..] {
    moves = parent.moves[first + at - parent.first_child..]
    count = min(moves.size, states.size - at)
    if count == 0 { continue }

    states.fire(plan, at, parent.states, moves[..count])
    states.put_to_sleep(plan, at, parent.states, moves, count)
    at += count
    if at == states.size { return }
  }

  panic("there's a move for each state that's waiting")
}

// Lists the steps that can fire and are awake, in each state up to the first deadlock.
simd fn Explorer.list_moves(edit self, plan: Plan, edit block: Block) {
  for from in 0..block.states.size by span {
    to = min(from + span, block.states.size)
    block.states.unite(from, to, edit @state)
    if plan.net.has_overflowed(@state) { block.findings.has_overflowed = true }
    count = plan.net.list_candidates(@state, edit @candidates)
    block.states.find_enabled(plan, from, to, @candidates[..count], edit @awake)

    deadlock = @find_deadlock(plan, from, to, edit block)
    @lister.list(plan, @awake, span, from, (deadlock else to) - from, edit block.moves)
    if deadlock is some(index) {
      block.findings.deadlock = Found {
        number: block.first + index,
        state: @state,
        key: block.states.keys[index],
      }

      return
    }
  }
}

// Counts the finishes up to the first deadlock. Returns that one's index, and leaves it in `state`.
inline fn Explorer.find_deadlock(
  edit self,
  plan: Plan,
  from: Size,
  to: Size,
  edit block: Block,
) -> Size? {
  for at in from..to by tile {
    var stuck = block.states.stuck(plan, at)
    while stuck != 0 {
      index = at + stuck.trailing_zeros()
      block.states.read(index, edit @state)
      if not plan.net.is_finish(@state) { return index }
      block.findings.finishes += 1
      stuck &= stuck - 1
    }
  }

  none
}

// If one of the block's moves leads to a deadlock, drops those after it. No move may overflow.
pub simd fn Explorer.look_ahead(edit self, plan: Plan, edit block: Block) {
  fatal = block.moves.find_where(move => {
    enabled = block.states.folded_enabled(plan, plan.state_of(move))
    if not plan.lookout.may_jam(plan.step_of(move), enabled) { return false }
    block.states.read_child(plan, move, edit @state)
    plan.net.is_deadlock(@state)
  })

  if fatal is some(index) {
    block.moves.truncate(index + 1)
    block.findings.leads_to_deadlock = true
  }
}
