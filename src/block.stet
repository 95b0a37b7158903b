// A run of consecutive states from one level of the search, and the moves that lead on from them.
//
// The states are stored by column, with all of their first words together, then all of their second
// words, and so on. That way one vector subtraction tests a step in several states.
//
// Most steps that can fire lead to a state that was found earlier, by the same steps in another
// order. Those steps are *asleep*, and aren't tried. src/sleep.stet says which they are.
import masks
import ./keys { ShardBits }
import ./lanes
import ./lookout { Lookout }
import ./move_list { MoveLister }
import ./plan { Move, Plan }
import ./shards { Shards }

// Steps are tested in this many states at a time, which is as many as the registers hold.
const tile = 64

// Neighbouring states are alike, so most steps can be ruled out for this many of them at once.
const span = 2 * tile

pub type Block {
  pub readonly first: Size = 0,  // The first state's number, in the order that states are found.
  pub readonly size: Size = 0,
  pub readonly moves: List<Move> = [],  // In the order that a plain search would try them.
  pub readonly shards: Shards = Shards.new(),

  // What `explore` found.
  pub readonly deadlock: Size? = none,  // The index of the first one.
  pub readonly finishes: Size = 0,
  pub readonly has_overflowed: Bool = false,     // A move led to a state with a guard bit set.
  pub readonly leads_to_deadlock: Bool = false,  // Its last move does. See `look_ahead`.

  stride: Size = 0,  // How far apart the columns are.
  words: List<u64> = [],
  pub readonly keys: List<u64> = [],
  // Columns too, with a bit for each step that can fire in the state. Until the state has been
  // explored, they have a bit for each step that's asleep instead.
  enabled: List<u64> = [],

  // This is scratch space, which is kept so that it needn't be allocated for each level.
  state: List<u64> = [],
  candidates: List<Size> = [],
  awake: List<u64> = [],  // Columns of one span.
  lister: MoveLister = MoveLister.new(),
}

pub fn Block.new() -> Block { Block {} }

// Makes room for new states, which `put_start` or `follow` then has to fill.
pub fn Block.reset(edit self, plan: Plan, first: Size, size: Size) {
  (@first, @size, @deadlock, @finishes, @has_overflowed) = (first, size, none, 0, false)
  @leads_to_deadlock = false
  @moves.clear()

  // The extra cache line keeps the columns from competing for the same part of the cache.
  @stride = size.round_up(tile) + 8
  @words.grow_to(@stride * plan.net.width(), 0)
  @keys.grow_to(size, 0)
  @enabled.grow_to(@stride * plan.mask_words, 0)
  @awake.grow_to(span * plan.mask_words, 0)
  @state.grow_to(plan.net.width(), 0)
  @candidates.grow_to(plan.net.steps.size, 0)
}

pub fn Block.put_start(edit self, plan: Plan) {
  for column, word in plan.net.start { @words[column * @stride] = word }
  for column in 0..plan.mask_words { @enabled[column * @stride] = 0 }
  @keys[0] = 0
}

// Fills in states from index `at` on, by making the parent's moves in `from..to`.
pub simd fn Block.follow(edit self, plan: Plan, at: Size, parent: Block, from: Size, to: Size) {
  require from < to

  @fire(plan, at, parent, parent.moves[from..to])
  @put_to_sleep(plan, at, parent, from, to)
}

inline fn Block.fire(edit self, plan: Plan, at: Size, parent: Block, moves: [Move]) {
  add_gains(plan, moves, parent.keys, plan.keys.gains, edit @keys[at..at + moves.size])
  for column in 0..plan.net.width() {
    before = parent.words.chunk(column, parent.stride)
    edit after = @words.chunk(column, @stride)[at..at + moves.size]
    if plan.gains is some(gains) {
      add_gains(plan, moves, before, gains.chunk(column, plan.net.steps.size), edit after)
    } else {
      for i, move in moves { after[i] = before[plan.state_of(move)] }
    }
  }

  if plan.gains is not none { return }
  for i, move in moves {
    for change in plan.net.steps[plan.step_of(move)].changes {
      @words[change.word * @stride + at + i] +%= change.gain()
    }
  }
}

inline fn add_gains(plan: Plan, moves: [Move], before: [u64], gains: [u64], edit after: [u64]) {
  require after.size == moves.size

  for i, move in moves {
    after[i] = before[plan.state_of(move)] +% gains[plan.step_of(move)]
  }
}

// Each step that could fire in a state's parent is asleep, unless it's the one that led to this
// state, or led to a later child of that parent. So the moves are gone through backward.
inline fn Block.put_to_sleep(edit self, plan: Plan, at: Size, parent: Block, from: Size, to: Size) {
  moves = parent.moves[from..to]
  last = plan.state_of(moves[moves.size - 1])
  for column in 0..plan.mask_words {
    before = parent.enabled.chunk(column, parent.stride)
    edit after = @enabled.chunk(column, @stride)[at..at + moves.size]

    // The last parent's children may carry on into the next block.
    var asleep = before[last], family = last
    for move in parent.moves[to..] {
      if plan.state_of(move) != last { break }
      asleep &= ~step_bit(plan.step_of(move), column)
    }

    for i, move in reverse moves {
      index = plan.state_of(move)
      enabled = before[index]
      asleep =
        (if index == family { asleep } else { enabled }) & ~step_bit(plan.step_of(move), column)
      (after[i], family) = (asleep, index)
    }
  }
}

// Returns the step's bit if it's in that word of a mask, and otherwise 0.
inline fn step_bit(step: Size, column: Size) -> u64 { u64(Int(step / 64 == column)) << (step % 64) }

pub inline fn Block.read_state(self, index: Size, edit state: [u64]) {
  for column, edit word in state { word = @words[column * @stride + index] }
}

pub inline fn Block.prefetch(self, index: Size, width: Size) {
  for column in 0..width { @words.prefetch(column * @stride + index) }
}

// Reads the state that a move leads to. It has a guard bit set if the move overflows.
pub inline fn Block.read_child(self, plan: Plan, move: Move, edit state: [u64]) {
  @read_state(plan.state_of(move), edit state)
  _ = plan.net.steps[plan.step_of(move)].fire(edit state)
}

// Finds the steps that can fire in each state, and lists those that are awake as moves. It stops at
// a deadlock.
pub simd fn Block.explore(edit self, plan: Plan) {
  for from in 0..@size by span {
    to = min(from + span, @size)
    @find_enabled(plan, from, to)
    @check_stuck(plan, from, to)
    count = (@deadlock else to) - from
    @lister.list(plan, @awake[..span * plan.mask_words], span, from, count, edit @moves)
    if @deadlock is not none { return }
  }
}

inline fn Block.find_enabled(edit self, plan: Plan, from: Size, to: Size) {
  // Each lane of the states' union holds at least as much as it does in any of them.
  for column, edit union in @state {
    var bits: u64 = 0
    for word in @words.chunk(column, @stride)[from..to] { bits |= word }
    union = bits
  }

  if plan.net.has_overflowed(@state) { @has_overflowed = true }
  count = plan.net.list_candidates(@state, edit @candidates)

  for at in from..to by tile {
    var next = 0
    for column in 0..plan.mask_words {
      var enabled = [u64(0); tile]
      while next < count and @candidates[next] / 64 == column {
        step = @candidates[next]
        next += 1

        var short = [u64(0); tile]
        for change in plan.net.steps[step].inputs {
          words = @words[change.word * @stride + at..][..tile]
          for k in 0..tile {
            short[k] |= lanes.short_lanes(words[k], change.needs, change.guards)
          }
        }

        bit = u64(1) << (step % 64)
        for k in 0..tile {
          enabled[k] = if short[k] == 0 { enabled[k] | bit } else { enabled[k] }
        }
      }

      may_sleep = plan.may_sleep[column]
      edit stored = @enabled[column * @stride + at..][..tile]
      edit awake = @awake[column * span + at - from..][..tile]
      for k in 0..tile { awake[k] = enabled[k] & ~(stored[k] & may_sleep) }
      stored.copy_from(enabled)
    }
  }
}

// Counts the finishes among the states in which nothing can fire, up to the first deadlock.
inline fn Block.check_stuck(edit self, plan: Plan, from: Size, to: Size) {
  for at in from..to by tile {
    var unions = [u64(0); tile]
    for column in 0..plan.mask_words {
      enabled = @enabled[column * @stride + at..][..tile]
      for k in 0..tile { unions[k] |= enabled[k] }
    }

    var stuck = masks.bitmask_x64(k => unions[k] == 0)
    while stuck != 0 and at + stuck.trailing_zeros() < to {
      index = at + stuck.trailing_zeros()
      stuck &= stuck - 1
      for column, edit word in @state { word = @words[column * @stride + index] }
      if not plan.net.is_finish(@state) {
        @deadlock = index
        return
      }

      @finishes += 1
    }
  }
}

// If a move leads to a deadlock, drops those after it. No move may overflow.
pub simd fn Block.look_ahead(edit self, plan: Plan, lookout: Lookout) {
  var state = @state.take()
  fatal = @moves.find_where(move => {
    var enabled: u64 = 0
    for column in 0..plan.mask_words { enabled |= @enabled[column * @stride + plan.state_of(move)] }
    if not lookout.may_jam(plan.step_of(move), enabled) { return false }
    @read_child(plan, move, edit state)
    plan.net.is_deadlock(state)
  })

  @state = state
  if fatal is some(index) {
    @moves.truncate(index + 1)
    @leads_to_deadlock = true
  }
}

pub fn Block.sort_moves(edit self, plan: Plan, bits: ShardBits) {
  @shards.sort(plan, @moves, @keys, bits)
}

// Keeps the moves that were flagged after being sorted. See `Shards.keep_new`.
pub inline fn Block.keep_new(edit self, is_new: [u8], bits: ShardBits, flags_at: fn(Size) -> Size) {
  @shards.keep_new(edit @moves, is_new, bits, flags_at)
}

// Keeps the moves that `is_new` accepts, given each one's step and the key and state it leads to.
pub inline fn Block.retain(edit self, plan: Plan, is_new: fn(Size, u64, [u64]) -> Bool) {
  var state = @state.take(), kept = 0
  for i in 0..@moves.size {
    move = @moves[i]
    step = plan.step_of(move)
    @read_child(plan, move, edit state)
    @moves[kept] = move
    kept += Int(is_new(step, plan.key_after(move, @keys), state))
  }

  @moves.truncate(kept)
  @state = state
}

// Returns the first move that makes a count outgrow its lane, from the states before any deadlock.
pub fn Block.first_overflow(self, plan: Plan) -> Move? {
  @moves.first_where(move => {
    plan.net.steps[plan.step_of(move)].changes.any(
      change => change.overflows(@words[change.word * @stride + plan.state_of(move)])
    )
  })
}
