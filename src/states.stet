// A run of consecutive states from one level of the search.
//
// They're stored by column, with all of their first words together, then all of their second words,
// and so on. That way one vector subtraction tests a step in several states.
//
// Most steps that can fire lead to a state that was found earlier, by the same steps in another
// order. Those steps are *asleep*, and aren't tried. src/sleep.stet says which they are.
import masks
import ./lanes
import ./plan { Move, Plan }

// Steps are tested in this many states at a time, which is as many as the registers hold.
pub const tile = 64

// Neighbouring states are alike, so most steps can be ruled out for this many of them at once.
pub const span = 2 * tile

pub type States {
  pub readonly size: Size = 0,
  pub readonly keys: List<u64> = [],
  stride: Size = 0,  // How far apart the columns are.
  words: List<u64> = [],
  // Columns too, with a bit for each step that can fire in the state. Until that's been found, they
  // have a bit for each step that's asleep instead.
  enabled: List<u64> = [],
}

pub fn States.new() -> States { States {} }

// Makes room for new states, which the caller then has to fill in.
pub fn States.reset(edit self, plan: Plan, size: Size) {
  // The extra cache line keeps the columns from competing for the same part of the cache.
  (@size, @stride) = (size, size.round_up(tile) + 8)
  @keys.grow_to(size, 0)
  @words.grow_to(@stride * plan.net.width(), 0)
  @enabled.grow_to(@stride * plan.mask_words, 0)
}

pub fn States.put_start(edit self, plan: Plan) {
  @keys[0] = 0
  for column, word in plan.net.start { @words[column * @stride] = word }
  for column in 0..plan.mask_words { @enabled[column * @stride] = 0 }
}

// Fills in the states from index `at` on, by making moves in the parent states.
pub simd fn States.fire(edit self, plan: Plan, at: Size, parents: States, moves: [Move]) {
  add_gains(plan, moves, parents.keys, plan.keys.gains, edit @keys[at..at + moves.size])
  for column in 0..plan.net.width() {
    before = parents.words.chunk(column, parents.stride)
    edit after = @words.chunk(column, @stride)[at..at + moves.size]
    if plan.gains is some(gains) {
      add_gains(plan, moves, before, gains.chunk(column, plan.net.steps.size), edit after)
    } else {
      for i, move in moves { after[i] = before[plan.state_of(move)] }
    }
  }

  if plan.gains is not none { return }
  for i, move in moves {
    for change in plan.net.steps[plan.step_of(move)].changes {
      @words[change.word * @stride + at + i] +%= change.gain()
    }
  }
}

inline fn add_gains(plan: Plan, moves: [Move], before: [u64], gains: [u64], edit after: [u64]) {
  require after.size == moves.size

  for i, move in moves {
    after[i] = before[plan.state_of(move)] +% gains[plan.step_of(move)]
  }
}

// Notes which steps are asleep in the states that the first `count` moves lead to. `moves` has to
// go on to the last of their parents' other moves.
//
// Each step that could fire in a state's parent is asleep, unless it's the one that led to this
// state, or led to a later child of that parent. So the moves are gone through backward.
pub simd fn States.put_to_sleep(
  edit self,
  plan: Plan,
  at: Size,
  parents: States,
  moves: [Move],
  count: Size,
) {
  last = plan.state_of(moves[count - 1])
  for column in 0..plan.mask_words {
    before = parents.enabled.chunk(column, parents.stride)
    edit after = @enabled.chunk(column, @stride)[at..at + count]

    var asleep = before[last], family = last
    for move in moves[count..] {
      if plan.state_of(move) != last { break }
      asleep &= ~step_bit(plan.step_of(move), column)
    }

    for i, move in reverse moves[..count] {
      index = plan.state_of(move)
      enabled = before[index]
      if index != family { asleep = enabled }
      asleep &= ~step_bit(plan.step_of(move), column)
      (after[i], family) = (asleep, index)
    }
  }
}

// Returns the step's bit if it's in that word of a mask, and otherwise 0.
inline fn step_bit(step: Size, column: Size) -> u64 { u64(Int(step / 64 == column)) << (step % 64) }

// Writes the union of some states, each of whose lanes holds at least as much as in any of them.
pub inline fn States.unite(self, from: Size, to: Size, edit union: [u64]) {
  for column, edit bits in union {
    var so_far: u64 = 0
    for word in @words.chunk(column, @stride)[from..to] { so_far |= word }
    bits = so_far
  }
}

// Finds the steps that can fire in each state of one span, given a list of all that might. Writes
// those that aren't asleep to `awake`, whose columns are a span apart.
pub inline fn States.find_enabled(
  edit self,
  plan: Plan,
  from: Size,
  to: Size,
  candidates: [Size],
  edit awake: [u64],
) {
  for at in from..to by tile {
    var next = 0
    for column in 0..plan.mask_words {
      var enabled = [u64(0); tile]
      while next < candidates.size and candidates[next] / 64 == column {
        step = candidates[next]
        next += 1

        var short = [u64(0); tile]
        for change in plan.net.steps[step].inputs {
          words = @words[change.word * @stride + at..][..tile]
          for k in 0..tile {
            short[k] |= lanes.short_lanes(words[k], change.needs, change.guards)
          }
        }

        bit = u64(1) << (step % 64)
        for k in 0..tile {
          enabled[k] = if short[k] == 0 { enabled[k] | bit } else { enabled[k] }
        }
      }

      may_sleep = plan.may_sleep[column]
      edit stored = @enabled[column * @stride + at..][..tile]
      edit out = awake[column * span + at - from..][..tile]
      for k in 0..tile { out[k] = enabled[k] & ~(stored[k] & may_sleep) }
      stored.copy_from(enabled)
    }
  }
}

// Returns a bit for each state of the tile that starts at `at`, which is set if no step can fire.
pub inline fn States.stuck(self, plan: Plan, at: Size) -> u64 {
  var unions = [u64(0); tile]
  for column in 0..plan.mask_words {
    enabled = @enabled[column * @stride + at..][..tile]
    for k in 0..tile { unions[k] |= enabled[k] }
  }

  masks.bitmask_x64(k => unions[k] == 0) & (u64.max_value() >> max(at + tile - @size, 0))
}

// Returns the union of the words of a state's mask of steps that can fire.
pub inline fn States.folded_enabled(self, plan: Plan, index: Size) -> u64 {
  var folded: u64 = 0
  for column in 0..plan.mask_words { folded |= @enabled[column * @stride + index] }
  folded
}

pub inline fn States.read(self, index: Size, edit state: [u64]) {
  for column, edit word in state { word = @words[column * @stride + index] }
}

// Reads the state that a move leads to. It has a guard bit set if the move overflows.
pub inline fn States.read_child(self, plan: Plan, move: Move, edit state: [u64]) {
  @read(plan.state_of(move), edit state)
  _ = plan.net.steps[plan.step_of(move)].fire(edit state)
}

pub inline fn States.overflows(self, plan: Plan, move: Move) -> Bool {
  plan.net.steps[plan.step_of(move)].changes.any(
    change => change.overflows(@words[change.word * @stride + plan.state_of(move)])
  )
}

pub inline fn States.prefetch(self, index: Size, width: Size) {
  for column in 0..width { @words.prefetch(column * @stride + index) }
}
