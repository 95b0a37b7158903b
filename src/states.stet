// A run of consecutive states from one level of the search.
//
// They're stored by column, with all of their first words together, then all of their second words,
// and so on. That way one vector subtraction tests a step in several states.
//
// Most steps that can fire lead to a state that was found earlier, by the same steps in another
// order. Those steps are *asleep*, and aren't tried. src/sleep.stet says which they are. Nor is
// an idle step tried, whether it's asleep or not.
import masks
import ./bits
import ./keys { key_after }
import ./lanes
import ./order { Walk }
import ./packed_net { Change, gain_of }
import ./plan { Move, Plan }
import ./scratch

// Steps are tested in this many states at a time, which is as many as the registers hold.
// Neighbouring states are alike, so most steps can be ruled out for all of them at once.
pub const span = 128

const row = 8  // This many words fill the widest vector.
const prefetch_distance = 112

pub type States {
  pub readonly size: Size = 0,
  pub readonly keys: List<u64> = [],
  stride: Size = 0,  // How far apart the columns are.
  words: List<u64> = [],
  // Columns too, with a bit for each step that can fire in the state. Until that's been found, they
  // have a bit for each step that's asleep instead.
  enabled: List<u64> = [],
}
  claim @size.round_up(span) <= @stride

pub fn States.new() -> States { States {} }

pub spec fn States.word(self, column: Int, index: Int) -> u64 {
  @words.get(column * @stride + index) else 0
}

pub spec fn States.state(self, plan: Plan, index: Int) -> [u64] {
  claim result.size == plan.net.start.size
  claim every column, word in result { word == @word(column, index) }

  range_list(0, plan.net.start.size).map(column => @word(column, index))
}

pub spec fn States.mask(self, column: Int, index: Int) -> u64 {
  @enabled.get(column * @stride + index) else 0
}

// This is for a state that hasn't been tested yet.
pub spec fn States.is_asleep(self, plan: Plan, index: Int, step: Int) -> Bool {
  has_bit(@mask(step / 64, index), step % 64)
    and has_bit(plan.may_sleep.get(step / 64) else 0, step % 64)
}

// The state has no guard bit set, and its mask has just the steps that can fire in it.
pub spec fn States.is_tested(self, plan: Plan, index: Int) -> Bool {
  plan.net.is_clear(@state(plan, index)) and every column in 0..plan.mask_words {
    plan.net.is_mask(@mask(column, index), @state(plan, index), column)
  }
}

pub spec fn States.has_empty_mask(self, plan: Plan, index: Int) -> Bool {
  every column in 0..plan.mask_words { @mask(column, index) == 0 }
}

pub proof fn deadlock_has_empty_mask(states: States, plan: Plan, index: Int) {
  require states.is_tested(plan, index), plan.net.is_deadlocked(states.state(plan, index))
  claim states.has_empty_mask(plan, index)
}

// The routes lead to the first states, and give their keys.
pub spec fn States.have_routes(self, plan: Plan, routes: [Walk]) -> Bool {
  every index, route in routes { @has_route(plan, index, route.steps) }
}

pub spec fn States.has_route(self, plan: Plan, index: Int, route: [Int]) -> Bool {
  (every column, word in plan.net.words_after(route) { @word(column, index) == word })
    and @keys.get(index) == key_after(plan.keys.gains, route)
}

// Each step in the masks of the first `count` states can fire.
pub spec fn States.have_true_masks(self, plan: Plan, count: Int) -> Bool {
  every index in 0..count {
    every column in 0..plan.mask_words {
      every k in 0..64 {
        not has_bit(@mask(column, index), k)
          or plan.net.allows(@state(plan, index), 64 * column + k)
      }
    }
  }
}

// In that column, the states from index `at` on are the parents' plus their steps' gains.
pub spec fn States.has_children(
  self,
  plan: Plan,
  column: Int,
  at: Int,
  parents: States,
  moves: [Move],
) -> Bool {
  every i, move in moves {
    plan.net.steps.get(plan.step_of(move)) is some(step)
      and @word(column, at + i) == parents.word(column, plan.state_of(move)) +% step.gain(column)
  }
}

pub spec fn States.starts_like(self, other: States, plan: Plan, count: Int) -> Bool {
  every column in 0..plan.net.start.size {
    every index in 0..count { @word(column, index) == other.word(column, index) }
  }
}

// Makes room for new states, which the caller then has to fill in.
pub fn States.reset(edit self, plan: Plan, size: Size) {
  // The extra cache line keeps the columns from competing for the same part of the cache.
  (@size, @stride) = (size, size.round_up(span) + 8)
  scratch.make_room(edit @keys, size, 0)
  scratch.make_room(edit @words, @stride * plan.net.width(), 0)
  scratch.make_room(edit @enabled, @stride * plan.mask_words, 0)
}

pub fn States.put_start(edit self, plan: Plan) {
  proved require @size > 0
  claim @has_route(plan, 0, [])
  claim every column in 0..plan.mask_words { @mask(column, 0) == 0 }

  @keys[0] = 0
  for column, word in plan.net.start { @words[column * @stride] = word }
  for column in 0..plan.mask_words { @enabled[column * @stride] = 0 }
}

// Fills in the states from index `at` on, by making moves in the parent states.
pub simd fn States.fire(edit self, plan: Plan, at: Size, parents: States, moves: [Move]) {
  proved require plan.is_consistent() and at + moves.size <= @size
  claim every column in 0..plan.net.start.size { @has_children(plan, column, at, parents, moves) }
  claim @starts_like(old self, plan, at)
  claim at <= @keys.size and @keys[..at] == (old @keys)[..at]
  claim has_sums(plan, moves, parents.keys, plan.keys.gains, @keys[at..])

  (width, steps) = (plan.net.width(), plan.net.steps.size)
  some(gains) = plan.gains else return @fire_sparsely(plan, at, parents, moves)

  // Each pass does two columns, which then share the work of taking a move apart.
  if width % 2 == 0 {
    add_gains(plan, moves, parents.keys, plan.keys.gains, edit @keys[at..])
  } else {
    add_two_gains(
      plan,
      moves,
      (parents.keys[..], parents.words.chunk(width - 1, parents.stride)),
      (plan.keys.gains[..], gains.chunk(width - 1, steps)),
      edit @keys[at..],
      edit @words[(width - 1) * @stride + at..],
    )
  }

  for column in 0..width - 1 by 2 {
    invariant every done in 0..column { @has_children(plan, done, at, parents, moves) }
    invariant width % 2 == 0 or @has_children(plan, width - 1, at, parents, moves)

    middle = (column + 1) * @stride
    add_two_gains(
      plan,
      moves,
      (
        parents.words.chunk(column, parents.stride),
        parents.words.chunk(column + 1, parents.stride),
      ),
      (gains.chunk(column, steps), gains.chunk(column + 1, steps)),
      edit @words[middle - @stride + at..middle],
      edit @words[middle..][at..],
    )
  }
}

// This is for a net that's too large to have a table of gains.
fn States.fire_sparsely(edit self, plan: Plan, at: Size, parents: States, moves: [Move]) {
  proved require plan.is_consistent() and at + moves.size <= @size
  claim every column in 0..plan.net.start.size { @has_children(plan, column, at, parents, moves) }
  claim @starts_like(old self, plan, at)
  claim at <= @keys.size and @keys[..at] == (old @keys)[..at]
  claim has_sums(plan, moves, parents.keys, plan.keys.gains, @keys[at..])

  add_gains(plan, moves, parents.keys, plan.keys.gains, edit @keys[at..])
  for column in 0..plan.net.width() {
    invariant @starts_like(old self, plan, at)
    invariant every done in 0..column {
      every i, move in moves {
        @word(done, at + i) == parents.word(done, plan.state_of(move))
      }
    }

    before = parents.words.chunk(column, parents.stride)
    edit after = @words[column * @stride + at..][..moves.size]
    for i, move in moves { after[i] = before[plan.state_of(move)] }
  }

  for i, move in moves {
    invariant @starts_like(old self, plan, at)
    invariant every column in 0..plan.net.start.size {
      @has_children(plan, column, at, parents, moves[..i]) and every j in i..moves.size {
        @word(column, at + j) == parents.word(column, plan.state_of(moves[j]))
      }
    }

    @add_step(plan, at + i, plan.step_of(move))
  }
}

inline fn States.add_step(edit self, plan: Plan, index: Size, step: Size) {
  proved require plan.is_consistent() and index < @size
  claim step < plan.net.steps.size and every column in 0..plan.net.start.size {
    every other in 0..@size {
      @word(column, other)
        == (old self).word(column, other)
          +% if other == index { plan.net.steps[step].gain(column) } else { 0 }
    }
  }

  changes = plan.net.steps[step].changes
  for done, change in changes {
    invariant every column in 0..plan.net.start.size {
      every other in 0..@size {
        @word(column, other)
          == (old self).word(column, other)
            +% if other == index { gain_of(changes[..done], column) } else { 0 }
      }
    }

    @words[change.word * @stride + index] +%= change.gain()
  }
}

// Each item is that of the move's state, plus the gain of its step.
pub spec fn has_sums(plan: Plan, moves: [Move], before: [u64], gains: [u64], after: [u64]) -> Bool {
  every i, move in moves {
    i < after.size
      and plan.state_of(move) < before.size
      and plan.step_of(move) < gains.size
      and after[i] == before[plan.state_of(move)] +% gains[plan.step_of(move)]
  }
}

inline fn add_gains(plan: Plan, moves: [Move], before: [u64], gains: [u64], edit after: [u64]) {
  require after.size >= moves.size
  claim has_sums(plan, moves, before, gains, after)

  for i, move in moves {
    before.prefetch(plan.state_of(move) + prefetch_distance)
    after.prefetch(i + prefetch_distance)
    after[i] = before[plan.state_of(move)] +% gains[plan.step_of(move)]
  }
}

inline fn add_two_gains(
  plan: Plan,
  moves: [Move],
  before: ([u64], [u64]),
  gains: ([u64], [u64]),
  edit first: [u64],
  edit second: [u64],
) {
  require first.size >= moves.size, second.size >= moves.size
  claim has_sums(plan, moves, before.0, gains.0, first)
  claim has_sums(plan, moves, before.1, gains.1, second)
  claim first[moves.size..] == (old first)[moves.size..]
  claim second[moves.size..] == (old second)[moves.size..]

  // Both columns have room for every state. Cut to one size, they share a guard.
  size = min(before.0.size, before.1.size)
  (before_first, before_second) = (before.0[..size], before.1[..size])
  (gains_first, gains_second) = (gains.0, gains.1[..gains.0.size])
  for i, move in moves {
    (index, step) = (plan.state_of(move), plan.step_of(move))
    before_first.prefetch(index + prefetch_distance)
    before_second.prefetch(index + prefetch_distance)
    first.prefetch(i + prefetch_distance)
    second.prefetch(i + prefetch_distance)
    first[i] = before_first[index] +% gains_first[step]
    second[i] = before_second[index] +% gains_second[step]
  }
}

// Each step in that word of a mask could fire in the parent, and none of the moves makes it there.
pub spec fn States.passes_over(
  self,
  plan: Plan,
  parent: Int,
  moves: [Move],
  column: Int,
  asleep: u64,
) -> Bool {
  every k in 0..64 {
    not has_bit(asleep, k)
      or (has_bit(@mask(column, parent), k) and not plan.has_move(moves, parent, 64 * column + k))
  }
}

pub spec fn States.has_first_masks_of(self, other: States, plan: Plan, count: Int) -> Bool {
  every column in 0..plan.mask_words {
    every index in 0..count { @mask(column, index) == other.mask(column, index) }
  }
}

// Notes which steps are asleep in the states that the first `count` moves lead to. `moves` has to
// go on to the last of their parents' other moves.
//
// Each step that could fire in a state's parent is asleep, unless it's the one that led to this
// state, or led to a later child of that parent. So the moves are gone through backward.
pub simd fn States.put_to_sleep(
  edit self,
  plan: Plan,
  at: Size,
  parents: States,
  moves: [Move],
  count: Size,
) {
  proved require plan.is_consistent() and at + count <= @size
  claim @has_first_masks_of(old self, plan, at)
  claim if plan.are_in_order(moves) {
    every column in 0..plan.mask_words {
      every i, move in moves[..count] {
        parents.passes_over(plan, plan.state_of(move), moves[i..], column, @mask(column, at + i))
      }
    }
  }

  spec is_ordered = plan.are_in_order(moves)
  last = plan.state_of(moves[count - 1])
  for column in 0..plan.mask_words {
    invariant not is_ordered or every done in 0..column {
      every i, move in moves[..count] {
        parents.passes_over(plan, plan.state_of(move), moves[i..], done, @mask(done, at + i))
      }
    }

    before = parents.enabled.chunk(column, parents.stride)
    edit after = @enabled.chunk(column, @stride)[at..at + count]

    others = plan.other_steps(column)
    var asleep = before[last], family = last
    for i, move in moves[count..] {
      invariant parents.passes_over(plan, last, moves[count..count + i], column, asleep)

      if plan.state_of(move) != last { break }
      asleep &= others[plan.step_of(move)]
    }

    for i, move in reverse moves[..count] {
      invariant family == plan.state_of(moves[min(i, count - 1)])
      invariant not is_ordered or parents.passes_over(plan, family, moves[i..], column, asleep)
      invariant not is_ordered or every j in i..count {
        parents.passes_over(plan, plan.state_of(moves[j]), moves[j..], column, after[j])
      }

      index = plan.state_of(move)
      enabled = before[index]
      if index != family { asleep = enabled }
      asleep &= others[plan.step_of(move)]
      (after[i], family) = (asleep, index)
    }
  }
}

// Writes the union of some states, each of whose lanes holds at least as much as in any of them.
pub inline fn States.unite(self, from: Size, to: Size, edit union: [u64]) {
  proved require to <= @size
  claim every index in from..to {
    every column, word in union { @word(column, index) | word == word }
  }

  for column, edit merged in union {
    var so_far: u64 = 0
    for i, word in @words.chunk(column, @stride)[from..to] {
      // The union has every bit of the words so far.
      invariant every index in from..from + i { @word(column, index) | so_far == so_far }

      so_far |= word
    }

    merged = so_far
  }
}

// The first `columns` columns have been tested in the span, and no other mask has changed.
pub spec fn States.has_tested(
  self,
  before: States,
  plan: Plan,
  from: Int,
  candidates: [u64],
  columns: Int,
  to_try: [u64],
) -> Bool {
  every column, might in candidates {
    every index in 0..@size {
      (mask, asleep) = (@mask(column, index), before.mask(column, index))
      if column < columns and from <= index < from + span {
        (every k in 0..64 {
          has_bit(mask, k)
            == (has_bit(might, k) and plan.net.allows(before.state(plan, index), 64 * column + k))
        })
          and to_try.get(column * span + index - from)
            == mask
              & ~(asleep & (plan.may_sleep.get(column) else 0))
              & ~(plan.idle.get(column) else 0)
      } else {
        mask == asleep
      }
    }
  }
}

// Finds the steps that can fire in each state of one span, given a mask of all that might. Writes
// those that are neither asleep nor idle to `to_try`, whose columns are a span apart.
pub inline fn States.find_enabled(
  edit self,
  plan: Plan,
  from: Size,
  candidates: [u64],
  edit to_try: [u64],
) {
  proved require plan.is_consistent() and from % span == 0 and from < @size
  claim @has_tested(old self, plan, from, candidates, candidates.size, to_try)

  for column, mask in candidates {
    invariant @has_tested(old self, plan, from, candidates, column, to_try)

    // In a very large net, this is so for most columns.
    if mask == 0 {
      count = min(span, @size - from)
      @enabled[column * @stride + from..][..count].fill(0)
      to_try[column * span..][..count].fill(0)
      continue
    }

    var enabled = [[u64(0); row]; span / row]
    @test_column(plan, from, column, mask, edit enabled)
    pick_steps(
      enabled,
      plan.may_sleep[column],
      plan.idle[column],
      edit @enabled[column * @stride + from..][..span],
      edit to_try[column * span..][..span],
    )
  }
}

// A word for each state of a span.
type Rows = [[u64; row]; span / row]

// Sets the bits of the candidates that can fire in each state of the span.
inline fn States.test_column(
  self,
  plan: Plan,
  from: Size,
  column: Size,
  candidates: u64,
  edit enabled: Rows,
) {
  proved require plan.is_consistent() and every i in 0..span { enabled[i / row][i % row] == 0 }
  claim every i in 0..span {
    every k in 0..64 {
      has_bit(enabled[i / row][i % row], k)
        == (has_bit(candidates, k) and plan.net.allows(@state(plan, from + i), 64 * column + k))
    }
  }

  var rest = candidates
  while rest != 0 {
    invariant every k in 0..64 { not has_bit(rest, k) or has_bit(candidates, k) }
    invariant every i in 0..span {
      every k in 0..64 {
        has_bit(enabled[i / row][i % row], k)
          == (has_bit(candidates, k)
            and not has_bit(rest, k)
            and plan.net.allows(@state(plan, from + i), 64 * column + k))
      }
    }

    proof bits.takes_lowest(rest)
    spec lowest = rest.trailing_zeros()
    spec before = enabled
    inputs = plan.net.steps[64 * column + rest.trailing_zeros()].inputs[..]
    bit = rest & (0 -% rest)
    rest ^= bit

    // Most steps get a copy of the loop that has their number of words built in.
    match inputs.size {
      1 => @mark_covered(from, inputs, 1, bit, edit enabled)
      2 => @mark_covered(from, inputs, 2, bit, edit enabled)
      3 => @mark_covered(from, inputs, 3, bit, edit enabled)
      else => @mark_covered(from, inputs, inputs.size, bit, edit enabled)
    }

    prove every i in 0..span {
      every k in 0..64 {
        has_bit(enabled[i / row][i % row], k)
          == (has_bit(before[i / row][i % row], k)
            or (k == lowest and plan.net.allows(@state(plan, from + i), 64 * column + k)))
      }
    } by {
      bits.sets_one(before[i / row][i % row], lowest)
    }
  }
}

// Stores the masks of the steps that can fire, in place of those of the steps that are asleep, and
// writes the masks of the steps to try.
inline fn pick_steps(
  enabled: Rows,
  may_sleep: u64,
  idle: u64,
  edit stored: [u64],
  edit to_try: [u64],
) {
  proved require stored.size == span and to_try.size == span
  claim every i in 0..span {
    stored[i] == enabled[i / row][i % row]
      and to_try[i] == stored[i] & ~((old stored)[i] & may_sleep) & ~idle
  }

  for r in 0..span / row {
    for k in 0..row {
      to_try[r * row + k] = enabled[r][k] & ~(stored[r * row + k] & may_sleep) & ~idle
    }

    for k in 0..row { stored[r * row + k] = enabled[r][k] }
  }
}

spec fn States.covers(self, index: Int, inputs: [Change]) -> Bool {
  every input in inputs {
    lanes.covers(@word(input.word, index), input.needs, input.guards)
  }
}

// Sets the bit for each state of the span that covers all the inputs.
inline fn States.mark_covered(
  self,
  from: Size,
  inputs: [Change],
  count: Size,
  bit: u64,
  edit enabled: Rows,
) {
  proved require count == inputs.size
  claim every r in 0..span / row {
    every k in 0..row {
      enabled[r][k]
        == (old enabled)[r][k] | if @covers(from + r * row + k, inputs) { bit } else { 0 }
    }
  }

  for r in 0..span / row {
    var short = [u64(0); row]
    for i in 0..count {
      invariant every k in 0..row { (short[k] == 0) == @covers(from + r * row + k, inputs[..i]) }

      input = inputs[i]
      words = @words[input.word * @stride + from..][..span]
      for k in 0..row {
        short[k] |= lanes.short_lanes(words[r * row + k], input.needs, input.guards)
      }
    }

    for k in 0..row {
      enabled[r][k] = if short[k] == 0 { enabled[r][k] | bit } else { enabled[r][k] }
    }
  }
}

// Returns a bit for each of the 64 states from `at` on, which is set if no step can fire in it.
pub inline fn States.stuck(self, plan: Plan, at: Size) -> u64 {
  claim every k in 0..64 {
    has_bit(result, k) == (at + k < @size and @has_empty_mask(plan, at + k))
  }

  var unions = [u64(0); 64]
  for column in 0..plan.mask_words {
    invariant every k in 0..64 {
      (unions[k] == 0) == every done in 0..column { @mask(done, at + k) == 0 }
    }

    enabled = @enabled[column * @stride + at..][..64]
    for k in 0..64 { unions[k] |= enabled[k] }
  }

  stuck = masks.bitmask_x64(k => unions[k] == 0)
  stuck & (u64.max_value() >> max(at + 64 - @size, 0))
}

// Each bit of a state's union is in one of the first `columns` words of its mask.
pub spec fn States.has_folded(self, folded: [u64], columns: Int) -> Bool {
  every index, union in folded {
    every k in 0..64 {
      not has_bit(union, k) or any column in 0..columns { has_bit(@mask(column, index), k) }
    }
  }
}

// Writes the union of the words of each state's mask of steps that can fire.
pub inline fn States.fold_enabled(self, plan: Plan, edit folded: List<u64>) {
  claim @has_folded(folded, max(plan.mask_words, 1))

  folded.clear()
  folded.extend(@enabled[..@size])
  for column in 1..plan.mask_words {
    invariant @has_folded(folded, column)

    enabled = @enabled[column * @stride..][..folded.size]
    for i, edit union in folded { union |= enabled[i] }
  }
}

pub inline fn States.read(self, index: Size, edit state: [u64]) {
  claim every column, word in state { word == @word(column, index) }

  for column, edit word in state { word = @words[column * @stride + index] }
}

// Reads the state that a move leads to. It has a guard bit set if the move overflows.
pub inline fn States.read_child(self, plan: Plan, move: Move, edit state: [u64]) {
  claim if plan.is_consistent() and state.size == plan.net.start.size {
    plan.net.steps[plan.step_of(move)].leads(@state(plan, plan.state_of(move)), state)
  }

  @read(plan.state_of(move), edit state)
  _ = plan.net.steps[plan.step_of(move)].fire(edit state)
}

pub inline fn States.overflows(self, plan: Plan, move: Move) -> Bool {
  plan.net.steps[plan.step_of(move)].changes.any(
    change => change.overflows(@words[change.word * @stride + plan.state_of(move)])
  )
}

pub inline fn States.prefetch(self, index: Size, width: Size) {
  for column in 0..width { @words.prefetch(column * @stride + index) }
}
