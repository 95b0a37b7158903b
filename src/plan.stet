// The tables that a search works from. They're made once for a net, and only read after that.
import ./bits
import ./keys { Keys, tell_states_apart }
import ./lines
import ./lookout { Lookout }
import ./net { Net }
import ./order { Walk }
import ./packed_net { PackedNet, gain_of }
import ./runs
import ./screen { Screen }
import ./sleep
import ./tally { Tally }

// How the work is cut up. No answer depends on these, and the tests make them tiny.
pub data Tuning {
  block_words: Size = 32_768,  // About how many words a block of states takes.
  min_block_size: Size = 256,  // Fewer states than this aren't worth handing to another core.
  wave_blocks: Size = 16,  // How many blocks are made before those they came from are reused.
  shard_size: Size = 2048,  // About how many states a shard of one level has.
  fast_growth: F64 = 1.5,  // A level has grown fast if it's this many times the size of the last.
  max_gains: Size = 1 << 16,  // The largest that `Plan.gains` may be.
} where wave_blocks > 0, shard_size > 0

// A step to fire in one of a block's states. The step is in the low bits, under the state's index.
pub type Move = u32

pub data Plan {
  source: ProofOnly<Net>,
  net: PackedNet,
  tuning: Tuning,
  tally: Tally?,
  keys: Keys,
  screen: Screen,
  lookout: Lookout,
  never_overflows: Bool,  // That's known without a search.
  step_bits: Int,
  block_size: Size,
  mask_words: Size,      // How many words it takes to have a bit for each step.
  holes: List<u64>,      // See `other_steps`.
  may_sleep: List<u64>,  // A mask of steps.
  idle: List<u64>,       // A mask of those that change nothing, and so are never tried.
  // For each word of a state, what each step adds to it. That's mostly zeros in a very large net,
  // which does without.
  gains: List<u64>?,
} where 0 < step_bits < 32, block_size > 0

// The tables say what the packed steps do.
pub spec fn Plan.is_consistent(self) -> Bool {
  @net.is_well_formed()
    and @screen.is_of(@net)
    and @net.steps.size < 1 << @step_bits
    and @can_number(@block_size)
    and (every k in 0..64 { not has_bit(@holes.get(64 * @mask_words + k) else 0, k) })
    and @mask_words == @net.steps.size.ceil_div(64)
    and if @gains is some(table) { has_gains(@net, table, @net.steps.size) } else { true }
}

// All that the search takes for granted about the net is true.
pub spec fn Plan.is_sound(self) -> Bool {
  @is_consistent()
    and @net.is_packing_of(@source)
    and @lookout.is_of(@source)
    and (if @tally is some(known) { known.is_of(@source) } else { not @keys.are_exact })
    and (not @keys.are_exact or tell_states_apart(@source, @net, @keys.gains))
    and (not @never_overflows or always_fits(@source, @net))
    and (every step in 0..@net.steps.size { @is_idle(step) == runs.is_idle(@source, step) })
    and every column, mask in @may_sleep {
      every k in 0..64 {
        not has_bit(mask, k) or sleep.can_sleep(@source, 64 * column + k)
      }
    }
}

pub spec fn Plan.is_idle(self, step: Int) -> Bool {
  has_bit(@idle.get(step / 64) else 0, step % 64)
}

// The table has the gains of the first `steps` steps.
spec fn has_gains(net: PackedNet, table: [u64], steps: Int) -> Bool {
  table.size == net.start.size * net.steps.size and every word in 0..net.start.size {
    every index, step in net.steps {
      table[word * net.steps.size + index] == if index < steps { step.gain(word) } else { 0 }
    }
  }
}

pub fn Plan.new(net: Net, tuning: Tuning) -> Plan {
  proved require net.is_valid()
  claim result.source == net and result.is_sound()

  packed = PackedNet.new(net)
  tally = Tally.of(net)
  step_bits = max(u64(net.steps.size).bit_width(), 1)
  mask_words = net.steps.size.ceil_div(64)
  block_size = max(tuning.block_words / (packed.width() + mask_words + 1), tuning.min_block_size)
  Plan {
    source: proof_only(net),
    net: packed,
    tuning,
    tally,
    keys: Keys.new(net, packed, tally),
    screen: Screen.new(packed),
    lookout: Lookout.new(net),
    never_overflows: tally is some(known) and never_overflows(net, packed, known),
    step_bits,
    block_size: block_size.clamp(1, 1 << (32 - step_bits)),
    mask_words,
    holes: List.filled_by(128 * mask_words, i => ~(u64(Int(i / 64 == mask_words)) << (i % 64))),
    may_sleep: mask_of(sleep.may_sleep(net)),
    idle: mask_of(net.steps.map(step => step.is_idle())),
    gains: if packed.width() * net.steps.size <= tuning.max_gains { gains(packed) } else { none },
  }
}

// No route, however long, leads to a count that outgrows its lane.
pub spec fn always_fits(net: Net, packed: PackedNet) -> Bool {
  every route: Walk {
    not runs.is_run(net, route.steps) or packed.fits(net, route.steps)
  }
}

fn never_overflows(net: Net, packed: PackedNet, tally: Tally) -> Bool {
  proved require tally.is_of(net) and packed.is_packing_of(net)
  claim if result { always_fits(net, packed) }

  for place, ceiling in lines.ceilings(net, tally, lines.find(net, tally)) {
    if (ceiling else return false) > packed.capacity(place) { return false }
  }

  true
}

// The mask has just the bits whose flags are set.
spec fn has_flags(mask: [u64], flags: [Bool]) -> Bool {
  every column, word in mask {
    every k in 0..64 { has_bit(word, k) == (flags.get(64 * column + k) == true) }
  }
}

fn mask_of(flags: [Bool]) -> List<u64> {
  claim result.size == flags.size.ceil_div(64) and has_flags(result, flags)

  var mask = List.filled(flags.size.ceil_div(64), u64(0))
  for i, flag in flags {
    if flag { mask[i / 64] |= u64(1) << (i % 64) }
  }

  mask
}

fn gains(net: PackedNet) -> List<u64> {
  claim has_gains(net, result, net.steps.size)

  var table = List.filled(net.width() * net.steps.size, u64(0))
  for index, step in net.steps {
    spec before = table
    for done, change in step.changes {
      invariant every word in 0..net.start.size {
        every other in 0..net.steps.size {
          at = word * net.steps.size + other
          table[at] == if other == index { gain_of(step.changes[..done], word) } else { before[at] }
        }
      }

      table[change.word * net.steps.size + index] = change.gain()
    }
  }

  table
}

// Returns, for each step, that word of the mask of all the other steps. Each is a window on one
// list, which has every bit set except in the 64 items from its middle.
pub inline fn Plan.other_steps(self, column: Size) -> [u64] {
  @holes[64 * (@mask_words - column)..]
}

// Returns the most states that are explored at once.
pub fn Plan.wave_size(self) -> Size { @tuning.wave_blocks * @block_size }

// Returns a size that cuts a wave of `count` states into equal blocks.
pub fn Plan.block_size_for(self, count: Size) -> Size {
  claim 0 < result <= @block_size

  min(max(max(count.ceil_div(@tuning.wave_blocks), @tuning.min_block_size), 1), @block_size)
}

pub spec fn Plan.code(self, state: Int, step: Int) -> Int { state * (1 << @step_bits) + step }

// The moves of that many states all fit in a Move.
pub spec fn Plan.can_number(self, states: Int) -> Bool { @code(states, 0) <= 1 << 32 }

pub proof fn code_reads_back(plan: Plan, move: Move, state: Int, step: Int) {
  require move == plan.code(state, step), 0 <= step < 1 << plan.step_bits
  claim plan.state_of(move) == state and plan.step_of(move) == step
}

pub spec fn Plan.has_move(self, moves: [Move], state: Int, step: Int) -> Bool {
  any move in moves { @state_of(move) == state and @step_of(move) == step }
}

// `routes` lead to the states of the move's block.
pub spec fn Plan.route_before(self, move: Move, routes: [Walk]) -> [Int] {
  if routes.get(@state_of(move)) is some(route) { route.steps } else { [] }
}

pub spec fn Plan.route_after(self, move: Move, routes: [Walk]) -> [Int] {
  @route_before(move, routes) + [@step_of(move)]
}

// Moves go by their states, and then by their steps.
pub spec fn Plan.is_before(self, a: Move, b: Move) -> Bool {
  @state_of(a) < @state_of(b) or (@state_of(a) == @state_of(b) and @step_of(a) < @step_of(b))
}

pub spec fn Plan.are_in_order(self, moves: [Move]) -> Bool {
  every j in 0..moves.size {
    every i in 0..j { @is_before(moves[i], moves[j]) }
  }
}

// No move has been added, or put out of order.
pub spec fn Plan.are_among(self, kept: [Move], moves: [Move]) -> Bool {
  (every move in kept { moves.has(move) }) and (@are_in_order(kept) or not @are_in_order(moves))
}

pub inline fn Plan.move(self, state: Size, step: Size) -> Move { u32((state << @step_bits) | step) }

pub inline fn Plan.state_of(self, move: Move) -> Size { Int(move) >> @step_bits }

pub inline fn Plan.step_of(self, move: Move) -> Size { Int(move) & ((1 << @step_bits) - 1) }

pub spec fn Plan.key_of(self, move: Move, state_keys: [u64]) -> u64 {
  (state_keys.get(@state_of(move)) else 0) +% (@keys.gains.get(@step_of(move)) else 0)
}

// Returns the key of the state that a move leads to, given the keys of its block's states.
pub inline fn Plan.key_after(self, move: Move, state_keys: [u64]) -> u64 {
  state_keys[@state_of(move)] +% @keys.gains[@step_of(move)]
}
