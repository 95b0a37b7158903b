// Token counts that sit side by side in a 64-bit word.
//
// Each count has a lane of bits with one guard bit just above it, which is clear in a stored word.
// A guard bit absorbs its lane's borrow or carry, so one subtraction or addition works on every
// lane at once, and leaves a flag for each. Below, `guards` is the mask of a word's guard bits.
import ./net { Count }

part proofs/lanes

const word_bits = 64

// The count is in the `bits` bits from `shift` up, and the guard is the next bit.
pub data Lane { shift: Int, bits: Int }
  where 0 <= shift < word_bits, 1 <= bits < word_bits, shift + bits < word_bits

pub fn Lane.guard(self) -> u64 { u64(1) << (@shift + @bits) }

pub fn Lane.capacity(self) -> Count { Int((u64(1) << @bits) - 1) }

pub fn Lane.read(self, word: u64) -> Count { Int((word >> @shift) & u64(@capacity())) }

// Returns a word that has the count in this lane, and zeros elsewhere.
pub fn Lane.holding(self, count: Count) -> u64 {
  require count <= @capacity()

  u64(count) << @shift
}

// Tests whether every lane of `word` holds at least as much as that lane of `needs`.
pub inline fn covers(word: u64, needs: u64, guards: u64) -> Bool {
  short_lanes(word, needs, guards) == 0
}

// Returns the guard bit of each lane that holds less than it needs, and so has to borrow that bit.
// This is `~((word | guards) - needs) & guards`, arranged so that a loop over words has only the
// subtraction and the mask to do.
pub inline fn short_lanes(word: u64, needs: u64, guards: u64) -> u64 {
  (~(guards -% needs) -% word) & guards
}

// Takes `needs`, which the word has to cover, and delivers `gives`. A lane that can't hold its new
// count carries into its guard bit, and no further.
pub inline fn exchange(word: u64, needs: u64, gives: u64) -> u64 { word -% needs +% gives }

// The lane ends at a guard bit, has none inside it, and starts at bit 0 or just above another.
spec fn is_fenced(lane: Lane, guards: u64) -> Bool {
  guards & lane.guard() != 0
    and lane.read(guards) == 0
    and (lane.shift == 0 or (guards >> (lane.shift - 1)) & 1 == 1)
}

// The subtraction flags a lane exactly when it's short, whatever the other lanes hold.
pub proof fn subtraction_compares_counts(word: u64, needs: u64, guards: u64, lane: Lane) {
  require is_fenced(lane, guards), (word | needs) & guards == 0

  claim (short_lanes(word, needs, guards) & lane.guard() != 0)
    == (lane.read(word) < lane.read(needs)) by bits
}

// A lane's guard bit is set exactly when its new count doesn't fit. Otherwise it holds that count,
// even if its neighbours have overflowed.
pub proof fn addition_never_spills(word: u64, needs: u64, gives: u64, guards: u64, lane: Lane) {
  require is_fenced(lane, guards), (word | needs | gives) & guards == 0
  require covers(word, needs, guards)

  spec count = lane.read(word) - lane.read(needs) + lane.read(gives)
  claim (exchange(word, needs, gives) & lane.guard() != 0) == (count > lane.capacity())
  claim if count <= lane.capacity() { lane.read(exchange(word, needs, gives)) == count }
  claim if count > lane.capacity() {
    lane.read(exchange(word, needs, gives)) == count - lane.capacity() - 1
  }

  subtraction_stays_in_lane(word, needs, guards, lane)
  addition_stays_in_lane(word -% needs, gives, guards, lane)
}

// The search adds one number to each word, which it works out beforehand.
pub proof fn one_addition_exchanges(word: u64, needs: u64, gives: u64) {
  claim word +% exchange(0, needs, gives) == exchange(word, needs, gives) by bits
}

proof fn subtraction_stays_in_lane(word: u64, needs: u64, guards: u64, lane: Lane) {
  require is_fenced(lane, guards), (word | needs) & guards == 0, covers(word, needs, guards)

  claim (word -% needs) & guards == 0 by bits
  claim lane.read(word -% needs) == lane.read(word) - lane.read(needs) by bits
}

proof fn addition_stays_in_lane(word: u64, gives: u64, guards: u64, lane: Lane) {
  require is_fenced(lane, guards), (word | gives) & guards == 0

  spec count = lane.read(word) + lane.read(gives)
  claim ((word +% gives) & lane.guard() != 0) == (count > lane.capacity()) by bits
  claim if count <= lane.capacity() { lane.read(word +% gives) == count } by bits
  claim if count > lane.capacity() {
    lane.read(word +% gives) == count - lane.capacity() - 1
  } by bits
}

// Where a count is kept in a state of several words.
pub data Position { word: Size, lane: Lane }

// `guards` has a mask for each word of a state.
pub data Layout { positions: List<Position>, guards: List<u64> }

// The lanes are fenced and in order, and each guard bit belongs to one of them.
pub spec fn Layout.is_valid(self) -> Bool {
  (every position in @positions {
    position.word < @guards.size and is_fenced(position.lane, @guards[position.word])
  })
    and (every j in 0..@positions.size {
      every i in 0..j {
        is_before(@positions[i], @positions[j].word, @positions[j].lane.shift)
      }
    })
    and has_no_stray_guards(@positions, @guards)
}

spec fn has_no_stray_guards(positions: [Position], guards: [u64]) -> Bool {
  every word in 0..guards.size {
    every bit in 0..64 {
      not has_bit(guards[word], bit) or any position in positions {
        position.word == word and position.lane.shift + position.lane.bits == bit
      }
    }
  }
}

// Returns what a place's lane holds, if it's in that word of a state, and otherwise 0.
pub spec fn Layout.read(self, place: Int, word: Int, bits: u64) -> Int {
  if 0 <= place < @positions.size and @positions[place].word == word {
    @positions[place].lane.read(bits)
  } else {
    0
  }
}

// Gives each count the narrowest lane that holds it, in order. No lane crosses between words.
pub fn lay_out(largest_counts: [Count]) -> Layout {
  claim result.positions.size == largest_counts.size and result.is_valid()
  claim every i, position in result.positions { largest_counts[i] <= position.lane.capacity() }

  var positions = List<Position>(), guards: List<u64> = [0], shift = 0
  for count in largest_counts {
    invariant every done in positions { is_fenced(done.lane, guards[done.word]) }

    invariant has_no_stray_guards(positions, guards)

    // This is what fences the next lane from below.
    invariant ends_at(guards[guards.size - 1], shift)

    bits = max(u64(count).bit_width(), 1)
    if shift + bits >= word_bits {
      guards.push(0)
      shift = 0
    }

    position = Position { word: guards.size - 1, lane: Lane { shift, bits } }
    proof new_lane_is_fenced(guards[position.word], position.lane)
    prove every done in positions {
      if done.word == position.word {
        is_fenced(done.lane, guards[done.word] | position.lane.guard())
      }
    } by {
      if done.word == position.word {
        old_lane_stays_fenced(guards[done.word], done.lane, position.lane)
      }
    }

    guards[position.word] |= position.lane.guard()
    positions.push(position)
    shift += bits + 1
  }

  Layout { positions, guards }
}

// The position's lane and its guard bit come before that bit of that word.
spec fn is_before(position: Position, word: Int, bit: Int) -> Bool {
  position.word < word or (position.word == word and position.lane.shift + position.lane.bits < bit)
}

// The lanes so far fill exactly the bits below `shift`.
spec fn ends_at(guards: u64, shift: Int) -> Bool {
  if 1 <= shift <= word_bits { guards >> (shift - 1) == 1 } else { guards == 0 }
}

proof fn new_lane_is_fenced(guards: u64, lane: Lane) {
  require ends_at(guards, lane.shift)

  claim is_fenced(lane, guards | lane.guard()) by bits
  claim ends_at(guards | lane.guard(), lane.shift + lane.bits + 1) by bits
}

proof fn old_lane_stays_fenced(guards: u64, lane: Lane, later: Lane) {
  require is_fenced(lane, guards), lane.shift + lane.bits < later.shift

  claim is_fenced(lane, guards | later.guard())

  outside_bits_keep_fence(guards, lane, later.guard())
}

proof fn outside_bits_keep_fence(guards: u64, lane: Lane, more: u64) {
  require is_fenced(lane, guards), lane.read(more) == 0

  claim is_fenced(lane, guards | more) by bits
}
