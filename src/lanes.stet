// Token counts that sit side by side in a 64-bit word.
//
// Each count has a lane of bits with one guard bit just above it, which is clear in a stored word.
// A guard bit absorbs its lane's borrow or carry, so one subtraction or addition works on every
// lane at once, and leaves a flag for each. Below, `guards` is the mask of a word's guard bits.
import ./net { Count }

const word_bits = 64

// The count is in the `bits` bits from `shift` up, and the guard is the next bit.
pub data Lane { shift: Int, bits: Int }
  where 0 <= shift < word_bits, 1 <= bits < word_bits, shift + bits < word_bits

pub fn Lane.guard(self) -> u64 { u64(1) << (@shift + @bits) }

pub fn Lane.capacity(self) -> Count { Int((u64(1) << @bits) - 1) }

pub fn Lane.read(self, word: u64) -> Count { Int((word >> @shift) & u64(@capacity())) }

// Returns a word that has the count in this lane, and zeros elsewhere.
pub fn Lane.holding(self, count: Count) -> u64 {
  require count <= @capacity()

  u64(count) << @shift
}

// Tests whether every lane of `word` holds at least as much as that lane of `needs`. A lane that
// holds less has to borrow its guard bit.
pub inline fn covers(word: u64, needs: u64, guards: u64) -> Bool {
  ((word | guards) -% needs) & guards == guards
}

// Takes `needs`, which the word has to cover, and delivers `gives`. A lane that can't hold its new
// count carries into its guard bit, and no further.
pub inline fn exchange(word: u64, needs: u64, gives: u64) -> u64 { word -% needs +% gives }

// Where a count is kept in a state of several words.
pub data Position { word: Size, lane: Lane }

// `guards` has a mask for each word of a state.
pub data Layout { positions: List<Position>, guards: List<u64> }

// Gives each count the narrowest lane that holds it, in order. No lane crosses between words.
pub fn lay_out(largest_counts: [Count]) -> Layout {
  var positions = List<Position>(), guards: List<u64> = [0], shift = 0
  for count in largest_counts {
    bits = max(u64(count).bit_width(), 1)
    if shift + bits >= word_bits {
      guards.push(0)
      shift = 0
    }

    position = Position { word: guards.size - 1, lane: Lane { shift, bits } }
    guards[position.word] |= position.lane.guard()
    positions.push(position)
    shift += bits + 1
  }

  Layout { positions, guards }
}
