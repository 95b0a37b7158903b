// These carry the facts about one lane over to a whole word of a layout.
part of lanes

// Some guard bit is set exactly when some lane's is.
pub proof fn flags_belong_to_lanes(layout: Layout, word: Int, bits: u64) {
  require layout.is_valid(), 0 <= word < layout.guards.size
  claim (bits & layout.guards[word] != 0) == any position in layout.positions {
    position.word == word and bits & position.lane.guard() != 0
  }
}

// Writing to an empty lane sets no guard bit, and changes no other lane.
pub proof fn writes_one_lane(layout: Layout, place: Int, bits: u64, count: Count) {
  require layout.is_valid(), 0 <= place < layout.positions.size

  spec at = layout.positions[place]

  require count <= at.lane.capacity(), at.lane.read(bits) == 0, bits & layout.guards[at.word] == 0

  spec written = bits | at.lane.holding(count)
  claim written & layout.guards[at.word] == 0
  claim every other in 0..layout.positions.size {
    layout.read(other, at.word, written)
      == if other == place { count } else { layout.read(other, at.word, bits) }
  } by {
    if other != place and layout.positions[other].word == at.word {
      other_lane_is_untouched(bits, at.lane, count, layout.positions[other].lane)
    }
  }

  lane_reads_back(bits, at.lane, count, layout.guards[at.word])
}

proof fn lane_reads_back(bits: u64, lane: Lane, count: Count, guards: u64) {
  require count <= lane.capacity(), lane.read(bits) == 0, lane.read(guards) == 0, bits & guards == 0

  claim lane.read(bits | lane.holding(count)) == count
  claim (bits | lane.holding(count)) & guards == 0 by bits

  prove lane.read(lane.holding(count)) == count by bits

  unread_bits_change_nothing(lane, lane.holding(count), bits)
}

proof fn other_lane_is_untouched(bits: u64, lane: Lane, count: Count, other: Lane) {
  require count <= lane.capacity()
  require lane.shift + lane.bits < other.shift or other.shift + other.bits < lane.shift

  claim other.read(bits | lane.holding(count)) == other.read(bits)

  stays_in_lane(lane, count)
  if lane.shift < other.shift {
    lower_bits_are_unread(other, lane.holding(count), lane.shift + lane.bits)
  } else {
    higher_bits_are_unread(other, lane.holding(count), lane.shift)
  }

  unread_bits_change_nothing(other, bits, lane.holding(count))
}

proof fn stays_in_lane(lane: Lane, count: Count) {
  require count <= lane.capacity()

  claim lane.holding(count) >> (lane.shift + lane.bits) == 0 by bits
  claim lane.holding(count) & ((u64(1) << lane.shift) - 1) == 0 by bits
}

proof fn lower_bits_are_unread(lane: Lane, bits: u64, end: Int) {
  require 0 <= end < lane.shift, bits >> end == 0

  claim lane.read(bits) == 0 by bits
}

proof fn higher_bits_are_unread(lane: Lane, bits: u64, start: Int) {
  require lane.shift + lane.bits < start < word_bits, bits & ((u64(1) << start) - 1) == 0

  claim lane.read(bits) == 0 by bits
}

proof fn unread_bits_change_nothing(lane: Lane, bits: u64, more: u64) {
  claim if lane.read(more) == 0 { lane.read(bits | more) == lane.read(bits) } by bits
}

pub proof fn covers_compares_every_lane(layout: Layout, word: Int, bits: u64, needs: u64) {
  require layout.is_valid(), 0 <= word < layout.guards.size

  spec guards = layout.guards[word]

  require bits & guards == 0, needs & guards == 0

  claim covers(bits, needs, guards) == every place in 0..layout.positions.size {
    layout.read(place, word, bits) >= layout.read(place, word, needs)
  }

  flags_belong_to_lanes(layout, word, short_lanes(bits, needs, guards))
  prove every place in 0..layout.positions.size {
    if layout.positions[place].word == word {
      (short_lanes(bits, needs, guards) & layout.positions[place].lane.guard() != 0)
        == (layout.read(place, word, bits) < layout.read(place, word, needs))
    }
  } by {
    subtraction_compares_counts(bits, needs, guards, layout.positions[place].lane)
  }
}

pub proof fn exchange_keeps_lanes_apart(
  layout: Layout,
  place: Int,
  bits: u64,
  needs: u64,
  gives: u64,
) {
  require layout.is_valid(), 0 <= place < layout.positions.size

  spec lane = layout.positions[place].lane
  spec guards = layout.guards[layout.positions[place].word]

  require bits & guards == 0, needs & guards == 0, gives & guards == 0, covers(bits, needs, guards)

  spec count = lane.read(bits) - lane.read(needs) + lane.read(gives)
  claim (exchange(bits, needs, gives) & lane.guard() != 0) == (count > lane.capacity())
  claim lane.read(exchange(bits, needs, gives))
    == if count <= lane.capacity() { count } else { count - lane.capacity() - 1 }

  addition_never_spills(bits, needs, gives, guards, lane)
}
