test "a lane is just wide enough" {
  layout = lay_out([0, 1, 2, 3, 4])
  expect layout.positions.map(position => position.lane.capacity()) == [1, 1, 3, 3, 7]
  expect layout.guards == [0b1000_100_100_10_10]
}

test "a word is filled to its last bit before another is begun" {
  expect lay_out(List.filled(32, Count(1))).guards == [0xaaaa_aaaa_aaaa_aaaa]
  expect lay_out(List.filled(33, Count(1))).guards == [0xaaaa_aaaa_aaaa_aaaa, 0b10]
  expect lay_out([1, 1 << 61]).guards == [0b10, 1 << 62]
  expect lay_out([Int.max_value(), 1]).guards == [1 << 63, 0b10]
}

test "counts read back as they were written" (counts: List<Count>) {
  layout = lay_out(counts)
  var words = List.filled(layout.guards.size, u64(0))
  for i, position in layout.positions { words[position.word] |= position.lane.holding(counts[i]) }
  expect layout.positions.map(position => position.lane.read(words[position.word])) == counts
  for i, word in words { expect word & layout.guards[i] == 0 }
}

// The lanes have 1 and 2 bits, and are at the very top of the word.
test "two neighbours act as ordinary counters, for all that they can hold" {
  layout = lay_out([1 << 57, 1, 3])
  (low, high) = (layout.positions[1].lane, layout.positions[2].lane)
  expect high.guard() == 1 << 63

  for code in 0..8 * 8 * 8 {
    (has, needs, gives) = (code % 8, code / 8 % 8, code / 64)
    word = low.holding(has % 2) | high.holding(has / 2)
    needed = low.holding(needs % 2) | high.holding(needs / 2)
    given = low.holding(gives % 2) | high.holding(gives / 2)

    is_covered = has % 2 >= needs % 2 and has / 2 >= needs / 2
    expect covers(word, needed, layout.guards[0]) == is_covered
    if not is_covered { continue }

    after = exchange(word, needed, given)
    for (lane, count) in [
      (low, has % 2 - needs % 2 + gives % 2),
      (high, has / 2 - needs / 2 + gives / 2),
    ] {
      expect (after & lane.guard() != 0) == (count > lane.capacity())
      if count <= lane.capacity() { expect lane.read(after) == count }
    }
  }
}
