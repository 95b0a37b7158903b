// The words come from a small range, so that many states are repeated.
test "it numbers states as a plain list would" (pairs: List<(u8, Bool)>) {
  var table = StateTable.new(2), model = List<List<u64>>()
  for (byte, bit) in pairs {
    state: List<u64> = [u64(byte), if bit { 1 << 62 } else { 0 }]
    expect table.find(state) == model.find(state)
    expect table.add(state) == not model.has(state)
    model.push_unique(state)
  }

  expect table.size == model.size
  for number, state in model {
    expect table.state(number) == state and table.find(state) == number
  }
}

test "no state is lost or repeated as the table grows" {
  var table = StateTable.new(1)
  for _ in 0..2 {
    for number in 0..5000 { _ = table.add([u64(number) << 40]) }
  }

  expect table.size == 5000
  for number in 0..5000 { expect table.find([u64(number) << 40]) == number }
}

// The second word cancels what the first did to the hash.
fn colliding(first: u64, second: u64) -> List<u64> { [first, hash([first]) ^ second] }

test "states with the same hash are told apart, whichever slot they start at" {
  second = u64(each(0..64))
  expect hash(colliding(0, second)) == hash(colliding(1, second))

  var table = StateTable.new(2)
  for first in 0..30 {
    expect table.find(colliding(u64(first), second)) is none
    expect table.add(colliding(u64(first), second))
  }

  for first in 0..30 { expect table.find(colliding(u64(first), second)) == first }
}

test "a state that's repeated is added once" {
  var table = StateTable.new(2)
  for state in [[u64(1), 2], [2, 1], [1, 2], [0, 0]] { _ = table.add(state) }
  expect table.words == [1, 2, 2, 1, 0, 0]
}
