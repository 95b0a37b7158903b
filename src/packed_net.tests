import random
import ./model
import ./net_file

fn PackedNet.unpack(self, state: [u64]) -> List<Int> {
  List.filled_by(@layout.positions.size, place => Int(@count(state, place)))
}

test "a lane holds the largest number that the net mentions for its place" {
  text = """
    place plain
    place started = 2
    place roomy = 1 room 4
    place taken
    place given
    place finished
    step s: 8 taken -> 16 given
    finish finished = 32
    """
  packed = PackedNet.new(net_file.parse(text))
  expect List.filled_by(6, place => packed.capacity(place)) == [1, 3, 7, 15, 31, 63]
}

test "a count that outgrows its lane leaves its neighbours alone" {
  net = net_file.parse("place left = 1\nplace full = 3\nplace right\nstep s: -> 3 full")
  packed = PackedNet.new(net)
  var state = copy packed.start
  expect not packed.steps[0].fire(edit state)
  expect packed.outgrown_place(state) == 1
  expect packed.count(state, 0) == 1 and packed.count(state, 2) == 0
}

test "a full place can give a token and get it back in one step" {
  packed = PackedNet.new(net_file.parse("place a = {each(1, Int.max_value())}\nstep s: a -> a"))
  var state = copy packed.start
  expect packed.steps[0].can_fire(state) and packed.steps[0].fire(edit state)
  expect state == packed.start
}

test "a random walk agrees with ordinary counters" (seed: u64) {
  net = model.random_net(seed)
  packed = PackedNet.new(net)
  var rng = random.new(seed), state = copy packed.start, counts = model.start(net)
  for _ in 0..60 {
    expect packed.unpack(state) == counts

    index = rng.below(net.steps.size)
    step = packed.steps[index]
    expected = model.after(net.steps[index], counts)
    expect step.can_fire(state) == (expected is not none)
    next_counts = expected else continue

    var next = copy state
    outgrown = List.filled_by(counts.size, place => next_counts[place] > packed.capacity(place))
    expect step.fire(edit next) == not outgrown.has(true)
    expect packed.outgrown_place(next) == outgrown.find(true)
    if outgrown.has(true) { continue }

    var back = copy next
    step.undo(edit back)
    expect back == state
    (state, counts) = (next, next_counts)
  }
}

test "a state is a finish just if it matches one of many lines" (seed: u64) {
  var rng = random.new(seed), text = "place a = 9\nplace b = 9\nstep s: a ->\nstep t: b ->\n"
  var listed = Set<List<Int>>()
  for _ in 0..rng.below(100) {
    (a, b) = (rng.below(10), rng.below(10))
    counts = if rng.chance(0.5) { "a = {a}, b = {b}" } else { "b = {b}, a = {a}" }
    text.add("finish {counts}\n")
    listed.add([a, b])
  }

  packed = PackedNet.new(net_file.parse(text))
  for taken in 0..100 {
    var state = copy packed.start
    for _ in 0..taken / 10 { expect packed.steps[0].fire(edit state) }
    for _ in 0..taken % 10 { expect packed.steps[1].fire(edit state) }
    expect packed.is_finish(state) == listed.has(packed.unpack(state))
  }
}
