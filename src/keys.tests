import ./model
import ./net_file
import ./sample

fn keys_of(net: Net) -> Keys { Keys.new(net, PackedNet.new(net), Tally.of(net)) }

test "keys are exact while the batches' positions fit in a word" {
  expect keys_of(net_file.parse(sample.brewery(20, 1, each(false, true)))).are_exact
  expect not keys_of(net_file.parse(sample.brewery(21, 1, false))).are_exact
}

test "the widest counts have no exact keys" {
  most = Int.max_value()
  text = "place a = {most}\nplace b = {most}\nstep s: a ->\nstep t: b ->"
  expect not keys_of(net_file.parse(text)).are_exact
}

// Compares the keys of the first states and their successors, of which some may have overflowed.
// Returns whether they were exact.
fn check_keys(net: Net) -> Bool {
  (keys, packed) = (keys_of(net), PackedNet.new(net))
  var key_of = Map<List<Int>, u64>(), state_of = Map<u64, List<Int>>()
  for state in model.reachable(net, 60) {
    if List.filled_by(net.places.size, p => state.counts[p] > packed.capacity(p)).has(true) {
      continue
    }

    var key: u64 = 0
    for step in state.route { key +%= keys.gains[step] }
    for index, step in net.steps {
      next = model.after(step, state.counts) else continue
      next_key = key +% keys.gains[index]
      expect key_of.get_or_insert(next, next_key) == next_key
      if keys.are_exact { expect state_of.get_or_insert(next_key, next) == next }
    }
  }

  keys.are_exact
}

test "a count that has overflowed doesn't carry into the next digit" {
  text = "place a = 3\nplace b\nplace c\nstep s: a -> b\nstep t: b -> c\nstep u: c ->"
  expect check_keys(net_file.parse(text))
}

test "equal states have equal keys, and exact keys tell states apart" (seed: u64) {
  _ = check_keys(model.random_net(seed))
  _ = check_keys(model.random_plant(seed))
}

test "that holds for many nets with exact keys" {
  expect List
      .filled_by(400, seed => check_keys(model.random_net(u64(seed))))
      .count(is_exact => is_exact)
    >= 40
  expect List
      .filled_by(60, seed => check_keys(model.random_plant(u64(seed))))
      .count(is_exact => is_exact)
    >= 20
}
