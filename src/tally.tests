import ./model
import ./net_file
import ./sample

test "the sample has a tally" (seed: u64, is_careful: Bool) {
  expect Tally.of(net_file.parse(sample.brewery(5, seed, is_careful))) is not none
}

test "a net has none if a state can be reached by different steps" {
  steps = each("step t: b -> a", "step t: a -> b", "step t: a -> a", "step t: 2 a -> 2 b")
  expect Tally.of(net_file.parse("place a = 2\nplace b\nstep s: a -> b\n{steps}")) is none
}

test "it counts the steps of every route" (seed: u64, is_plant: Bool) {
  net = model.net_or_plant(seed, is_plant)
  tally = Tally.of(net) else return
  start = net.places.map(place => place.start)
  for state in model.reachable(net, 30) {
    expected = List.filled_by(net.steps.size, step => state.route.count(other => other == step))
    expect tally.firings(start, state.counts.map(count => Count(count))) == expected
  }
}
