import ./model
import ./net_file
import ./search

test "a seed always makes the same brewery, and another makes a different one" {
  expect brewery(6, 1, false) == brewery(6, 1, false)
  expect brewery(6, 1, false) != brewery(6, 2, false)
}

// With one tank at each stage, the first batch has to reach the kettle for the second to start.
test "two batches deadlock over their only pipe" (seed: u64) {
  net = net_file.parse(brewery(2, seed, false))
  :deadlock(route) = search.explore(net, none).verdict else panic("expected a deadlock")
  expect route.map(step => net.steps[step].name) == [
    "batch1.fill_mash_tun1",
    "batch1.connect_pipe1_to_kettle1",
    "batch1.pump_to_kettle1",
    "batch2.fill_mash_tun1",
    "batch2.connect_pipe1_to_kettle1",
  ]
}

test "a careful brewery always finishes, after the plain search's number of states" {
  net = net_file.parse(brewery(each(1, 2, 3, 4), each(1, 2), true))
  outcome = search.explore(net, none)
  expect outcome.verdict == :deadlock_free(1)
  expect outcome.explored == model.reachable(net, 100_000).size
}
