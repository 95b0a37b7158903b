import ./model
import ./net_file
import ./sample

// Returns where a plain search of those states would stop. An overflow's `level_size` is only an
// estimate, so that's given.
fn expected_stop(net: Net, states: [model.Reached], limit: Size, level_size: Size = 0) -> Stop? {
  capacities = model.capacities(net)
  var has_passed_deadlock = false
  for number, state in states.first_items(limit) {
    if model.is_deadlock(net, state.counts) { has_passed_deadlock = true }
    for step in 0..net.steps.size {
      next = model.after(net.steps[step], state.counts) else continue
      for place, capacity in capacities {
        if next[place] <= capacity { continue }
        overflow = Overflow { route: state.route, step, place, capacity }
        cause: Cause = :overflow(overflow, level_size)
        return Stop { cause, explored: number + 1, has_passed_deadlock }
      }
    }
  }

  if states.size > limit {
    Stop { cause: :limit(states[limit].route.size), explored: limit, has_passed_deadlock }
  } else {
    none
  }
}

// Checks each state, route and move against the plain search, and returns what stopped it.
fn compare_with_model(net: Net, limit: Size, wave_size: WaveSize = 3) -> Stop? {
  states = model.reachable(net, limit + 1)
  graph = explore(net, limit, wave_size) catch stop {
    level_size = if stop.cause is :overflow(_, size) { size } else { 0 }
    expect expected_stop(net, states, limit, level_size) == stop
    expect stop.depth() == states[stop.explored - Int(stop.cause is :overflow(_, _))].route.size
    return stop
  }

  expect expected_stop(net, states, limit) is none and graph.size() == states.size
  var numbers = Map<List<Int>, Size>(), scratch = graph.new_scratch()
  for number, state in states {
    expect graph.packed.counts(graph.table.state(number)).map(count => Int(count)) == state.counts
    expect graph.route_to(number) == state.route
    numbers[state.counts] = number
  }

  for index, step in net.steps {
    var sources = Map<Size, Size>()
    for from, state in states {
      to = model.after(step, state.counts).map(next => numbers[next])
      expect graph.after(from, index, edit scratch) == to
      if to is some(number) { sources[number] = from }
    }

    for to in 0..states.size {
      expect graph.before(to, index, edit scratch) == sources.get(to)
    }
  }

  none
}

test "it has the plain search's states and moves" (seed: u64, is_plant: Bool, limit: u8) {
  net = model.net_or_plant(seed, is_plant)
  _ = compare_with_model(net, Int(limit) + 1, 1 << Int(seed % 8))
}

test "it agrees with the plain search on nets that end in every way" {
  stops = List.filled_by(300, seed => compare_with_model(model.random_net(u64(seed)), 100))
  expect stops.count(stop => stop is none) >= 20
  expect stops.count(
    stop => stop is some(Stop { cause: :overflow(at, _), .. }) and at.route.size >= 2
  ) >= 20
  expect stops.count(stop => stop is some(Stop { cause: :limit(_), .. })) >= 20
}

test "it agrees with the plain search on waves that the cores share" {
  set_time_limit(120s)
  expect compare_with_model(net_file.parse(sample.brewery(4, 1, true)), 2152, 100) is none
}

test "a limit equal to the number of states is enough" {
  net = net_file.parse(sample.brewery(2, 1, each(false, true)))
  size = model.reachable(net, 1000).size
  expect compare_with_model(net, size) is none
  expect compare_with_model(net, size - 1) is some(Stop { cause: :limit(_), explored, .. })
    and explored == size - 1
}

test "an overflow is still seen once no more states are being added" {
  net = net_file.parse("""
    place malt = 3
    place kegs
    step fill: malt -> kegs
    step spill: malt ->
    step dump: 3 malt ->
    """)
  expect compare_with_model(net, 1) is some(Stop { cause: :limit(_), explored: 1, .. })
  expect compare_with_model(net, 2) is some(Stop { cause: :overflow(_, _), explored: 2, .. })
}
