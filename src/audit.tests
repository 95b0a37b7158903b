import ./model
import ./net_file
import ./sample

const kegs = """
  place beer = 3
  place kegs
  step fill: beer -> kegs
  step flood: 4 beer -> 2 kegs
  finish beer = 1
  """

fn accepts_verdict(text: Str, verdict: search.Verdict, explored: Size = 4) -> Bool {
  accepts(net_file.parse(text), Outcome { verdict, explored })
}

test "a deadlock's route has to be followed to its end, and stop there" {
  expect accepts_verdict(kegs, :deadlock([0, 0, 0]))
  expect not accepts_verdict(kegs, :deadlock([0, 0]))
  expect not accepts_verdict(kegs, :deadlock([0, 0, 0, 0]))
  expect not accepts_verdict("{kegs}\nfinish kegs = 3", :deadlock([0, 0, 0]))
}

test "a route is replayed even if the search was too large to repeat" {
  expect accepts_verdict(kegs, :deadlock([0, 0, 0]), 1_000_000)
  expect not accepts_verdict(kegs, :deadlock([0, 0]), 1_000_000)
}

test "a small net's route has to be a shortest one" {
  text = "place a = 1\nplace b\nstep detour: a -> b\nstep arrive: b ->\nstep direct: a ->"
  expect accepts_verdict(text, :deadlock([2]), 3)
  expect not accepts_verdict(text, :deadlock([0, 1]), 3)
  expect not accepts_verdict(text, :deadlock([2]), each(2, 4))
}

test "the real search's outcome is always accepted" (seed: u64, is_plant: Bool) {
  net = model.net_or_plant(seed, is_plant)
  outcome = search.explore(net, 300) catch stop {
    expect accepts_stop(net, stop)
    return
  }

  expect accepts(net, outcome)
}

fn accepts_overflow(overflow: Overflow) -> Bool {
  accepts_stop(net_file.parse(kegs), Stop { cause: :overflow(overflow, 1), explored: 4 })
}

test "an overflow has to happen at the step and the place that it names" {
  real = Overflow { route: [0], step: 0, place: 1, capacity: 1 }
  expect accepts_overflow(real)

  wrong = each(
    Overflow { ..real, route: [] },
    Overflow { ..real, route: [0, 0] },
    Overflow { ..real, route: [1] },
    Overflow { ..real, step: 1 },
    Overflow { ..real, place: 0, capacity: 2 },
    Overflow { ..real, capacity: 2 },
  )
  expect not accepts_overflow(wrong)
}

fn accepts_no_deadlock(net: Net, explored: Size, finishes: Size) -> Bool {
  accepts(net, Outcome { verdict: :deadlock_free(finishes), explored })
}

test "a small search is only complete with every state and finish, and no deadlock" {
  var free = 0, deadlocked = 0
  for seed in 0..300 {
    net = model.random_net(u64(seed))
    found = model.reachable(net, 60)
    stuck = found.count(state => model.is_stuck(net, state.counts))
    is_free = found.size < 60 and not found.any(state => model.is_deadlock(net, state.counts))
    expect accepts_no_deadlock(net, min(found.size, 59), stuck) == is_free
    expect not accepts_no_deadlock(net, found.size - 1, stuck)
    if is_free {
      expect not accepts_no_deadlock(net, found.size + 1, stuck)
      expect not accepts_no_deadlock(net, found.size, stuck + 1)
    }

    if is_free { free += 1 } else if found.size < 60 { deadlocked += 1 }
  }

  expect free >= 20 and deadlocked >= 20
}

test "a large search that had missed a sample's deadlock would be caught" {
  net = net_file.parse(sample.brewery(each(4, 8, 12, 20), u64(each(1..6)), false))
  expect not is_small(net, 1_000_000) and not accepts_no_deadlock(net, 1_000_000, 1)
}

test "a large search of a careful sample is accepted" {
  expect accepts_no_deadlock(net_file.parse(sample.brewery(8, 1, true)), 2_441_770, 1)
}

test "the walks get out of a cycle, and to the end of a long line" {
  net = net_file.parse("""
    place idle = 1
    place circling
    place pouring
    place beer = 1000
    step start: idle -> circling
    step circle: circling -> circling
    step open: idle -> pouring
    step pour: beer, pouring -> pouring
    """)
  expect wanders_into_deadlock(net, budget)
}
