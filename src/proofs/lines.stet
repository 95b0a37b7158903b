part of lines

pub spec fn Line.is_of(self, net: Net) -> Bool {
  @witnesses.size > 0
    and (every witness in @witnesses { witness.is_of(net) })
    and (every i in 1..@witnesses.size { follows(net, @witnesses[i], @witnesses[i - 1].step) })
    and if @batches is some(batches) { draws_on_stock(net, @witnesses[0], batches) } else { true }
}

// The witness takes from a place that starts empty, and that only the feeder fills, no faster.
spec fn follows(net: Net, witness: Witness, feeder: Int) -> Bool {
  runs.count_after(net, [], witness.place) == 0
    and 0 < runs.gain(net, feeder, witness.place) <= -witness.gain
    and are_only_changers(net, witness.place, witness.step, feeder)
}

spec fn draws_on_stock(net: Net, witness: Witness, batches: Int) -> Bool {
  witness.gain < 0
    and batches == runs.count_after(net, [], witness.place) / -witness.gain
    and are_only_changers(net, witness.place, witness.step, witness.step)
}

spec fn are_only_changers(net: Net, place: Int, a: Int, b: Int) -> Bool {
  every step in 0..net.steps.size { step == a or step == b or runs.gain(net, step, place) == 0 }
}

spec fn count_changers(net: Net, place: Int, steps: Int) -> Int {
  claim result >= 0

  if steps <= 0 {
    0
  } else {
    count_changers(net, place, steps - 1) + Int(runs.gain(net, steps - 1, place) != 0)
  }
}

proof fn changers_are_counted(net: Net, place: Int, steps: Int, a: Int, b: Int) {
  require runs.gain(net, a, place) != 0, runs.gain(net, b, place) != 0
  decreases steps

  spec known = Int(a < steps) + Int(b < steps and b != a)
  claim count_changers(net, place, steps) >= known
  claim if count_changers(net, place, steps) == known {
    every step in 0..steps { step == a or step == b or runs.gain(net, step, place) == 0 }
  }

  if steps > 0 { changers_are_counted(net, place, steps - 1, a, b) }
}

proof fn count_follows_changers(net: Net, route: [Int], place: Int, a: Int, b: Int) {
  require are_only_changers(net, place, a, b)
  claim runs.count_after(net, route, place)
    == runs.count_after(net, [], place)
      + moved(net, route, a, place)
      + if a == b { 0 } else { moved(net, route, b, place) }

  if route.last() is some(step) {
    count_follows_changers(net, route[..route.size - 1], place, a, b)
  }
}

// Each step of a line fires no more often than the one before, and the first at most `batches`
// times.
pub proof fn line_fires_in_order(net: Net, line: Line, route: [Int]) {
  require line.is_of(net), runs.is_run(net, route)

  claim fire_in_order(line.witnesses, route)
  claim if line.batches is some(batches) { route.count_of(line.witnesses[0].step) <= batches }

  prove every i in 1..line.witnesses.size {
    route.count_of(line.witnesses[i].step) <= route.count_of(line.witnesses[i - 1].step)
  } by {
    follower_waits(net, line.witnesses[i], line.witnesses[i - 1].step, route)
  }

  spec first = line.witnesses[0]
  runs.counts_are_never_negative(net, route, first.place)
  if line.batches is not none {
    count_follows_changers(net, route, first.place, first.step, first.step)
  }
}

pub spec fn fire_in_order(witnesses: [Witness], route: [Int]) -> Bool {
  every i in 1..witnesses.size {
    route.count_of(witnesses[i].step) <= route.count_of(witnesses[i - 1].step)
  }
}

proof fn follower_waits(net: Net, witness: Witness, feeder: Int, route: [Int]) {
  require witness.is_of(net), follows(net, witness, feeder), runs.is_run(net, route)
  claim route.count_of(witness.step) <= route.count_of(feeder)

  runs.counts_are_never_negative(net, route, witness.place)
  count_follows_changers(net, route, witness.place, witness.step, feeder)
}

// What one batch has added to the place after those steps.
spec fn total_of(net: Net, witnesses: [Witness], place: Int) -> Int {
  witnesses.sum(witness => runs.gain(net, witness.step, place))
}

// The most that it has added at any point on the way.
spec fn peak_of(net: Net, witnesses: [Witness], place: Int) -> Int {
  claim result >= 0 and result >= total_of(net, witnesses, place)

  if witnesses.is_empty() { return 0 }
  max(peak_of(net, witnesses[..witnesses.size - 1], place), total_of(net, witnesses, place))
}

spec fn added_by(net: Net, witnesses: [Witness], route: [Int], place: Int) -> Int {
  witnesses.sum(witness => moved(net, route, witness.step, place))
}

// The batches that have passed the last step add the total, and each other at most the peak.
proof fn batches_add_at_most(net: Net, witnesses: [Witness], route: [Int], place: Int, peak: Int) {
  require witnesses.size > 0,
    fire_in_order(witnesses, route),
    peak >= peak_of(net, witnesses, place)

  spec started = route.count_of(witnesses[0].step)
  spec passed = route.count_of(witnesses[witnesses.size - 1].step)
  claim added_by(net, witnesses, route, place)
    <= passed * total_of(net, witnesses, place) + (started - passed) * peak

  if witnesses.size > 1 {
    spec earlier = witnesses[..witnesses.size - 1]
    spec last = witnesses[witnesses.size - 1]
    batches_add_at_most(net, earlier, route, place, peak)
    prove added_by(net, witnesses, route, place)
      == added_by(net, earlier, route, place) + passed * runs.gain(net, last.step, place)
    prove total_of(net, witnesses, place)
      == total_of(net, earlier, place) + runs.gain(net, last.step, place)
  }
}

// The ceiling leaves room for all that those lines could add to the place.
spec fn allows_for(net: Net, lines: [Line], place: Int, ceiling: Int) -> Bool {
  (every line in lines {
    line.batches is not none or peak_of(net, line.witnesses, place) == 0
  })
    and ceiling == runs.count_after(net, [], place) + lines.sum(line => allowance(net, line, place))
}

spec fn allowance(net: Net, line: Line, place: Int) -> Int {
  (line.batches else 0) * peak_of(net, line.witnesses, place)
}

proof fn line_keeps_allowance(net: Net, line: Line, route: [Int], place: Int) {
  require line.is_of(net), runs.is_run(net, route)
  require line.batches is not none or peak_of(net, line.witnesses, place) == 0
  claim added_by(net, line.witnesses, route, place) <= allowance(net, line, place)

  spec peak = peak_of(net, line.witnesses, place)
  line_fires_in_order(net, line, route)
  batches_add_at_most(net, line.witnesses, route, place, peak)
}

proof fn lines_keep_allowance(net: Net, lines: [Line], route: [Int], place: Int) {
  require runs.is_run(net, route)
  require every line in lines {
    line.is_of(net) and (line.batches is not none or peak_of(net, line.witnesses, place) == 0)
  }

  claim added_by(net, witnesses_of(lines), route, place)
    <= lines.sum(line => allowance(net, line, place))

  if lines.last() is some(line) {
    lines_keep_allowance(net, lines[..lines.size - 1], route, place)
    line_keeps_allowance(net, line, route, place)
  }
}

pub spec fn witnesses_of(lines: [Line]) -> [Witness] {
  last = lines.last() else return []
  witnesses_of(lines[..lines.size - 1]) + last.witnesses
}

proof fn ceiling_holds(net: Net, tally: Tally, lines: [Line], place: Int, ceiling: Int) {
  require tally.is_of(net), are_lines_of(net, tally, lines), 0 <= place < net.places.size
  require allows_for(net, lines, place, ceiling)
  claim is_ceiling(net, place, ceiling)

  prove every route: Walk {
    if runs.is_run(net, route.steps) { runs.count_after(net, route.steps, place) <= ceiling }
  } by {
    count_follows_firings(net, tally, route.steps, place)
    lines_keep_allowance(net, lines, route.steps, place)
  }
}
