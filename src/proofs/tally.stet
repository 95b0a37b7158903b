part of tally

// The step changes the place by the witness's gain.
pub spec fn Witness.is_of(self, net: Net) -> Bool {
  @step < net.steps.size
    and @place < net.places.size
    and @gain == runs.gain(net, @step, @place)
    and @gain != 0
}

// The list has a witness for each of the first `steps` steps that changes the place.
spec fn lists_changers(net: Net, list: [Witness], place: Int, steps: Int) -> Bool {
  (every witness in list { witness.is_of(net) and witness.place == place })
    and every step in 0..steps {
      runs.gain(net, step, place) == 0 or any witness in list { witness.step == step }
    }
}

spec fn is_unknown(is_known: [Bool], step: Int) -> Bool {
  0 <= step < is_known.size and not is_known[step]
}

spec fn count_unknown(list: [Witness], is_known: [Bool]) -> Int {
  list.count(witness => is_unknown(is_known, witness.step))
}

// Any other step that changes the witness's place is known.
spec fn is_ready(net: Net, witness: Witness, is_known: [Bool]) -> Bool {
  witness.is_of(net) and every step in 0..net.steps.size {
    step == witness.step
      or runs.gain(net, step, witness.place) == 0
      or not is_unknown(is_known, step)
  }
}

// The witnesses are those of the known steps, and each was ready in its turn.
spec fn are_known(net: Net, witnesses: [Witness], is_known: [Bool]) -> Bool {
  is_known.size == net.steps.size
    and witnesses.size == is_known.count(flag => flag)
    and is_triangular(net, witnesses)
    and (every witness in witnesses { is_ready(net, witness, is_known) and is_known[witness.step] })
    and every step, flag in is_known {
      not flag or any witness in witnesses { witness.step == step }
    }
}

proof fn last_unknown_is_ready(net: Net, list: [Witness], place: Int, is_known: [Bool]) {
  require lists_changers(net, list, place, net.steps.size), count_unknown(list, is_known) <= 1
  claim every witness in list {
    not is_unknown(is_known, witness.step) or is_ready(net, witness, is_known)
  }
}

// How many tokens a step has added to a place, in all of its firings.
pub spec fn moved(net: Net, route: [Int], step: Int, place: Int) -> Int {
  route.count_of(step) * runs.gain(net, step, place)
}

pub proof fn count_follows_firings(net: Net, tally: Tally, route: [Int], place: Int) {
  require tally.is_of(net), runs.is_run(net, route), 0 <= place < net.places.size
  claim runs.count_after(net, route, place)
    == net.places[place].start
      + tally.witnesses.sum(witness => moved(net, route, witness.step, place))

  if route.last() is some(step) {
    spec before = route[..route.size - 1]
    prove route == before + [step]
    count_follows_firings(net, tally, before, place)
    if tally.witnesses.find_where(witness => witness.step == step) is some(at) {
      sum_differs_at(
        tally.witnesses,
        at,
        witness => moved(net, route, witness.step, place),
        witness => moved(net, before, witness.step, place),
      )
    }
  }
}

proof fn length_follows_firings(net: Net, tally: Tally, route: [Int]) {
  require tally.is_of(net), runs.is_run(net, route)
  claim route.size == tally.witnesses.sum(witness => route.count_of(witness.step))

  if route.last() is some(step) {
    spec before = route[..route.size - 1]
    prove route == before + [step]
    length_follows_firings(net, tally, before)
    if tally.witnesses.find_where(witness => witness.step == step) is some(at) {
      sum_differs_at(
        tally.witnesses,
        at,
        witness => route.count_of(witness.step),
        witness => before.count_of(witness.step),
      )
    }
  }
}

// The routes fire the witness's step equally often, or leave the same count in its place.
pub spec fn Witness.agrees(self, net: Net, a: [Int], b: [Int]) -> Bool {
  a.count_of(@step) == b.count_of(@step)
    or runs.count_after(net, a, @place) == runs.count_after(net, b, @place)
}

proof fn witnesses_tell_firings(net: Net, tally: Tally, a: [Int], b: [Int], end: Int) {
  require tally.is_of(net),
    runs.is_run(net, a),
    runs.is_run(net, b),
    0 <= end <= tally.witnesses.size
  require every witness in tally.witnesses { witness.agrees(net, a, b) }
  decreases end
  claim every i in 0..end {
    a.count_of(tally.witnesses[i].step) == b.count_of(tally.witnesses[i].step)
  }

  if end > 0 {
    witnesses_tell_firings(net, tally, a, b, end - 1)
    spec place = tally.witnesses[end - 1].place
    count_follows_firings(net, tally, a, place)
    count_follows_firings(net, tally, b, place)
    sum_differs_at(
      tally.witnesses,
      end - 1,
      witness => moved(net, a, witness.step, place),
      witness => moved(net, b, witness.step, place),
    )
  }
}

pub proof fn witnesses_tell_state(net: Net, tally: Tally, a: [Int], b: [Int]) {
  require tally.is_of(net), runs.is_run(net, a), runs.is_run(net, b)
  require every witness in tally.witnesses { witness.agrees(net, a, b) }
  claim runs.is_same_state(net, a, b)

  witnesses_tell_firings(net, tally, a, b, tally.witnesses.size)
  prove every place in 0..net.places.size {
    runs.count_after(net, a, place) == runs.count_after(net, b, place)
  } by {
    count_follows_firings(net, tally, a, place)
    sum_same(
      tally.witnesses,
      witness => moved(net, a, witness.step, place),
      witness => moved(net, b, witness.step, place),
    )
  }
}
