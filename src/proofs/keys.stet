// A key is a number, cut to 64 bits. Each firing of a step and each token adds a weight to that.
part of keys

spec data Weights { of_steps: List<u64>, of_places: List<u64> }

spec fn Weights.number(self, net: Net, route: [Int]) -> Int {
  weigh(@of_steps, step => route.count_of(step))
    + weigh(@of_places, place => runs.count_after(net, route, place))
}

spec fn weigh(weights: [u64], amount: fn(Int) -> Int) -> Int {
  range_list(0, weights.size).sum(i => weights[i] * amount(i))
}

spec fn wraps_to(number: Int, word: u64) -> Bool { (number - word) % (1 << 64) == 0 }

// Each step's gain is what it adds to the number.
spec fn Weights.gives(self, net: Net, gains: [u64]) -> Bool {
  gains.size == net.steps.size
    and @of_places.size <= net.places.size
    and every step, added in gains {
      wraps_to(
        (@of_steps.get(step) else 0) + weigh(@of_places, place => runs.gain(net, step, place)),
        added,
      )
    }
}

proof fn step_adds_its_weight(weights: [u64], route: [Int], step: Int) {
  claim weigh(weights, other => (route + [step]).count_of(other))
    == weigh(weights, other => route.count_of(other)) + (weights.get(step) else 0)

  if weights.size > 0 {
    step_adds_its_weight(weights[..weights.size - 1], route, step)
  }
}

proof fn tokens_add_their_weight(net: Net, weights: [u64], route: [Int], step: Int) {
  claim weigh(weights, place => runs.count_after(net, route + [step], place))
    == weigh(weights, place => runs.count_after(net, route, place))
      + weigh(weights, place => runs.gain(net, step, place))

  if weights.size > 0 {
    spec last = weights.size - 1
    tokens_add_their_weight(net, weights[..last], route, step)
    prove runs.count_after(net, route + [step], last)
      == runs.count_after(net, route, last) + runs.gain(net, step, last)
  }
}

proof fn sum_wraps(a: Int, a_word: u64, b: Int, b_word: u64) {
  require wraps_to(a, a_word), wraps_to(b, b_word)
  claim wraps_to(a + b, a_word +% b_word)
}

proof fn key_is_number(net: Net, weights: Weights, gains: [u64], route: [Int]) {
  require weights.gives(net, gains), runs.is_run(net, route)
  claim wraps_to(weights.number(net, route) - weights.number(net, []), key_after(gains, route))

  if route.last() is some(step) {
    spec before = route[..route.size - 1]
    key_is_number(net, weights, gains, before)
    step_adds_its_weight(weights.of_steps, before, step)
    tokens_add_their_weight(net, weights.of_places, before, step)
    sum_wraps(
      weights.number(net, before) - weights.number(net, []),
      key_after(gains, before),
      weights.number(net, route) - weights.number(net, before),
      gains[step],
    )
  }
}

proof fn effects_are_weighed(net: Net, step: Int, effects: [Effect], weights: [u64]) {
  require 0 <= step < net.steps.size,
    net.steps[step].has_effects(effects, net.places.size),
    weights.size <= net.places.size
  claim weigh(weights, place => runs.gain(net, step, place)) == weigh_effects(effects, weights)

  if weights.size > 0 {
    spec last = weights.size - 1
    effects_are_weighed(net, step, effects, weights[..last])
    if effects.find_where(effect => effect.place == last) is some(at) {
      sum_differs_at(
        effects,
        at,
        effect => (weights.get(effect.place) else 0) * effect.gain,
        effect => (weights[..last].get(effect.place) else 0) * effect.gain,
      )
    } else {
      sum_same(
        effects,
        effect => (weights.get(effect.place) else 0) * effect.gain,
        effect => (weights[..last].get(effect.place) else 0) * effect.gain,
      )
    }
  }
}

spec fn weigh_effects(effects: [Effect], weights: [u64]) -> Int {
  effects.sum(effect => (weights.get(effect.place) else 0) * effect.gain)
}

// The number is less than `unit`, and tells all that those witnesses do.
spec fn Weights.has_digits(
  self,
  net: Net,
  packed: PackedNet,
  unit: Int,
  witnesses: [Witness],
) -> Bool {
  every a: Walk {
    not is_at_most_one_past(net, packed, a.steps)
      or (0 <= @number(net, a.steps) < unit and every b: Walk {
        not is_at_most_one_past(net, packed, b.steps)
          or @number(net, a.steps) != @number(net, b.steps)
          or every witness in witnesses { witness.agrees(net, a.steps, b.steps) }
      })
  }
}

proof fn adds_digit(
  net: Net,
  packed: PackedNet,
  before: Weights,
  after: Weights,
  unit: Int,
  largest: Int,
  earlier: [Witness],
  more: [Witness],
  digit: fn(Walk) -> Int,
) {
  require before.has_digits(net, packed, unit, earlier)
  require every a: Walk {
    not is_at_most_one_past(net, packed, a.steps)
      or (0 <= digit(a) <= largest
        and after.number(net, a.steps) == before.number(net, a.steps) + unit * digit(a)
        and every b: Walk {
          not is_at_most_one_past(net, packed, b.steps)
            or digit(a) != digit(b)
            or every witness in more { witness.agrees(net, a.steps, b.steps) }
        })
  }

  claim after.has_digits(net, packed, unit * (largest + 1), earlier + more)
}

proof fn raises_one_weight(weights: [u64], at: Int, unit: u64, amount: fn(Int) -> Int) {
  require 0 <= at < weights.size, weights[at] + unit <= u64.max_value()

  spec raised = weights.with_item_at(at, weights[at] + unit)
  claim weigh(raised, amount) == weigh(weights, amount) + unit * amount(at)

  sum_differs_at(
    range_list(0, weights.size),
    at,
    i => raised[i] * amount(i),
    i => weights[i] * amount(i),
  )
}

proof fn count_is_a_digit(
  net: Net,
  packed: PackedNet,
  before: Weights,
  unit: u64,
  largest: Int,
  earlier: [Witness],
  witness: Witness,
  most_gained: Int,
) {
  spec place = witness.place

  require packed.is_packing_of(net),
    witness.is_of(net),
    before.has_digits(net, packed, unit, earlier)
  require place < before.of_places.size, before.of_places[place] + unit <= u64.max_value()
  require most_gained >= 0,
    every step in 0..net.steps.size { runs.gain(net, step, place) <= most_gained }
  require lines.is_ceiling(net, place, largest) or largest >= packed.limit(place) + most_gained

  spec after = Weights {
    ..before,
    of_places: before.of_places.with_item_at(place, before.of_places[place] + unit),
  }

  claim after.has_digits(net, packed, unit * (largest + 1), earlier + [witness])

  prove every a: Walk {
    if is_at_most_one_past(net, packed, a.steps) {
      0 <= runs.count_after(net, a.steps, place) <= largest
        and after.number(net, a.steps)
          == before.number(net, a.steps) + unit * runs.count_after(net, a.steps, place)
    }
  } by {
    raises_one_weight(before.of_places, place, unit, other => runs.count_after(net, a.steps, other))
  }
}

// How many of those steps the route has fired.
spec fn progress(witnesses: [Witness], route: [Int]) -> Int {
  witnesses.sum(witness => route.count_of(witness.step))
}

// The weight of each of those steps has been raised by `unit`.
spec fn counts_progress(before: [u64], after: [u64], unit: Int, witnesses: [Witness]) -> Bool {
  every a: Walk {
    weigh(after, step => a.steps.count_of(step))
      == weigh(before, step => a.steps.count_of(step)) + unit * progress(witnesses, a.steps)
  }
}

proof fn counts_one_more(before: [u64], after: [u64], unit: u64, witnesses: [Witness], done: Int) {
  require 0 <= done < witnesses.size, counts_progress(before, after, unit, witnesses[..done])

  spec step = witnesses[done].step

  require step < after.size, after[step] + unit <= u64.max_value()

  spec raised = after.with_item_at(step, after[step] + unit)
  claim counts_progress(before, raised, unit, witnesses[..done + 1])

  prove every a: Walk {
    weigh(raised, other => a.steps.count_of(other))
      == weigh(before, other => a.steps.count_of(other))
        + unit * progress(witnesses[..done + 1], a.steps)
  } by {
    raises_one_weight(after, step, unit, other => a.steps.count_of(other))
  }
}

// One batch has fired just the steps that it has come past.
proof fn progress_tells_firings(witnesses: [Witness], route: [Int], batches: Int) {
  require lines.fire_in_order(witnesses, route), 0 <= batches <= 1
  require witnesses.is_empty() or route.count_of(witnesses[0].step) <= batches

  claim 0 <= progress(witnesses, route) <= batches * witnesses.size
  claim every i, witness in witnesses {
    route.count_of(witness.step) == Int(i < progress(witnesses, route))
  }

  if witnesses.size > 0 {
    progress_tells_firings(witnesses[..witnesses.size - 1], route, batches)
  }
}

proof fn progress_is_a_digit(
  net: Net,
  packed: PackedNet,
  before: Weights,
  gains: [u64],
  unit: u64,
  earlier: [Witness],
  line: Line,
  batches: Int,
) {
  require line.is_of(net), line.batches == batches, batches <= 1
  require before.has_digits(net, packed, unit, earlier),
    counts_progress(before.of_steps, gains, unit, line.witnesses)

  spec after = Weights { ..before, of_steps: gains }
  claim after.has_digits(
    net,
    packed,
    unit * (batches * line.witnesses.size + 1),
    earlier + line.witnesses,
  )

  prove every a: Walk {
    if runs.is_run(net, a.steps) {
      0 <= progress(line.witnesses, a.steps) <= batches * line.witnesses.size
        and every i, witness in line.witnesses {
          a.steps.count_of(witness.step) == Int(i < progress(line.witnesses, a.steps))
        }
    }
  } by {
    lines.line_fires_in_order(net, line, a.steps)
    progress_tells_firings(line.witnesses, a.steps, batches)
  }

  adds_digit(
    net,
    packed,
    before,
    after,
    unit,
    batches * line.witnesses.size,
    earlier,
    line.witnesses,
    a => progress(line.witnesses, a.steps),
  )
}

proof fn digits_tell_state(
  net: Net,
  packed: PackedNet,
  tally: Tally,
  weights: Weights,
  unit: u64,
  gains: [u64],
) {
  require tally.is_of(net),
    weights.has_digits(net, packed, unit, tally.witnesses),
    weights.gives(net, gains)
  claim tell_states_apart(net, packed, gains)

  prove every a: Walk {
    every b: Walk {
      if is_at_most_one_past(net, packed, a.steps)
          and is_at_most_one_past(net, packed, b.steps)
          and key_after(gains, a.steps) == key_after(gains, b.steps) {
        runs.is_same_state(net, a.steps, b.steps)
      }
    }
  } by {
    key_is_number(net, weights, gains, a.steps)
    key_is_number(net, weights, gains, b.steps)
    witnesses_tell_state(net, tally, a.steps, b.steps)
  }
}

// Multiplying by this undoes multiplying by `spread`.
const gather: u64 = 0xf1de_83e1_9937_733d

proof fn key_is_spread(gains: [u64], spread_gains: [u64], route: [Int]) {
  require spread_gains == gains.map(exact => exact *% spread)
  claim key_after(spread_gains, route) *% gather == key_after(gains, route)

  if route.size > 0 { key_is_spread(gains, spread_gains, route[..route.size - 1]) }
}

proof fn spread_keys_stay_apart(net: Net, packed: PackedNet, gains: [u64]) {
  require tell_states_apart(net, packed, gains)

  spec spread_gains = gains.map(exact => exact *% spread)
  claim tell_states_apart(net, packed, spread_gains)

  prove every a: Walk {
    key_after(spread_gains, a.steps) *% gather == key_after(gains, a.steps)
  } by {
    key_is_spread(gains, spread_gains, a.steps)
  }
}
