// Works out from a state how many times each step has fired, in a net where that can be done.
//
// It can be when batches only move forward, each along one line. A place that only one step changes
// tells how often that step has fired. Once that's known, so is the step's share of every other
// place, which may leave another place with only one step unaccounted for, and so on.
//
// All routes to a state are then equally long. So a state can only turn up again within its own
// level, and the search needn't keep the earlier ones.
import ./net { Count, Effect, Net }
import ./runs

part proofs/tally

// The step changes the place by `gain`, and only the steps of earlier witnesses change it too.
pub data Witness { step: Size, place: Size, gain: Int }

// It has one witness for each step.
pub type Tally { pub readonly witnesses: List<Witness>, pub readonly effects: List<List<Effect>> }

pub spec fn Tally.is_of(self, net: Net) -> Bool {
  @effects.size == net.steps.size
    and (every i, step in net.steps { step.has_effects(@effects[i], net.places.size) })
    and (every step in 0..net.steps.size {
      any witness in @witnesses { witness.step == step }
    })
    and is_triangular(net, @witnesses)
}

// No later witness's step changes an earlier one's place.
spec fn is_triangular(net: Net, witnesses: [Witness]) -> Bool {
  every j, later in witnesses {
    later.is_of(net) and every i in 0..j { runs.gain(net, later.step, witnesses[i].place) == 0 }
  }
}

// All routes to a state have the same steps, so it can't turn up in two levels.
pub proof fn state_has_one_level(net: Net, tally: Tally, a: [Int], b: [Int]) {
  require tally.is_of(net), runs.is_run(net, a), runs.is_run(net, b), runs.is_same_state(net, a, b)
  claim a.size == b.size
  claim every step in 0..net.steps.size { a.count_of(step) == b.count_of(step) }

  witnesses_tell_firings(net, tally, a, b, tally.witnesses.size)
  length_follows_firings(net, tally, a)
  length_follows_firings(net, tally, b)
}

pub fn Tally.of(net: Net) -> Tally? {
  proved require net.is_valid()
  claim if result is some(tally) { tally.is_of(net) }

  effects = net.steps.map(step => step.effects())
  var changers = List.filled(net.places.size, List<Witness>())
  for step, step_effects in effects {
    invariant every place, list in changers { lists_changers(net, list, place, step) }

    for done, Effect { place, gain } in step_effects {
      invariant every other, list in changers { lists_changers(net, list, other, step) }
      invariant every effect in step_effects[..done] {
        any witness in changers[effect.place] { witness.step == step }
      }

      changers[place].push(Witness { step, place, gain })
    }
  }

  var unknown = changers.map(list => list.size), is_known = List.filled(net.steps.size, false)
  var ready = Deque<Witness>(), witnesses = List<Witness>()
  for list in reverse changers {
    if list.size == 1 { offer(edit ready, list[0], true) }
  }

  while ready.pop_front() is some(witness) {
    invariant are_known(net, witnesses, is_known)
    invariant every other in ready { is_ready(net, other, is_known) }
    invariant every place, list in changers { count_unknown(list, is_known) <= unknown[place] }

    if is_known[witness.step] { continue }

    is_known[witness.step] = true
    witnesses.push(witness)
    for done, effect in effects[witness.step] {
      invariant every i in done..effects[witness.step].size {
        count_unknown(changers[effects[witness.step][i].place], is_known)
          < unknown[effects[witness.step][i].place]
      }

      unknown[effect.place] -= 1
      if unknown[effect.place] != 1 { continue }
      proof last_unknown_is_ready(net, changers[effect.place], effect.place, is_known)
      last = changers[effect.place].first_where(other => not is_known[other.step])
      offer(
        edit ready,
        last else panic("one of the place's steps is still unknown"),
        effect.gain > 0,
      )
    }
  }

  if witnesses.size == net.steps.size { Tally { witnesses, effects } } else { none }
}

// Any order would do, but this one follows a batch down its line, by the places that it waits in.
fn offer(edit ready: Deque<Witness>, witness: Witness, may_be_on_line: Bool) {
  if may_be_on_line and witness.gain < 0 {
    ready.push_front(witness)
  } else {
    ready.push_back(witness)
  }
}

// Returns how many times each step fires, on any route from the counts `start` to `end`.
pub fn Tally.firings(self, start: [Count], end: [Count]) -> List<Size> {
  var rest = List.filled_by(start.size, place => i128(end[place]) - i128(start[place]))
  var firings = List.filled(@effects.size, Size(0))
  for witness in @witnesses {
    times = rest[witness.place] / i128(witness.gain)
    firings[witness.step] = Size(times)
    for effect in @effects[witness.step] { rest[effect.place] -= times * i128(effect.gain) }
  }

  firings
}
