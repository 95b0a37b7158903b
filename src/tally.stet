// Works out from a state how many times each step has fired, in a net where that can be done.
//
// It can be when batches only move forward, each along one line. A place that only one step changes
// tells how often that step has fired. Once that's known, so is the step's share of every other
// place, which may leave another place with only one step unaccounted for, and so on.
//
// All routes to a state are then equally long. So a state can only turn up again within its own
// level, and the search needn't keep the earlier ones.
import ./net { Count, Effect, Net }

// The step changes the place by `gain`, and only the steps of earlier witnesses change it too.
pub data Witness { step: Size, place: Size, gain: Int }

// It has one witness for each step.
pub type Tally { pub readonly witnesses: List<Witness>, pub readonly effects: List<List<Effect>> }

pub fn Tally.of(net: Net) -> Tally? {
  effects = net.steps.map(step => step.effects())
  var changers = List.filled(net.places.size, List<Witness>())
  for step, step_effects in effects {
    for Effect { place, gain } in step_effects {
      changers[place].push(Witness { step, place, gain })
    }
  }

  var unknown = changers.map(list => list.size), is_known = List.filled(net.steps.size, false)
  var ready = Deque<Witness>(), witnesses = List<Witness>()
  for list in reverse changers {
    if list.size == 1 { offer(edit ready, list[0], true) }
  }

  while ready.pop_front() is some(witness) {
    if is_known[witness.step] { continue }
    is_known[witness.step] = true
    witnesses.push(witness)
    for effect in effects[witness.step] {
      unknown[effect.place] -= 1
      if unknown[effect.place] != 1 { continue }
      last = changers[effect.place].first_where(other => not is_known[other.step])
      offer(
        edit ready,
        last else panic("one of the place's steps is still unknown"),
        effect.gain > 0,
      )
    }
  }

  if witnesses.size == net.steps.size { Tally { witnesses, effects } } else { none }
}

// Any order would do, but this one follows a batch down its line, by the places that it waits in.
fn offer(edit ready: Deque<Witness>, witness: Witness, may_be_on_line: Bool) {
  if may_be_on_line and witness.gain < 0 {
    ready.push_front(witness)
  } else {
    ready.push_back(witness)
  }
}

// Returns how many times each step fires, on any route from the counts `start` to `end`.
pub fn Tally.firings(self, start: [Count], end: [Count]) -> List<Size> {
  var rest = List.filled_by(start.size, place => i128(end[place]) - i128(start[place]))
  var firings = List.filled(@effects.size, Size(0))
  for witness in @witnesses {
    times = rest[witness.place] / i128(witness.gain)
    firings[witness.step] = Size(times)
    for effect in @effects[witness.step] { rest[effect.place] -= times * i128(effect.gain) }
  }

  firings
}
