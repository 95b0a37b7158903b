// Finds the lines of steps that batches pass down, and from those, the most that a place can hold.
import ./net { Count, Effect, Net }
import ./tally { Tally, Witness }

// Each of its steps fires no more often than the one before, and the first at most `batches` times.
pub data Line { witnesses: List<Witness>, batches: Count? }

// Returns lines that have each step once, in the tally's order.
pub fn find(net: Net, tally: Tally) -> List<Line> {
  var changers = List.filled(net.places.size, 0)
  for effects in tally.effects {
    for effect in effects { changers[effect.place] += 1 }
  }

  var found = List<Line>()
  for i, witness in tally.witnesses {
    start = net.places[witness.place].start
    has_one_feeder = i > 0 and changers[witness.place] == 2 and start == 0
    if has_one_feeder and keeps_up(witness, tally.effects[tally.witnesses[i - 1].step]) {
      found[found.size - 1].witnesses.push(witness)
    } else {
      is_stock = changers[witness.place] == 1 and witness.gain < 0
      found.push(Line {
        witnesses: [witness],
        batches: if is_stock { start / -witness.gain } else { none },
      })
    }
  }

  found
}

// Tests whether the other step feeds the witness's place, with no more than the witness takes.
fn keeps_up(witness: Witness, feeder: [Effect]) -> Bool {
  feeder.any(effect => effect.place == witness.place and 0 < effect.gain <= -witness.gain)
}

// Returns a count that each place never goes above, or none where no such count is known.
pub fn ceilings(net: Net, tally: Tally, lines: [Line]) -> List<Count?> {
  var found = net.places.map(place => Count.of(place.start))
  for line in lines {
    // At worst, every batch is at the point on its line where it has added the most to the place.
    var totals = Map<Size, i128>(), peaks = Map<Size, i128>()
    for witness in line.witnesses {
      for Effect { place, gain } in tally.effects[witness.step] {
        edit total = totals.get_or_insert(place, 0)
        total += i128(gain)
        if total > (peaks.get(place) else 0) { peaks[place] = total }
      }
    }

    for place, peak in peaks { found[place] = raised(found[place], line.batches, peak) }
  }

  found
}

fn raised(ceiling: Count?, batches: Count?, each_adds: i128) -> Count? {
  added = try (try batches).checked_mul(try Int.of(each_adds))
  Count.of(try (try ceiling).checked_add(added))
}
