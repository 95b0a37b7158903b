// Finds the lines of steps that batches pass down, and from those, the most that a place can hold.
import ./net { Count, Effect, Net }
import ./order { Walk }
import ./runs
import ./tally { Tally, Witness, count_follows_firings, moved }

part proofs/lines

// Each of its steps fires no more often than the one before, and the first at most `batches` times.
pub data Line { witnesses: List<Witness>, batches: Count? }

pub spec fn are_lines_of(net: Net, tally: Tally, lines: [Line]) -> Bool {
  witnesses_of(lines) == tally.witnesses and every line in lines { line.is_of(net) }
}

// No route, however long, leaves more than that in the place.
pub spec fn is_ceiling(net: Net, place: Int, ceiling: Int) -> Bool {
  every route: Walk {
    not runs.is_run(net, route.steps) or runs.count_after(net, route.steps, place) <= ceiling
  }
}

// Returns lines that have each step once, in the tally's order.
pub fn find(net: Net, tally: Tally) -> List<Line> {
  proved require tally.is_of(net)
  claim are_lines_of(net, tally, result)

  var changers = List.filled(net.places.size, 0)
  for step, effects in tally.effects {
    for done, effect in effects {
      invariant every place, count in changers {
        count
          == count_changers(net, place, step)
            + Int(any other in effects[..done] { other.place == place })
      }

      changers[effect.place] += 1
    }
  }

  var found = List<Line>()
  for i, witness in tally.witnesses {
    invariant witnesses_of(found) == tally.witnesses[..i]
      and every line in found { line.is_of(net) }

    start = net.places[witness.place].start
    has_one_feeder = i > 0 and changers[witness.place] == 2 and start == 0
    if has_one_feeder and keeps_up(witness, tally.effects[tally.witnesses[i - 1].step]) {
      proof changers_are_counted(
        net,
        witness.place,
        net.steps.size,
        witness.step,
        tally.witnesses[i - 1].step,
      )
      found[found.size - 1].witnesses.push(witness)
    } else {
      proof changers_are_counted(net, witness.place, net.steps.size, witness.step, witness.step)
      is_stock = changers[witness.place] == 1 and witness.gain < 0
      found.push(Line {
        witnesses: [witness],
        batches: if is_stock { start / -witness.gain } else { none },
      })
    }
  }

  found
}

// Tests whether the other step feeds the witness's place, with no more than the witness takes.
fn keeps_up(witness: Witness, feeder: [Effect]) -> Bool {
  feeder.any(effect => effect.place == witness.place and 0 < effect.gain <= -witness.gain)
}

// Returns a count that each place never goes above, or none where no such count is known.
pub fn ceilings(net: Net, tally: Tally, lines: [Line]) -> List<Count?> {
  proved require tally.is_of(net) and are_lines_of(net, tally, lines)
  claim result.size == net.places.size
  claim every place, known in result {
    if known is some(ceiling) { is_ceiling(net, place, ceiling) }
  } by {
    if known is some(ceiling) { ceiling_holds(net, tally, lines, place, ceiling) }
  }

  var found = net.places.map(place => Count.of(place.start))
  for n, line in lines {
    invariant every place, known in found {
      if known is some(ceiling) { allows_for(net, lines[..n], place, ceiling) }
    }

    // At worst, every batch is at the point on its line where it has added the most to the place.
    var totals = Map<Size, i128>(), peaks = Map<Size, i128>()
    for i, witness in line.witnesses {
      invariant every place in 0..found.size {
        (totals.get(place) else 0) == total_of(net, line.witnesses[..i], place)
          and (peaks.get(place) else 0) == peak_of(net, line.witnesses[..i], place)
      }

      for done, Effect { place, gain } in tally.effects[witness.step] {
        invariant every other in 0..found.size {
          passed = line.witnesses[
            ..i + Int(any effect in tally.effects[witness.step][..done] { effect.place == other })
          ]
          (totals.get(other) else 0) == total_of(net, passed, other)
            and (peaks.get(other) else 0) == peak_of(net, passed, other)
        }

        edit total = totals.get_or_insert(place, 0)
        total += i128(gain)
        if total > (peaks.get(place) else 0) { peaks[place] = total }
      }
    }

    for place, peak in peaks {
      invariant every other, known in found {
        if known is some(ceiling) {
          allows_for(net, lines[..n + Int(not _rest.has(other))], other, ceiling)
        }
      }

      found[place] = raised(found[place], line.batches, peak)
    }
  }

  found
}

fn raised(ceiling: Count?, batches: Count?, each_adds: i128) -> Count? {
  added = try (try batches).checked_mul(try Int.of(each_adds))
  Count.of(try (try ceiling).checked_add(added))
}
