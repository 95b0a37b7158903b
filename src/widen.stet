// Gives a full lane more room, so that a search can get past it.
//
// Each search starts again from the beginning. Lanes have no say in the order of the states, so it
// gets at least as far as the one before, and the last has met every count that a lane grew for.
import ./net { Net }
import ./order { Walk }
import ./report { Report }
import ./runs

part proofs/widen

// Ends the report with the rooms that it took to get there, if any lane grew.
pub fn analyze(net: Net, max_states: Int?, finds_jams: Bool) -> Report {
  proved require net.is_valid()
  claim result.is_true_of(net, finds_jams)

  claim meets_full_lane(net, max_states, finds_jams)
    or result == report.analyze(net, max_states, finds_jams)

  var wide = copy net
  found = search_with_room(edit wide, max_states, finds_jams)
  proof room_changes_no_verdict(net, wide)
  Report { ..found, text: found.text + describe_rooms(net, wide) }
}

// Declares more room in the net after each overflow, until a search has none that room would mend.
fn search_with_room(edit net: Net, max_states: Int?, finds_jams: Bool) -> Report {
  proved require net.is_valid()
  claim differ_only_in_room(old net, net) and result.is_true_of(net, finds_jams)

  // The report is as if those rooms had been declared from the start.
  claim result == report.analyze(net, max_states, finds_jams)
  claim net == old net or meets_full_lane(old net, max_states, finds_jams)

  loop {
    return report.reach_verdict(net, max_states, finds_jams) catch stop {
      if stop is :overflow(full, _) and full.capacity < Int.max_value() {
        // A lane holds all that one step can give it, so one more bit is enough for this count.
        net.places[full.place].room = 2 * full.capacity + 1
        continue
      }

      report.without_verdict(net, stop)
    }
  }
}

fn describe_rooms(declared: Net, wide: Net) -> Text {
  var items = List<Text>()
  for i, place in wide.places {
    if place.room != declared.places[i].room { items.push("{place.name} room {place.room}") }
  }

  if items.is_empty() { "" } else { "Widened: {items.join(", ")}\n" }
}
