// Gives a full lane more room, so that a search can get past it.
//
// Each search starts again from the beginning. Lanes have no say in the order of the states, so it
// gets at least as far as the one before, and the last has met every count that a lane grew for.
import ./net { Net }
import ./report { Report }

// Ends the report with the rooms that it took to get there, if any lane grew.
pub fn analyze(net: Net, max_states: Int?, finds_jams: Bool) -> Report {
  proved require net.is_valid()

  var wide = copy net
  found = search_with_room(edit wide, max_states, finds_jams)
  Report { ..found, text: found.text + describe_rooms(net, wide) }
}

// Declares more room in the net after each overflow, until a search has none that room would mend.
fn search_with_room(edit net: Net, max_states: Int?, finds_jams: Bool) -> Report {
  proved require net.is_valid()

  loop {
    return report.reach_verdict(net, max_states, finds_jams) catch stop {
      if stop is :overflow(full, _) and full.capacity < Int.max_value() {
        // A lane holds all that one step can give it, so one more bit is enough for this count.
        net.places[full.place].room = 2 * full.capacity + 1
        continue
      }

      report.without_verdict(net, stop)
    }
  }
}

fn describe_rooms(declared: Net, wide: Net) -> Text {
  var items = List<Text>()
  for i, place in wide.places {
    if place.room != declared.places[i].room { items.push("{place.name} room {place.room}") }
  }

  if items.is_empty() { "" } else { "Widened: {items.join(", ")}\n" }
}
