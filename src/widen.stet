// Gives a full lane more room, so that a search can get past it.
//
// Each search starts again from the beginning. Lanes have no say in the order of the states, so it
// gets at least as far as the one before, and the last has met every count that a lane grew for.
// src/scout.stet looks ahead for those counts, so that few searches are needed.
import ./net { Count, Net }
import ./order { Walk }
import ./report { Report }
import ./runs
import ./scout { Scout }

part proofs/widen

// Ends the report with the rooms that it took to get there, if any lane grew.
pub fn analyze(net: Net, max_states: Int?, finds_jams: Bool) -> Report {
  proved require net.is_valid()
  claim result.is_true_of(net, finds_jams)

  claim meets_full_lane(net, max_states, finds_jams)
    or result == report.analyze(net, max_states, finds_jams)

  var wide = copy net
  found = search_with_room(edit wide, max_states, finds_jams)
  proof room_changes_no_verdict(net, wide)
  Report { ..found, text: found.text + describe_rooms(net, wide) }
}

// Declares more room in the net after each overflow, until a search has none that room would mend,
// and has needed all that it was given.
fn search_with_room(edit net: Net, max_states: Int?, finds_jams: Bool) -> Report {
  proved require net.is_valid()
  claim differ_only_in_room(old net, net) and result.is_true_of(net, finds_jams)

  // The report is as if those rooms had been declared from the start.
  claim result == report.analyze(net, max_states, finds_jams)
  claim net == old net or meets_full_lane(old net, max_states, finds_jams)

  var scout = Scout.new(net, max_states)
  loop {
    invariant (net == old net and scout.needs.is_empty())
      or meets_full_lane(old net, max_states, finds_jams)

    found = report.reach_verdict(net, max_states, finds_jams) catch stop {
      if stop.cause is :overflow(full, level_size) and full.capacity < Int.max_value() {
        scout.follow(net, full.route, stop.explored, level_size)
        declare(edit net, scout.rooms())
        continue
      }

      report.without_verdict(net, stop)
    }

    depth = found.stopped_at else return found
    if not scout.stop_at(depth) { return found }
    declare(edit net, scout.rooms())
  }
}

fn declare(edit net: Net, rooms: [Count]) {
  claim differ_only_in_room(old net, net)

  for i, edit place in net.places { place.room = rooms[i] }
}

fn describe_rooms(declared: Net, wide: Net) -> Text {
  var items = List<Text>()
  for i, place in wide.places {
    if place.room != declared.places[i].room { items.push("{place.name} room {place.room}") }
  }

  if items.is_empty() { "" } else { "Widened: {items.join(", ")}\n" }
}
