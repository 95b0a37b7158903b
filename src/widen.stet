// Gives a full lane more room, so that a search can get past it.
//
// Each search starts again from the beginning. Lanes have no say in the order of the states, so it
// gets at least as far as the one before, and the last has met every count that a lane grew for.
// src/scout.stet looks ahead for those counts, so that few searches are needed.
import ./analysis { Finding }
import ./net { Count, Net, Place }
import ./order { Walk }
import ./runs
import ./scout { Scout }

part proofs/widen

pub data Widened {
  net: Net,  // The planner's net, with the rooms that the last search had.
  finding: Finding,
  grown: List<Place>,  // Those of its places that have more room than the planner declared.
}

// Declares more room after each overflow, until a search has none that room would mend, and has
// needed all that it was given.
pub fn search_with_room(net: Net, max_states: Int?, finds_jams: Bool) -> Widened {
  proved require net.is_valid()
  claim differ_only_in_room(net, result.net) and result.finding.has_true_route(result.net)
  claim result.finding.is_true_of(net, finds_jams)

  // The finding is as if those rooms had been declared from the start.
  claim result.finding == analysis.analyze(result.net, max_states, finds_jams)

  // So if no lane was full, the report is made from just what it would be without --widen.
  claim meets_full_lane(net, max_states, finds_jams)
    or (result.net == net and result.grown.is_empty())

  var wide = copy net, scout = Scout.new(net, max_states)
  loop {
    invariant (wide == net and scout.guesses.is_empty())
      or meets_full_lane(net, max_states, finds_jams)

    finding = analysis.analyze(wide, max_states, finds_jams)
    if not revise_rooms(edit scout, wide, finding) {
      proof room_changes_no_verdict(net, wide)
      grown = grown_places(net, wide)
      return Widened { net: wide, finding, grown }
    }

    declare(edit wide, scout.rooms())
  }
}

// Tells the scout how a search of the net ended. Returns whether that calls for other rooms.
fn revise_rooms(edit scout: Scout, net: Net, finding: Finding) -> Bool {
  proved require net.is_valid()
  claim if result and (old scout.guesses).is_empty() { is_overflow(finding) }

  if finding is :no_verdict(stop)
      and stop.cause is :overflow(full, level_size)
      and full.capacity < Int.max_value() {
    scout.follow(net, full.route, stop.explored, level_size)
    return true
  }

  depth = finding.stopped_at() else return false
  scout.forget_beyond(depth)
}

fn declare(edit net: Net, rooms: [Count]) {
  claim differ_only_in_room(old net, net)

  for i, edit place in net.places { place.room = rooms[i] }
}

fn grown_places(declared: Net, wide: Net) -> List<Place> {
  claim if wide == declared { result.is_empty() }

  var grown = List<Place>()
  for i, place in wide.places {
    if place.room != declared.places[i].room { grown.push(place) }
  }

  grown
}
