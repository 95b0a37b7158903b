// Words what a search found, for the planner.
import ./analysis { Finding, Warning }
import ./jams { Jams }
import ./net { Count, Net, Place }
import ./route { Route }
import ./runs
import ./stop { Overflow, Stop }

// Returns the whole report. `net` is the one that was searched, and `widened` lists those of its
// places that --widen gave more room.
pub fn describe(net: Net, finding: Finding, widened: [Place] = []) -> Text {
  proved require net.is_valid() and finding.has_true_route(net)

  var text = describe_finding(net, finding)
  text.add(describe_rooms(widened))
  text
}

fn describe_finding(net: Net, finding: Finding) -> Text {
  proved require net.is_valid() and finding.has_true_route(net)

  match finding {
    :no_deadlock(explored, finishes, warning) => {
      proper = counted(finishes, "proper finish", "proper finishes")
      text = "No deadlock. {complete_search(explored)} and {proper}.\n"
      if warning is some(given) { "{text}{describe_warning(given)}\n" } else { text }
    }
    :deadlock(explored, route) =>
      "{describe_deadlock(net, route)}Explored {counted_states(explored)}.\n"
    :no_jam(explored) => "No jam. {complete_search(explored)}.\n"
    :jam(explored, found) => {
      count = counted(found.count, "jam", "jams")
      "{describe_jams(net, found)}{complete_search(explored)} and {count}.\n"
    }
    :no_verdict(stop) => describe_stop(net, stop)
  }
}

fn complete_search(explored: Size) -> Text {
  "The search is complete, with {counted_states(explored)}"
}

table describe_warning(warning: Warning) -> Str {
  :never_stops => "Some step can always fire, which may hide a jam. Search again with --jams."
  :may_repeat  => "Some steps may repeat forever, which can hide a jam. Search again with --jams."
}

fn describe_stop(net: Net, stop: Stop) -> Text {
  explored = counted_states(stop.explored)
  text = match stop.cause {
    :overflow(overflow, _) =>
      "{describe_overflow(net, overflow)}No verdict. The search stopped after {explored}.\n"
    :limit(_) => "No verdict. The search stopped at its limit of {explored}.\n"
  }

  if not stop.has_passed_deadlock { return text }
  "{text}It passed a deadlock, which is a jam. Search again without --jams for the route.\n"
}

fn describe_rooms(widened: [Place]) -> Text {
  if widened.is_empty() { return "" }
  "Widened: {widened.map(place => "{place.name} room {place.room}").join(", ")}\n"
}

fn describe_deadlock(net: Net, route: Route) -> Text {
  proved require net.is_valid()

  // Only a real deadlock is ever described, and only by a shortest route.
  proved require runs.ends_in_deadlock(net, route) and runs.has_no_deadlock_nearer(net, route.size)

  counts = net.replay(route) else panic("the audit followed the route")
  "Deadlock {describe_route(net, route)}Tokens left: {describe_tokens(net, counts)}\n"
}

fn describe_jams(net: Net, found: Jams) -> Text {
  proved require net.is_valid() and found.are_true_of(net)

  counts = net.replay(found.route) else panic("ordinary counters don't bear out the route")
  text = "Jam {describe_route(net, found.route)}Tokens left: {describe_tokens(net, counts)}\n"
  if found.route.is_empty() { return "{text}No finish can be reached at all.\n" }

  (safe, risky) = (describe_steps(net, found.safe), describe_steps(net, found.risky))
  "{text}Safe instead: {safe}\nRisky steps: {risky}\n"
}

fn describe_steps(net: Net, steps: [Size]) -> Text {
  if steps.is_empty() { "none" } else { steps.map(step => net.steps[step].name).join(", ") }
}

fn describe_overflow(net: Net, overflow: Overflow) -> Text {
  place = net.places[overflow.place].name
  var text = "Overflow {describe_route(net, overflow.route)}"
  text.add("Step {net.steps[overflow.step].name} would put more in {place} than the ")
  text.add("{overflow.capacity} that its lane holds.\n")
  if overflow.capacity < Int.max_value() {
    text.add("Declare that place with 'room {overflow.capacity + 1}' or more, and search again.\n")
  }

  text
}

fn describe_route(net: Net, route: Route) -> Text {
  if route.is_empty() { return "at the start.\n" }
  var text = "after {counted(route.size, "step", "steps")}:\n"
  columns = "{route.size}".size + 2
  for i, step in route {
    text.add("{"{i + 1}".pad_start(columns)}. {net.steps[step].name}\n")
  }

  text
}

// Lists them as one side of a step is written.
fn describe_tokens(net: Net, counts: [Count]) -> Text {
  var items = List<Text>()
  for i, place in net.places {
    if counts[i] == 1 { items.push(place.name) }
    if counts[i] > 1 { items.push("{counts[i]} {place.name}") }
  }

  if items.is_empty() { "none" } else { items.join(", ") }
}

fn counted_states(count: Size) -> Text { counted(count, "state", "states") }

fn counted(count: Int, one: Str, many: Str) -> Text {
  "{count.with_commas()} {if count == 1 { one } else { many }}"
}
