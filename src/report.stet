// Searches a net, and words the result for the planner.
import ./audit
import ./jams { Jams }
import ./net { Count, Net }
import ./repeats
import ./route { Route }
import ./runs
import ./search
import ./stop { Overflow, Stop }

pub table Answer | exit_code: u8 {
  deadlock_free  | 0
  deadlock       | 1
  jam_free       | 0
  jam            | 1
  unknown        | 3
}

// A line about jams, which follows the verdict.
pub table Warning | line: Str {
  never_stops     | "Some step can always fire, which may hide a jam. Search again with --jams."
  may_repeat      | "Some steps may repeat forever, which can hide a jam. Search again with --jams."
  deadlock        | "It passed a deadlock, which is a jam. Search again without --jams for the route."
}

pub data Report {
  answer: Answer,
  warning: Warning? = none,
  text: Text,
  stopped_at: Size? = none,  // If the search left any states, how many steps away the first is.
}

// An exit code of 0 means that the net is free of what was looked for, and 1 that it isn't. If the
// net has a finish line, a 0 with no warning also means that it has no jam. A deadlock that's
// warned of can be reached.
pub spec fn Report.is_true_of(self, net: Net, finds_jams: Bool) -> Bool {
  is_free = if finds_jams { runs.has_no_jam(net) } else { runs.has_no_deadlock(net) }
  is_clean = @answer.exit_code == 0 and @warning is none and not net.finishes.is_empty()
  (@answer.exit_code != 0 or is_free)
    and (@answer.exit_code != 1 or not is_free)
    and (not is_clean or runs.has_no_jam(net))
    and (@warning != :deadlock or not runs.has_no_deadlock(net))
}

fn Report.with_warning(take self, warning: Warning?) -> Report {
  some(given) = warning else return self
  Report { ..self, warning, text: "{@text}{given.line}\n" }
}

pub fn analyze(net: Net, max_states: Int?, finds_jams: Bool = false) -> Report {
  proved require net.is_valid()
  claim finds_jams or audit.accepts returned true or audit.accepts_stop returned true
  claim result.is_true_of(net, finds_jams)

  reach_verdict(net, max_states, finds_jams) catch stop { without_verdict(net, stop) }
}

// Fails with a `Stop` if the search ends without one.
pub fn reach_verdict(net: Net, max_states: Int?, finds_jams: Bool) -> Report {
  proved require net.is_valid()
  claim if succeeds { result.is_true_of(net, finds_jams) }
  claim if fails stop { stop.is_true_of(net) }

  (if finds_jams {
    analyze_jams(net, max_states)
  } else {
    analyze_deadlocks(net, max_states)
  }) catch stop {
    if not audit.accepts_stop(net, stop) { panic("ordinary counters don't bear out the overflow") }
    fail stop
  }
}

fn analyze_deadlocks(net: Net, max_states: Int?) -> Report {
  proved require net.is_valid()
  claim if succeeds { audit.accepts returned true }
  claim if succeeds and result.answer is :deadlock_free { runs.has_no_deadlock(net) }

  outcome = search.explore(net, max_states)
  if not audit.accepts(net, outcome) { panic("ordinary counters don't bear out the search") }

  explored = counted(outcome.explored, "state", "states")
  match outcome.verdict {
    :deadlock_free(count) => {
      finishes = counted(count, "proper finish", "proper finishes")
      text = "No deadlock. The search is complete, with {explored} and {finishes}.\n"
      Report { answer: :deadlock_free, text }.with_warning(hidden_jam_warning(net, count))
    }
    :deadlock(route) => Report {
      answer: :deadlock,
      text: "{describe_deadlock(net, route)}Explored {explored}.\n",
      stopped_at: route.size,
    }
  }
}

// This is for a net with no deadlock, in which the search found that many proper finishes.
fn hidden_jam_warning(net: Net, finishes: Size) -> Warning? {
  proved require net.is_valid() and runs.has_no_deadlock(net)
  claim result is not none or net.finishes.is_empty() or runs.has_no_jam(net)

  if net.finishes.is_empty() { return none }
  if finishes == 0 { return :never_stops }
  if repeats.may_run_forever(net) { :may_repeat } else { none }
}

fn analyze_jams(net: Net, max_states: Int?) -> Report {
  proved require net.is_valid()
  claim if succeeds and result.answer.exit_code == 0 { runs.has_no_jam(net) }
  claim if succeeds and result.answer.exit_code == 1 { not runs.has_no_jam(net) }

  survey = jams.survey(net, max_states)
  complete = "The search is complete, with {counted(survey.states, "state", "states")}"
  found = survey.jams else return Report { answer: :jam_free, text: "No jam. {complete}.\n" }
  Report {
    answer: :jam,
    text: "{describe_jams(net, found)}{complete} and {counted(found.count, "jam", "jams")}.\n",
  }
}

pub fn without_verdict(net: Net, stop: Stop) -> Report {
  claim result.answer is :unknown and (result.warning == :deadlock) == stop.has_passed_deadlock

  explored = counted(stop.explored, "state", "states")
  text = match stop.cause {
    :overflow(overflow, _) =>
      "{describe_overflow(net, overflow)}No verdict. The search stopped after {explored}.\n"
    :limit(_) => "No verdict. The search stopped at its limit of {explored}.\n"
  }

  warning: Warning? = if stop.has_passed_deadlock { :deadlock } else { none }
  Report { answer: :unknown, text, stopped_at: stop.depth() }.with_warning(warning)
}

fn describe_deadlock(net: Net, route: Route) -> Text {
  proved require net.is_valid()

  // Only a real deadlock is ever described, and only by a shortest route.
  proved require runs.ends_in_deadlock(net, route) and runs.has_no_deadlock_nearer(net, route.size)

  counts = net.replay(route) else panic("the audit followed the route")
  "Deadlock {describe_route(net, route)}Tokens left: {describe_tokens(net, counts)}\n"
}

fn describe_jams(net: Net, found: Jams) -> Text {
  proved require net.is_valid() and found.are_true_of(net)

  counts = net.replay(found.route) else panic("ordinary counters don't bear out the route")
  text = "Jam {describe_route(net, found.route)}Tokens left: {describe_tokens(net, counts)}\n"
  if found.route.is_empty() { return "{text}No finish can be reached at all.\n" }

  (safe, risky) = (describe_steps(net, found.safe), describe_steps(net, found.risky))
  "{text}Safe instead: {safe}\nRisky steps: {risky}\n"
}

fn describe_steps(net: Net, steps: [Size]) -> Text {
  if steps.is_empty() { "none" } else { steps.map(step => net.steps[step].name).join(", ") }
}

fn describe_overflow(net: Net, overflow: Overflow) -> Text {
  place = net.places[overflow.place].name
  var text = "Overflow {describe_route(net, overflow.route)}"
  text.add("Step {net.steps[overflow.step].name} would put more in {place} than the ")
  text.add("{overflow.capacity} that its lane holds.\n")
  if overflow.capacity < Int.max_value() {
    text.add("Declare that place with 'room {overflow.capacity + 1}' or more, and search again.\n")
  }

  text
}

fn describe_route(net: Net, route: Route) -> Text {
  if route.is_empty() { return "at the start.\n" }
  var text = "after {counted(route.size, "step", "steps")}:\n"
  width = "{route.size}".size + 2
  for i, step in route {
    text.add("{"{i + 1}".pad_start(width)}. {net.steps[step].name}\n")
  }

  text
}

// Lists them as one side of a step is written.
fn describe_tokens(net: Net, counts: [Count]) -> Text {
  var items = List<Text>()
  for i, place in net.places {
    if counts[i] == 1 { items.push(place.name) }
    if counts[i] > 1 { items.push("{counts[i]} {place.name}") }
  }

  if items.is_empty() { "none" } else { items.join(", ") }
}

fn counted(count: Int, one: Str, many: Str) -> Text {
  "{count.with_commas()} {if count == 1 { one } else { many }}"
}
