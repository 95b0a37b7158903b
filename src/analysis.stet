// Runs the search that was asked for, and has it audited. src/report.stet words what it finds.
import ./audit
import ./jams { Jams }
import ./net { Net }
import ./repeats
import ./route { Route }
import ./runs
import ./search
import ./stop { Stop }

pub type Finding =
  | no_deadlock(explored: Size, finishes: Size, warning: Warning?)
  | deadlock(explored: Size, route: Route)
  | no_jam(explored: Size)
  | jam(explored: Size, jams: Jams)
  | no_verdict(Stop)

// Why a net that has no deadlock may still have a jam.
pub type Warning =
  | never_stops  // Some step can fire in every state.
  | may_repeat   // The steps alone don't show that every route comes to a stop.

pub fn Finding.exit_code(self) -> u8 {
  match self {
    :no_deadlock(_, _, _) | :no_jam(_) => 0
    :deadlock(_, _) | :jam(_, _) => 1
    :no_verdict(_) => 3
  }
}

// If the search left any states, returns how many steps from the start the first is.
pub fn Finding.stopped_at(self) -> Size? {
  match self {
    :deadlock(_, route) => route.size
    :no_verdict(stop) => stop.depth()
    :no_deadlock(_, _, _) | :no_jam(_) | :jam(_, _) => none
  }
}

// An exit code of 0 means that the net is free of what was looked for, and 1 that it isn't. If the
// net has a finish line, a 0 with no warning also means that it has no jam. A deadlock that's said
// to have been passed can be reached.
pub spec fn Finding.is_true_of(self, net: Net, finds_jams: Bool) -> Bool {
  is_free = if finds_jams { runs.has_no_jam(net) } else { runs.has_no_deadlock(net) }
  has_warning = self is :no_deadlock(_, _, some(_))
  is_clean = @exit_code() == 0 and not has_warning and not net.finishes.is_empty()
  (@exit_code() != 0 or is_free)
    and (@exit_code() != 1 or not is_free)
    and (not is_clean or runs.has_no_jam(net))
    and if self is :no_verdict(stop) { stop.is_true_of(net) } else { true }
}

// A route is a shortest one to a real deadlock or jam, and a jam's safe and risky steps are right.
pub spec fn Finding.has_true_route(self, net: Net) -> Bool {
  match self {
    :deadlock(_, route) =>
      runs.ends_in_deadlock(net, route) and runs.has_no_deadlock_nearer(net, route.size)
    :jam(_, found) => found.are_true_of(net)
    :no_deadlock(_, _, _) | :no_jam(_) | :no_verdict(_) => true
  }
}

pub fn analyze(net: Net, max_states: Int?, finds_jams: Bool = false) -> Finding {
  proved require net.is_valid()
  claim result.is_true_of(net, finds_jams) and result.has_true_route(net)
  claim if result is :no_verdict(_) {
    audit.accepts_stop returned true
  } else {
    finds_jams or audit.accepts returned true
  }

  {
    if finds_jams { look_for_jams(net, max_states) } else { look_for_deadlock(net, max_states) }
  } catch stop {
    if not audit.accepts_stop(net, stop) { panic("ordinary counters don't bear out the overflow") }
    :no_verdict(stop)
  }
}

fn look_for_deadlock(net: Net, max_states: Int?) -> Finding {
  proved require net.is_valid()
  claim if succeeds { audit.accepts returned true }
  claim if succeeds and result is :no_deadlock(_, _, _) { runs.has_no_deadlock(net) }

  outcome = search.explore(net, max_states)
  if not audit.accepts(net, outcome) { panic("ordinary counters don't bear out the search") }

  match outcome.verdict {
    :deadlock_free(finishes) =>
      :no_deadlock(outcome.explored, finishes, hidden_jam_warning(net, finishes))
    :deadlock(route) => :deadlock(outcome.explored, route)
  }
}

// This is for a net with no deadlock, in which the search found that many proper finishes.
fn hidden_jam_warning(net: Net, finishes: Size) -> Warning? {
  proved require net.is_valid() and runs.has_no_deadlock(net)
  claim result is not none or net.finishes.is_empty() or runs.has_no_jam(net)

  if net.finishes.is_empty() { return none }
  if finishes == 0 { return :never_stops }
  if repeats.may_run_forever(net) { :may_repeat } else { none }
}

fn look_for_jams(net: Net, max_states: Int?) -> Finding {
  proved require net.is_valid()
  claim if succeeds and result.exit_code() == 0 { runs.has_no_jam(net) }
  claim if succeeds and result.exit_code() == 1 { not runs.has_no_jam(net) }

  survey = jams.survey(net, max_states)
  if survey.jams is some(found) { :jam(survey.states, found) } else { :no_jam(survey.states) }
}
