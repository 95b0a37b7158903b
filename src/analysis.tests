import tasks
import ./model
import ./net_file
import ./report
import ./widen { print_widened }

pub data Printed { text: Text, exit_code: u8 }

pub fn print_as_declared(net: Net, max_states: Int?, finds_jams: Bool) -> Printed {
  finding = analyze(net, max_states, finds_jams)
  Printed { text: report.describe(net, finding), exit_code: finding.exit_code() }
}

fn report_in_seconds(text: Str) -> Text {
  net = net_file.parse(text)
  tasks.isolated(tasks.Limits { cpu: :total(3s) }, () => print_as_declared(net, none, false).text)
}

// The tap can be closed with any amount left.
fn tap(pints: Size) -> Text {
  "place beer = {pints}\nplace tap = 1\nstep pour: beer, tap -> tap\nstep close: tap ->\n"
}

test "a net with a finish line for each amount is searched in seconds" {
  set_time_limit(120s)
  var text = tap(30_000)
  for left in 0..=30_000 { text.add("finish tap = 0, beer = {left}\n") }

  expect report_in_seconds(text)
    == "No deadlock. The search is complete, with 60,002 states and 30,001 proper finishes.\n"
}

// None of these adds a state or a move. Some nets are small enough for the audit to search again.
test "a net is searched in seconds with 20,000 more lines of any kind" {
  set_time_limit(120s)
  (pints, line) = each(
    (50, "place pN"),
    (50, "step sN: 2 tap ->"),
    (50, "place pN\nfinish pN = 1"),
    (50, "finish beer = 100N"),
    (15_000, "finish beer = 100000N"),
    (30_000, "finish tap = 0, beer = 100000N"),
  )

  var text = tap(pints)
  for n in 0..20_000 { text.add("{line.replace("N", "{n}")}\n") }
  for left in 0..=pints { text.add("finish beer = {left}\n") }
  expect report_in_seconds(text).starts_with("No deadlock.")
}

// Returns none unless the verdict is "No deadlock", and otherwise whether the net has a jam.
fn check_warning_about_jams(net: Net) -> Bool? {
  finding = analyze(net, 150)
  if finding is not :no_deadlock(_, _, _) or net.finishes.is_empty() { return none }
  states = model.reachable(net, 150)
  has_jam = model.steps_to_finish(net, states).size < states.size
  expect not has_jam or report.describe(net, finding).ends_with("Search again with --jams.\n")
  has_jam
}

test "a net that has a jam never gets a clean report" {
  set_time_limit(120s)
  results = List
    .filled_by(1000, seed => u64(seed))
    .filter_map(seed => check_warning_about_jams(model.plant_with_repeats(seed)))
  expect results.count(has_jam => has_jam) >= 20 and results.count(has_jam => not has_jam) >= 20
}

// Returns none unless the search for jams has no verdict, and otherwise whether it passed a
// deadlock.
fn compare_searches(net: Net, limit: Int, widens: Bool) -> Bool? {
  [for_jams, for_deadlocks] = [true, false].map(finds_jams => {
    if widens {
      print_widened(net, limit, finds_jams)
    } else {
      print_as_declared(net, limit, finds_jams)
    }
  }) else panic("there are two searches")

  is_said = for_jams.text.contains("It passed a deadlock")
  expect is_said == (for_jams.exit_code == 3 and for_deadlocks.exit_code == 1)
  expect not for_deadlocks.text.contains("It passed")
  if for_jams.exit_code == 3 { is_said } else { none }
}

test "--jams says that it passed a deadlock just when the other search reports one" {
  set_time_limit(120s)
  widens = each(false, true)
  results = List.filled_by(1500, seed => u64(seed)).filter_map(seed => {
    net = if seed % 3 == 0 { model.plant_with_repeats(seed) } else { model.tight_net(seed) }
    compare_searches(net, 1 + Int(seed % 50), widens)
  })

  expect results.count(is_said => is_said) >= 20 and results.count(is_said => not is_said) >= 20
}
