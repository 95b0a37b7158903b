import tasks
import ./model
import ./net_file
import ./report

fn report_in_seconds(text: Str) -> Text {
  net = net_file.parse(text)
  tasks.isolated(tasks.Limits { cpu: :total(3s) }, () => report.describe(net, analyze(net, none)))
}

// The tap can be closed with any amount left.
fn tap(pints: Size) -> Text {
  "place beer = {pints}\nplace tap = 1\nstep pour: beer, tap -> tap\nstep close: tap ->\n"
}

test "a net with a finish line for each amount is searched in seconds" {
  set_time_limit(120s)
  var text = tap(30_000)
  for left in 0..=30_000 { text.add("finish tap = 0, beer = {left}\n") }

  expect report_in_seconds(text)
    == "No deadlock. The search is complete, with 60,002 states and 30,001 proper finishes.\n"
}

// None of these adds a state or a move. Some nets are small enough for the audit to search again.
test "a net is searched in seconds with 20,000 more lines of any kind" {
  set_time_limit(120s)
  (pints, line) = each(
    (50, "place pN"),
    (50, "step sN: 2 tap ->"),
    (50, "place pN\nfinish pN = 1"),
    (50, "finish beer = 100N"),
    (15_000, "finish beer = 100000N"),
    (30_000, "finish tap = 0, beer = 100000N"),
  )

  var text = tap(pints)
  for n in 0..20_000 { text.add("{line.replace("N", "{n}")}\n") }
  for left in 0..=pints { text.add("finish beer = {left}\n") }
  expect report_in_seconds(text).starts_with("No deadlock.")
}

// Returns none unless the verdict is "No deadlock", and otherwise whether the net has a jam.
fn check_warning_about_jams(net: Net) -> Bool? {
  finding = analyze(net, 150)
  if finding is not :no_deadlock(_, _, _) or net.finishes.is_empty() { return none }
  states = model.reachable(net, 150)
  has_jam = model.steps_to_finish(net, states).size < states.size
  expect not has_jam or report.describe(net, finding).ends_with("Search again with --jams.\n")
  has_jam
}

test "a net that has a jam never gets a clean report" {
  set_time_limit(120s)
  results = List
    .filled_by(1000, seed => u64(seed))
    .filter_map(seed => check_warning_about_jams(model.plant_with_repeats(seed)))
  expect results.count(has_jam => has_jam) >= 20 and results.count(has_jam => not has_jam) >= 20
}
