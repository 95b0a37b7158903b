// Runs the real main on a simulated machine. The tests in src/command/ share these helpers, and the
// ones here are about what happens when that machine lets the program down.
import sim
import system { FakeStdout }
import tasks
import server/scenarios { CommandResult, run_command, start_command }

pub const two_batches: [u8] = embed "../examples/two-batches.net"

pub fn with_tool(scene: fn()) {
  scenarios.run(main, autostart: false, files: [("two.net", two_batches.utf8_lossy())], scene)
}

pub fn expect_report(arguments: Str, net: Str, exit_code: u8, lines: Str) {
  with_tool(() => {
    expect run_command(arguments, input: net) == CommandResult { exit_code, stdout: "{lines}\n" }
  })
}

pub const countdown = "place a = 1000\nstep s: a ->\nfinish a = 0"

pub fn chilled_batches() -> Text {
  "{two_batches.utf8_lossy()}place chiller = 1\nstep run_chiller: chiller -> chiller\n"
}

pub const may_repeat =
  "Some steps may repeat forever, which can hide a jam. Search again with --jams."

pub const passed =
  "It passed a deadlock, which is a jam. Search again without --jams for the route."

test "a report that can't be delivered exits with 4" with scenarios {
  with_tool(() => {
    process = start_command("check two.net")
    process.close_output()
    expect process.wait_for_exit(1m) == 4
  })
}

// Nothing but the operating system limits main's memory, so this runs `check` under a limit of its
// own. The exit code for such a stop, 102, is the runtime's.
test "a search that runs out of memory prints nothing" with Stdout = FakeStdout.new() {
  set_time_limit(120s)
  sim.allow_panics(1)
  (finds_jams, verdict) = each((false, "No deadlock."), (true, "No jam."))
  limits = tasks.Limits { memory: 4 << 20 }
  expect tasks.isolated(
    limits,
    () => check(sample.brewery(11, 1, true), none, finds_jams),
  ) fails tasks.StopReport { reason: :memory, .. }
  expect Stdout.out.is_empty()

  // The same limit is enough for a small search.
  expect tasks.isolated(limits, () => check(sample.brewery(2, 1, true), none, finds_jams)) == 0
  expect Stdout.out.starts_with(verdict)
}
