// These tests run the real main on a simulated machine.
import sim
import system { FakeStdout }
import tasks
import server/scenarios { CommandResult, run_command, start_command, write_file }

const two_batches: [u8] = embed "../examples/two-batches.net"

fn with_tool(scene: fn()) {
  scenarios.run(main, autostart: false, files: [("two.net", two_batches.utf8_lossy())], scene)
}

fn expect_report(arguments: Str, net: Str, exit_code: u8, lines: Str) {
  with_tool(() => {
    expect run_command(arguments, input: net) == CommandResult { exit_code, stdout: "{lines}\n" }
  })
}

test "a deadlock is printed with its route and what's left" with scenarios {
  expect_report("check two.net", "", 1, """
    Deadlock after 1 step:
      1. connect_stout
    Tokens left: stout_holds_pipe, ale_in_fermenter
    Explored 2 states.
    """)
}

test "a deadlock at the start has no route" with scenarios {
  (tokens, left) = each((0, "none"), (2, "2 a"))
  expect_report("check -", "place a = {tokens}\nstep s: 3 a ->", 1, """
    Deadlock at the start.
    Tokens left: {left}
    Explored 1 state.
    """)
}

const countdown = "place a = 1000\nstep s: a ->\nfinish a = 0"

test "a complete search with no deadlock exits with 0" with scenarios {
  expect_report(
    each("check -", "check - --max-states 1001"),
    countdown,
    0,
    "No deadlock. The search is complete, with 1,001 states and 1 proper finish.",
  )
}

fn chilled_batches() -> Text {
  "{two_batches.utf8_lossy()}place chiller = 1\nstep run_chiller: chiller -> chiller\n"
}

test "a net that has a finish line and never stops may hide a jam" with scenarios {
  expect_report("check -", chilled_batches(), 0, """
    No deadlock. The search is complete, with 6 states and 0 proper finishes.
    Some step can always fire, which may hide a jam. Search again with --jams.
    """)
}

test "a net with no finish line gets no hint about jams" with scenarios {
  expect_report(
    "check -",
    "step idle: ->",
    0,
    "No deadlock. The search is complete, with 1 state and 0 proper finishes.",
  )
}

test "a search that's cut short has no verdict" with scenarios {
  expect_report(
    "check - --max-states 1000",
    countdown,
    3,
    "No verdict. The search stopped at its limit of 1,000 states.",
  )
}

test "an overflow is printed with its route and a remedy" with scenarios {
  expect_report("check -", "place kegs room 3\nstep fill: -> 2 kegs", 3, """
    Overflow after 1 step:
      1. fill
    Step fill would put more in kegs than the 3 that its lane holds.
    Declare that place with 'room 4' or more, and search again.
    No verdict. The search stopped after 2 states.
    """)
}

test "the widest lane has no remedy" with scenarios {
  expect_report("check -", "place kegs = {Int.max_value()}\nstep fill: -> kegs", 3, """
    Overflow at the start.
    Step fill would put more in kegs than the 9223372036854775807 that its lane holds.
    No verdict. The search stopped after 1 state.
    """)
}

fn refusal(message: Str) -> CommandResult {
  CommandResult { exit_code: 2, stderr: "brewjam: {message}\n" }
}

test "bad input exits with 2" with scenarios {
  with_tool(() => {
    write_file("binary", [u8(0xff)])
    expect run_command("check binary") == refusal("the net isn't UTF-8 text")
    expect run_command("check x") == refusal("\"x\": no such file or folder")
    expect run_command("check -", input: "") == refusal("the net has no steps")
    expect run_command("check -", input: "\nplace a\nplace a")
      == refusal("line 3: a is already declared")
    expect run_command("check two.net --max-states 0").exit_code == 2
    expect run_command("--help").stdout.contains("usage")
  })
}

// An editor that ends a line at a lone CR shows `spill` as a step, and it leads to a deadlock.
test "a step isn't lost in the comment above it" with scenarios {
  net = "place a = 1\nstep stir: a -> a\n# This may jam.\rstep spill: a ->\n"
  with_tool(() => {
    expect run_command("check -", input: net)
      == refusal("line 3: a line has to end with LF or CR LF, but this one ends with U+000D")
  })
}

test "a report that can't be delivered exits with 4" with scenarios {
  with_tool(() => {
    process = start_command("check two.net")
    process.close_output()
    expect process.wait_for_exit(1m) == 4
  })
}

// Nothing but the operating system limits main's memory, so this runs `check` under a limit of its
// own. The exit code for such a stop, 102, is the runtime's.
test "a search that runs out of memory prints nothing" with Stdout = FakeStdout.new() {
  set_time_limit(120s)
  sim.allow_panics(1)
  limits = tasks.Limits { memory: 4 << 20 }
  expect tasks.isolated(
    limits,
    () => check(sample.brewery(11, 1, true), none),
  ) fails tasks.StopReport { reason: :memory, .. }
  expect Stdout.out.is_empty()

  // The same limit is enough for a small search.
  expect tasks.isolated(limits, () => check(sample.brewery(2, 1, true), none)) == 0
  expect Stdout.out.starts_with("No deadlock.")
}

test "a sample is searched just as its printed net would be" with scenarios {
  (options, limit, exit_code) =
    each(("", "", 1), ("--batches 3 --seed 7 --careful", "", 0), ("--careful", "--max-states 5", 3))
  with_tool(() => {
    printed = run_command("sample --print {options}")
    searched = run_command("sample {options} {limit}")
    expect printed.exit_code == 0 and searched.exit_code == exit_code
    expect run_command("check - {limit}", input: printed.stdout) == searched
  })
}

test "a sample has from 1 to 1,000 batches" with scenarios {
  with_tool(() => {
    expect run_command("sample --batches {each(0, 1001)}").exit_code == 2
  })
}
