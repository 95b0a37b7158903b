// These tests run the real main on a simulated machine.
import sim
import system { FakeStdout }
import tasks
import server/scenarios { CommandResult, run_command, start_command, write_file }

const two_batches: [u8] = embed "../examples/two-batches.net"

fn with_tool(scene: fn()) {
  scenarios.run(main, autostart: false, files: [("two.net", two_batches.utf8_lossy())], scene)
}

fn expect_report(arguments: Str, net: Str, exit_code: u8, lines: Str) {
  with_tool(() => {
    expect run_command(arguments, input: net) == CommandResult { exit_code, stdout: "{lines}\n" }
  })
}

test "a deadlock is printed with its route and what's left" with scenarios {
  expect_report("check two.net", "", 1, """
    Deadlock after 1 step:
      1. connect_stout
    Tokens left: stout_holds_pipe, ale_in_fermenter
    Explored 2 states.
    """)
}

test "a step that changes nothing only holds off a deadlock while it can fire" with scenarios {
  net = """
    place ale = 3
    place orders = 2
    place sold room 2
    step chill: 2 ale -> 2 ale
    step sell: ale, orders -> sold
    finish ale = 0
    """
  expect_report("check -", net, 1, """
    Deadlock after 2 steps:
      1. sell
      2. sell
    Tokens left: ale, 2 sold
    Explored 3 states.
    """)
}

test "a deadlock at the start has no route" with scenarios {
  (tokens, left) = each((0, "none"), (2, "2 a"))
  expect_report("check -", "place a = {tokens}\nstep s: 3 a ->", 1, """
    Deadlock at the start.
    Tokens left: {left}
    Explored 1 state.
    """)
}

const countdown = "place a = 1000\nstep s: a ->\nfinish a = 0"

test "a complete search with no deadlock exits with 0" with scenarios {
  expect_report(
    each("check -", "check - --max-states 1001"),
    countdown,
    0,
    "No deadlock. The search is complete, with 1,001 states and 1 proper finish.",
  )
}

fn chilled_batches() -> Text {
  "{two_batches.utf8_lossy()}place chiller = 1\nstep run_chiller: chiller -> chiller\n"
}

test "a net that has a finish line and never stops may hide a jam" with scenarios {
  expect_report("check -", chilled_batches(), 0, """
    No deadlock. The search is complete, with 6 states and 0 proper finishes.
    Some step can always fire, which may hide a jam. Search again with --jams.
    """)
}

const may_repeat = "Some steps may repeat forever, which can hide a jam. Search again with --jams."

test "a jam may be hidden though another route finishes properly" with scenarios {
  net = "{two_batches.utf8_lossy()}step chill_ale: ale_in_fermenter -> ale_in_fermenter\n"
  expect_report("check -", net, 0, """
    No deadlock. The search is complete, with 6 states and 1 proper finish.
    {may_repeat}
    """)
}

test "rework that uses up its retries gets no warning" with scenarios {
  net = """
    place wort = 1
    place retries = 2
    place cloudy
    place kegs
    place filter = 1
    step filter: wort, filter -> cloudy, filter
    step rework: cloudy, retries -> wort
    step keg: cloudy -> kegs
    finish kegs = 1
    """
  expect_report(
    "check -",
    net,
    0,
    "No deadlock. The search is complete, with 9 states and 3 proper finishes.",
  )
}

test "endless rework gets a warning though it hides no jam, and then the rooms" with scenarios {
  net = """
    place wort = 2
    place cloudy
    place kegs
    step filter: wort -> cloudy
    step rework: cloudy -> wort
    step keg: cloudy -> 4 kegs
    finish wort = 0, cloudy = 0
    """
  expect_report("check - --widen", net, 0, """
    No deadlock. The search is complete, with 6 states and 1 proper finish.
    {may_repeat}
    Widened: cloudy room 3, kegs room 15
    """)
}

test "a net with no finish line gets no warning about jams" with scenarios {
  expect_report(
    "check -",
    "step idle: ->",
    0,
    "No deadlock. The search is complete, with 1 state and 0 proper finishes.",
  )
}

test "a search that's cut short has no verdict" with scenarios {
  expect_report(
    "check - --max-states 1000 {each("", "--jams")}",
    countdown,
    3,
    "No verdict. The search stopped at its limit of 1,000 states.",
  )
}

test "an overflow is printed with its route and a remedy" with scenarios {
  expect_report("check -", "place kegs room 3\nstep fill: -> 2 kegs", 3, """
    Overflow after 1 step:
      1. fill
    Step fill would put more in kegs than the 3 that its lane holds.
    Declare that place with 'room 4' or more, and search again.
    No verdict. The search stopped after 2 states.
    """)
}

test "the widest lane has no remedy" with scenarios {
  expect_report("check -", "place kegs = {Int.max_value()}\nstep fill: -> kegs", 3, """
    Overflow at the start.
    Step fill would put more in kegs than the 9223372036854775807 that its lane holds.
    No verdict. The search stopped after 1 state.
    """)
}

fn refusal(message: Str) -> CommandResult {
  CommandResult { exit_code: 2, stderr: "brewjam: {message}\n" }
}

test "bad input exits with 2" with scenarios {
  with_tool(() => {
    write_file("binary", [u8(0xff)])
    expect run_command("check binary") == refusal("the net isn't UTF-8 text")
    expect run_command("check x") == refusal("\"x\": no such file or folder")
    expect run_command("check -", input: "") == refusal("the net has no steps")
    expect run_command("check -", input: "\nplace a\nplace a")
      == refusal("line 3: a is already declared")
    expect run_command("check two.net --max-states 0").exit_code == 2
    expect run_command("--help").stdout.contains("usage")
  })
}

// An editor that ends a line at a lone CR shows `spill` as a step, and it leads to a deadlock.
test "a step isn't lost in the comment above it" with scenarios {
  net = "place a = 1\nstep stir: a -> a\n# This may deadlock.\rstep spill: a ->\n"
  with_tool(() => {
    expect run_command("check -", input: net)
      == refusal("line 3: a line has to end with LF or CR LF, but this one ends with U+000D")
  })
}

test "a report that can't be delivered exits with 4" with scenarios {
  with_tool(() => {
    process = start_command("check two.net")
    process.close_output()
    expect process.wait_for_exit(1m) == 4
  })
}

// Nothing but the operating system limits main's memory, so this runs `check` under a limit of its
// own. The exit code for such a stop, 102, is the runtime's.
test "a search that runs out of memory prints nothing" with Stdout = FakeStdout.new() {
  set_time_limit(120s)
  sim.allow_panics(1)
  (finds_jams, verdict) = each((false, "No deadlock."), (true, "No jam."))
  limits = tasks.Limits { memory: 4 << 20 }
  expect tasks.isolated(
    limits,
    () => check(sample.brewery(11, 1, true), none, finds_jams),
  ) fails tasks.StopReport { reason: :memory, .. }
  expect Stdout.out.is_empty()

  // The same limit is enough for a small search.
  expect tasks.isolated(limits, () => check(sample.brewery(2, 1, true), none, finds_jams)) == 0
  expect Stdout.out.starts_with(verdict)
}

test "a sample is searched just as its printed net would be" with scenarios {
  (options, limit, exit_code) =
    each(("", "", 1), ("--batches 3 --seed 7 --careful", "", 0), ("--careful", "--max-states 5", 3))
  with_tool(() => {
    printed = run_command("sample --print {options}")
    searched = run_command("sample {options} {limit}")
    expect printed.exit_code == 0 and searched.exit_code == exit_code
    expect run_command("check - {limit}", input: printed.stdout) == searched
  })
}

test "a sample has from 1 to 1,000 batches" with scenarios {
  with_tool(() => {
    expect run_command("sample --batches {each(0, 1001)}").exit_code == 2
  })
}

test "a jam is found behind a step that repeats" with scenarios {
  expect_report("check --jams -", chilled_batches(), 1, """
    Jam after 1 step:
      1. connect_stout
    Tokens left: stout_holds_pipe, ale_in_fermenter, chiller
    Safe instead: keg_ale
    Risky steps: connect_stout
    The search is complete, with 6 states and 1 jam.
    """)
}

test "a plant that runs forever can name its idle state as its finish" with scenarios {
  net = """
    place pump = 1
    place hose = 1
    place ale_idle = 1
    place ale_has_pump
    place ale_moving
    place stout_idle = 1
    place stout_has_hose
    place stout_moving
    place washer = 1
    place washing
    step start_wash: washer -> washing
    step end_wash: washing -> washer
    step ale_take_pump: ale_idle, pump -> ale_has_pump
    step ale_take_hose: ale_has_pump, hose -> ale_moving
    step ale_done: ale_moving -> ale_idle, pump, hose
    step stout_take_hose: stout_idle, hose -> stout_has_hose
    step stout_take_pump: stout_has_hose, pump -> stout_moving
    step stout_done: stout_moving -> stout_idle, pump, hose
    finish ale_idle = 1, stout_idle = 1
    """
  expect_report("check --jams -", net, 1, """
    Jam after 2 steps:
      1. ale_take_pump
      2. stout_take_hose
    Tokens left: ale_has_pump, stout_has_hose, washer
    Safe instead: ale_take_hose
    Risky steps: ale_take_pump, stout_take_hose
    The search is complete, with 12 states and 2 jams.
    """)
}

test "a jam at the start has no safe or risky steps" with scenarios {
  net = """
    place malt = 3
    place wort
    place kegs
    step mash: 2 malt -> wort
    step keg: wort -> kegs
    finish kegs = 2
    """
  expect_report("check --jams --max-states 3 -", net, 1, """
    Jam at the start.
    Tokens left: 3 malt
    No finish can be reached at all.
    The search is complete, with 3 states and 3 jams.
    """)
}

test "no step is safe instead if the plant had already finished" with scenarios {
  net = """
    place wort = 1
    place beer
    place sour
    step ferment: wort -> beer
    step spoil: beer -> sour
    step dump: sour ->
    finish beer = 1
    """
  expect_report("check --jams -", net, 1, """
    Jam after 2 steps:
      1. ferment
      2. spoil
    Tokens left: sour
    Safe instead: none
    Risky steps: spoil
    The search is complete, with 4 states and 2 jams.
    """)
}

const passed = "It passed a deadlock, which is a jam. Search again without --jams for the route."

test "a search for jams that reaches its limit says if it has passed a deadlock" with scenarios {
  (limit, report) = each((28_172, "28,172 states."), (28_173, "28,173 states.\n{passed}"))
  expect_report(
    "sample --batches 12 --jams --max-states {limit}",
    "",
    3,
    "No verdict. The search stopped at its limit of {report}",
  )
}

test "an overflow stops the search for jams, which says that it passed a deadlock" with scenarios {
  net = """
    place wort = 1
    place fermenting
    place yeast
    place beer
    step dump: wort ->
    step pitch: wort -> fermenting
    step crop: fermenting -> fermenting, yeast
    step rack: fermenting -> beer
    finish beer = 1
    """
  expect_report("check --jams -", net, 3, """
    Overflow after 2 steps:
      1. pitch
      2. crop
    Step crop would put more in yeast than the 1 that its lane holds.
    Declare that place with 'room 2' or more, and search again.
    No verdict. The search stopped after 4 states.
    {passed}
    """)
}

test "safe and risky steps are listed in the net's order" with scenarios {
  net = """
    place wort = 1
    place beer
    step spill: beer ->
    step lager: wort -> beer
    step dump: wort ->
    step ale: wort -> beer
    finish beer = 1
    """
  expect_report("check --jams -", net, 1, """
    Jam after 1 step:
      1. dump
    Tokens left: none
    Safe instead: lager, ale
    Risky steps: spill, dump
    The search is complete, with 3 states and 1 jam.
    """)
}

test "a complete search with no jam exits with 0" with scenarios {
  (arguments, net, states) = each(
    ("sample --batches 4 --careful --jams", "", "2,152 states"),
    ("check - --jams --max-states 1001", countdown, "1,001 states"),
    ("check - --jams", "place a\nstep idle: ->\nfinish a = 0", "1 state"),
  )
  expect_report(arguments, net, 0, "No jam. The search is complete, with {states}.")
}

test "--jams needs a finish line" with scenarios {
  net = "place chiller = 1\nstep run_chiller: chiller -> chiller\n"
  with_tool(() => {
    expect run_command("check --jams -", input: net) == refusal("--jams needs a finish line")
  })
}

test "--print ignores --jams" with scenarios {
  with_tool(() => {
    expect run_command("sample --print --jams") == run_command("sample --print")
  })
}

test "a jam that's warned of is found by --jams" with scenarios {
  net = """
    place wort = 1
    place sour
    step sell: wort ->
    step spoil: wort -> sour
    step stir: sour -> sour
    finish wort = 0, sour = 0
    """
  with_tool(() => {
    expect run_command("check -", input: net).stdout
      == "No deadlock. The search is complete, with 3 states and 1 proper finish.\n{may_repeat}\n"
    expect run_command("check - --jams", input: net).stdout.starts_with("Jam after 1 step:")
  })
}

test "a name can't have a combining mark" with scenarios {
  with_tool(() => {
    expect run_command("check -", input: "place a\u{308}\nstep idle: ->").exit_code == 2
    expect run_command("check -", input: "place \u{e4}\nstep idle: ->").exit_code == 0
  })
}

const five_steps = """
  place orders = 12
  place tun = 1
  place kettle = 1
  place fv = 6
  place bbt = 3
  place mashing
  place boiling
  place fermenting
  place conditioning
  place spent_grain
  place kegs
  step mash: orders, tun -> mashing
  step lauter: mashing, kettle -> boiling, tun, spent_grain
  step knock_out: boiling, fv -> fermenting, kettle
  step rack: fermenting, bbt -> conditioning, fv
  step keg: conditioning -> bbt, 20 kegs
  finish orders = 0, fv = 6, bbt = 3, tun = 1, kettle = 1
  """

test "--widen gives a verdict in one run, and lists the rooms" with scenarios {
  expect_report("check - --widen", five_steps, 0, """
    No deadlock. The search is complete, with 840 states and 1 proper finish.
    Widened: fermenting room 7, conditioning room 3, spent_grain room 15, kegs room 255
    """)
}

test "--widen counts each state once, however often lanes grow" with scenarios {
  expect_report("check - --widen --jams --max-states 840", five_steps, 0, """
    No jam. The search is complete, with 840 states.
    Widened: fermenting room 7, conditioning room 3, spent_grain room 15, kegs room 255
    """)
}

test "the listed rooms can be copied into the net" with scenarios {
  arguments = "check - {each("", "--jams")} {each("", "--max-states 100")}"
  with_tool(() => {
    widened = run_command("{arguments} --widen", input: five_steps)
    (verdict, some(rooms)) = widened.stdout.cut_text("Widened: ") else panic("no lane grew")
    var net: Text = five_steps
    for item in rooms.trim().split_text(", ") {
      (name, _) = item.cut(' ')
      net = net.replace("place {name}\n", "place {item}\n")
    }

    expect run_command(arguments, input: net) == CommandResult { ..widened, stdout: verdict }
  })
}

test "--widen adds nothing if no lane is full" with scenarios {
  expect_report("check two.net --widen", "", 1, """
    Deadlock after 1 step:
      1. connect_stout
    Tokens left: stout_holds_pipe, ale_in_fermenter
    Explored 2 states.
    """)
}

const bottling = """
  place orders = 4
  place line = 1
  place broken
  place bottles
  step bottle: orders, line -> line, 600 bottles
  step break: line -> broken
  finish orders = 0
  """

test "a count that would come after the deadlock widens nothing" with scenarios {
  expect_report("check - --widen", bottling, 1, """
    Deadlock after 1 step:
      1. break
    Tokens left: 4 orders, broken
    Explored 3 states.
    Widened: bottles room 2047
    """)
}

test "the search for jams goes on widening past a deadlock" with scenarios {
  expect_report("check - --widen --jams", bottling, 1, """
    Jam after 1 step:
      1. break
    Tokens left: 4 orders, broken
    Safe instead: bottle
    Risky steps: break
    The search is complete, with 10 states and 4 jams.
    Widened: bottles room 4095
    """)
}

test "a count that keeps growing gets room as far as the limit" with scenarios {
  (limit, room) = each((127, 127), (128, 255))
  net = "place yeast room 5\nstep grow: -> yeast\n"
  expect_report("check - --widen --max-states {limit}", net, 3, """
    No verdict. The search stopped at its limit of {limit} states.
    Widened: yeast room {room}
    """)
}

test "the rooms come after the warning about jams" with scenarios {
  net = """
    place kegs
    place orders = 2
    place chiller = 1
    step keg: orders -> 4 kegs
    step run_chiller: chiller -> chiller
    finish orders = 0
    """
  expect_report("check --widen -", net, 0, """
    No deadlock. The search is complete, with 3 states and 0 proper finishes.
    Some step can always fire, which may hide a jam. Search again with --jams.
    Widened: kegs room 15
    """)
}

test "the rooms come after the line about a deadlock that was passed" with scenarios {
  expect_report("check - --widen --jams --max-states 4", bottling, 3, """
    No verdict. The search stopped at its limit of 4 states.
    {passed}
    Widened: bottles room 2047
    """)
}

test "sample doesn't take --widen" with scenarios {
  with_tool(() => { expect run_command("sample --widen").exit_code == 2 })
}

test "a long route's numbers line up, and its steps are in the net's order" with scenarios {
  net = """
    place ale = 6
    place stout = 5
    place kegs room 11
    place driver = 1
    step keg_stout: stout -> kegs
    step keg_ale: ale -> kegs
    finish kegs = 11, driver = 0
    """
  expect_report("check -", net, 1, """
    Deadlock after 11 steps:
       1. keg_stout
       2. keg_stout
       3. keg_stout
       4. keg_stout
       5. keg_stout
       6. keg_ale
       7. keg_ale
       8. keg_ale
       9. keg_ale
      10. keg_ale
      11. keg_ale
    Tokens left: 11 kegs, driver
    Explored 42 states.
    """)
}

test "a net may have a byte-order mark, CR LF and any letters" with scenarios {
  net = """
    \u{feff}# Either is fine.
    place wort = 1
    place Märzen
    place stout
    step lager: wort -> Märzen # cold
    step roast: wort -> stout
    finish Märzen = 1
    finish stout = 1

    """
  expect_report(
    "check -",
    net.replace("\n", "\r\n"),
    0,
    "No deadlock. The search is complete, with 3 states and 2 proper finishes.",
  )
}

test "a place can't be used before it's declared" with scenarios {
  net = "place wort = 1\n\nstep keg: wort -> kegs\nplace kegs\n"
  with_tool(() => {
    expect run_command("check -", input: net)
      == refusal("line 3: no place called kegs is declared above")
  })
}

test "the widest lane still overflows, after the places before it have grown" with scenarios {
  net = """
    place foam = 1
    place litres = 9223372036854775807
    place labels = 1
    step fill: -> labels, litres, foam
    finish foam = 1
    """
  expect_report("check - --widen", net, 3, """
    Overflow at the start.
    Step fill would put more in litres than the 9223372036854775807 that its lane holds.
    No verdict. The search stopped after 1 state.
    Widened: foam room 3
    """)
}

test "a lane that fills late only grows as far as the deadlock" with scenarios {
  net = """
    place wort = 8
    place brewed room 8
    place beer
    place poured
    place served room 60
    place tap = 1
    step brew: wort -> brewed
    step broach: 8 brewed -> 60 beer
    step pour: beer, tap -> poured, served, tap
    step break: tap, 2 served -> 2 served
    finish beer = 0, wort = 0, brewed = 0
    """
  expect_report("check - --widen", net, 1, """
    Deadlock after 12 steps:
       1. brew
       2. brew
       3. brew
       4. brew
       5. brew
       6. brew
       7. brew
       8. brew
       9. broach
      10. pour
      11. pour
      12. break
    Tokens left: 58 beer, 2 poured, 2 served
    Explored 14 states.
    Widened: poured room 7
    """)
}

test "a sample of two batches deadlocks over its only pipe" with scenarios {
  expect_report("sample --batches 2", "", 1, """
    Deadlock after 5 steps:
      1. batch1.fill_mash_tun1
      2. batch1.connect_pipe1_to_kettle1
      3. batch1.pump_to_kettle1
      4. batch2.fill_mash_tun1
      5. batch2.connect_pipe1_to_kettle1
    Tokens left: fermenter1, bright_tank1, batch1.in_kettle1, batch2.in_mash_tun1_with_pipe1
    Explored 14 states.
    """)
}
