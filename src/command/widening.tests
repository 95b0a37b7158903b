// The reports of --widen.
import server/scenarios { CommandResult, run_command }
import ../main { expect_report, may_repeat, passed, with_tool }

const five_steps = """
  place orders = 12
  place tun = 1
  place kettle = 1
  place fv = 6
  place bbt = 3
  place mashing
  place boiling
  place fermenting
  place conditioning
  place spent_grain
  place kegs
  step mash: orders, tun -> mashing
  step lauter: mashing, kettle -> boiling, tun, spent_grain
  step knock_out: boiling, fv -> fermenting, kettle
  step rack: fermenting, bbt -> conditioning, fv
  step keg: conditioning -> bbt, 20 kegs
  finish orders = 0, fv = 6, bbt = 3, tun = 1, kettle = 1
  """

test "--widen gives a verdict in one run, and lists the rooms" with scenarios {
  expect_report("check - --widen", five_steps, 0, """
    No deadlock. The search is complete, with 840 states and 1 proper finish.
    Widened: fermenting room 7, conditioning room 3, spent_grain room 15, kegs room 255
    """)
}

test "--widen counts each state once, however often lanes grow" with scenarios {
  expect_report("check - --widen --jams --max-states 840", five_steps, 0, """
    No jam. The search is complete, with 840 states.
    Widened: fermenting room 7, conditioning room 3, spent_grain room 15, kegs room 255
    """)
}

test "the listed rooms can be copied into the net" with scenarios {
  arguments = "check - {each("", "--jams")} {each("", "--max-states 100")}"
  with_tool(() => {
    widened = run_command("{arguments} --widen", input: five_steps)
    (verdict, some(rooms)) = widened.stdout.cut_text("Widened: ") else panic("no lane grew")
    var net: Text = five_steps
    for item in rooms.trim().split_text(", ") {
      (name, _) = item.cut(' ')
      net = net.replace("place {name}\n", "place {item}\n")
    }

    expect run_command(arguments, input: net) == CommandResult { ..widened, stdout: verdict }
  })
}

test "--widen adds nothing if no lane is full" with scenarios {
  expect_report("check two.net --widen", "", 1, """
    Deadlock after 1 step:
      1. connect_stout
    Tokens left: stout_holds_pipe, ale_in_fermenter
    Explored 2 states.
    """)
}

const bottling = """
  place orders = 4
  place line = 1
  place broken
  place bottles
  step bottle: orders, line -> line, 600 bottles
  step break: line -> broken
  finish orders = 0
  """

test "a count that would come after the deadlock widens nothing" with scenarios {
  expect_report("check - --widen", bottling, 1, """
    Deadlock after 1 step:
      1. break
    Tokens left: 4 orders, broken
    Explored 3 states.
    Widened: bottles room 2047
    """)
}

test "the search for jams goes on widening past a deadlock" with scenarios {
  expect_report("check - --widen --jams", bottling, 1, """
    Jam after 1 step:
      1. break
    Tokens left: 4 orders, broken
    Safe instead: bottle
    Risky steps: break
    The search is complete, with 10 states and 4 jams.
    Widened: bottles room 4095
    """)
}

test "a lane that fills late only grows as far as the deadlock" with scenarios {
  net = """
    place wort = 8
    place brewed room 8
    place beer
    place poured
    place served room 60
    place tap = 1
    step brew: wort -> brewed
    step broach: 8 brewed -> 60 beer
    step pour: beer, tap -> poured, served, tap
    step break: tap, 2 served -> 2 served
    finish beer = 0, wort = 0, brewed = 0
    """
  expect_report("check - --widen", net, 1, """
    Deadlock after 12 steps:
       1. brew
       2. brew
       3. brew
       4. brew
       5. brew
       6. brew
       7. brew
       8. brew
       9. broach
      10. pour
      11. pour
      12. break
    Tokens left: 58 beer, 2 poured, 2 served
    Explored 14 states.
    Widened: poured room 7
    """)
}

test "a count that keeps growing gets room as far as the limit" with scenarios {
  (limit, room) = each((127, 127), (128, 255))
  net = "place yeast room 5\nstep grow: -> yeast\n"
  expect_report("check - --widen --max-states {limit}", net, 3, """
    No verdict. The search stopped at its limit of {limit} states.
    Widened: yeast room {room}
    """)
}

test "the widest lane still overflows, after the places before it have grown" with scenarios {
  net = """
    place foam = 1
    place litres = 9223372036854775807
    place labels = 1
    step fill: -> labels, litres, foam
    finish foam = 1
    """
  expect_report("check - --widen", net, 3, """
    Overflow at the start.
    Step fill would put more in litres than the 9223372036854775807 that its lane holds.
    No verdict. The search stopped after 1 state.
    Widened: foam room 3
    """)
}

test "the rooms come after the warning about jams" with scenarios {
  net = """
    place kegs
    place orders = 2
    place chiller = 1
    step keg: orders -> 4 kegs
    step run_chiller: chiller -> chiller
    finish orders = 0
    """
  expect_report("check --widen -", net, 0, """
    No deadlock. The search is complete, with 3 states and 0 proper finishes.
    Some step can always fire, which may hide a jam. Search again with --jams.
    Widened: kegs room 15
    """)
}

test "endless rework gets a warning though it hides no jam, and then the rooms" with scenarios {
  net = """
    place wort = 2
    place cloudy
    place kegs
    step filter: wort -> cloudy
    step rework: cloudy -> wort
    step keg: cloudy -> 4 kegs
    finish wort = 0, cloudy = 0
    """
  expect_report("check - --widen", net, 0, """
    No deadlock. The search is complete, with 6 states and 1 proper finish.
    {may_repeat}
    Widened: cloudy room 3, kegs room 15
    """)
}

test "the rooms come after the line about a deadlock that was passed" with scenarios {
  expect_report("check - --widen --jams --max-states 4", bottling, 3, """
    No verdict. The search stopped at its limit of 4 states.
    {passed}
    Widened: bottles room 2047
    """)
}
