// The verdicts of --jams.
import server/scenarios
import ../main { chilled_batches, countdown, expect_report }

test "a jam is found behind a step that repeats" with scenarios {
  expect_report("check --jams -", chilled_batches(), 1, """
    Jam after 1 step:
      1. connect_stout
    Tokens left: stout_holds_pipe, ale_in_fermenter, chiller
    Safe instead: keg_ale
    Risky steps: connect_stout
    The search is complete, with 6 states and 1 jam.
    """)
}

test "a plant that runs forever can name its idle state as its finish" with scenarios {
  net = """
    place pump = 1
    place hose = 1
    place ale_idle = 1
    place ale_has_pump
    place ale_moving
    place stout_idle = 1
    place stout_has_hose
    place stout_moving
    place washer = 1
    place washing
    step start_wash: washer -> washing
    step end_wash: washing -> washer
    step ale_take_pump: ale_idle, pump -> ale_has_pump
    step ale_take_hose: ale_has_pump, hose -> ale_moving
    step ale_done: ale_moving -> ale_idle, pump, hose
    step stout_take_hose: stout_idle, hose -> stout_has_hose
    step stout_take_pump: stout_has_hose, pump -> stout_moving
    step stout_done: stout_moving -> stout_idle, pump, hose
    finish ale_idle = 1, stout_idle = 1
    """
  expect_report("check --jams -", net, 1, """
    Jam after 2 steps:
      1. ale_take_pump
      2. stout_take_hose
    Tokens left: ale_has_pump, stout_has_hose, washer
    Safe instead: ale_take_hose
    Risky steps: ale_take_pump, stout_take_hose
    The search is complete, with 12 states and 2 jams.
    """)
}

test "a jam at the start has no safe or risky steps" with scenarios {
  net = """
    place malt = 3
    place wort
    place kegs
    step mash: 2 malt -> wort
    step keg: wort -> kegs
    finish kegs = 2
    """
  expect_report("check --jams --max-states 3 -", net, 1, """
    Jam at the start.
    Tokens left: 3 malt
    No finish can be reached at all.
    The search is complete, with 3 states and 3 jams.
    """)
}

test "no step is safe instead if the plant had already finished" with scenarios {
  net = """
    place wort = 1
    place beer
    place sour
    step ferment: wort -> beer
    step spoil: beer -> sour
    step dump: sour ->
    finish beer = 1
    """
  expect_report("check --jams -", net, 1, """
    Jam after 2 steps:
      1. ferment
      2. spoil
    Tokens left: sour
    Safe instead: none
    Risky steps: spoil
    The search is complete, with 4 states and 2 jams.
    """)
}

test "safe and risky steps are listed in the net's order" with scenarios {
  net = """
    place wort = 1
    place beer
    step spill: beer ->
    step lager: wort -> beer
    step dump: wort ->
    step ale: wort -> beer
    finish beer = 1
    """
  expect_report("check --jams -", net, 1, """
    Jam after 1 step:
      1. dump
    Tokens left: none
    Safe instead: lager, ale
    Risky steps: spill, dump
    The search is complete, with 3 states and 1 jam.
    """)
}

test "a complete search with no jam exits with 0" with scenarios {
  (arguments, net, states) = each(
    ("sample --batches 4 --careful --jams", "", "2,152 states"),
    ("check - --jams --max-states 1001", countdown, "1,001 states"),
    ("check - --jams", "place a\nstep idle: ->\nfinish a = 0", "1 state"),
  )
  expect_report(arguments, net, 0, "No jam. The search is complete, with {states}.")
}
