// Either search, when an overflow or --max-states stops it short.
import server/scenarios
import ../main { countdown, expect_report, passed }

test "a search that's cut short has no verdict" with scenarios {
  expect_report(
    "check - --max-states 1000 {each("", "--jams")}",
    countdown,
    3,
    "No verdict. The search stopped at its limit of 1,000 states.",
  )
}

test "an overflow is printed with its route and a remedy" with scenarios {
  expect_report("check -", "place kegs room 3\nstep fill: -> 2 kegs", 3, """
    Overflow after 1 step:
      1. fill
    Step fill would put more in kegs than the 3 that its lane holds.
    Declare that place with 'room 4' or more, and search again.
    No verdict. The search stopped after 2 states.
    """)
}

test "the widest lane has no remedy" with scenarios {
  expect_report("check -", "place kegs = {Int.max_value()}\nstep fill: -> kegs", 3, """
    Overflow at the start.
    Step fill would put more in kegs than the 9223372036854775807 that its lane holds.
    No verdict. The search stopped after 1 state.
    """)
}

test "a search for jams that reaches its limit says if it has passed a deadlock" with scenarios {
  (limit, report) = each((28_172, "28,172 states."), (28_173, "28,173 states.\n{passed}"))
  expect_report(
    "sample --batches 12 --jams --max-states {limit}",
    "",
    3,
    "No verdict. The search stopped at its limit of {report}",
  )
}

test "an overflow stops the search for jams, which says that it passed a deadlock" with scenarios {
  net = """
    place wort = 1
    place fermenting
    place yeast
    place beer
    step dump: wort ->
    step pitch: wort -> fermenting
    step crop: fermenting -> fermenting, yeast
    step rack: fermenting -> beer
    finish beer = 1
    """
  expect_report("check --jams -", net, 3, """
    Overflow after 2 steps:
      1. pitch
      2. crop
    Step crop would put more in yeast than the 1 that its lane holds.
    Declare that place with 'room 2' or more, and search again.
    No verdict. The search stopped after 4 states.
    {passed}
    """)
}
