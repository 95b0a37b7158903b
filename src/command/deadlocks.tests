// The verdicts of the search for deadlocks.
import server/scenarios
import ../main { countdown, expect_report }

test "a deadlock is printed with its route and what's left" with scenarios {
  expect_report("check two.net", "", 1, """
    Deadlock after 1 step:
      1. connect_stout
    Tokens left: stout_holds_pipe, ale_in_fermenter
    Explored 2 states.
    """)
}

test "a long route's numbers line up, and its steps are in the net's order" with scenarios {
  net = """
    place ale = 6
    place stout = 5
    place kegs room 11
    place driver = 1
    step keg_stout: stout -> kegs
    step keg_ale: ale -> kegs
    finish kegs = 11, driver = 0
    """
  expect_report("check -", net, 1, """
    Deadlock after 11 steps:
       1. keg_stout
       2. keg_stout
       3. keg_stout
       4. keg_stout
       5. keg_stout
       6. keg_ale
       7. keg_ale
       8. keg_ale
       9. keg_ale
      10. keg_ale
      11. keg_ale
    Tokens left: 11 kegs, driver
    Explored 42 states.
    """)
}

test "a deadlock at the start has no route" with scenarios {
  (tokens, left) = each((0, "none"), (2, "2 a"))
  expect_report("check -", "place a = {tokens}\nstep s: 3 a ->", 1, """
    Deadlock at the start.
    Tokens left: {left}
    Explored 1 state.
    """)
}

test "a step that changes nothing only holds off a deadlock while it can fire" with scenarios {
  net = """
    place ale = 3
    place orders = 2
    place sold room 2
    step chill: 2 ale -> 2 ale
    step sell: ale, orders -> sold
    finish ale = 0
    """
  expect_report("check -", net, 1, """
    Deadlock after 2 steps:
      1. sell
      2. sell
    Tokens left: ale, 2 sold
    Explored 3 states.
    """)
}

test "a complete search with no deadlock exits with 0" with scenarios {
  expect_report(
    each("check -", "check - --max-states 1001"),
    countdown,
    0,
    "No deadlock. The search is complete, with 1,001 states and 1 proper finish.",
  )
}
