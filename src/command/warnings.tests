// The warnings that "No deadlock" may be hiding a jam.
import server/scenarios { run_command }
import ../main { chilled_batches, expect_report, may_repeat, two_batches, with_tool }

test "a net that has a finish line and never stops may hide a jam" with scenarios {
  expect_report("check -", chilled_batches(), 0, """
    No deadlock. The search is complete, with 6 states and 0 proper finishes.
    Some step can always fire, which may hide a jam. Search again with --jams.
    """)
}

test "a jam may be hidden though another route finishes properly" with scenarios {
  net = "{two_batches.utf8_lossy()}step chill_ale: ale_in_fermenter -> ale_in_fermenter\n"
  expect_report("check -", net, 0, """
    No deadlock. The search is complete, with 6 states and 1 proper finish.
    {may_repeat}
    """)
}

test "rework that uses up its retries gets no warning" with scenarios {
  net = """
    place wort = 1
    place retries = 2
    place cloudy
    place kegs
    place filter = 1
    step filter: wort, filter -> cloudy, filter
    step rework: cloudy, retries -> wort
    step keg: cloudy -> kegs
    finish kegs = 1
    """
  expect_report(
    "check -",
    net,
    0,
    "No deadlock. The search is complete, with 9 states and 3 proper finishes.",
  )
}

test "a net with no finish line gets no warning about jams" with scenarios {
  expect_report(
    "check -",
    "step idle: ->",
    0,
    "No deadlock. The search is complete, with 1 state and 0 proper finishes.",
  )
}

test "a jam that's warned of is found by --jams" with scenarios {
  net = """
    place wort = 1
    place sour
    step sell: wort ->
    step spoil: wort -> sour
    step stir: sour -> sour
    finish wort = 0, sour = 0
    """
  with_tool(() => {
    expect run_command("check -", input: net).stdout
      == "No deadlock. The search is complete, with 3 states and 1 proper finish.\n{may_repeat}\n"
    expect run_command("check - --jams", input: net).stdout.starts_with("Jam after 1 step:")
  })
}
