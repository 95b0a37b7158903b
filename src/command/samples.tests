// The sample command.
import server/scenarios { run_command }
import ../main { expect_report, with_tool }

test "a sample of two batches deadlocks over its only pipe" with scenarios {
  expect_report("sample --batches 2", "", 1, """
    Deadlock after 5 steps:
      1. batch1.fill_mash_tun1
      2. batch1.connect_pipe1_to_kettle1
      3. batch1.pump_to_kettle1
      4. batch2.fill_mash_tun1
      5. batch2.connect_pipe1_to_kettle1
    Tokens left: fermenter1, bright_tank1, batch1.in_kettle1, batch2.in_mash_tun1_with_pipe1
    Explored 14 states.
    """)
}

test "a sample is searched just as its printed net would be" with scenarios {
  (options, limit, exit_code) =
    each(("", "", 1), ("--batches 3 --seed 7 --careful", "", 0), ("--careful", "--max-states 5", 3))
  with_tool(() => {
    printed = run_command("sample --print {options}")
    searched = run_command("sample {options} {limit}")
    expect printed.exit_code == 0 and searched.exit_code == exit_code
    expect run_command("check - {limit}", input: printed.stdout) == searched
  })
}

test "--print ignores --jams" with scenarios {
  with_tool(() => {
    expect run_command("sample --print --jams") == run_command("sample --print")
  })
}
