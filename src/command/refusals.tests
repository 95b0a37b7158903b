// The nets and command lines that are refused, and some odd ones that aren't.
import server/scenarios { CommandResult, run_command, write_file }
import ../main { expect_report, with_tool }

fn refusal(message: Str) -> CommandResult {
  CommandResult { exit_code: 2, stderr: "brewjam: {message}\n" }
}

test "bad input exits with 2" with scenarios {
  with_tool(() => {
    write_file("binary", [u8(0xff)])
    expect run_command("check binary") == refusal("the net isn't UTF-8 text")
    expect run_command("check x") == refusal("\"x\": no such file or folder")
    expect run_command("check -", input: "") == refusal("the net has no steps")
    expect run_command("check -", input: "\nplace a\nplace a")
      == refusal("line 3: a is already declared")
    expect run_command("check two.net --max-states 0").exit_code == 2
    expect run_command("--help").stdout.contains("usage")
  })
}

test "a place can't be used before it's declared" with scenarios {
  net = "place wort = 1\n\nstep keg: wort -> kegs\nplace kegs\n"
  with_tool(() => {
    expect run_command("check -", input: net)
      == refusal("line 3: no place called kegs is declared above")
  })
}

// An editor that ends a line at a lone CR shows `spill` as a step, and it leads to a deadlock.
test "a step isn't lost in the comment above it" with scenarios {
  net = "place a = 1\nstep stir: a -> a\n# This may deadlock.\rstep spill: a ->\n"
  with_tool(() => {
    expect run_command("check -", input: net)
      == refusal("line 3: a line has to end with LF or CR LF, but this one ends with U+000D")
  })
}

test "a name can't have a combining mark" with scenarios {
  with_tool(() => {
    expect run_command("check -", input: "place a\u{308}\nstep idle: ->").exit_code == 2
    expect run_command("check -", input: "place \u{e4}\nstep idle: ->").exit_code == 0
  })
}

test "a net may have a byte-order mark, CR LF and any letters" with scenarios {
  net = """
    \u{feff}# Either is fine.
    place wort = 1
    place Märzen
    place stout
    step lager: wort -> Märzen # cold
    step roast: wort -> stout
    finish Märzen = 1
    finish stout = 1

    """
  expect_report(
    "check -",
    net.replace("\n", "\r\n"),
    0,
    "No deadlock. The search is complete, with 3 states and 2 proper finishes.",
  )
}

test "--jams needs a finish line" with scenarios {
  net = "place chiller = 1\nstep run_chiller: chiller -> chiller\n"
  with_tool(() => {
    expect run_command("check --jams -", input: net) == refusal("--jams needs a finish line")
  })
}

test "a sample has from 1 to 1,000 batches" with scenarios {
  with_tool(() => {
    expect run_command("sample --batches {each(0, 1001)}").exit_code == 2
  })
}

test "sample doesn't take --widen" with scenarios {
  with_tool(() => { expect run_command("sample --widen").exit_code == 2 })
}
