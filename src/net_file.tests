// Returns the message for a line that follows the declarations of a place and a step.
fn complaint(line: Str) -> Text {
  _ = parse("place a\nstep s: a ->\n{line}") catch e { return e.message() }
  "accepted"
}

test "every form of every line is read" {
  text = """
    # A comment
    place malt = 5
    place tun  # Another
    place Gärtank room 3
    place keg=1 room 9

    step mash: 2 malt, tun->tun,3 keg
    step idle : ->
    finish malt = 1, keg=0
    finish tun = 2
    """
  expect parse(text) == Net {
    places: [
      Place { name: "malt", start: 5 },
      Place { name: "tun" },
      Place { name: "Gärtank", room: 3 },
      Place { name: "keg", start: 1, room: 9 },
    ],
    steps: [
      Step {
        name: "mash",
        inputs: [Tokens { place: 0, count: 2 }, Tokens { place: 1, count: 1 }],
        outputs: [Tokens { place: 1, count: 1 }, Tokens { place: 3, count: 3 }],
      },
      Step { name: "idle", inputs: [], outputs: [] },
    ],
    finishes: [
      Finish { counts: [Tokens { place: 0, count: 1 }, Tokens { place: 3, count: 0 }] },
      Finish { counts: [Tokens { place: 1, count: 2 }] },
    ],
  }
}

test "a byte-order mark, tabs and CR LF change nothing" {
  expect parse("\u{feff}place\ta = 1\r\n\tstep s:\ta ->\r\n") == parse("place a = 1\nstep s: a ->")
}

test "a net needs a step" { expect parse(each("", "place a")) fails :no_steps }

test "a line of the wrong shape is refused" {
  expect complaint("tank b") == "line 3: expected place, step or finish, but found 'tank'"
  expect complaint(each("place", "place b 1", "place b =", "place b room 1 = 1"))
    == "line 3: expected 'place NAME [= COUNT] [room COUNT]'"
  expect complaint(each("step t a -> a", "step t: a", "step t: a -> a -> a", "step t: a, -> a"))
    == "line 3: expected 'step NAME: [COUNT] PLACE, ... -> [COUNT] PLACE, ...'"
  expect complaint(each("finish", "finish a", "finish a = 1,"))
    == "line 3: expected 'finish PLACE = COUNT, ...'"
}

test "names are checked" {
  expect complaint("place 2b").starts_with("line 3: '2b' isn't a name")
  expect complaint("step two words: ->").starts_with("line 3: 'two words' isn't a name")
  expect complaint("step : ->").starts_with("line 3: '' isn't a name")
  expect complaint("place b\u{1b}").starts_with("line 3: 'b\u{1b}' isn't a name")
  expect complaint("place a") == "line 3: a is already declared"
  expect complaint("step s: ->") == "line 3: s is already declared"
  expect complaint(each("step t: b ->", "step t: -> b", "finish b = 1"))
    == "line 3: no place called b is declared above"
  expect complaint(each("step t: a, a ->", "step t: -> a, 2 a", "finish a = 1, a = 1"))
    == "line 3: a is listed twice"
}

test "counts are checked" {
  expect complaint("place b = 9223372036854775807") == "accepted"
  word = each("9223372036854775808", "-1", "1.5", "a")
  expect complaint(each("place b = {word}", "place b room {word}", "step t: {word} a ->"))
    == "line 3: '{word}' isn't a count from 0 to 9223372036854775807"
  expect complaint("step t: 0 a ->") == "line 3: a step can't move 0 tokens of a"
}

test "damaged text is read or refused, without a panic" (position: u8, insert: Text, cut: u8) {
  text = "place a = 1 room 3\nplace b\nstep s: 2 a, b -> b\nfinish a = 0, b = 1\n"
  at = Int(position) % text.size
  _ = parse("{text[..at]}{insert}{text[min(at + cut, text.size)..]}") catch _ { return }
}
