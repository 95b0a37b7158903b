import random
import ./model

// Returns the message for a line that follows the declarations of a place and a step.
fn complaint(line: Str) -> Text {
  _ = parse("place a\nstep s: a ->\n{line}") catch e { return e.message() }
  "accepted"
}

test "every form of every line is read" {
  text = """
    # A comment
    place malt = 5
    place tun  # Another
    place Gärtank room 3
    place keg=1 room 9

    step mash: 2 malt, tun->tun,3 keg
    step idle : ->
    finish malt = 1, keg=0
    finish tun = 2
    """
  expect parse(text) == Net {
    places: [
      Place { name: "malt", start: 5 },
      Place { name: "tun" },
      Place { name: "Gärtank", room: 3 },
      Place { name: "keg", start: 1, room: 9 },
    ],
    steps: [
      Step {
        name: "mash",
        inputs: [Tokens { place: 0, count: 2 }, Tokens { place: 1, count: 1 }],
        outputs: [Tokens { place: 1, count: 1 }, Tokens { place: 3, count: 3 }],
      },
      Step { name: "idle", inputs: [], outputs: [] },
    ],
    finishes: [
      Finish { counts: [Tokens { place: 0, count: 1 }, Tokens { place: 3, count: 0 }] },
      Finish { counts: [Tokens { place: 1, count: 2 }] },
    ],
  }
}

test "a byte-order mark, tabs and CR LF change nothing" {
  expect parse("\u{feff}place\ta = 1\r\n\tstep s:\ta ->\r\n") == parse("place a = 1\nstep s: a ->")
}

test "a stray line break with nothing to hide is accepted" {
  expect parse("place a # A note\r\r\n\u{c}\n\rstep s: a -> #\r") == parse("place a\nstep s: a ->")
}

// Returns the lines of the net's file. It numbers the steps, since a plant may repeat a name.
fn write_lines(edit net: Net) -> List<Text> {
  for i, edit step in net.steps { step.name = "s{i}" }

  var lines: List<Text> =
    net.places.map(place => "place {place.name} = {place.start} room {place.room}")
  for step in net.steps {
    (inputs, outputs) = (write_arcs(net, step.inputs), write_arcs(net, step.outputs))
    lines.push("step {step.name}: {inputs} -> {outputs}")
  }

  for finish in net.finishes {
    counts = finish.counts.map(tokens => "{net.places[tokens.place].name} = {tokens.count}")
    lines.push("finish {counts.join(", ")}")
  }

  lines
}

fn write_arcs(net: Net, arcs: [Tokens]) -> Text {
  arcs.map(arc => "{arc.count} {net.places[arc.place].name}").join(", ")
}

// These are all of Unicode's mandatory line breaks.
const line_endings: List<Text> = [
  "\n",
  "\r\n",
  "\r",
  "\u{b}",
  "\u{c}",
  "\u{85}",
  "\u{2028}",
  "\u{2029}",
]

test "a net is read in full or refused, however its lines end" (seed: u64, is_plant: Bool) {
  var net = model.net_or_plant(seed, is_plant)
  lines = write_lines(edit net)
  comments: List<Text> = ["", " # Gärtank", "#", "\t# step s: -> # place b", "\n# A note"]

  var rng = random.new(seed)
  for ending in line_endings {
    odd_line = rng.below(lines.size)
    var text = ""
    for i, line in lines {
      text.add("{line}{comments[rng.below(comments.size)]}")
      text.add(if i == odd_line { ending } else { "\n" })
    }

    parsed = parse(text) catch _ {
      expect not ending.ends_with("\n") and odd_line < lines.size - 1
      continue
    }

    expect parsed == net
  }
}

test "a net needs a step" { expect parse(each("", "place a")) fails :no_steps }

test "a line of the wrong shape is refused" {
  expect complaint("tank b") == "line 3: expected place, step or finish, but found 'tank'"
  expect complaint(each("place", "place b 1", "place b =", "place b room 1 = 1"))
    == "line 3: expected 'place NAME [= COUNT] [room COUNT]'"
  expect complaint(each("step t a -> a", "step t: a", "step t: a -> a -> a", "step t: a, -> a"))
    == "line 3: expected 'step NAME: [COUNT] PLACE, ... -> [COUNT] PLACE, ...'"
  expect complaint(each("finish", "finish a", "finish a = 1,"))
    == "line 3: expected 'finish PLACE = COUNT, ...'"
}

test "names are checked" {
  expect complaint("place 2b").starts_with("line 3: '2b' isn't a name")
  expect complaint("step two words: ->").starts_with("line 3: 'two words' isn't a name")
  expect complaint("step : ->").starts_with("line 3: '' isn't a name")
  expect complaint("place b\u{1b}").starts_with("line 3: 'b\u{1b}' isn't a name")
  expect complaint("place a") == "line 3: a is already declared"
  expect complaint("step s: ->") == "line 3: s is already declared"
  expect complaint(each("step t: b ->", "step t: -> b", "finish b = 1"))
    == "line 3: no place called b is declared above"
  expect complaint(each("step t: a, a ->", "step t: -> a, 2 a", "finish a = 1, a = 1"))
    == "line 3: a is listed twice"
}

test "counts are checked" {
  expect complaint("place b = 9223372036854775807") == "accepted"
  word = each("9223372036854775808", "-1", "1.5", "a")
  expect complaint(each("place b = {word}", "place b room {word}", "step t: {word} a ->"))
    == "line 3: '{word}' isn't a count from 0 to 9223372036854775807"
  expect complaint("step t: 0 a ->") == "line 3: a step can't move 0 tokens of a"
}

test "damaged text is read or refused, without a panic" (position: u8, insert: Text, cut: u8) {
  text = "place a = 1 room 3\nplace b\nstep s: 2 a, b -> b\nfinish a = 0, b = 1\n"
  at = Int(position) % text.size
  _ = parse("{text[..at]}{insert}{text[min(at + cut, text.size)..]}") catch _ { return }
}
