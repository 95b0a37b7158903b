import random
import tasks
import ./analysis { Printed, print_as_declared }
import ./model
import ./net_file
import ./report

pub fn print_widened(net: Net, max_states: Int?, finds_jams: Bool) -> Printed {
  Widened { net: wide, finding, grown } = search_with_room(net, max_states, finds_jams)
  Printed { text: report.describe(wide, finding, grown), exit_code: finding.exit_code() }
}

// Works out the rooms from one plain search, and declares them by hand. Returns the exit code, and
// how many lanes grew.
fn compare_with_model(net: Net, limit: Int, finds_jams: Bool) -> (u8, Size) {
  capacities = model.capacities(net)
  var declared = copy net, listed = List<Text>()
  for place, peak in model.peaks(net, limit, stops_at_deadlock: not finds_jams) {
    if peak <= capacities[place] { continue }
    var bits = 2
    while peak >= 1 << bits { bits += 1 }
    declared.places[place].room = (1 << bits) - 1
    listed.push("{net.places[place].name} room {(1 << bits) - 1}")
  }

  var expected = print_as_declared(declared, limit, finds_jams)
  expect not expected.text.contains("Overflow")
  if not listed.is_empty() { expected.text.add("Widened: {listed.join(", ")}\n") }
  expect print_widened(net, limit, finds_jams) == expected
  expect search_with_room(net, limit, finds_jams).finding
    == analysis.analyze(declared, limit, finds_jams)
  (expected.exit_code, listed.size)
}

test "it finds the rooms that a plain search needs" (seed: u64, limit: u8, finds_jams: Bool) {
  _ = compare_with_model(model.tight_net(seed), Int(limit) + 1, finds_jams)
}

test "it agrees with the plain search on every answer, whether or not lanes grow" {
  set_time_limit(120s)
  finds_jams = each(false, true)
  results =
    List.filled_by(400, seed => compare_with_model(model.tight_net(u64(seed)), 100, finds_jams))
  for exit_code in [u8(0), 1, 3] {
    expect results.count(((found, grown)) => found == exit_code and grown == 0) >= 3
    expect results.count(((found, grown)) => found == exit_code and grown >= 2) >= 3
  }
}

test "a lane grows from a declared room to the widest, and then overflows" {
  (half, most) = (1 << 62, Int.max_value())
  net = net_file.parse("place kegs room {half - 1}\nstep fill: -> {half - 1} kegs\nfinish kegs = 0")
  found = print_widened(net, none, each(false, true))
  expect found.exit_code == 3
  expect found.text == """
    Overflow after 2 steps:
      1. fill
      2. fill
    Step fill would put more in kegs than the {most} that its lane holds.
    No verdict. The search stopped after 3 states.
    Widened: kegs room {most}

    """
}

test "a step that overfills the widest lane widens only the places before it" {
  net = net_file.parse("""
    place a = 1
    place b = {Int.max_value()}
    place c = 1
    step fill: -> c, b, a
    finish a = 1
    """)
  text = print_widened(net, none, each(false, true)).text
  expect text.contains("more in b than") and text.ends_with("1 state.\nWidened: a room 3\n")
}

// After a long brew, the beer is poured through a line of tanks, or through one of several lines.
// Each of those lanes is declared with `room`. The steps are in any order.
fn late_tanks(seed: u64, pints: Int, room: Str) -> Text {
  var rng = random.new(seed), text = "place wort = 20000\nplace brewed room 20000\n"
  var steps: List<Text> = ["step brew: wort -> brewed"]
  lines = 1 + rng.below(4)
  for line in 0..lines {
    for n in 0..60 / lines {
      tank = "t{line}.{n}"
      text.add("place {tank}.waiting\nplace {tank}.space{room}\nplace {tank}{room}\n")
      before = if n == 0 { "20000 brewed" } else { "{pints} t{line}.{n - 1}.space" }
      steps.push("step {tank}.open: {before} -> {pints} {tank}.waiting")
      steps.push("step {tank}.pour: {tank}.waiting -> {tank}, {tank}.space")
    }
  }

  rng.shuffle(edit steps)
  "{text}{steps.join("\n")}\n"
}

// One search takes a few hundredths of a second, and there are hundreds of bits to find.
test "it takes a few searches, however many lanes fill late and however the search ends" {
  set_time_limit(120s)
  (seed, pints, room) = each((1, 20, 31), (2, 100, 127), (3, 32, 63), (4, 63, 63))
  (finish, limit, finds_jams) = each(
    ("finish wort = 0", 100_000, false),
    ("finish wort = 0", 100_000, true),
    ("finish wort = 1", 100_000, false),
    ("finish wort = 0", 21_000, false),
    ("finish wort = 0", 21_000, true),
  )

  net = net_file.parse(late_tanks(u64(seed), pints, "") + finish)
  found =
    tasks.isolated(tasks.Limits { cpu: :total(3s) }, () => print_widened(net, limit, finds_jams))
  declared = net_file.parse(late_tanks(u64(seed), pints, " room {room}") + finish)
  expect found.text.starts_with(print_as_declared(declared, limit, finds_jams).text + "Widened: ")
  expect found.text.contains("t0.1 room {room}, ")
}

// The brew takes 101 states, which is enough for the walks to go on and pour all of the beer.
test "a count that's seen ahead widens nothing if the search stops short of it" {
  (step, limit, room) = each(
    ("", 1000, 63),
    ("", 116, 15),
    ("", 117, 31),
    ("step break: 58 beer, 2 served -> 2 served", 1000, 7),
    ("step flood: 5 served -> 5 served, full", 1000, 7),
  )
  net = net_file.parse("""
    place wort = 100
    place brewed room 100
    place beer
    place poured
    place served room 60
    place full = {Int.max_value()}
    step brew: wort -> brewed
    step tap: 100 brewed -> 60 beer
    step pour: beer -> poured, served
    {step}
    """)
  expect print_widened(net, limit, false).text.ends_with("\nWidened: poured room {room}\n")
}
