import random
import ./model
import ./net { Finish, Step, Tokens }
import ./net_file

// This follows the words of README.md, given all of the net's states.
fn expected_survey(net: Net, states: [model.Reached]) -> Survey {
  distances = model.steps_to_finish(net, states)
  stuck = states.filter(state => not distances.has(state.counts))
  nearest = stuck.first() else return Survey { states: states.size, jams: none }

  steps = List.filled_by(net.steps.size, step => Size(step))
  var safe = List<Size>()
  if not nearest.route.is_empty() {
    before = model.follow(net, nearest.route[..nearest.route.size - 1]) else panic("it's a route")
    safe = steps.filter(step => {
      next = model.after(net.steps[step], before) else return false
      distances.get(next) == distances[before] - 1
    })
  }

  risky = steps.filter(step => distances.any((counts, _) => {
    model.after(net.steps[step], counts) is some(next) and not distances.has(next)
  }))

  Survey {
    states: states.size,
    jams: Jams { count: stuck.size, route: nearest.route, safe, risky },
  }
}

// The net's finishes are mostly states that it can reach, and it may have a step that does nothing.
fn net_with_finishes(seed: u64) -> Net {
  var rng = random.new(~seed)
  var net = model.net_or_plant(seed, is_plant: rng.chance(0.5))
  states = model.reachable(net, 40)
  for _ in 0..rng.below(4) {
    counts = states[rng.below(states.size)].counts
    all = List.filled_by(counts.size, place => Tokens { place, count: counts[place] })
    net.finishes.push(Finish { counts: all[rng.below(all.size)..] })
  }

  if rng.chance(0.3) {
    arcs = copy net.steps[0].inputs
    net.steps.insert(rng.below(net.steps.size), Step { name: "idle", inputs: arcs, outputs: arcs })
  }

  net
}

// Returns none if the search stopped early. src/state_graph.tests checks when it may.
fn compare_with_model(net: Net) -> Survey? {
  found = survey(net, 150) catch _ { return none }
  expect found == expected_survey(net, model.reachable(net, 151))
  for wave_size in [1, 3] { expect survey(net, 150, wave_size) == found }
  found
}

test "it agrees with the plain search" (seed: u64) {
  _ = compare_with_model(net_with_finishes(seed))
}

test "it agrees with the plain search on nets with every kind of answer" {
  set_time_limit(120s)
  surveys = List
    .filled_by(600, seed => u64(seed))
    .filter_map(seed => compare_with_model(net_with_finishes(seed)))
  expect surveys.count(found => found.jams is none and found.states >= 10) >= 20

  all = surveys.filter_map(found => found.jams)
  expect all.count(jams => jams.route.is_empty()) >= 10
  expect all.count(jams => jams.route.size >= 3) >= 10
  expect all.count(jams => jams.route.size > 0 and jams.safe.is_empty()) >= 10
  expect all.count(jams => jams.safe.size >= 2) >= 5
  expect all.count(jams => jams.risky.size >= 2) >= 20
}

fn jams_of(text: Str) -> Jams? { survey(net_file.parse(text), none).jams }

test "a step is only safe if it begins a shortest route to a finish" {
  expect jams_of("""
    place wort = 1
    place resting
    place beer
    step stir: wort -> wort
    step rest: wort -> resting
    step wake: resting -> beer
    step ale: wort -> beer
    step dump: wort ->
    step lager: wort -> beer
    step forget: resting ->
    finish beer = 1
    """)
    == Jams { count: 1, route: [4], safe: [3, 5], risky: [4, 6] }
}

test "a step isn't risky for what it would do in a state that can't be reached" {
  expect jams_of("""
    place wort = 1
    place beer
    place sour
    step spoil: beer -> sour
    step neglect: wort -> sour
    finish wort = 1
    finish beer = 1
    """)
    == Jams { count: 1, route: [1], safe: [], risky: [1] }
}
