import random
import ./model
import ./net { Step }
import ./net_file
import ./sample
import ./stop { Cause }

fn verdict_of(text: Str, max_states: Int? = none) -> Verdict {
  explore(net_file.parse(text), max_states).verdict
}

fn overflow_of(text: Str) -> Overflow? {
  _ = verdict_of(text) catch Stop { cause: :overflow(overflow, _), .. } { return overflow }
  none
}

fn first_outgrown(counts: [Int], capacities: [Int]) -> Int? {
  List.filled_by(counts.size, place => counts[place] > capacities[place]).find(true)
}

fn Search.list_states(self, block: Block) -> List<(Size, List<Int>)> {
  List.filled_by(block.states.size, index => {
    var state = copy @plan.net.start
    block.states.read(index, edit state)
    (block.first + index, @plan.net.counts(state).map(count => Int(count)))
  })
}

// Builds the next level's first states from the moves that were kept. The search itself doesn't
// build those that it passes over on the way to a deadlock that it has seen ahead.
fn Search.build_waiting(self, max_states: Int) -> Block {
  count = min(@waiting, max_states - @explored)
  if count == 0 { return Block {} }
  var lineage: List<List<Block>> = if @keeps_states { [] } else { @lineage }
  lineage.push(@level)

  var block = Block {}, explorer = Explorer.new(@plan)
  explorer.explore(@plan, lineage, @explored, count, proof_only([]), edit block)
  block
}

// What `advance` returned or failed with in the end.
type Ending = reached(Verdict) | stopped(Cause)

// Returns the ending and how many states were explored, if this level ends the search.
fn Search.try_to_end(edit self, max_states: Int) -> (Ending, Size)? {
  outcome = @advance(max_states) catch stop { return (:stopped(stop.cause), stop.explored) }
  Outcome { verdict, explored } = try outcome
  (:reached(verdict), explored)
}

// Each list has states with their numbers.
data Watched { waited: List<(Size, List<Int>)> = [], built: List<(Size, List<Int>)> = [] }

// Runs the search to its end. Also returns the states that each level's moves led to, and those
// that its blocks held.
fn Search.run_and_watch(edit self, max_states: Int) -> (Ending, Size, Watched) {
  var seen = Watched {}
  loop {
    seen.waited.append(@list_states(@build_waiting(max_states)))
    result = @try_to_end(max_states)
    for block in @level {
      if @keeps_states {
        seen.built.append(@list_states(block))
      } else {
        var again = Block {}, explorer = Explorer.new(@plan)
        explorer.explore(@plan, @lineage, block.first, block.size, block.routes, edit again)
        seen.built.append(@list_states(again))
      }
    }

    if result is some((ending, explored)) { return (ending, explored, seen) }
  }
}

// Most of these have blocks of only a few states, so that a small net fills many.
fn any_tuning(seed: u64) -> Tuning {
  var rng = random.new(~seed)
  if rng.chance(0.25) { return Tuning {} }
  Tuning {
    block_words: rng.below(60),
    min_block_size: rng.below(6),
    shard_size: 1 + rng.below(2),
    fast_growth: F64(rng.below(3)) * 0.6,
    wave_blocks: 1 + rng.below(4),
    max_gains: rng.below(2) << 16,
  }
}

// Checks the states and the ending against the plain search, and returns the ending.
fn compare_with_model(net: Net, max_states: Int, tuning: Tuning) -> Ending {
  compare_search(Search.new(net, tuning), net, max_states)
}

fn compare_search(take fresh: Search, net: Net, max_states: Int) -> Ending {
  var search = fresh
  (ending, count, seen) = search.run_and_watch(max_states)

  // The model is asked for one more state, to see whether there is one.
  expected = model.reachable(net, count + 1)
  expect count <= min(expected.size, max_states)
  expect seen.waited.first_items(count)
    == List.filled_by(count, number => (Size(number), copy expected[number].counts))

  watched = seen.built.filter(((number, _)) => number < count)
  for (number, counts) in watched { expect counts == expected[number].counts }

  // A state is only counted without being built once a deadlock has been seen ahead.
  if search.forecast is not :ends_in_deadlock {
    expect watched.map(((number, _)) => number) == List.filled_by(count, number => number)
  }

  // The search went past no deadlock and no overflow.
  capacities = model.capacities(net)
  explored = expected[..count]
  last = explored[explored.size - 1]
  passed =
    explored[..explored.size - Int(ending is :reached(:deadlock(_)) | :stopped(:overflow(_, _)))]
  for state in passed {
    expect not model.is_deadlock(net, state.counts)
    expect net.steps
      .filter_map(step => model.after(step, state.counts))
      .all(next => first_outgrown(next, capacities) is none)
  }

  match ending {
    :reached(:deadlock_free(finishes)) => {
      expect explored.size == expected.size
      expect finishes == passed.count(state => model.is_stuck(net, state.counts))
    }
    :stopped(:limit(depth)) => {
      expect explored.size == max_states < expected.size
      expect depth == expected[count].route.size
    }
    :reached(:deadlock(route)) => {
      expect model.follow(net, route) == last.counts and route == last.route
      expect model.is_deadlock(net, last.counts)
    }
    :stopped(:overflow(overflow, _)) => {
      expect model.follow(net, overflow.route) == last.counts and overflow.route == last.route
      next = model.after(net.steps[overflow.step], last.counts) else panic("the step can't fire")
      expect first_outgrown(next, capacities) == overflow.place
      expect overflow.capacity == capacities[overflow.place]
      expect net.steps[..overflow.step]
        .filter_map(step => model.after(step, last.counts))
        .all(earlier => first_outgrown(earlier, capacities) is none)
    }
  }

  ending
}

test "it agrees with the plain search" (seed: u64, limit: u8) {
  _ = compare_with_model(model.random_net(seed), Int(limit) + 1, any_tuning(seed))
}

test "it agrees with the plain search on nets that end in every way" {
  endings = List.filled_by(
    400,
    seed => compare_with_model(model.random_net(u64(seed)), 150, any_tuning(u64(seed))),
  )
  expect endings.count(ending => ending is :reached(:deadlock_free(_))) >= 20
  expect endings.count(ending => ending is :reached(:deadlock(route)) and route.size >= 2) >= 20
  expect endings.count(ending => ending is :stopped(:overflow(at, _)) and at.route.size >= 2) >= 20
  expect endings.count(ending => ending is :stopped(:limit(_))) >= 20
}

test "it agrees with the plain search on a plant" (seed: u64, limit: u8) {
  _ = compare_with_model(model.random_plant(seed), 2 * Int(limit) + 1, any_tuning(seed))
}

test "it agrees with the plain search on plants that end in every way" {
  set_time_limit(120s)
  endings = List.filled_by(
    300,
    seed => compare_with_model(model.random_plant(u64(seed)), 200, any_tuning(u64(seed))),
  )
  expect endings.count(ending => ending is :reached(:deadlock_free(_))) >= 20
  expect endings.count(ending => ending is :reached(:deadlock(route)) and route.size >= 4) >= 20
  expect endings.count(ending => ending is :stopped(:overflow(at, _)) and at.route.size >= 4) >= 10
  expect endings.count(ending => ending is :stopped(:limit(_))) >= 20
}

test "it agrees with the plain search on a plant with steps that repeat" (seed: u64, limit: u8) {
  _ = compare_with_model(model.plant_with_repeats(seed), 2 * Int(limit) + 1, any_tuning(seed))
}

// Returns how many moves the search has to sift, on its way through the first 200 states.
fn count_moves(net: Net) -> Int {
  var search = Search.new(net, Tuning {}), moves = 0
  loop {
    // Once a guard bit is set, the tests of steps mean nothing, and the search uses no such move.
    block = search.build_waiting(200)
    if not block.findings.has_overflowed { moves += block.moves.size }
    if search.try_to_end(200) is not none { return moves }
  }
}

test "steps that change nothing add no moves, whatever they need" (seed: u64) {
  var net = model.random_plant(seed), rng = random.new(~seed)
  net.steps.push(Step { name: "tick", inputs: [], outputs: [] })  // Now no state is a deadlock.
  moves = count_moves(net)
  for i in 0..1 + rng.below(80) {
    arcs = copy net.steps[rng.below(net.steps.size)].inputs
    net.steps.insert(rng.below(net.steps.size), Step { name: "i{i}", inputs: arcs, outputs: arcs })
  }

  expect count_moves(net) == moves
}

test "a deadlock that's seen ahead is the plain search's, wherever the limit falls" {
  net = net_file.parse(sample.brewery(3, u64(each(1, 2)), false))
  tuning = Tuning {
    block_words: each(9, 1000),
    min_block_size: 1,
    wave_blocks: 2,
    fast_growth: 0.0,
  }

  var search = Search.new(net, tuning)
  (_, explored, _) = search.run_and_watch(1000)
  expect search.forecast is :ends_in_deadlock

  for limit in 1..explored {
    expect compare_with_model(net, limit, tuning) is :stopped(:limit(_))
  }

  expect compare_with_model(net, explored, tuning) is :reached(:deadlock(_))
}

// The level before didn't grow, so the lookout never saw this one.
test "a deadlock that's seen ahead doesn't hide a nearer one later in the level" {
  net = net_file.parse("""
    place power = 1
    place pipe
    place ale = 1
    place stout = 1
    place pumping
    step switch_on: power -> pipe
    step pump_ale: ale, pipe -> pumping
    step spill_ale: pumping ->
    step spill_stout: stout, pipe ->
    """)
  tuning = Tuning { block_words: 1, min_block_size: 1, wave_blocks: each(1, 2) }
  expect Search.new(net, tuning).plan.never_overflows
  expect compare_with_model(net, 100, tuning) == :reached(:deadlock([0, 3]))
}

test "levels that don't keep their states lead to the same ones" {
  net = net_file.parse(sample.brewery(4, 1, each(false, true)))
  tuning = Tuning {
    block_words: each(6, 12),
    min_block_size: 1,
    wave_blocks: 2,
    fast_growth: each(0.0, 1.1),
  }

  var search = Search.new(net, tuning), longest = 0
  while search.try_to_end(300) is none { longest = max(longest, search.lineage.size) }
  expect longest >= 4
  _ = compare_with_model(net, 300, tuning)
}

test "it agrees with the plain search on levels of many spans, with over 128 steps" {
  set_time_limit(120s)
  net = net_file.parse(sample.brewery(each(17, 21), 1, false))
  expect compare_with_model(net, 900, Tuning { min_block_size: 130 }) is :stopped(:limit(_))
}

test "a step may need tokens from any number of words" {
  names = ["a", "b", "c", "d", "e"]
  places = names.map(name => "place {name} room {1 << 60}\nplace {name}0 = 1\n").join("")
  steps = names.map(name => "step {name}: {name}0 -> {name}\n").join("")
  net = net_file.parse("{places}{steps}step all: {names[..each(4, 5)].join(", ")} ->")
  expect compare_with_model(net, 100, Tuning {}) is :reached(:deadlock(route)) and route.size == 6
}

test "states with the same key are told apart" {
  seed = u64(each(0..20))
  net = model.random_plant(seed)
  var search = Search.new(net, any_tuning(seed))
  search.plan.keys.are_exact = false
  for edit gain in search.plan.keys.gains { gain = gain <<% 62 }
  _ = compare_search(search, net, 200)
}

test "the shorter of two routes is taken, though its step is listed last" {
  text = """
    place a = 1
    place b
    place c
    step detour: a -> b
    step arrive: b -> c
    step direct: a -> c
    """
  expect verdict_of(text) == :deadlock([2])
}

test "the start can be a deadlock" { expect verdict_of("place a\nstep s: a ->") == :deadlock([]) }

test "a net with no places has one state" {
  expect verdict_of("step idle: ->", 1) == :deadlock_free(0)
}

const two_kegs = "place beer = 2\nplace kegs\nstep fill: beer -> kegs\n"

test "a finish needs all the counts of one line, exactly" {
  text = two_kegs.replace("place kegs", "place kegs room 2")
  expect verdict_of("{text}finish kegs = 2") == :deadlock_free(1)
  expect verdict_of("{text}finish kegs = 3\nfinish beer = 0, kegs = 2") == :deadlock_free(1)
  expect verdict_of(text + each("", "finish kegs = 1", "finish kegs = 2, beer = 1"))
    == :deadlock([0, 0])
}

test "an overflow is reported, and not taken for a full place that blocks the step" {
  expect overflow_of("{two_kegs}finish beer = 1")
    == Overflow { route: [0], step: 0, place: 1, capacity: 1 }
}

test "the widest lane overflows too" {
  most = Int.max_value()
  expect overflow_of("place a = {most}\nstep s: -> {each(1, most)} a")
    == Overflow { route: [], step: 0, place: 0, capacity: most }
}

test "a search that's one state short has no verdict" {
  expect verdict_of("{two_kegs}finish kegs = 2", 2) fails Stop { cause: :limit(2), explored: 2, .. }
  expect verdict_of("{two_kegs}finish kegs = 2", 3) == :deadlock_free(1)
}

// Each of these would miss its deadlock, or take the wrong route, if `use` were allowed to sleep.
test "a step that can't swap with another is still tried after it" {
  (steps, route) = each(
    ("step use: tool -> used\nstep borrow: tool, job -> tool, done", [Size(1), 0]),
    (
      "step other: job, tool -> done\nstep borrow: rag, tool -> used, tool\nstep use: rag -> used",
      [Size(0), 2],
    ),
  )
  places = "place tool = 1\nplace job = 1\nplace rag = 1\nplace done\nplace used\n"
  expect verdict_of("{places}{steps}\nfinish used = 1, done = 0") == :deadlock(copy route[..])
}
