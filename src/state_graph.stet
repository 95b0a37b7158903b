// Every reachable state of a net, for the search for jams.
//
// States are numbered in the order that a plain breadth-first search finds them. The moves between
// them aren't stored, but worked out when they're needed, so steps that repeat cost no memory.
import parallel
import ./net { Count, Net }
import ./order { Walk }
import ./packed_net { PackedNet }
import ./route { Route }
import ./runs
import ./state_table { StateTable }
import ./stop { Cause, Overflow, Stop }

part proofs/state_graph

// Most of the time goes on looking up neighbours, which the cores do for a wave of states at once.
// No answer depends on its size, and the tests make it tiny.
pub type WaveSize = Size where it > 0

// A step that leads to some state, and the state that it's fired in.
pub data Arrival { from: Size, step: Size }

pub type Graph {
  pub readonly source: ProofOnly<Net>,
  packed: PackedNet,
  pub readonly moving_steps: List<Size>,  // Those that aren't idle.
  table: StateTable,
  arrivals: List<Arrival> = [],  // How each state but the start was first reached.
  routes: ProofOnly<List<Walk>> = proof_only([Walk { steps: [] }]),
}

// The route can be followed, and leads to that state.
pub spec fn Graph.is_at(self, state: Int, route: [Int]) -> Bool {
  0 <= state < @table.size
    and runs.is_run(@source, route)
    and @packed.is_state(@table.added[state], @source, route)
}

// The route by which the state was first reached.
pub spec fn Graph.route(self, state: Int) -> [Int] {
  if 0 <= state < @routes.size { @routes[state].steps } else { [] }
}

pub spec fn Graph.has_move(self, from: Int, step: Int, to: Int) -> Bool {
  0 <= from < @table.size
    and 0 <= to < @table.size
    and is_move(@packed, @table.added[from], step, @table.added[to])
}

// Every step that can fire in one of the states leads to another.
pub spec fn Graph.is_complete(self) -> Bool { @is_sound() and @is_explored(@table.size) }

// Explores every state, and fails at the first overflow, or if there are more than `max_states`.
pub fn explore(net: Net, max_states: Int?, wave_size: WaveSize) -> Graph {
  proved require net.is_valid()
  claim if succeeds { result.source == net and result.is_complete() }
  claim if fails stop { stop.is_true_of(net) }

  limit = max_states else Int.max_value()
  var graph = Graph.new(net), explored: Size = 0
  while explored < graph.size() {
    // Unless the limit has been passed, every move from an explored state stays in the graph.
    invariant graph.source == net and graph.is_under_way(explored, limit)
    invariant explored <= graph.size() and (explored == 0 or explored <= limit)

    if explored >= limit {
      fail graph.stop(:limit(graph.route_to(explored).size), explored)
    }

    count = min(min(graph.size(), limit) - explored, wave_size)
    wave = for_wave(count, i => graph.steps_to_unknown(explored + i))
    for i, steps in wave {
      invariant graph.source == net and graph.is_under_way(explored + i, limit)
      invariant every k in 0..count {
        misses_nothing(graph.packed, graph.moving_steps, graph.table.added, explored + k, wave[k])
      }

      spec known = graph.table.added
      graph.add_children(explored + i, steps, limit)
      prove every k in 0..count {
        misses_nothing(graph.packed, graph.moving_steps, graph.table.added, explored + k, wave[k])
      } by {
        more_states_miss_nothing(
          graph.packed,
          graph.moving_steps,
          known,
          graph.table.added,
          explored + k,
          wave[k],
        )
      }
    }

    explored += count
  }

  graph
}

// Makes a list for each state of a wave, on all cores if there are enough to be worth it.
pub inline fn for_wave(count: Size, list: pure fn(Int) -> List<Size>) -> List<List<Size>> {
  if count < 64 { List.filled_by(count, list) } else { parallel.filled_by(count, list) }
}

fn Graph.new(net: Net) -> Graph {
  proved require net.is_valid()
  claim result.source == net and result.is_sound() and result.size() == 1

  packed = PackedNet.new(net)
  var table = StateTable.new(packed.width())
  _ = table.add(packed.start)

  var moving_steps = List<Size>()
  for index, step in net.steps {
    if not step.is_idle() { moving_steps.push(index) }
  }

  Graph { source: proof_only(net), packed, moving_steps, table }
}

// Returns the steps that can fire in the state, apart from those that lead to a known one.
fn Graph.steps_to_unknown(self, from: Size) -> List<Size> {
  claim if @is_sound() {
    misses_nothing(@packed, @moving_steps, @table.added, from, result)
  }

  state = @table.state(from)
  var steps = List<Size>(), next = @new_scratch()
  for step in @moving_steps {
    if not @packed.steps[step].can_fire(state) { continue }
    if @after(from, step, edit next) is none { steps.push(step) }
  }

  steps
}

fn Graph.add_children(edit self, from: Size, steps: [Size], limit: Int) {
  proved require @is_under_way(from, limit)
  proved require misses_nothing(@packed, @moving_steps, @table.added, from, steps)
  claim if succeeds {
    @is_under_way(from + 1, limit) and (old @table.added).is_prefix_of(@table.added)
  }

  claim if fails stop { stop.is_true_of(@source) }

  var next = @new_scratch()
  for done, step in steps {
    invariant @is_under_way(from, limit) and (old @table.added).is_prefix_of(@table.added)
    invariant @table.size > limit
      or every earlier in steps[..done] { has_child(@packed, @table.added, from, earlier) }

    next.copy_from(@table.state(from))
    if not @packed.steps[step].fire(edit next) {
      fail @stop(:overflow(@overflow(from, step, next), @size() - from), from + 1)
    }

    // One state past the limit shows that the search is incomplete. More would only take memory.
    if @table.size > limit { continue }
    proof packed_net.no_carry_is_clear(@packed, @table.added[from], step, next)
    @add(next, Arrival { from, step })
  }

  proof one_more_is_explored(self, from, limit)
}

inline fn Graph.add(edit self, state: [u64], arrival: Arrival) {
  proved require @is_sound() and arrival.from < @table.size and @is_near(arrival.from)
  proved require is_move(@packed, @table.added[arrival.from], arrival.step, state)
    and @packed.is_clear(state)
  claim @is_sound() and @is_near(arrival.from)
  claim (old @table.added).is_prefix_of(@table.added)
  claim has_child(@packed, @table.added, arrival.from, arrival.step)
  claim if (old self).is_explored(arrival.from) { @is_explored(arrival.from) }

  proof child_is_right(self, arrival.from, @route(arrival.from), arrival.step, state)
  if not @table.add(state) { return }
  @arrivals.push(arrival)
  @routes = proof_only(@routes + [Walk { steps: @route(arrival.from) + [arrival.step] }])
}

fn Graph.overflow(self, from: Size, step: Size, next: [u64]) -> Overflow {
  proved require @is_sound()

  place = @packed.outgrown_place(next) else panic("a step that overflows sets a guard bit")
  Overflow { route: @route_to(from), step, place, capacity: @packed.capacity(place) }
}

// Deadlocks are only looked for here, so that a search that's completed spends no time on them.
fn Graph.stop(self, take cause: Cause, explored: Size) -> Stop {
  proved require @is_sound()
  claim result.is_true_of(@source) and result.cause == cause

  share = 4096  // A core takes this many states at a time.
  flags = parallel.filled_by(
    explored.ceil_div(share),
    i => @has_deadlock(i * share, min((i + 1) * share, explored)),
  )
  Stop { cause, explored, has_passed_deadlock: flags.has(true) }
}

fn Graph.has_deadlock(self, from: Size, to: Size) -> Bool {
  claim if @is_sound() and result { not runs.has_no_deadlock(@source) }

  for number in from..to {
    state = @table.state(number)
    if @packed.steps.any(step => step.can_fire(state)) or @packed.is_finish(state) { continue }
    proof if @is_sound() { deadlock_is_real(self, number) }
    return true
  }

  false
}

pub fn Graph.size(self) -> Size { @table.size }

pub fn Graph.is_finish(self, state: Size) -> Bool {
  claim result == @matches_finish(state)

  @packed.is_finish(@table.state(state))
}

pub spec fn Graph.matches_finish(self, state: Int) -> Bool {
  0 <= state < @table.size and @packed.matches_finish(@table.added[state])
}

// Returns the last move of the state's route, or none for the start.
pub fn Graph.arrival(self, state: Size) -> Arrival? {
  proved require @is_sound()
  claim if result is some(last) {
    last.from < state and @route(state) == @route(last.from) + [last.step]
  } else {
    @route(state).is_empty()
  }

  if state == 0 { none } else { @arrivals[state - 1] }
}

// Returns the shortest route whose steps come earliest in the file.
pub fn Graph.route_to(self, target: Size) -> Route {
  proved require @is_sound()
  claim result == @route(target)

  var route = List<Size>(), state = target
  while @arrival(state) is some(arrival) {
    invariant @route(state) + route.reversed() == @route(target)

    route.push(arrival.step)
    state = arrival.from
  }

  route.reversed()
}

// Returns room for one state's words, which `after` and `before` work in.
pub fn Graph.new_scratch(self) -> List<u64> { @packed.start }

// Returns the state that the step leads to, if it can fire.
pub fn Graph.after(self, from: Size, step: Size, edit scratch: [u64]) -> Size? {
  claim if @is_sound() and result is some(to) { @has_move(from, step, to) }

  if not @packed.steps[step].can_fire(@table.state(from)) { return none }
  scratch.copy_from(@table.state(from))
  _ = @packed.steps[step].fire(edit scratch)
  @table.find(scratch)
}

// Returns the state from which the step leads to this one, if that's reachable.
pub inline fn Graph.before(self, to: Size, step: Size, edit scratch: [u64]) -> Size? {
  claim if @is_sound() and result is some(from) { @has_move(from, step, to) }
  claim if @is_sound() {
    every from in 0..@size() { not @has_move(from, step, to) or result == from }
  }

  proof if @is_sound() { sources_are_delivered(self, step, to) }
  if not @packed.steps[step].may_have_led_to(@table.state(to)) { return none }
  scratch.copy_from(@table.state(to))
  @packed.steps[step].undo(edit scratch)
  @table.find(scratch)
}
