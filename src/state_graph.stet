// Every reachable state of a net, for the search for jams.
//
// States are numbered in the order that a plain breadth-first search finds them. The moves between
// them aren't stored, but worked out when they're needed, so steps that repeat cost no memory.
import parallel
import ./net { Count, Net }
import ./packed_net { PackedNet }
import ./route { Route }
import ./search { Overflow }
import ./state_table { StateTable }

// Most of the time goes on looking up neighbours, which the cores do for a wave of states at once.
// No answer depends on its size, and the tests make it tiny.
pub type WaveSize = Size where it > 0

// Why there's no complete graph.
pub type Stop = overflow(at: Overflow, explored: Size) | out_of_states(explored: Size)

// A step that leads to some state, and the state that it's fired in.
pub data Arrival { from: Size, step: Size }

pub type Graph {
  packed: PackedNet,
  pub readonly moving_steps: List<Size>,  // The others only lead from a state to itself.
  table: StateTable,
  arrivals: List<Arrival> = [],  // How each state but the start was first reached.
}

// Explores every state, and fails at the first overflow, or if there are more than `max_states`.
pub fn explore(net: Net, max_states: Int?, wave_size: WaveSize) -> Graph {
  proved require net.is_valid()

  limit = max_states else Int.max_value()
  var graph = Graph.new(net), explored: Size = 0
  while explored < graph.size() {
    if explored >= limit { fail Stop.out_of_states(explored) }
    count = min(min(graph.size(), limit) - explored, wave_size)
    wave = for_wave(count, i => graph.steps_to_unknown(explored + i))
    for i, steps in wave { graph.add_children(explored + i, steps, limit) }
    explored += count
  }

  graph
}

// Makes a list for each state of a wave, on all cores if there are enough to be worth it.
pub inline fn for_wave(count: Size, list: pure fn(Int) -> List<Size>) -> List<List<Size>> {
  if count < 64 { List.filled_by(count, list) } else { parallel.filled_by(count, list) }
}

fn Graph.new(net: Net) -> Graph {
  proved require net.is_valid()

  packed = PackedNet.new(net)
  var table = StateTable.new(packed.width())
  _ = table.add(packed.start)

  var moving_steps = List<Size>()
  for index, step in packed.steps {
    if not step.is_idle() { moving_steps.push(index) }
  }

  Graph { packed, moving_steps, table }
}

// Returns the steps that can fire in the state, apart from those that lead to a known one.
fn Graph.steps_to_unknown(self, from: Size) -> List<Size> {
  state = @table.state(from)
  var steps = List<Size>(), next = @new_scratch()
  for step in @moving_steps {
    if not @packed.steps[step].can_fire(state) { continue }
    if @after(from, step, edit next) is none { steps.push(step) }
  }

  steps
}

fn Graph.add_children(edit self, from: Size, steps: [Size], limit: Int) {
  var next = @new_scratch()
  for step in steps {
    next.copy_from(@table.state(from))
    if not @packed.steps[step].fire(edit next) {
      fail Stop.overflow(@overflow(from, step, next), from + 1)
    }

    // One state past the limit shows that the search is incomplete. More would only take memory.
    if @table.size <= limit and @table.add(next) { @arrivals.push(Arrival { from, step }) }
  }
}

fn Graph.overflow(self, from: Size, step: Size, next: [u64]) -> Overflow {
  place = @packed.outgrown_place(next) else panic("a step that overflows sets a guard bit")
  Overflow { route: @route_to(from), step, place, capacity: @packed.capacity(place) }
}

pub fn Graph.size(self) -> Size { @table.size }

pub fn Graph.is_finish(self, state: Size) -> Bool { @packed.is_finish(@table.state(state)) }

// Returns the last move of the state's route, or none for the start.
pub fn Graph.arrival(self, state: Size) -> Arrival? {
  if state == 0 { none } else { @arrivals[state - 1] }
}

// Returns the shortest route whose steps come earliest in the file.
pub fn Graph.route_to(self, target: Size) -> Route {
  var route = List<Size>(), state = target
  while @arrival(state) is some(arrival) {
    route.push(arrival.step)
    state = arrival.from
  }

  route.reversed()
}

// Returns room for one state's words, which `after` and `before` work in.
pub fn Graph.new_scratch(self) -> List<u64> { @packed.start }

// Returns the state that the step leads to, if it can fire.
pub fn Graph.after(self, from: Size, step: Size, edit scratch: [u64]) -> Size? {
  if not @packed.steps[step].can_fire(@table.state(from)) { return none }
  scratch.copy_from(@table.state(from))
  _ = @packed.steps[step].fire(edit scratch)
  @table.find(scratch)
}

// Returns the state from which the step leads to this one, if that's reachable.
pub inline fn Graph.before(self, to: Size, step: Size, edit scratch: [u64]) -> Size? {
  if not @packed.steps[step].may_have_led_to(@table.state(to)) { return none }
  scratch.copy_from(@table.state(to))
  @packed.steps[step].undo(edit scratch)
  @table.find(scratch)
}
