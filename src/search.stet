// Searches a net's reachable states breadth first, so the first deadlock found is a nearest one.
import ./net { Count, Net }
import ./packed_net { PackedNet }
import ./state_table { StateTable }

// Successors are added to the table about this many at a time, so that their cache misses overlap.
const batch_size = 64

// The steps that lead from the start to a state, by their positions in the net's steps.
pub type Route = List<Size>

// After the route, firing `step` would put more than `capacity` tokens in `place`.
pub data Overflow { route: Route, step: Size, place: Size, capacity: Count }

pub type Verdict = deadlock_free | deadlock(Route) | overflow(Overflow) | out_of_states

pub data Outcome { verdict: Verdict, explored: Size, finishes: Size }

// Explores states until there's a verdict, or `max_states` have been explored.
pub fn explore(net: Net, max_states: Int?) -> Outcome {
  var search = Search.new(net)
  verdict = search.run(max_states)
  Outcome { verdict, explored: search.explored, finishes: search.finishes }
}

// It's private, since one that was run again would carry on past the state that stopped it.
type Search {
  net: PackedNet,
  found: StateTable,
  explored: Size = 0,  // The states from this number on are waiting their turn.
  finishes: Size = 0,  // How many of the explored states are proper finishes.
}

fn Search.new(net: Net) -> Search {
  packed = PackedNet.new(net)
  var found = StateTable.new(packed.width())
  found.add_all(packed.start)
  Search { net: packed, found }
}

fn Search.run(edit self, max_states: Int?) -> Verdict {
  claim if result is :deadlock_free { @explored >= @found.size }
  claim if result is :out_of_states { max_states == @explored and @explored < @found.size }

  var state = copy @net.start, successors = List<u64>()
  var candidates = List.filled(@net.steps.size, Size(0))
  while @explored < @found.size {
    // When the loop ends, no successor is still waiting to be added.
    invariant successors.is_empty() or @explored < @found.size

    if max_states == @explored { return :out_of_states }
    number = @explored
    @explored += 1
    state.copy_from(@found.state(number))

    var is_stuck = true
    candidate_count = @net.list_candidates(state, edit candidates)
    for index in candidates[..candidate_count] {
      step = @net.steps[index]
      if not step.can_fire(state) { continue }
      is_stuck = false
      successors.extend(state)
      edit next = successors[successors.size - state.size..]
      if not step.fire(edit next) { return :overflow(@overflow(number, index, next)) }
    }

    if is_stuck {
      if not @net.is_finish(state) { return :deadlock(@route_to(number)) }
      @finishes += 1
    }

    // The queue mustn't run dry while successors are held back, or the search would seem complete.
    if successors.size >= batch_size * state.size or @explored == @found.size {
      @found.add_all(successors)
      successors.clear()
    }
  }

  :deadlock_free
}

fn Search.overflow(self, number: Size, step: Size, outgrown: [u64]) -> Overflow {
  place = @net.outgrown_place(outgrown) else panic("a step that overflows sets a guard bit")
  Overflow { route: @route_to(number), step, place, capacity: @net.capacity(place) }
}

// No state stores its parent. That's the lowest-numbered state that leads to it, since states are
// explored in order, so it can be found again by undoing each step.
fn Search.route_to(self, target: Size) -> Route {
  undoings = @net.steps.map(step => step.reversed())
  var route = Route(), number = target, earlier = copy @net.start
  while number > 0 {
    state = @found.state(number)
    var parent = number, step: Size? = none
    for index, undoing in undoings {
      if not undoing.can_fire(state) { continue }
      earlier.copy_from(state)
      if undoing.fire(edit earlier) and @found.find(earlier) is some(other) and other < parent {
        (parent, step) = (other, index)
      }
    }

    route.push(step else panic("every state but the start was reached from an earlier one"))
    number = parent
  }

  route.reverse()
  route
}
