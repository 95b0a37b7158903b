// Finds jams, which are the reachable states from which no route leads to a finish.
//
// It explores every state, and then searches backward from the finishes. What's left are the jams.
import parallel
import ./net { Net }
import ./order { Walk }
import ./route { Route }
import ./runs
import ./state_graph { Graph, WaveSize, for_wave }

part proofs/jams

// Both lists of steps are in the net's order.
pub data Jams {
  count: Size,
  route: Route,       // A shortest route to one of them.
  safe: List<Size>,   // In place of the route's last step, these begin a shortest way to a finish.
  risky: List<Size>,  // These lead from some state that isn't a jam into one that is.
}

pub spec fn Jams.are_true_of(self, net: Net) -> Bool {
  runs.ends_in_jam(net, @route)
    and runs.has_no_jam_nearer(net, @route.size)
    and (every step in @safe { runs.is_safe_instead(net, @route, step) })
    and every step: Size { @risky.has(step) == runs.is_risky(net, step) }
}

pub data Survey { states: Size, jams: Jams? }

// Fails with a `Stop` if the search can't be completed.
pub fn survey(net: Net, max_states: Int?, wave_size: WaveSize = 2048) -> Survey {
  proved require net.is_valid()
  claim if succeeds and result.jams is none { runs.has_no_jam(net) }
  claim if succeeds and result.jams is some(found) { found.are_true_of(net) }
  claim if fails stop { stop.is_true_of(net) }

  // A plant that's passed can't come to a halt short of a finish.
  claim if succeeds and result.jams is none { runs.has_no_deadlock(net) } by {
    deadlocks_are_jams(net)
  }

  graph = state_graph.explore(net, max_states, wave_size)
  distances = distances_to_finish(graph, wave_size)
  proof first_unmarked_is_nearest_jam(graph, distances)
  nearest = distances.find(jammed) else return Survey { states: graph.size(), jams: none }
  jams = Jams {
    count: distances.count(distance => distance == jammed),
    route: graph.route_to(nearest),
    safe: if graph.arrival(nearest) is some(last) {
      safe_steps(graph, distances, last.from)
    } else {
      []
    },
    risky: risky_steps(graph, distances),
  }

  Survey { states: graph.size(), jams }
}

// The fewest steps that lead from a state to a finish, or `jammed` if none do.
type Distance = Int where it >= jammed

const jammed = -1

fn distances_to_finish(graph: Graph, wave_size: WaveSize) -> List<Distance> {
  proved require graph.is_complete()
  claim marks_jams(graph, result)

  var distances: List<Distance> = List.filled(graph.size(), jammed), queue = List<Size>()
  for state in 0..graph.size() {
    invariant is_queued(graph, distances, queue)
    invariant every other in 0..state {
      not graph.matches_finish(other) or distances[other] != jammed
    }

    if graph.is_finish(state) {
      proof finish_is_no_jam(graph, state)
      distances[state] = 0
      queue.push(state)
    }
  }

  var done: Size = 0
  while done < queue.size {
    // No marked state is a jam, and every state that's one step before a done one is marked.
    invariant is_under_way(graph, distances, queue, done)

    count = min(queue.size - done, wave_size)
    wave = for_wave(count, i => unmarked_sources(graph, distances, queue[done + i]))
    for i, sources in wave {
      invariant is_under_way(graph, distances, queue, done + i) and done + count <= queue.size
      invariant every k in 0..count { has_sources(graph, distances, queue[done + k], wave[k]) }

      mark_sources(proof_only(graph), done + i, sources, edit distances, edit queue)
    }

    done += count
  }

  proof unmarked_states_are_jams(graph, distances, queue)
  distances
}

// Marks and queues the sources of the state at that position in the queue.
inline fn mark_sources(
  graph: ProofOnly<Graph>,
  at: Size,
  sources: [Size],
  edit distances: [Distance],
  edit queue: List<Size>,
) {
  proved require is_under_way(graph, distances, queue, at) and at < queue.size
  proved require has_sources(graph, distances, queue[at], sources) and graph.is_complete()
  claim is_under_way(graph, distances, queue, at + 1)
  claim keeps_marks(old distances, distances) and (old queue).is_prefix_of(queue)

  distance = distances[queue[at]] + 1
  for done, from in sources {
    invariant keeps_marks(old distances, distances) and (old queue).is_prefix_of(queue)
    invariant every earlier in sources[..done] { is_marked(distances, earlier) }

    if distances[from] != jammed { continue }
    proof source_is_no_jam(graph, from, queue[at])
    distances[from] = distance
    queue.push(from)
  }
}

// Returns the states that are one step before this one, and have no distance yet.
fn unmarked_sources(graph: Graph, distances: [Distance], to: Size) -> List<Size> {
  claim if graph.is_sound() { has_sources(graph, distances, to, result) }

  var sources = List<Size>(), scratch = graph.new_scratch()
  for step in graph.moving_steps {
    from = graph.before(to, step, edit scratch) else continue
    if distances[from] == jammed { sources.push(from) }
  }

  sources
}

// Returns the steps that begin a shortest route from the state to a finish. A finish has none.
fn safe_steps(graph: Graph, distances: [Distance], from: Size) -> List<Size> {
  proved require graph.is_sound() and marks_jams(graph, distances) and from < graph.size()
  claim every step in result { is_way_on(graph.source, graph.route(from), step) }

  var safe = List<Size>(), scratch = graph.new_scratch()
  for step in graph.moving_steps {
    to = graph.after(from, step, edit scratch) else continue
    proof state_graph.move_extends_route(graph, from, graph.route(from), step, to)
    if distances[to] != jammed and distances[to] < distances[from] { safe.push(step) }
  }

  safe
}

fn risky_steps(graph: Graph, distances: [Distance]) -> List<Size> {
  proved require graph.is_complete() and marks_jams(graph, distances)
  claim every step: Size { result.has(step) == runs.is_risky(graph.source, step) } by {
    risky_step_crosses(graph, distances, step)
  }

  // Each test is long, and parallel.filter would leave so few to one core.
  flags = parallel.map(graph.moving_steps, step => is_risky(graph, distances, step))
  var risky = List<Size>()
  for i, step in graph.moving_steps {
    if flags[i] { risky.push(step) }
  }

  risky
}

fn is_risky(graph: Graph, distances: [Distance], step: Size) -> Bool {
  claim if graph.is_sound() and distances.size == graph.size() {
    result == crosses(graph, distances, step)
  }

  var scratch = graph.new_scratch()
  for to, distance in distances {
    invariant if graph.is_sound() {
      every earlier in 0..to { not enters_jam(graph, distances, step, earlier) }
    }

    if distance != jammed { continue }
    from = graph.before(to, step, edit scratch) else continue
    if distances[from] != jammed { return true }
  }

  false
}
