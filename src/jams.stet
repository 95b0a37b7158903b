// Finds jams, which are the reachable states from which no route leads to a finish.
//
// It explores every state, and then searches backward from the finishes. What's left are the jams.
import parallel
import ./net { Net }
import ./route { Route }
import ./state_graph { Graph, WaveSize, for_wave }

// Both lists of steps are in the net's order.
pub data Jams {
  count: Size,
  route: Route,       // A shortest route to one of them.
  safe: List<Size>,   // In place of the route's last step, these begin a shortest way to a finish.
  risky: List<Size>,  // These lead from some state that isn't a jam into one that is.
}

pub data Survey { states: Size, jams: Jams? }

// Fails with a `state_graph.Stop` if the search can't be completed.
pub fn survey(net: Net, max_states: Int?, wave_size: WaveSize = 2048) -> Survey {
  proved require net.is_valid()

  graph = state_graph.explore(net, max_states, wave_size)
  distances = distances_to_finish(graph, wave_size)
  nearest = distances.find(jammed) else return Survey { states: graph.size(), jams: none }
  jams = Jams {
    count: distances.count(distance => distance == jammed),
    route: graph.route_to(nearest),
    safe: if graph.arrival(nearest) is some(last) {
      safe_steps(graph, distances, last.from)
    } else {
      []
    },
    risky: risky_steps(graph, distances),
  }

  Survey { states: graph.size(), jams }
}

// The fewest steps that lead from a state to a finish, or `jammed` if none do.
type Distance = Int where it >= jammed

const jammed = -1

fn distances_to_finish(graph: Graph, wave_size: WaveSize) -> List<Distance> {
  var distances: List<Distance> = List.filled(graph.size(), jammed), queue = List<Size>()
  for state in 0..graph.size() {
    if graph.is_finish(state) {
      distances[state] = 0
      queue.push(state)
    }
  }

  var done: Size = 0
  while done < queue.size {
    count = min(queue.size - done, wave_size)
    wave = for_wave(count, i => unmarked_sources(graph, distances, queue[done + i]))
    for i, sources in wave {
      distance = distances[queue[done + i]] + 1
      for from in sources {
        if distances[from] != jammed { continue }
        distances[from] = distance
        queue.push(from)
      }
    }

    done += count
  }

  distances
}

// Returns the states that are one step before this one, and have no distance yet.
fn unmarked_sources(graph: Graph, distances: [Distance], to: Size) -> List<Size> {
  var sources = List<Size>(), scratch = graph.new_scratch()
  for step in graph.moving_steps {
    from = graph.before(to, step, edit scratch) else continue
    if distances[from] == jammed { sources.push(from) }
  }

  sources
}

// Returns the steps that begin a shortest route from the state to a finish. A finish has none.
fn safe_steps(graph: Graph, distances: [Distance], from: Size) -> List<Size> {
  var safe = List<Size>(), scratch = graph.new_scratch()
  for step in graph.moving_steps {
    to = graph.after(from, step, edit scratch) else continue
    if distances[to] != jammed and distances[to] < distances[from] { safe.push(step) }
  }

  safe
}

fn risky_steps(graph: Graph, distances: [Distance]) -> List<Size> {
  // Each test is long, and parallel.filter would leave so few to one core.
  flags = parallel.map(graph.moving_steps, step => is_risky(graph, distances, step))
  var risky = List<Size>()
  for i, step in graph.moving_steps {
    if flags[i] { risky.push(step) }
  }

  risky
}

fn is_risky(graph: Graph, distances: [Distance], step: Size) -> Bool {
  var scratch = graph.new_scratch()
  for to, distance in distances {
    if distance != jammed { continue }
    from = graph.before(to, step, edit scratch) else continue
    if distances[from] != jammed { return true }
  }

  false
}
