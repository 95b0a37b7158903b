// Finds jams, which are the reachable states from which no route leads to a finish.
//
// It explores every state, and then searches backward from the finishes. What's left are the jams.
import ./net { Net }
import ./route { Route }
import ./state_graph { Graph }

// Both lists of steps are in the net's order.
pub data Jams {
  count: Size,
  route: Route,       // A shortest route to one of them.
  safe: List<Size>,   // In place of the route's last step, these begin a shortest way to a finish.
  risky: List<Size>,  // These lead from some state that isn't a jam into one that is.
}

pub data Survey { states: Size, jams: Jams? }

// Fails with a `state_graph.Stop` if the search can't be completed.
pub fn survey(net: Net, max_states: Int?) -> Survey {
  graph = state_graph.explore(net, max_states)
  distances = distances_to_finish(graph)
  nearest = distances.find(jammed) else return Survey { states: graph.size(), jams: none }
  jams = Jams {
    count: distances.count(distance => distance == jammed),
    route: graph.route_to(nearest),
    safe: if graph.arrival(nearest) is some(last) {
      safe_steps(graph, distances, last.from)
    } else {
      []
    },
    risky: risky_steps(graph, distances),
  }

  Survey { states: graph.size(), jams }
}

// The fewest steps that lead from a state to a finish, or `jammed` if none do.
type Distance = Int where it >= jammed

const jammed = -1

fn distances_to_finish(graph: Graph) -> List<Distance> {
  var distances: List<Distance> = List.filled(graph.size(), jammed), queue = Deque<Size>()
  for state in 0..graph.size() {
    if graph.is_finish(state) {
      distances[state] = 0
      queue.push_back(state)
    }
  }

  var scratch = graph.new_scratch()
  while queue.pop_front() is some(to) {
    for step in graph.moving_steps {
      from = graph.before(to, step, edit scratch) else continue
      if distances[from] == jammed {
        distances[from] = distances[to] + 1
        queue.push_back(from)
      }
    }
  }

  distances
}

// Returns the steps that begin a shortest route from the state to a finish. A finish has none.
fn safe_steps(graph: Graph, distances: [Distance], from: Size) -> List<Size> {
  var safe = List<Size>(), scratch = graph.new_scratch()
  for step in graph.moving_steps {
    to = graph.after(from, step, edit scratch) else continue
    if distances[to] != jammed and distances[to] < distances[from] { safe.push(step) }
  }

  safe
}

fn risky_steps(graph: Graph, distances: [Distance]) -> List<Size> {
  var risky = List<Size>(), scratch = graph.new_scratch()
  for step in graph.moving_steps {
    for to, distance in distances {
      if distance != jammed { continue }
      if graph.before(to, step, edit scratch) is some(from) and distances[from] != jammed {
        risky.push(step)
        break
      }
    }
  }

  risky
}
