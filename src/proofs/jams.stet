// Why the states that the backward search leaves unmarked are exactly the jams.
part of jams

spec fn is_marked(distances: [Distance], state: Int) -> Bool {
  0 <= state < distances.size and distances[state] != jammed
}

spec fn keeps_marks(earlier: [Distance], later: [Distance]) -> Bool {
  every state in 0..earlier.size { not is_marked(earlier, state) or is_marked(later, state) }
}

spec fn marks_jams(graph: Graph, distances: [Distance]) -> Bool {
  distances.size == graph.size() and every state in 0..distances.size {
    every route: Walk {
      not graph.is_at(state, route.steps)
        or is_marked(distances, state) == runs.can_finish(graph.source, route.steps)
    }
  }
}

spec fn is_no_jam(graph: Graph, state: Int) -> Bool {
  opaque

  every route: Walk {
    not graph.is_at(state, route.steps) or runs.can_finish(graph.source, route.steps)
  }
}

spec fn is_way_on(net: Net, route: [Int], step: Int) -> Bool {
  runs.is_run(net, route + [step]) and runs.can_finish(net, route + [step])
}

// The queue has just the marked states, and a finish can be reached from each.
spec fn is_queued(graph: Graph, distances: [Distance], queue: [Size]) -> Bool {
  distances.size == graph.size()
    and (every state in queue { is_marked(distances, state) and is_no_jam(graph, state) })
    and every state in 0..graph.size() { not is_marked(distances, state) or queue.has(state) }
}

spec fn is_source(graph: Graph, from: Int, to: Int) -> Bool {
  any step in graph.moving_steps { graph.has_move(from, step, to) }
}

// The list has only states that are one step before `to`, and all of those that aren't marked.
spec fn has_sources(graph: Graph, distances: [Distance], to: Int, listed: [Size]) -> Bool {
  (every from in listed { is_source(graph, from, to) }) and every from in 0..graph.size() {
    not is_source(graph, from, to) or is_marked(distances, from) or listed.has(from)
  }
}

spec fn is_under_way(graph: Graph, distances: [Distance], queue: [Size], done: Int) -> Bool {
  is_queued(graph, distances, queue)
    and 0 <= done <= queue.size
    and (every state in 0..graph.size() {
      not graph.matches_finish(state) or is_marked(distances, state)
    })
    and every i in 0..done { has_sources(graph, distances, queue[i], []) }
}

// The step leads from a marked state to one that isn't.
spec fn crosses(graph: Graph, distances: [Distance], step: Int) -> Bool {
  any to in 0..graph.size() { enters_jam(graph, distances, step, to) }
}

spec fn enters_jam(graph: Graph, distances: [Distance], step: Int, to: Int) -> Bool {
  not is_marked(distances, to) and any from in 0..graph.size() {
    is_marked(distances, from) and graph.has_move(from, step, to)
  }
}

proof fn finish_is_no_jam(graph: Graph, state: Int) {
  require graph.is_sound(), graph.matches_finish(state)
  claim is_no_jam(graph, state)

  prove every route: Walk {
    if graph.is_at(state, route.steps) { runs.can_finish(graph.source, route.steps) }
  } by {
    state_graph.finish_is_right(graph, state, route.steps)
    runs.rest_finishes(graph.source, route.steps, Walk { steps: [] })
  }
}

proof fn source_is_no_jam(graph: Graph, from: Int, to: Int) {
  require graph.is_sound(), is_source(graph, from, to), is_no_jam(graph, to)
  claim is_no_jam(graph, from)

  if graph.moving_steps.first_where(moving => graph.has_move(from, moving, to)) is some(step) {
    prove every route: Walk {
      if graph.is_at(from, route.steps) { runs.can_finish(graph.source, route.steps) }
    } by {
      state_graph.move_extends_route(graph, from, route.steps, step, to)
      runs.parent_can_finish(graph.source, route.steps, step)
    }
  }
}

proof fn jam_never_clears(
  graph: Graph,
  distances: [Distance],
  queue: [Size],
  state: Int,
  route: [Int],
  rest: [Int],
) {
  require graph.is_complete(), is_under_way(graph, distances, queue, queue.size)
  require graph.is_at(state, route), not is_marked(distances, state)
  require runs.is_run(graph.source, route + rest)
  decreases rest.size
  claim not runs.is_finish(graph.source, route + rest)

  if rest.first() is some(step) {
    prove route + [step] + rest[1..] == route + rest
    start_of_run_is_run(graph.source, route + [step], rest[1..])
    state_graph.step_stays_in_graph(graph, state, route, step)
    jam_never_clears(graph, distances, queue, graph.next(state, step), route + [step], rest[1..])
  } else {
    state_graph.finish_is_right(graph, state, route)
  }
}

proof fn start_of_run_is_run(net: Net, route: [Int], rest: [Int]) {
  require runs.is_run(net, route + rest)
  claim runs.is_run(net, route)

  if rest.size > 0 { start_of_run_is_run(net, route, rest[..rest.size - 1]) }
}

proof fn unmarked_states_are_jams(graph: Graph, distances: [Distance], queue: [Size]) {
  require graph.is_complete(), is_under_way(graph, distances, queue, queue.size)
  claim marks_jams(graph, distances)

  prove every state in 0..distances.size {
    every route: Walk {
      every rest: Walk {
        if graph.is_at(state, route.steps)
            and not is_marked(distances, state)
            and runs.is_run(graph.source, route.steps + rest.steps) {
          not runs.is_finish(graph.source, route.steps + rest.steps)
        }
      }
    }
  } by {
    jam_never_clears(graph, distances, queue, state, route.steps, rest.steps)
  }
}

proof fn first_unmarked_is_nearest_jam(graph: Graph, distances: [Distance]) {
  require graph.is_complete(), marks_jams(graph, distances)
  claim if distances.find(jammed) is some(first) {
    runs.ends_in_jam(graph.source, graph.route(first))
      and runs.has_no_jam_nearer(graph.source, graph.route(first).size)
  } else {
    runs.has_no_jam(graph.source)
  }

  prove every route: Walk {
    if runs.ends_in_jam(graph.source, route.steps) {
      distances.find(jammed) is some(first) and graph.route(first).size <= route.steps.size
    }
  } by {
    state_graph.route_stays_in_graph(graph, route.steps)
  }
}

proof fn risky_step_crosses(graph: Graph, distances: [Distance], step: Size) {
  require graph.is_complete(), marks_jams(graph, distances)
  claim runs.is_risky(graph.source, step)
    == (graph.moving_steps.has(step) and crosses(graph, distances, step))

  prove every route: Walk {
    if runs.can_finish(graph.source, route.steps)
        and runs.ends_in_jam(graph.source, route.steps + [step]) {
      graph.moving_steps.has(step) and crosses(graph, distances, step)
    }
  } by {
    spec from = graph.end_of(route.steps)
    state_graph.route_stays_in_graph(graph, route.steps)
    state_graph.step_stays_in_graph(graph, from, route.steps, step)
  }

  prove every to in 0..graph.size() {
    every from in 0..graph.size() {
      if is_marked(distances, from)
          and not is_marked(distances, to)
          and graph.has_move(from, step, to) {
        runs.is_risky(graph.source, step)
      }
    }
  } by {
    state_graph.move_extends_route(graph, from, graph.route(from), step, to)
  }
}

proof fn deadlocks_are_jams(net: Net) {
  claim every route: Walk {
    if runs.ends_in_deadlock(net, route.steps) { runs.ends_in_jam(net, route.steps) }
  }

  prove every route: Walk {
    every rest: Walk {
      if runs.is_run(net, route.steps + rest.steps) and rest.steps.size > 0 {
        not runs.is_stuck(net, route.steps)
      }
    }
  }
}
