// Why the graph has every state and move that ordinary counters would give, nearest first.
part of state_graph

spec fn is_move(packed: PackedNet, state: [u64], step: Int, next: [u64]) -> Bool {
  packed.allows(state, step) and packed.steps[step].leads(state, next)
}

// Each state is where its route leads, and they're in the order of those routes' lengths.
pub spec fn Graph.is_sound(self) -> Bool {
  is_packed(@packed, @source, @moving_steps)
    and @table.is_indexed()
    and @routes.size == @table.size
    and @arrivals.size + 1 == @table.size
    and @route(0).is_empty()
    and (every state in 0..@table.size { @is_at(state, @route(state)) })
    and (every i, last in @arrivals {
      last.from <= i and @route(i + 1) == @route(last.from) + [last.step]
    })
    and every j in 0..@table.size {
      every i in 0..j { @route(i).size <= @route(j).size }
    }
}

spec fn is_packed(packed: PackedNet, net: Net, moving_steps: [Size]) -> Bool {
  opaque

  claim if result {
    every step in packed.steps { step.has_distinct_words() }
  }

  packed.is_packing_of(net)
    and packed.is_well_formed()
    and every step in 0..net.steps.size { runs.is_idle(net, step) or moving_steps.has(step) }
}

// No state is more than one step further from the start than this one.
spec fn Graph.is_near(self, from: Int) -> Bool {
  every state in 0..@table.size { @route(state).size <= @route(from).size + 1 }
}

spec fn Graph.has_near_child(self, from: Int, step: Int) -> Bool {
  any to in 0..@table.size {
    @has_move(from, step, to) and @route(to).size <= @route(from).size + 1
  }
}

spec fn Graph.is_explored(self, count: Int) -> Bool {
  every from in 0..min(count, @table.size) {
    every step in @moving_steps {
      not @packed.allows(@table.added[from], step) or @has_near_child(from, step)
    }
  }
}

spec fn Graph.is_under_way(self, explored: Int, limit: Int) -> Bool {
  @is_sound()
    and (explored >= @table.size or @is_near(explored))
    and (@table.size > limit or @is_explored(explored))
}

spec fn has_child(packed: PackedNet, states: [List<u64>], from: Int, step: Int) -> Bool {
  0 <= from < states.size
    and any to in 0..states.size { is_move(packed, states[from], step, states[to]) }
}

// The listed steps can fire, and any other that can leads to a state that's known.
spec fn misses_nothing(
  packed: PackedNet,
  moving_steps: [Size],
  states: [List<u64>],
  from: Int,
  listed: [Size],
) -> Bool {
  0 <= from < states.size
    and (every step in listed { packed.allows(states[from], step) })
    and every step in moving_steps {
      not packed.allows(states[from], step)
        or listed.has(step)
        or has_child(packed, states, from, step)
    }
}

proof fn more_states_miss_nothing(
  packed: PackedNet,
  moving_steps: [Size],
  states: [List<u64>],
  more: [List<u64>],
  from: Int,
  listed: [Size],
) {
  require misses_nothing(packed, moving_steps, states, from, listed), states.is_prefix_of(more)
  claim misses_nothing(packed, moving_steps, more, from, listed)
}

proof fn one_more_is_explored(graph: Graph, from: Int, limit: Int) {
  require graph.is_under_way(from, limit), 0 <= from < graph.size()
  require graph.size() > limit or every step in graph.moving_steps {
    not graph.packed.allows(graph.table.added[from], step)
      or has_child(graph.packed, graph.table.added, from, step)
  }

  claim graph.is_under_way(from + 1, limit)
}

proof fn child_is_right(graph: Graph, from: Int, route: [Int], step: Int, next: [u64]) {
  require is_packed(graph.packed, graph.source, graph.moving_steps), graph.is_at(from, route)
  require is_move(graph.packed, graph.table.added[from], step, next), graph.packed.is_clear(next)
  claim runs.is_run(graph.source, route + [step])
  claim graph.packed.is_state(next, graph.source, route + [step])

  packed_net.test_is_right(graph.packed, graph.source, graph.table.added[from], route, step)
  packed_net.firing_is_right(graph.packed, graph.source, graph.table.added[from], route, step, next)
}

proof fn sources_are_delivered(graph: Graph, step: Int, to: Int) {
  require graph.is_sound()

  spec states = graph.table.added
  claim every from in 0..states.size {
    if 0 <= to < states.size
        and 0 <= step < graph.packed.steps.size
        and graph.packed.steps[step].leads(states[from], states[to]) {
      graph.packed.allows(states[from], step) == graph.packed.steps[step].is_delivered(states[to])
    }
  } by {
    packed_net.undoing_is_right(graph.packed, graph.source, states[from], step, states[to])
  }
}

pub proof fn move_extends_route(graph: Graph, from: Int, route: [Int], step: Int, to: Int) {
  require graph.is_sound(), graph.is_at(from, route), graph.has_move(from, step, to)
  claim graph.is_at(to, route + [step])

  child_is_right(graph, from, route, step, graph.table.added[to])
}

// The state that a step which can fire leads to.
pub spec fn Graph.next(self, from: Int, step: Int) -> Int {
  if not any moving in @moving_steps { moving == step } { return from }
  range_list(0, @table.size)
      .find_where(to => @has_move(from, step, to) and @route(to).size <= @route(from).size + 1)
    else from
}

pub proof fn step_stays_in_graph(graph: Graph, from: Int, route: [Int], step: Int) {
  require graph.is_complete(), graph.is_at(from, route), runs.is_run(graph.source, route + [step])

  spec to = graph.next(from, step)
  claim graph.is_at(to, route + [step]) and graph.route(to).size <= graph.route(from).size + 1
  claim to == from
    or (graph.has_move(from, step, to) and any moving in graph.moving_steps { moving == step })

  runs.one_more_step(graph.source, route, step)
  packed_net.test_is_right(graph.packed, graph.source, graph.table.added[from], route, step)
  if any moving in graph.moving_steps { moving == step } {
    prove graph.has_near_child(from, step)
    move_extends_route(graph, from, route, step, to)
  } else {
    prove runs.is_idle(graph.source, step)
  }
}

// The state that a route which can be followed leads to.
pub spec fn Graph.end_of(self, route: [Int]) -> Int {
  last = route.last() else return 0
  @next(@end_of(route[..route.size - 1]), last)
}

pub proof fn route_stays_in_graph(graph: Graph, route: [Int]) {
  require graph.is_complete(), runs.is_run(graph.source, route)
  claim graph.is_at(graph.end_of(route), route)
  claim graph.route(graph.end_of(route)).size <= route.size

  if route.last() is some(step) {
    spec before = route[..route.size - 1]
    route_stays_in_graph(graph, before)
    step_stays_in_graph(graph, graph.end_of(before), before, step)
  }
}

pub proof fn finish_is_right(graph: Graph, state: Int, route: [Int]) {
  require graph.is_sound(), graph.is_at(state, route)
  claim graph.matches_finish(state) == runs.is_finish(graph.source, route)

  packed_net.finish_is_right(graph.packed, graph.source, graph.table.added[state], route)
}

proof fn deadlock_is_real(graph: Graph, state: Int) {
  require graph.is_sound(), 0 <= state < graph.size()
  require graph.packed.is_deadlocked(graph.table.added[state])
  claim not runs.has_no_deadlock(graph.source)

  spec route = Walk { steps: graph.route(state) }
  finish_is_right(graph, state, route.steps)
  prove every step in 0..graph.source.steps.size {
    not runs.is_enabled(graph.source, route.steps, step)
  } by {
    packed_net.test_is_right(
      graph.packed,
      graph.source,
      graph.table.added[state],
      route.steps,
      step,
    )
  }
}
