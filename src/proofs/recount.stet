// Why a breadth-first search has passed every state that's nearer than the next in its queue.
part of recount

// The nearest come first, and none is further than that.
spec fn is_in_order(found: [Reached], furthest: Int) -> Bool {
  every j, later in found {
    later.distance <= furthest and every i in 0..j { found[i].distance <= later.distance }
  }
}

// If the step can fire, the state that it leads to has been found, by at most one step more.
spec fn has_child(found: [Reached], parent: Reached, step: Step) -> Bool {
  not step.is_enabled(parent.counts) or any child in found { is_child(child, parent, step) }
}

spec fn is_child(child: Reached, parent: Reached, step: Step) -> Bool {
  child.distance <= parent.distance + 1
    and child.counts.size == parent.counts.size
    and every place, count in child.counts { count == parent.counts[place] + step.gain(place) }
}

// The start comes first. The first `count` states are no deadlocks, and their children are found.
spec fn is_explored(net: Net, found: [Reached], count: Int) -> Bool {
  0 <= count <= found.size
    and found.size > 0
    and found[0].distance == 0
    and runs.leads_to(net, [], found[0].counts)
    and (every state in found { state.counts.size == net.places.size })
    and every i in 0..count {
      not net.is_deadlocked(found[i].counts)
        and every step in net.steps { has_child(found, found[i], step) }
    }
}

proof fn near_route_is_explored(net: Net, found: [Reached], count: Int, route: [Int]) {
  require is_explored(net, found, count), runs.is_run(net, route)
  require every i in count..found.size { found[i].distance > route.size }
  claim any i in 0..count {
    runs.leads_to(net, route, found[i].counts) and found[i].distance <= route.size
  }

  if route.last() is some(step) {
    spec before = route[..route.size - 1]
    prove route == before + [step]
    near_route_is_explored(net, found, count, before)
    runs.one_more_step(net, before, step)
  }
}

proof fn near_route_is_safe(net: Net, found: [Reached], count: Int, route: [Int]) {
  require net.is_valid(), is_explored(net, found, count), runs.is_run(net, route)
  require every i in count..found.size { found[i].distance > route.size }
  claim not runs.ends_in_deadlock(net, route)

  near_route_is_explored(net, found, count, route)
}
