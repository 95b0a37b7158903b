// Searches a small net again, one state at a time and with ordinary counters, for the audit.
import ./net { Count, Net, Step }
import ./order { Walk }
import ./runs { has_no_deadlock, has_no_deadlock_nearer }

part proofs/recount

pub type Finding =
  | complete(explored: Size, finishes: Size)
  | deadlock(explored: Size, distance: Size)
  | cut_short

// A state, and how many steps it took to get there.
data Reached { counts: List<Count>, distance: Size }

// Stops at the first deadlock, or after exploring `max_states`.
pub fn explore(net: Net, max_states: Size) -> Finding {
  proved require net.is_valid()
  claim if result is :complete(_, _) { has_no_deadlock(net) }
  claim if result is :deadlock(_, distance) { has_no_deadlock_nearer(net, distance) }

  var queue = Queue { found: [], seen: Set() }, at: Size = 0
  queue.add(Reached { counts: net.start(), distance: 0 })
  while at < queue.found.size {
    // So a route can only leave the explored states by way of one that's still in the queue.
    invariant is_explored(net, queue.found, at)
    invariant if at < queue.found.size { is_in_order(queue.found, queue.found[at].distance + 1) }

    if at == max_states { return :cut_short }
    here = copy queue.found[at]
    if net.is_deadlock(here.counts) {
      prove every route: Walk {
        if route.steps.size < here.distance and runs.is_run(net, route.steps) {
          not runs.ends_in_deadlock(net, route.steps)
        }
      } by {
        near_route_is_safe(net, queue.found, at, route.steps)
      }

      return :deadlock(at + 1, here.distance)
    }

    queue.add_children(net, here)
    at += 1
  }

  prove every route: Walk {
    if runs.is_run(net, route.steps) { not runs.ends_in_deadlock(net, route.steps) }
  } by {
    near_route_is_safe(net, queue.found, at, route.steps)
  }

  :complete(at, queue.found.count(state => net.is_stuck(state.counts)))
}

type Queue { found: List<Reached>, seen: Set<List<Count>> }
  claim every counts in @seen {
    any state in @found { state.counts == counts }
  }

fn Queue.add(edit self, take state: Reached) {
  claim @found
    == if (old @seen).has(old state.counts) { old @found } else { old @found + [old state] }

  if @seen.has(state.counts) { return }
  @seen.add(state.counts)
  @found.push(state)
}

fn Queue.add_children(edit self, net: Net, parent: Reached) {
  proved require net.is_valid() and parent.counts.size == net.places.size
  proved require is_in_order(@found, parent.distance + 1)
  proved require every state in @found { state.counts.size == net.places.size }
  claim @found.size >= old @found.size and @found[..old @found.size] == old @found
  claim is_in_order(@found, parent.distance + 1)
  claim every state in @found { state.counts.size == net.places.size }
  claim every step in net.steps { has_child(@found, parent, step) }

  for step in net.steps {
    if not step.can_fire(parent.counts) { continue }
    var counts = copy parent.counts
    step.fire(edit counts)
    @add(Reached { counts, distance: parent.distance + 1 })
  }
}
