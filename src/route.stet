// Finds the route to a state without a table of the earlier ones, in a net that has a tally.
import ./packed_net { PackedNet }
import ./state_table { StateTable }
import ./tally { Tally }

// The steps that lead from the start to a state, by their positions in the net's steps.
pub type Route = List<Size>

// The tally says which steps to fire, so what's left is their order. This tries the orders depth
// first, so it finds the one whose steps come earliest, as a breadth-first search does. It stays
// among states that are nearer than the target, which the search has found not to overflow.
pub fn rebuild(net: PackedNet, tally: Tally, target: [u64]) -> Route {
  var left = tally.firings(net.counts(net.start), net.counts(target))
  length = left.sum()
  needed = List.filled_by(left.size, step => Size(step)).filter(step => left[step] > 0)

  var state = copy net.start, dead_ends = StateTable.new(net.width())
  var choices = List<Size>(), next = 0  // These are positions in `needed`.
  while choices.size < length {
    if next == needed.size {
      _ = dead_ends.add(state)
      next = choices.pop() else panic("the search reached the target by some route")
      net.steps[needed[next]].undo(edit state)
      left[needed[next]] += 1
    } else if left[needed[next]] > 0 and net.steps[needed[next]].can_fire(state) {
      step = net.steps[needed[next]]
      if not step.fire(edit state) { panic("a nearer overflow would have stopped the search") }
      if dead_ends.find(state) is none {
        left[needed[next]] -= 1
        choices.push(next)
        next = 0
        continue
      }

      step.undo(edit state)
    }

    next += 1
  }

  for edit choice in choices { choice = needed[choice] }
  choices
}
