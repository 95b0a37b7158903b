// Checks a search's outcome with ordinary counters, before it's reported. Nothing here uses the
// packed code, so a slip there would have to be made here too to get past.
import random
import ./net { Count, Net, Step }
import ./recount
import ./runs
import ./search { Outcome }
import ./stop { Overflow, Stop }

// Work is counted in places copied, and in arcs and finish counts read.
// This much takes a millisecond or two.
const budget = 500_000

// Returns false if the outcome is shown to be wrong.
pub fn accepts(net: Net, outcome: Outcome) -> Bool {
  proved require net.is_valid()
  claim if result and outcome.verdict is :deadlock(route) { runs.ends_in_deadlock(net, route) }

  // On a small net, nothing is taken on the search's word.
  claim if result and outcome.verdict is :deadlock_free(_) and is_small(net, outcome.explored) {
    runs.has_no_deadlock(net)
  }

  claim if result and outcome.verdict is :deadlock(route) and is_small(net, outcome.explored) {
    runs.has_no_deadlock_nearer(net, route.size)
  }

  match outcome.verdict {
    :deadlock(route) => net.replay(route) is some(counts)
      and net.is_deadlock(counts)
      and (not is_small(net, outcome.explored)
        or recount.explore(net, outcome.explored) == :deadlock(outcome.explored, route.size))
    :deadlock_free(finishes) => if is_small(net, outcome.explored) {
      recount.explore(net, outcome.explored) == :complete(outcome.explored, finishes)
    } else {
      not wanders_into_deadlock(net, budget + outcome.explored / 16)
    }
  }
}

// Returns false if the overflow that stopped either search is shown to be wrong.
pub fn accepts_stop(net: Net, stop: Stop) -> Bool {
  proved require net.is_valid()
  claim if result and stop.cause is :overflow(at, _) {
    runs.is_run(net, at.route + [at.step])
      and runs.count_after(net, at.route + [at.step], at.place) > at.capacity
  }

  match stop.cause {
    :overflow(overflow, _) => is_real(net, overflow)
    :limit(_) => true
  }
}

// After the route, the step has to be able to fire, and take the place from within the capacity to
// beyond it.
fn is_real(net: Net, overflow: Overflow) -> Bool {
  proved require net.is_valid()

  counts = net.replay(overflow.route) else return false
  step = net.steps[overflow.step]
  room = overflow.capacity - counts[overflow.place]
  step.can_fire(counts)
    and step.effects().any(effect => effect.place == overflow.place and effect.gain > room >= 0)
}

// Tests whether a plain search of that many states would be within the budget, even if every step
// could fire in each of them, and every finish had to be read.
fn is_small(net: Net, states: Size) -> Bool {
  work_to_fire = net.steps.sum(step => work_to_try(step) + net.places.size)
  states <= budget / (1 + work_to_fire + work_to_match(net))
}

fn work_to_try(step: Step) -> Int { 1 + step.inputs.size + step.outputs.size }

fn work_to_match(net: Net) -> Int { net.finishes.sum(finish => finish.counts.size) }

// Fires steps at random, from the start and then again, until it has done that much work. A walk
// that passes near a deadlock tends to end in it. But a rare one can be missed.
fn wanders_into_deadlock(net: Net, work: Int) -> Bool {
  var rng = random.new(1), left = work, longest = 64
  while left > 0 {
    var counts = net.start()
    left -= 1 + counts.size
    for length in 1..=longest {
      if not fire_any(net, edit rng, edit counts, edit left) {
        if net.is_deadlock(counts) { return true }
        left -= work_to_match(net)
        break
      }

      if left <= 0 { break }

      // A walk may be trapped in a cycle, or just have far to go.
      if length == longest { longest += longest / 4 }
    }
  }

  false
}

// Fires the first step that can fire, counting from a random one. Returns false if there's none.
fn fire_any(net: Net, edit rng: random.Rng, edit counts: [Count], edit work_left: Int) -> Bool {
  first = rng.below(max(net.steps.size, 1))
  for i in first..first + net.steps.size {
    step = net.steps[if i < net.steps.size { i } else { i - net.steps.size }]
    work_left -= work_to_try(step)
    if step.can_fire(counts) {
      step.fire(edit counts)
      return true
    }
  }

  false
}
