// Why a net whose steps are all crossed off can't run forever.
//
// Read the counts of the places that the steps were crossed off for, in that order, as the digits
// of one number. Each step lowers its own digit and raises no earlier one, so the number falls.
part of repeats

// No step adds this much to a place.
spec fn base() -> Int { 1 << 63 }

spec fn number_after(net: Net, digits: [Int], route: [Int]) -> Int {
  last = digits.last() else return 0
  base() * number_after(net, digits[..digits.size - 1], route) + runs.count_after(net, route, last)
}

spec fn number_gain(net: Net, digits: [Int], step: Int) -> Int {
  last = digits.last() else return 0
  base() * number_gain(net, digits[..digits.size - 1], step) + runs.gain(net, step, last)
}

// Each step that's crossed off lowers the number, and no other raises it.
spec fn is_falling(net: Net, digits: [Int], is_listed: [Bool]) -> Bool {
  is_listed.size == net.steps.size
    and (every place in digits { 0 <= place < net.places.size })
    and every step, flag in is_listed {
      number_gain(net, digits, step) <= if flag { 0 } else { -1 }
    }
}

spec fn are_effects(net: Net, effects: [List<Effect>]) -> Bool {
  effects.size == net.steps.size
    and every i, step in net.steps { step.has_effects(effects[i], net.places.size) }
}

spec fn is_dwindling(net: Net, place: Int, is_listed: [Bool]) -> Bool {
  0 <= place < net.places.size
    and every step, flag in is_listed { not flag or runs.gain(net, step, place) <= 0 }
}

// Each place has all of its raisers that are still listed, and only real lowerers.
spec fn are_users(net: Net, users: [Users], is_listed: [Bool]) -> Bool {
  users.size == net.places.size and every place, known in users {
    (every step in known.lowerers { runs.gain(net, step, place) < 0 })
      and every step, flag in is_listed {
        not flag
          or runs.gain(net, step, place) <= 0
          or any raiser in known.raisers { raiser == step }
      }
  }
}

proof fn one_more_digit(net: Net, effects: [List<Effect>], digits: [Int], place: Int) {
  require are_effects(net, effects), 0 <= place < net.places.size
  claim every step in 0..net.steps.size {
    runs.gain(net, step, place) < base()
      and number_gain(net, digits + [place], step)
        == base() * number_gain(net, digits, step) + runs.gain(net, step, place)
  }
}

proof fn number_follows_step(net: Net, digits: [Int], route: [Int], step: Int) {
  require runs.is_run(net, route + [step]), every place in digits { 0 <= place < net.places.size }
  decreases digits.size

  spec after = number_after(net, digits, route + [step])
  claim after == number_after(net, digits, route) + number_gain(net, digits, step) and after >= 0

  if digits.last() is some(place) {
    number_follows_step(net, digits[..digits.size - 1], route, step)
  }
}

spec fn always_falls(net: Net, digits: [Int]) -> Bool {
  (every place in digits { 0 <= place < net.places.size })
    and every step in 0..net.steps.size { number_gain(net, digits, step) < 0 }
}

proof fn route_can_finish(net: Net, digits: [Int], route: [Int]) {
  require always_falls(net, digits), runs.has_no_deadlock(net), runs.is_run(net, route)
  decreases number_after(net, digits, route)
  claim runs.can_finish(net, route)

  if runs.is_stuck(net, route) {
    // It's no deadlock, so it's a finish already.
    runs.rest_finishes(net, route, Walk { steps: [] })
  } else {
    prove every step in 0..net.steps.size {
      if runs.is_enabled(net, route, step) { runs.can_finish(net, route) }
    } by {
      number_follows_step(net, digits, route, step)
      route_can_finish(net, digits, route + [step])
      runs.parent_can_finish(net, route, step)
    }
  }
}

proof fn falling_number_rules_out_jams(net: Net, digits: [Int]) {
  require always_falls(net, digits), runs.has_no_deadlock(net)
  claim runs.has_no_jam(net)

  prove every route: Walk {
    if runs.is_run(net, route.steps) { runs.can_finish(net, route.steps) }
  } by {
    route_can_finish(net, digits, route.steps)
  }
}
