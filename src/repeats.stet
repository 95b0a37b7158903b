// Tells from the steps alone whether a net might run forever, in which case it can hide a jam.
import ./net { Effect, Net }
import ./order { Walk }
import ./runs

part proofs/repeats

// Crosses off each step that lowers a count which no step still listed raises, and returns whether
// any is left. If none is, every route comes to a stop, at a finish or else at a deadlock.
pub fn may_run_forever(net: Net) -> Bool {
  proved require net.is_valid()
  claim result or not runs.has_no_deadlock(net) or runs.has_no_jam(net)

  effects = net.steps.map(step => step.effects())
  var users = find_users(net, effects), is_listed = List.filled(net.steps.size, true)
  var dwindling = List<Size>()  // No listed step raises these places.
  for place, Users { raisers, .. } in users {
    if raisers.is_empty() { dwindling.push(place) }
  }

  spec var digits: List<Int> = []
  while dwindling.pop() is some(place) {
    invariant is_falling(net, digits, is_listed) and are_users(net, users, is_listed)
    invariant every other in dwindling { is_dwindling(net, other, is_listed) }

    for step in users[place].lowerers.take() {
      invariant is_falling(net, digits, is_listed) and are_users(net, users, is_listed)
      invariant is_dwindling(net, place, is_listed)

      if not is_listed[step] { continue }
      proof one_more_digit(net, effects, digits, place)
      is_listed[step] = false
      spec digits = digits + [place]
      for effect in effects[step] {
        invariant are_users(net, users, is_listed)
        invariant every other in dwindling { is_dwindling(net, other, is_listed) }

        edit raisers = users[effect.place].raisers
        if raisers.swap_remove(step) and raisers.is_empty() { dwindling.push(effect.place) }
      }
    }
  }

  proof if always_falls(net, digits) and runs.has_no_deadlock(net) {
    falling_number_rules_out_jams(net, digits)
  }

  is_listed.has(true)
}

// The steps that raise one place's count, and those that lower it.
data Users { raisers: Set<Size> = Set(), lowerers: List<Size> = [] }

fn find_users(net: Net, effects: [List<Effect>]) -> List<Users> {
  proved require are_effects(net, effects)
  claim are_users(net, result, List.filled(net.steps.size, true))

  var users = List.filled(net.places.size, Users {})
  for step, step_effects in effects {
    invariant are_users(net, users, List.filled(step, true))

    for done, Effect { place, gain } in step_effects {
      invariant are_users(net, users, List.filled(step, true))
      invariant every effect in step_effects[..done] {
        effect.gain < 0 or users[effect.place].raisers.has(step)
      }

      if gain > 0 { users[place].raisers.add(step) } else { users[place].lowerers.push(step) }
    }
  }

  users
}
