part of sleep

proof fn effects_are_unique(a: Step, b: Step, of_a: [Effect], of_b: [Effect], places: Int) {
  require a.has_effects(of_a, places), b.has_effects(of_b, places)
  require every place in 0..places { a.gain(place) == b.gain(place) }
  claim of_a == of_b

  prove every effect in of_a { of_b.has(effect) }
}

// If `sleeper` can fire both before and after `step`, then `step` can wait for it.
proof fn can_go_first(net: Net, parent: [Int], step: Int, sleeper: Int) {
  require can_sleep(net, sleeper), runs.is_run(net, parent + [step] + [sleeper])
  require runs.is_enabled(net, parent, sleeper), not runs.is_idle(net, step)
  claim runs.is_run(net, parent + [sleeper] + [step])
  claim runs.is_same_state(net, parent + [sleeper] + [step], parent + [step] + [sleeper])

  runs.one_more_step(net, parent, step)
  runs.one_more_step(net, parent + [step], sleeper)
  runs.one_more_step(net, parent, sleeper)
  runs.one_more_step(net, parent + [sleeper], step)
}

// A route that beats the parent's move by `sleeper` has to branch off before the parent's end.
proof fn rival_is_earlier(net: Net, rival: [Int], parent: [Int], step: Int, sleeper: Int) {
  require can_sleep(net, sleeper), order.beats(net, rival, parent + [sleeper])
  claim order.is_earlier(rival, parent + [step])

  if rival.last() is some(last) {
    spec before = rival[..rival.size - 1]
    prove rival == before + [last]
    order.longer_keeps_order(before, parent, last, sleeper)
    order.longer_keeps_order(before, parent, last, step)
    runs.one_more_step(net, parent, last)
    runs.one_more_step(net, parent, sleeper)
  }
}
