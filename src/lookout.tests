import ./model

test "it never rules out a step that leaves nothing able to fire" (seed: u64, is_plant: Bool) {
  net = model.net_or_plant(seed, is_plant)
  lookout = Lookout.new(net)
  for state in model.reachable(net, 40) {
    var enabled: u64 = 0
    for index, step in net.steps {
      if model.after(step, state.counts) is not none { enabled |= u64(1) << (index % 64) }
    }

    for index, step in net.steps {
      next = model.after(step, state.counts) else continue
      if model.is_stuck(net, next) { expect lookout.may_deadlock(index, enabled) }
    }
  }
}
