import ./model
import ./net_file

test "a step stays awake if it drains a borrowed place, or has an earlier step's effects" {
  text = """
    place tool
    place job
    place done
    step borrow: tool, job -> tool, done
    step wear_out: tool ->
    step buy: -> tool
    step by_hand: job -> done
    step cancel: job ->
    """
  expect may_sleep(net_file.parse(text)) == [true, false, true, false, true]
}

test "a step that may sleep can be moved ahead of another" (seed: u64) {
  net = model.random_net(seed)
  flags = may_sleep(net)
  for state in model.reachable(net, 10) {
    for b, sleeper in net.steps {
      after_b = model.after(sleeper, state.counts) else continue
      for other in net.steps {
        after_a = model.after(other, state.counts) else continue
        if after_a == state.counts { continue }  // The search never makes this move.
        if flags[b] and model.after(sleeper, after_a) is some(after_both) {
          expect model.after(other, after_b) == after_both
        }
      }
    }
  }
}
