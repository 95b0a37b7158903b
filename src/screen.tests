import random
import ./model

test "it finds the steps that can fire, all along a random walk" (seed: u64, is_plant: Bool) {
  net = model.net_or_plant(seed, is_plant)
  packed = PackedNet.new(net)
  screen = Screen.new(packed)
  var rng = random.new(seed), state = copy packed.start, counts = model.start(net)
  for _ in 0..60 {
    var enabled = List.filled(net.steps.size.ceil_div(64), u64(0))
    screen.find_enabled(state, edit enabled)

    numbers = List.filled_by(64 * enabled.size, number => number)
    expected = numbers[..net.steps.size].filter(i => model.after(net.steps[i], counts) is not none)
    expect numbers.filter(i => (enabled[i / 64] >> (i % 64)) & 1 == 1) == expected

    step = rng.choice(expected) else return
    if not packed.steps[step].fire(edit state) { return }
    counts = model.after(net.steps[step], counts) else panic("the step can fire")
  }
}
