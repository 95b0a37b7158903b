import random
import ./net { Net, Step }
import ./plan { Tuning }

test "it lists each bit in order, however full the masks are" (seed: u64, count: u8, steps: u8) {
  step = Step { name: "idle", inputs: [], outputs: [] }
  plan = Plan.new(Net { steps: List.filled(Int(steps) + 1, step) }, Tuning {})
  var rng = random.new(seed), columns = List.filled(40 * plan.mask_words, u64(0))
  var moves: List<Move> = [7], expected: List<Move> = [7]
  for index in 0..Int(count % 41) {
    density = [0.0, 0.02, 0.1, 1.0][rng.below(4)]
    for number in 0..=Int(steps) {
      if not rng.chance(density) { continue }
      columns[number / 64 * 40 + index] |= u64(1) << (number % 64)
      expected.push(plan.move(100 + index, number))
    }
  }

  var lister = MoveLister.new()
  lister.list(plan, columns, 40, 100, Int(count % 41), edit moves)
  expect moves == expected
}
