// Why the demands, between them, test just the inputs of each step.
part of screen

spec fn has_steps(mask: [u64], count: Int) -> Bool {
  every column, word in mask {
    every k in 0..64 { has_bit(word, k) == (64 * column + k < count) }
  }
}

spec fn Demand.first_step(self) -> Int { 64 * @column + @shift }

spec fn Demand.has(self, step: Int, input: Change) -> Bool {
  k = step - @first_step()
  0 <= k < group and @word == input.word and @guards == input.guards and @needs[k] == input.needs
}

// It asks for nothing but its steps' inputs.
spec fn Demand.is_of(self, net: PackedNet) -> Bool {
  @word < net.start.size and @guards == net.guards(@word) and every k in 0..group {
    @needs[k] == 0
      or (net.steps.get(@first_step() + k) is some(step)
        and any input in step.inputs { @has(@first_step() + k, input) })
  }
}

spec fn is_demanded(demands: Map<(Size, Size), Demand>, step: Size, input: Change) -> Bool {
  demands.get((step / group, input.word)) is some(demand) and demand.has(step, input)
}

// The inputs of the first `steps` steps have been entered.
spec fn has_inputs(net: PackedNet, demands: Map<(Size, Size), Demand>, steps: Size) -> Bool {
  (every key, demand in demands {
    demand.is_of(net) and demand.first_step() == key.0 * group and demand.word == key.1
  })
    and every index in 0..min(steps, net.steps.size) {
      every input in net.steps[index].inputs { is_demanded(demands, index, input) }
    }
}

spec fn Demand.blocks(self, state: [u64], step: Int) -> Bool {
  k = step - @first_step()
  0 <= k < group and not (@word < state.size and lanes.covers(state[@word], @needs[k], @guards))
}

proof fn demands_test_steps(screen: Screen, net: PackedNet, state: [u64]) {
  require screen.is_of(net), net.is_clear(state)
  claim every index, step in net.steps {
    step.is_covered(state) == every demand in screen.demands { not demand.blocks(state, index) }
  }

  prove every demand in screen.demands {
    lanes.covers(state.get(demand.word) else 0, 0, demand.guards)
  }
}
