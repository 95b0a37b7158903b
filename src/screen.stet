// Tests every step in one state, with a vector subtraction for each group of steps and word.
import masks
import ./lanes
import ./packed_net { PackedNet }

const group = 16

// What one group of steps needs of one word. The first step has bit `shift` of mask word `column`.
data Demand { needs: [u64; group], word: Size, guards: u64, column: Size, shift: Shift }

type Shift = Int where 0 <= it <= 64 - group

pub type Screen { demands: List<Demand>, all_steps: List<u64> }

pub fn Screen.new(net: PackedNet) -> Screen {
  var demands = Map<(Size, Size), Demand>()
  var all_steps = List.filled(net.steps.size.ceil_div(64), u64(0))
  for index, step in net.steps {
    all_steps[index / 64] |= u64(1) << (index % 64)
    for change in step.inputs {
      no_needs = Demand {
        needs: [0; group],
        word: change.word,
        guards: change.guards,
        column: index / 64,
        shift: index % 64 / group * group,
      }

      edit demand = demands.get_or_insert((index / group, change.word), no_needs)
      demand.needs[index % group] = change.needs
    }
  }

  Screen { demands: demands.values(), all_steps }
}

// Writes a mask of the steps that can fire in the state.
pub inline fn Screen.find_enabled(self, state: [u64], edit enabled: [u64]) {
  for column, edit mask in enabled { mask = @all_steps[column] }
  for demand in @demands {
    word = state[demand.word]
    short = masks.bitmask_x16(k => not lanes.covers(word, demand.needs[k], demand.guards))
    enabled[demand.column] &= ~(u64(short) << demand.shift)
  }
}
