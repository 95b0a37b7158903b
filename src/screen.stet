// Tests every step in one state, with a vector subtraction for each group of steps and word.
import masks
import ./bits
import ./lanes
import ./packed_net { Change, PackedNet }

part proofs/screen

const group = 16

// What one group of steps needs of one word. The first step has bit `shift` of mask word `column`.
data Demand { needs: [u64; group], word: Size, guards: u64, column: Size, shift: Shift }

type Shift = Int where 0 <= it <= 64 - group

pub type Screen { demands: List<Demand>, all_steps: List<u64> }

pub spec fn Screen.is_of(self, net: PackedNet) -> Bool {
  net.is_well_formed()
    and has_steps(@all_steps, net.steps.size)
    and (every demand in @demands { demand.is_of(net) })
    and every index, step in net.steps {
      every change in step.inputs {
        any demand in @demands { demand.has(index, change) }
      }
    }
}

pub fn Screen.new(net: PackedNet) -> Screen {
  proved require net.is_well_formed()
  claim result.is_of(net)

  var demands = Map<(Size, Size), Demand>()
  var all_steps = List.filled(net.steps.size.ceil_div(64), u64(0))
  for index, step in net.steps {
    invariant has_steps(all_steps, index) and has_inputs(net, demands, index)

    proof bits.sets_one(all_steps[index / 64], index % 64)
    all_steps[index / 64] |= u64(1) << (index % 64)
    for done, change in step.inputs {
      invariant has_inputs(net, demands, index)
      invariant every earlier in step.inputs[..done] { is_demanded(demands, index, earlier) }

      no_needs = Demand {
        needs: [0; group],
        word: change.word,
        guards: change.guards,
        column: index / 64,
        shift: index % 64 / group * group,
      }

      edit demand = demands.get_or_insert((index / group, change.word), no_needs)
      demand.needs[index % group] = change.needs
    }
  }

  Screen { demands: demands.values(), all_steps }
}

// Writes a mask of the steps that can fire in the state.
pub inline fn Screen.find_enabled(self, state: [u64], edit enabled: [u64]) {
  claim every net: PackedNet {
    if @is_of(net) and net.is_clear(state) {
      every column, mask in enabled { net.is_mask(mask, state, column) }
    }
  } by {
    demands_test_steps(self, net, state)
  }

  for column, edit mask in enabled { mask = @all_steps[column] }
  for done, demand in @demands {
    invariant every column, mask in enabled {
      every k in 0..64 {
        has_bit(mask, k)
          == (has_bit(@all_steps[column], k)
            and every earlier in @demands[..done] { not earlier.blocks(state, 64 * column + k) })
      }
    }

    word = state[demand.word]
    short = masks.bitmask_x16(k => not lanes.covers(word, demand.needs[k], demand.guards))
    enabled[demand.column] &= ~(u64(short) << demand.shift)
  }
}
