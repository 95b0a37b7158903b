// Every state that has been found in one shard, with the step that first led to it.
import ./block { Block }
import ./plan { Move, Plan }
import ./shards { Shards }
import ./state_table { StateTable }

// States are added this many at a time, so that their cache misses overlap.
const batch_size = 64

pub type Archive { table: StateTable, arrivals: List<u32> = [], batch: List<u64> = [] }

pub fn Archive.new(width: Size) -> Archive { Archive { table: StateTable.new(width) } }

// Returns whether the state was new.
pub inline fn Archive.add(edit self, state: [u64], step: Size) -> Bool {
  is_new = @table.add(state)
  if is_new { @arrivals.push(u32(step)) }
  is_new
}

// Returns the step that first led to the state.
pub fn Archive.arrival(self, state: [u64]) -> Size? { Int(@arrivals[try @table.find(state)]) }

// Adds the states that the shard's moves lead to, and sets a flag for each that was new.
pub fn Archive.flag_new(
  edit self,
  plan: Plan,
  level: [Block],
  sorted: [Shards],
  shard: Size,
  edit is_new: [u8],
) {
  var at = 0
  for i, block in level {
    moves = sorted[i].moves(shard)
    @add_all(plan, block, moves, edit is_new[at..at + moves.size])
    at += moves.size
  }
}

fn Archive.add_all(edit self, plan: Plan, block: Block, moves: [Move], edit is_new: [u8]) {
  require is_new.size == moves.size

  width = plan.net.width()
  var batch = @batch.take()
  for from in 0..moves.size by batch_size {
    some_moves = moves[from..min(from + batch_size, moves.size)]
    batch.grow_to(some_moves.size * width, 0)
    for i, move in some_moves {
      block.states.read_child(plan, move, edit batch.chunk(i, width))
    }

    for i in 0..some_moves.size { @table.prefetch(batch.chunk(i, width)) }
    for i, move in some_moves {
      is_new[from + i] = u8(Int(@add(batch.chunk(i, width), plan.step_of(move))))
    }
  }

  @batch = batch
}
