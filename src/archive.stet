// Every state that has been found in one shard, with the step that first led to it.
import ./block { Block }
import ./order { Walk }
import ./plan { Move, Plan }
import ./shards { Shards }
import ./sifting { adds_only, are_ready, can_read, candidates, drops_only_repeats, routes_after }
import ./state_table { StateTable }

// States are added this many at a time, so that their cache misses overlap.
const batch_size = 64

pub type Archive { table: StateTable, arrivals: List<u32> = [], batch: List<u64> = [] }

pub spec fn Archive.states(self) -> [List<u64>] { @table.added }

pub fn Archive.new(width: Size) -> Archive {
  claim result.states().is_empty()

  Archive { table: StateTable.new(width) }
}

// Returns whether the state was new.
pub inline fn Archive.add(edit self, state: [u64], step: Size) -> Bool {
  claim result or (old self).states().has(state)
  claim @states() == (old self).states() + if result { [state] } else { [] }

  is_new = @table.add(state)
  if is_new { @arrivals.push(u32(step)) }
  is_new
}

// Returns the step that first led to the state.
pub fn Archive.arrival(self, state: [u64]) -> Size? { Int(@arrivals[try @table.find(state)]) }

// It had the states that were `known`, and has been offered those of the routes.
pub spec fn Archive.has_sifted(
  self,
  plan: Plan,
  known: [List<u64>],
  routes: [Walk],
  is_new: [u8],
) -> Bool {
  drops_only_repeats(plan, known, routes, is_new) and adds_only(plan, known, routes, @states())
}

// Adds the states that the shard's moves lead to, and sets a flag for each that was new.
pub fn Archive.flag_new(
  edit self,
  plan: Plan,
  level: [Block],
  sorted: [Shards],
  shard: Size,
  edit is_new: [u8],
) {
  spec known = (old self).states()
  spec is_ready = are_ready(plan, level, sorted, shard) and not plan.keys.are_exact
  claim if is_ready {
    @has_sifted(plan, known, candidates(plan, level, sorted, shard, level.size), is_new)
  }

  var at = 0
  for i, block in level {
    invariant if is_ready {
      at == candidates(plan, level, sorted, shard, i).size
        and @has_sifted(plan, known, candidates(plan, level, sorted, shard, i), is_new)
    }

    moves = sorted[i].moves(shard)
    @add_all(plan, block, moves, edit is_new[at..at + moves.size])
    at += moves.size
  }
}

fn Archive.add_all(edit self, plan: Plan, block: Block, moves: [Move], edit is_new: [u8]) {
  require is_new.size == moves.size

  spec known = (old self).states()
  spec routes = routes_after(plan, block, moves)
  spec is_ready = plan.is_consistent() and can_read(plan, block, moves)
  claim if is_ready { @has_sifted(plan, known, routes, is_new) }

  width = plan.net.width()
  var batch = @batch.take()
  for from in 0..moves.size by batch_size {
    invariant if is_ready {
      @has_sifted(plan, known, routes[..min(from, moves.size)], is_new)
    }

    some_moves = moves[from..min(from + batch_size, moves.size)]
    batch.grow_to(some_moves.size * width, 0)
    for i, move in some_moves {
      invariant if is_ready { has_words(plan, routes[from..from + i], batch) }

      block.read_child(plan, move, edit batch.chunk(i, width))
    }

    for i in 0..some_moves.size { @table.prefetch(batch.chunk(i, width)) }
    for i, move in some_moves {
      invariant if is_ready { @has_sifted(plan, known, routes[..from + i], is_new) }

      prove if is_ready {
        batch[i * width..(i + 1) * width] == plan.net.words_after(routes[from + i].steps)
      }

      is_new[from + i] = u8(Int(@add(batch.chunk(i, width), plan.step_of(move))))
    }
  }

  @batch = batch
}

// The batch has the routes' states, end to end.
spec fn has_words(plan: Plan, routes: [Walk], batch: [u64]) -> Bool {
  every i, route in routes {
    every column, word in plan.net.words_after(route.steps) {
      batch.get(i * plan.net.start.size + column) == word
    }
  }
}
