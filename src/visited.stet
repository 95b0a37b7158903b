// Tells which of a level's moves lead to new states, on all cores.
//
// Each worker takes some of the shards, and flags their moves. It goes through the blocks in order,
// so of several moves that lead to one state, the one that's kept is the plain search's.
import parallel
import ./archive { Archive }
import ./block { Block, Found, are_thinned }
import ./keys { ShardBits }
import ./plan { Plan }
import ./route { Route }
import ./scratch
import ./shards { Shards }
import ./sieve { Sieve }

const worker_bits = 4

// A net with a tally uses only the sieve. Any other uses only the archive, and has a shard for
// each.
type Worker { sieve: Sieve, archive: Archive }

pub type Visited {
  workers: List<Worker>,
  is_new: List<u8> = [],      // A flag for each move, by shard and then block.
  flags_at: List<Size> = [],  // Where those start, for each shard and block.
  state: List<u64>,           // This is scratch space.
}

pub fn Visited.new(plan: Plan) -> Visited {
  worker = Worker { sieve: Sieve.new(), archive: Archive.new(plan.net.width()) }
  var workers = List.filled(1 << worker_bits, worker)
  _ = workers[0].archive.add(plan.net.start, 0)
  Visited { workers, state: plan.net.start }
}

// Returns how finely to sort the moves of a level of that size, or none if it's too small to sort.
pub fn shard_bits(plan: Plan, level_size: Size) -> ShardBits? {
  is_small = level_size < plan.tuning.min_block_size
  if plan.tally is none {
    return if is_small { none } else { worker_bits }
  }

  if is_small { return 0 }
  u64(level_size / plan.tuning.shard_size).bit_width().clamp(worker_bits, 8)
}

// Drops the moves that lead to states that were found earlier. `sorted` has each block's moves, in
// 2^bits shards.
pub simd fn Visited.sift(
  edit self,
  plan: Plan,
  edit level: [Block],
  sorted: [Shards],
  bits: ShardBits,
) {
  require sorted.size == level.size
  claim are_thinned(plan, level, old level)

  // A lone move can only repeat an earlier level's state, and with a tally it can't do that.
  if plan.tally is not none and level.size == 1 and level[0].moves.size <= 1 { return }

  @flag_new(plan, level, sorted, 1 << bits)
  level.parallel_each((i, edit block) => {
    sorted[i].keep_new(edit block.moves, @is_new, bits, @flags_at[i..], sorted.size)
  })
}

fn Visited.flag_new(edit self, plan: Plan, level: [Block], sorted: [Shards], shards: Size) {
  edit workers = @workers[..min(@workers.size, shards)]
  share = shards / workers.size

  // The workers' flags are the same distance apart, so that each can edit its own.
  var room = 0
  for first in 0..shards by share {
    room = max(room, sorted.sum(block => block.count(first, first + share)))
  }

  scratch.make_room(edit @is_new, workers.size * room, 0)
  scratch.make_room(edit @flags_at, shards * level.size, 0)
  edit is_new = @is_new[..]
  edit flags_at = @flags_at[..]
  parallel.each_index(workers.size, k => {
    edit flags = is_new.chunk(k, room)
    edit starts = flags_at.chunk(k, share * level.size)
    var end = 0
    for n in 0..share {
      (shard, start) = (k * share + n, end)
      for i, block in sorted {
        starts[n * level.size + i] = k * room + end
        end += block.count(shard, shard + 1)
      }

      if plan.tally is none {
        workers[k].archive.flag_new(plan, level, sorted, shard, edit flags[start..end])
      } else {
        workers[k].sieve.flag_new(plan, level, sorted, shard, edit flags[start..end])
      }
    }
  })
}

// Does the same as `sift` for a level that wasn't sorted, in a net with no tally.
pub fn Visited.sift_in_turn(edit self, plan: Plan, edit level: [Block]) {
  claim are_thinned(plan, level, old level)

  for edit block in level {
    block.moves.retain(move => {
      shard = keys.shard_of(plan.key_after(move, block.states.keys), worker_bits)
      block.states.read_child(plan, move, edit @state)
      @workers[shard].archive.add(@state, plan.step_of(move))
    })
  }
}

// Returns the steps that first led to a state, in a net with no tally.
pub fn Visited.route_to(self, plan: Plan, target: Found) -> Route {
  var route = Route(), state = copy target.state, key = target.key
  while state != plan.net.start {
    archive = @workers[keys.shard_of(key, worker_bits)].archive
    step = archive.arrival(state) else panic("every state on a route has been archived")
    plan.net.steps[step].undo(edit state)
    key -%= plan.keys.gains[step]
    route.push(step)
  }

  route.reverse()
  route
}
