// Tells which of a level's moves lead to new states, on all cores.
//
// Each worker takes some of the shards, and flags their moves. It goes through the blocks in order,
// so of several moves that lead to one state, the one that's kept is the plain search's.
import parallel
import ./archive { Archive }
import ./block { Block }
import ./keys { ShardBits }
import ./plan { Plan }
import ./route { Route }
import ./sieve { Sieve }

const worker_bits = 4

// A net with a tally uses only the sieve. Any other uses only the archive, and has a shard for
// each.
type Worker { sieve: Sieve, archive: Archive }

pub type Visited {
  workers: List<Worker>,
  is_new: List<u8> = [],      // A flag for each move, by shard and then block.
  flags_at: List<Size> = [],  // Where those start, for each shard and block.
}

pub fn Visited.new(plan: Plan) -> Visited {
  worker = Worker { sieve: Sieve.new(), archive: Archive.new(plan.net.width()) }
  var workers = List.filled(1 << worker_bits, worker)
  _ = workers[0].archive.add(plan.net.start, 0)
  Visited { workers }
}

// Returns how finely to sort the moves of a level of that size, or none if it's too small to sort.
pub fn shard_bits(plan: Plan, level_size: Size) -> ShardBits? {
  is_small = level_size < plan.tuning.min_block_size
  if plan.tally is none {
    return if is_small { none } else { worker_bits }
  }

  if is_small { return 0 }
  u64(level_size / plan.tuning.shard_size).bit_width().clamp(worker_bits, 8)
}

// Drops the moves that lead to states that were found earlier. `bits` is how they were sorted.
pub fn Visited.sift(edit self, plan: Plan, edit level: [Block], bits: ShardBits?) {
  some(shard_bits) = bits else return @sift_in_turn(plan, edit level)
  @flag_new(plan, level, 1 << shard_bits)

  blocks = level.size
  level.parallel_each((i, edit block) => {
    block.keep_new(@is_new, shard_bits, shard => @flags_at[shard * blocks + i])
  })
}

fn Visited.flag_new(edit self, plan: Plan, level: [Block], shards: Size) {
  edit workers = @workers[..min(@workers.size, shards)]
  share = shards / workers.size

  // The workers' flags are the same distance apart, so that each can edit its own.
  var room = 0
  for first in 0..shards by share {
    room = max(room, level.sum(block => block.shards.count(first, first + share)))
  }

  @is_new.grow_to(workers.size * room, 0)
  @flags_at.grow_to(shards * level.size, 0)
  edit is_new = @is_new[..]
  edit flags_at = @flags_at[..]
  parallel.each_index(workers.size, k => {
    edit flags = is_new.chunk(k, room)
    edit starts = flags_at.chunk(k, share * level.size)
    var end = 0
    for n in 0..share {
      (shard, start) = (k * share + n, end)
      for i, block in level {
        starts[n * level.size + i] = k * room + end
        end += block.shards.count(shard, shard + 1)
      }

      workers[k].flag_new(plan, level, shard, edit flags[start..end])
    }
  })
}

fn Worker.flag_new(edit self, plan: Plan, level: [Block], shard: Size, edit is_new: [u8]) {
  if plan.tally is none {
    @archive.flag_new(plan, level, shard, edit is_new)
  } else {
    @sieve.flag_new(plan, level, shard, edit is_new)
  }
}

fn Visited.sift_in_turn(edit self, plan: Plan, edit level: [Block]) {
  for edit block in level {
    block.retain(
      plan,
      (step, key, state) => @workers[keys.shard_of(key, worker_bits)].archive.add(state, step),
    )
  }
}

// Returns the steps that first led to a state that has been found, in a net with no tally.
pub fn Visited.route_to(self, plan: Plan, target: [u64], target_key: u64) -> Route {
  var route = Route(), state = copy target, key = target_key
  while state != plan.net.start {
    archive = @workers[keys.shard_of(key, worker_bits)].archive
    step = archive.arrival(state) else panic("every state on a route has been archived")
    plan.net.steps[step].undo(edit state)
    key -%= plan.keys.gains[step]
    route.push(step)
  }

  route.reverse()
  route
}
