// Tells which of a level's moves lead to new states, on all cores.
//
// Each worker takes some of the shards, and flags their moves. It goes through the blocks in order,
// so of several moves that lead to one state, the one that's kept is the plain search's.
import parallel
import ./archive { Archive }
import ./block { Block }
import ./keys { ShardBits }
import ./plan { Plan }
import ./route { Route }

const worker_bits = 4

pub type Visited {
  archives: List<Archive>,    // One for each worker.
  is_new: List<u8> = [],      // A flag for each move, by worker, then shard and then block.
  flags_at: List<Size> = [],  // Where those start, for each shard and block.
}

pub fn Visited.new(plan: Plan) -> Visited {
  var archives = List.filled_by(1 << worker_bits, _ => Archive.new(plan.net.width()))
  _ = archives[0].add(plan.net.start, 0)
  Visited { archives }
}

// Returns how finely to sort the moves of a level of that size, or none if it's too small to sort.
pub fn shard_bits(plan: Plan, level_size: Size) -> ShardBits? {
  if level_size < plan.tuning.min_block_size { none } else { worker_bits }
}

// Drops the moves that lead to states that were found earlier. `bits` is how they were sorted.
pub fn Visited.sift(edit self, plan: Plan, edit level: [Block], bits: ShardBits?) {
  some(shard_bits) = bits else return @sift_in_turn(plan, edit level)

  // The workers' flags are the same distance apart, so that each can edit its own.
  var room = 0
  for worker in 0..@archives.size {
    room = max(room, level.sum(block => {
      (from, to) = block.shards.range(worker, worker + 1)
      to - from
    }))
  }

  blocks = level.size
  @is_new.grow_to(@archives.size * room, 0)
  @flags_at.grow_to(blocks << shard_bits, 0)
  edit archives = @archives[..]
  edit is_new = @is_new[..]
  edit flags_at = @flags_at[..]
  parallel.each_index(archives.size, worker => {
    edit flags = is_new.chunk(worker, room)
    edit starts = flags_at.chunk(worker, blocks)
    var at = 0
    for i, block in level {
      (from, to) = block.shards.range(worker, worker + 1)
      starts[i] = worker * room + at
      archives[worker].add_all(
        plan,
        block,
        block.shards.moves[from..to],
        edit flags[at..at + to - from],
      )
      at += to - from
    }
  })

  level.parallel_each((i, edit block) => {
    block.keep_new(@is_new, shard_bits, shard => @flags_at[shard * blocks + i])
  })
}

fn Visited.sift_in_turn(edit self, plan: Plan, edit level: [Block]) {
  for edit block in level {
    block.retain(
      plan,
      (step, key, state) => @archives[keys.shard_of(key, worker_bits)].add(state, step),
    )
  }
}

// Returns the steps that first led to a state that has been found.
pub fn Visited.route_to(self, plan: Plan, target: [u64], target_key: u64) -> Route {
  var route = Route(), state = copy target, key = target_key
  while state != plan.net.start {
    archive = @archives[keys.shard_of(key, worker_bits)]
    step = archive.arrival(state) else panic("every state on a route has been archived")
    plan.net.steps[step].undo(edit state)
    key -%= plan.keys.gains[step]
    route.push(step)
  }

  route.reverse()
  route
}
