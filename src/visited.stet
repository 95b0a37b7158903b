// Tells which of a level's moves lead to new states, on all cores.
//
// Each worker takes some of the shards, and flags their moves. It goes through the blocks in order,
// so of several moves that lead to one state, the one that's kept is the plain search's.
import parallel
import ./archive { Archive }
import ./block { Block, Found, are_complete, are_thinned }
import ./keys { ShardBits }
import ./order { Walk }
import ./plan { Move, Plan }
import ./route { Route }
import ./scratch
import ./shards { Shards }
import ./sieve { Sieve }
import ./sifting { can_sift, candidates }

part proofs/visited

pub const worker_bits = 4

// A net with a tally uses only the sieve. Any other uses only the archive, and has a shard for
// each.
type Worker { sieve: Sieve, archive: Archive }

pub type Visited {
  workers: List<Worker>,
  is_new: List<u8> = [],      // A flag for each move, by shard and then block.
  flags_at: List<Size> = [],  // Where those start, for each shard and block.
  state: List<u64>,           // This is scratch space.
}

// No state that it remembers is more than that many steps from the start.
pub spec fn Visited.is_within(self, plan: Plan, depth: Int) -> Bool {
  @state.size == plan.net.start.size
    and @workers.size == 1 << worker_bits
    and every worker in @workers { are_near(plan, worker.archive.states(), depth) }
}

pub fn Visited.new(plan: Plan) -> Visited {
  claim if plan.is_sound() { result.is_within(plan, 0) }

  prove if plan.is_sound() { reaches(plan, Walk { steps: [] }, plan.net.start) }
  worker = Worker { sieve: Sieve.new(), archive: Archive.new(plan.net.width()) }
  var workers = List.filled(1 << worker_bits, worker)
  _ = workers[0].archive.add(plan.net.start, 0)
  Visited { workers, state: plan.net.start }
}

// Returns how finely to sort the moves of a level of that size, or none if it's too small to sort.
pub fn shard_bits(plan: Plan, level_size: Size) -> ShardBits? {
  is_small = level_size < plan.tuning.min_block_size
  if plan.tally is none {
    return if is_small { none } else { worker_bits }
  }

  if is_small { return 0 }
  u64(level_size / plan.tuning.shard_size).bit_width().clamp(worker_bits, 8)
}

// Drops the moves that lead to states that were found earlier. `sorted` has each block's moves, in
// 2^bits shards. The level is `depth` steps from the start.
pub simd fn Visited.sift(
  edit self,
  plan: Plan,
  edit level: [Block],
  sorted: [Shards],
  bits: ShardBits,
  depth: Size,
) {
  require sorted.size == level.size
  claim are_thinned(plan, level, old level)

  spec is_ready =
    can_sift(plan, old level, sorted, bits, depth) and (old self).is_within(plan, depth)
  claim if is_ready { @is_within(plan, depth + 1) }
  claim if is_ready and are_complete(plan, old level) { are_complete(plan, level) }

  // A lone move can only repeat an earlier level's state, and with a tally it can't do that.
  if plan.tally is not none and level.size == 1 and level[0].moves.size <= 1 { return }

  @flag_new(plan, level, sorted, bits, depth)
  spec before = level
  level.parallel_each((i, edit block) => {
    invariant are_thinned(plan, level, before)
    invariant every j in i..level.size { level[j].moves == before[j].moves }
    invariant if is_ready {
      every j in 0..i {
        keeps_firsts(plan, before[j].routes, level[j].moves, before[j].moves)
      }
    }

    sorted[i].keep_new(edit block.moves, @is_new, bits, @flags_at[i..], sorted.size)
  })
}

fn Visited.flag_new(
  edit self,
  plan: Plan,
  level: [Block],
  sorted: [Shards],
  bits: ShardBits,
  depth: Size,
) {
  spec is_ready = can_sift(plan, level, sorted, bits, depth) and (old self).is_within(plan, depth)
  claim if is_ready { @is_within(plan, depth + 1) }
  claim if is_ready {
    every shard in 0..1 << bits {
      flags_shard(plan, level, sorted, shard, @is_new, 0, @flags_at, shard)
    }
  }

  shards = 1 << bits
  edit workers = @workers[..min(@workers.size, shards)]
  share = shards / workers.size
  prove if is_ready { workers.size * share == shards }

  // The workers' flags are the same distance apart, so that each can edit its own.
  var room = 0
  for first in 0..shards by share {
    room = max(room, sorted.sum(block => block.count(first, first + share)))
  }

  scratch.make_room(edit @is_new, workers.size * room, 0)
  scratch.make_room(edit @flags_at, shards * level.size, 0)
  edit is_new = @is_new[..]
  edit flags_at = @flags_at[..]
  parallel.each_index(workers.size, k => {
    invariant if is_ready {
      k * room <= is_new.size and every shard in 0..k * share {
        flags_shard(plan, level, sorted, shard, is_new[..k * room], 0, flags_at, shard)
      }
    }

    job = Job { bits, depth, first: k * share, shards: share, offset: k * room }
    workers[k].flag_share(
      plan,
      level,
      sorted,
      job,
      edit is_new.chunk(k, room),
      edit flags_at.chunk(k, share * level.size),
    )
  })
}

// One worker's shards, from `first` on. Their flags begin at `offset`.
data Job { bits: ShardBits, depth: Size, first: Size, shards: Size, offset: Size }

inline fn Worker.flag_share(
  edit self,
  plan: Plan,
  level: [Block],
  sorted: [Shards],
  job: Job,
  edit flags: [u8],
  edit starts: [Size],
) {
  spec is_ready = can_sift(plan, level, sorted, job.bits, job.depth)
    and job.first + job.shards <= 1 << job.bits
    and (job.shards == 1 or plan.tally is not none)
    and are_near(plan, (old self).archive.states(), job.depth)
  claim if is_ready { are_near(plan, @archive.states(), job.depth + 1) }
  claim if is_ready {
    every shard in job.first..job.first + job.shards {
      flags_shard(plan, level, sorted, shard, flags, job.offset, starts, shard - job.first)
    }
  }

  var end = 0
  for n in 0..job.shards {
    invariant 0 <= end <= flags.size
    invariant if is_ready { are_near(plan, @archive.states(), job.depth + Int(n > 0)) }
    invariant if is_ready {
      every done in job.first..job.first + n {
        flags_shard(plan, level, sorted, done, flags[..end], job.offset, starts, done - job.first)
      }
    }

    (shard, start) = (job.first + n, end)
    edit row = starts.chunk(n, level.size)
    for i, block in sorted {
      invariant if is_ready {
        end == start + candidates(plan, level, sorted, shard, i).size and every j in 0..i {
          row.get(j) is some(at)
            and at == job.offset + start + candidates(plan, level, sorted, shard, j).size
        }
      }

      row[i] = job.offset + end
      end += block.count(shard, shard + 1)
    }

    @flag_shard(plan, level, sorted, job, shard, edit flags[start..end])
    proof if is_ready {
      sifting.members_are_candidates(plan, level, sorted, shard, level.size)
    }

    prove if is_ready {
      flags_shard(plan, level, sorted, shard, flags[..end], job.offset, starts, n)
    }
  }
}

inline fn Worker.flag_shard(
  edit self,
  plan: Plan,
  level: [Block],
  sorted: [Shards],
  job: Job,
  shard: Size,
  edit flags: [u8],
) {
  spec routes = candidates(plan, level, sorted, shard, level.size)
  spec known = if plan.tally is none { (old self).archive.states() } else { [] }
  spec is_ready = can_sift(plan, level, sorted, job.bits, job.depth)
    and shard < 1 << job.bits
    and are_near(plan, known, job.depth)
    and are_near(plan, (old self).archive.states(), job.depth + 1)
  claim if is_ready { are_near(plan, @archive.states(), job.depth + 1) }
  claim if is_ready {
    every i, route in routes {
      flags.get(i) != 0 or not order.is_first(plan.source, route.steps)
    }
  }

  if plan.tally is none {
    @archive.flag_new(plan, level, sorted, shard, edit flags)
  } else {
    @sieve.flag_new(plan, level, sorted, shard, edit flags)
  }

  proof if is_ready {
    sifting.candidates_are_tries(plan, level, sorted, job.bits, job.depth, shard, level.size)
    repeats_are_not_first(plan, known, routes, flags, job.depth)
  }
}

// Does the same as `sift` for a level that wasn't sorted, in a net with no tally.
pub fn Visited.sift_in_turn(edit self, plan: Plan, edit level: [Block], depth: Size) {
  claim are_thinned(plan, level, old level)

  spec before = old level
  spec is_ready = plan.is_sound()
    and sifting.is_level(plan, before, depth)
    and (old self).is_within(plan, depth)
    and every block in before { block.states.have_routes(plan, block.routes) }
  claim if is_ready { @is_within(plan, depth + 1) }
  claim if is_ready and are_complete(plan, before) { are_complete(plan, level) }

  for i, edit block in level {
    invariant are_thinned(plan, level, before)
    invariant every j in i..level.size { level[j].moves == before[j].moves }
    invariant if is_ready { @is_within(plan, depth + 1) }
    invariant if is_ready {
      every j in 0..i {
        keeps_firsts(plan, before[j].routes, level[j].moves, before[j].moves)
      }
    }

    invariant if is_ready {
      every j in i..level.size {
        every route in sifting.routes_after(plan, before[j], before[j].moves) {
          @precedes(plan, route.steps)
        }
      }
    }

    proof if is_ready { sifting.moves_are_tries(plan, block, block.moves, depth) }
    prove every j in i + 1..before.size {
      if is_ready {
        order.come_before(
          sifting.routes_after(plan, before[i], before[i].moves),
          sifting.routes_after(plan, before[j], before[j].moves),
        )
      }
    } by {
      sifting.moves_follow_blocks(plan, before, depth, j)
    }

    @sift_block(plan, edit block, depth)
  }
}

inline fn Visited.sift_block(edit self, plan: Plan, edit block: Block, depth: Size) {
  claim plan.are_among(block.moves, old block.moves)

  spec moves = old block.moves
  spec routes = sifting.routes_after(plan, old block, moves)
  spec is_ready = plan.is_sound()
    and sifting.can_read(plan, old block, moves)
    and sifting.are_tries(plan, routes, depth + 1)
    and (old self).is_within(plan, depth + 1)
    and every route in routes { (old self).precedes(plan, route.steps) }
  claim if is_ready {
    @is_within(plan, depth + 1) and keeps_firsts(plan, block.routes, block.moves, moves)
  }

  claim if is_ready { @adds_only(plan, old self, routes) }

  var kept = 0
  for i in 0..block.moves.size {
    invariant 0 <= kept <= i and block.moves[i..] == moves[i..]
    invariant plan.are_among(block.moves[..kept], moves[..i])
    invariant if is_ready { @adds_only(plan, old self, routes[..i]) }
    invariant if is_ready {
      keeps_firsts(plan, block.routes, block.moves[..kept], moves[..i])
    }

    move = block.moves[i]
    shard = keys.shard_of(plan.key_after(move, block.states.keys), worker_bits)
    block.read_child(plan, move, edit @state)
    proof if is_ready {
      prove @state == plan.net.words_after(routes[i].steps)
      has_no_earlier_twin(plan, routes[i])
    }

    if @workers[shard].archive.add(@state, plan.step_of(move)) {
      block.moves[kept] = move
      kept += 1
    }
  }

  block.moves.truncate(kept)
}

// Returns the steps that first led to a state, in a net with no tally.
pub fn Visited.route_to(self, plan: Plan, target: Found) -> Route {
  var route = Route(), state = copy target.state, key = target.key
  while state != plan.net.start {
    archive = @workers[keys.shard_of(key, worker_bits)].archive
    step = archive.arrival(state) else panic("every state on a route has been archived")
    plan.net.steps[step].undo(edit state)
    key -%= plan.keys.gains[step]
    route.push(step)
  }

  route.reverse()
  route
}
