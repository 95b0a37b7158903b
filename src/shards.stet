// A block's moves, sorted into shards by the keys of the states that they lead to. Moves that lead
// to the same state are in the same shard, so each shard can be sifted on a core of its own.
import ./keys { ShardBits }
import ./plan { Move, Plan }

pub type Shards {
  pub readonly moves: List<Move> = [],  // Within a shard, they keep their order.
  bounds: List<u32> = [],               // Where each shard starts, and then where the last ends.
  homes: List<u8> = [],                 // The shard of each move, in the original order.
}

pub fn Shards.new() -> Shards { Shards {} }

// Returns where the shards from `first` up to `last` start and end.
pub inline fn Shards.range(self, first: Size, last: Size) -> (Size, Size) {
  (Int(@bounds[first]), Int(@bounds[last]))
}

// `state_keys` has the key of each state that the moves are made in.
pub simd fn Shards.sort(edit self, plan: Plan, moves: [Move], state_keys: [u64], bits: ShardBits) {
  @homes.grow_to(moves.size, 0)
  @moves.grow_to(moves.size, 0)
  @bounds.grow_to(257, 0)
  edit next = @bounds[1..257]
  next[..1 << bits].fill(0)

  for i, move in moves {
    key = state_keys[plan.state_of(move)] +% plan.keys.gains[plan.step_of(move)]
    home = keys.shard_of(key, bits)
    @homes[i] = home
    next[home] += 1
  }

  var start: u32 = 0
  for edit count in next[..1 << bits] { (count, start) = (start, start + count) }

  for i, move in moves {
    @moves[next[@homes[i]]] = move
    next[@homes[i]] += 1
  }
}

// Drops the moves that aren't new, given the list that was sorted. Each shard has a run of flags in
// `is_new`, and `flags_at` says where that begins.
pub inline fn Shards.keep_new(
  edit self,
  edit moves: List<Move>,
  is_new: [u8],
  bits: ShardBits,
  flags_at: fn(Size) -> Size,
) {
  var next = [Size(0); 256]
  for shard in 0..1 << bits {
    next[shard] = flags_at(shard)
    is_new.prefetch(next[shard])
  }

  var kept = 0
  for i, home in @homes[..moves.size] {
    moves[kept] = moves[i]
    kept += is_new[next[home]]
    next[home] += 1
  }

  moves.truncate(kept)
}
