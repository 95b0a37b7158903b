// A block's moves, sorted into shards by the keys of the states that they lead to. Moves that lead
// to the same state are in the same shard, so each shard can be sifted on a core of its own.
import ./keys { ShardBits }
import ./plan { Move, Plan }
import ./scratch

// A move's shard is in the low bits, under its position in that shard. With the position worked out
// once, the later loops have no counters to update, which would make each pass wait for the last.
type Ticket = u32

pub type Shards {
  // Within a shard, these keep their order.
  sorted_moves: List<Move> = [],
  sorted_keys: List<u64> = [],

  bounds: List<u32> = [],      // Where each shard starts, and then where the last ends.
  tickets: List<Ticket> = [],  // One for each move, in the original order.
}

pub fn Shards.new() -> Shards { Shards {} }

// Returns how many moves the shards from `first` up to `end` have.
pub inline fn Shards.count(self, first: Size, end: Size) -> Size {
  Int(@bounds[end] - @bounds[first])
}

// A net with exact keys doesn't have these, since its keys are all that the sieve needs.
pub inline fn Shards.moves(self, shard: Size) -> [Move] {
  @sorted_moves[Int(@bounds[shard])..Int(@bounds[shard + 1])]
}

// Returns the keys of the states that the shard's moves lead to. Only a net with a tally has them.
pub inline fn Shards.keys(self, shard: Size) -> [u64] {
  @sorted_keys[Int(@bounds[shard])..Int(@bounds[shard + 1])]
}

pub inline fn Shards.prefetch(self, shard: Size) {
  for at in Int(@bounds[shard])..Int(@bounds[shard + 1]) + 7 by 8 { @sorted_keys.prefetch(at) }
}

// `state_keys` has the key of each state that the moves are made in.
pub simd fn Shards.sort(edit self, plan: Plan, moves: [Move], state_keys: [u64], bits: ShardBits) {
  scratch.make_room(edit @tickets, moves.size, 0)
  edit tickets = @tickets[..moves.size]
  var next = [Ticket(0); 256]
  for shard in 0..1 << bits { next[shard] = u32(shard) }
  for i, move in moves {
    shard = keys.shard_of(plan.key_after(move, state_keys), bits)
    tickets[i] = next[shard]
    next[shard] += u32(1) << bits
  }

  @bounds.grow_to(257, 0)
  edit bounds = @bounds[..257]
  for shard in 0..1 << bits { bounds[shard + 1] = bounds[shard] + (next[shard] >> bits) }

  if plan.tally is not none {
    scratch.make_room(edit @sorted_keys, moves.size, 0)
    edit sorted = @sorted_keys[..]

    // Other cores read this memory last. Clearing it takes it back in order, which is quicker.
    sorted[..moves.size].fill(0)
    for i, move in moves {
      sorted[position(tickets[i], bits, bounds)] = plan.key_after(move, state_keys)
    }
  }

  if not plan.keys.are_exact {
    scratch.make_room(edit @sorted_moves, moves.size, 0)
    edit sorted = @sorted_moves[..]
    for i, move in moves { sorted[position(tickets[i], bits, bounds)] = move }
  }
}

inline fn shard_of(ticket: Ticket, bits: ShardBits) -> u8 {
  u8.wrap(ticket & ((u32(1) << bits) - 1))
}

inline fn position(ticket: Ticket, bits: ShardBits, starts: [u32]) -> Int {
  Int(starts[shard_of(ticket, bits)]) + Int(ticket >> bits)
}

// Drops the moves that aren't new, given the list that was sorted. Each shard has a run of flags in
// `is_new`, and `flags_at` says where that begins.
pub inline fn Shards.keep_new(
  self,
  edit moves: List<Move>,
  is_new: [u8],
  bits: ShardBits,
  flags_at: fn(Size) -> Size,
) {
  claim every plan: Plan { plan.are_among(moves, old moves) }

  var starts = [Size(0); 256]
  for shard in 0..1 << bits {
    starts[shard] = flags_at(shard)
    is_new.prefetch(starts[shard])
  }

  var kept = 0
  for i, ticket in @tickets[..moves.size] {
    invariant 0 <= kept <= i and moves[i..] == (old moves)[i..]
    invariant every plan: Plan { plan.are_among(moves[..kept], (old moves)[..i]) }

    moves[kept] = moves[i]
    kept += is_new[starts[shard_of(ticket, bits)] + Int(ticket >> bits)] & 1
  }

  moves.truncate(kept)
}
