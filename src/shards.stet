// A block's moves, sorted into shards by the keys of the states that they lead to. Moves that lead
// to the same state are in the same shard, so each shard can be sifted on a core of its own.
import ./keys { ShardBits }
import ./plan { Move, Plan }
import ./scratch

part proofs/shards

// A move's shard is in the low bits, under its position in that shard. With the position worked out
// once, the later loops have no counters to update, which would make each pass wait for the last.
type Ticket = u32

pub type Shards {
  // Within a shard, these keep their order.
  sorted_moves: List<Move> = [],
  sorted_keys: List<u64> = [],

  bounds: List<u32> = [],      // Where each shard starts, and then where the last ends.
  tickets: List<Ticket> = [],  // One for each move, in the original order.

  pub readonly members: ProofOnly<List<List<Move>>> = proof_only([]),  // The moves of each shard.
}

// Each move's ticket says where it is among the members, which are stored in their order.
pub spec fn Shards.is_sorting_of(self, plan: Plan, moves: [Move], bits: ShardBits) -> Bool {
  @members.size == 1 << bits and @has_tickets(moves, bits) and every shard, list in @members {
    plan.are_among(list, moves)
      and @start(shard + 1) == @start(shard) + list.size
      and (plan.keys.are_exact or @has_moves(shard))
  }
}

pub spec fn Shards.members_of(self, shard: Int) -> [Move] {
  if 0 <= shard < @members.size { @members[shard] } else { [] }
}

pub spec fn Shards.has_moves(self, shard: Int) -> Bool {
  every rank, move in @members_of(shard) { @sorted_moves.get(@start(shard) + rank) == move }
}

pub spec fn Shards.has_tickets(self, moves: [Move], bits: ShardBits) -> Bool {
  every i, move in moves {
    @tickets.get(i) is some(ticket)
      and @members.get(Int(ticket) % (1 << bits)) is some(list)
      and list.get(Int(ticket) / (1 << bits)) == move
  }
}

pub spec fn Shards.start(self, shard: Int) -> Int { @bounds.get(shard) else 0 }

pub spec fn Shards.key(self, shard: Int, rank: Int) -> u64 {
  @sorted_keys.get(@start(shard) + rank) else 0
}

pub fn Shards.new() -> Shards { Shards {} }

// Returns how many moves the shards from `first` up to `end` have.
pub inline fn Shards.count(self, first: Size, end: Size) -> Size {
  Int(@bounds[end] - @bounds[first])
}

// A net with exact keys doesn't have these, since its keys are all that the sieve needs.
pub inline fn Shards.moves(self, shard: Size) -> [Move] {
  claim if @has_moves(shard) and @start(shard + 1) == @start(shard) + @members_of(shard).size {
    result == @members_of(shard)
  }

  @sorted_moves[Int(@bounds[shard])..Int(@bounds[shard + 1])]
}

// Returns the keys of the states that the shard's moves lead to. Only a net with a tally has them.
pub inline fn Shards.keys(self, shard: Size) -> [u64] {
  claim result.size == @start(shard + 1) - @start(shard)
  claim every rank, key in result { key == @key(shard, rank) }

  @sorted_keys[Int(@bounds[shard])..Int(@bounds[shard + 1])]
}

pub inline fn Shards.prefetch(self, shard: Size) {
  for at in Int(@bounds[shard])..Int(@bounds[shard + 1]) + 7 by 8 { @sorted_keys.prefetch(at) }
}

// `state_keys` has the key of each state that the moves are made in.
pub simd fn Shards.sort(edit self, plan: Plan, moves: [Move], state_keys: [u64], bits: ShardBits) {
  claim @is_sorting_of(plan, moves, bits)
  claim plan.tally is none or every shard, list in @members {
    every rank, move in list { @key(shard, rank) == plan.key_of(move, state_keys) }
  }

  spec sorter = Sorter { plan, state_keys, bits }
  @members = proof_only(range_list(0, 1 << bits).map(shard => sorter.members(moves, shard)))
  scratch.make_room(edit @tickets, moves.size, 0)
  @bounds.grow_to(257, 0)
  issue_tickets(plan, moves, state_keys, bits, edit @tickets[..moves.size], edit @bounds[..257])

  (tickets, bounds) = (@tickets[..moves.size], @bounds[..257])
  if plan.tally is not none {
    scratch.make_room(edit @sorted_keys, moves.size, 0)
    edit sorted = @sorted_keys[..]

    // Other cores read this memory last. Clearing it takes it back in order, which is quicker.
    sorted[..moves.size].fill(0)
    for i, move in moves {
      invariant every shard in 0..1 << bits {
        every rank, member in sorter.members(moves[..i], shard) {
          sorted.get(bounds[shard] + rank) == plan.key_of(member, state_keys)
        }
      }

      proof place_is_free(sorter, moves, tickets, bounds, i)
      sorted[position(tickets[i], bits, bounds)] = plan.key_after(move, state_keys)
    }
  }

  if not plan.keys.are_exact {
    scratch.make_room(edit @sorted_moves, moves.size, 0)
    edit sorted = @sorted_moves[..]
    for i, move in moves {
      invariant every shard in 0..1 << bits {
        every rank, member in sorter.members(moves[..i], shard) {
          sorted.get(bounds[shard] + rank) == member
        }
      }

      proof place_is_free(sorter, moves, tickets, bounds, i)
      sorted[position(tickets[i], bits, bounds)] = move
    }
  }

  prove every i, move in moves {
    sorter.members(moves, Int(tickets[i]) % (1 << bits)).get(Int(tickets[i]) / (1 << bits)) == move
  } by {
    place_is_free(sorter, moves, tickets, bounds, i)
  }
}

// Gives each move its ticket, and works out where the shards start.
inline fn issue_tickets(
  plan: Plan,
  moves: [Move],
  state_keys: [u64],
  bits: ShardBits,
  edit tickets: [Ticket],
  edit bounds: [u32],
) {
  spec sorter = Sorter { plan, state_keys, bits }

  proved require tickets.size == moves.size and bounds.size == 257
  claim sorter.has_tickets(moves, tickets, moves.size)
    and sorter.has_bounds(moves, bounds, 1 << bits)

  var next = [Ticket(0); 256]
  for shard in 0..1 << bits { next[shard] = u32(shard) }
  for i, move in moves {
    invariant sorter.has_tickets(moves, tickets, i)
    invariant every shard in 0..1 << bits { next[shard] == sorter.next_ticket(moves[..i], shard) }

    shard = keys.shard_of(plan.key_after(move, state_keys), bits)
    tickets[i] = next[shard]
    next[shard] += u32(1) << bits
  }

  for shard in 0..1 << bits {
    invariant sorter.has_bounds(moves, bounds, shard)

    proof ticket_reads_back(next[shard], bits, shard, sorter.members(moves, shard).size)
    bounds[shard + 1] = bounds[shard] + (next[shard] >> bits)
  }
}

inline fn shard_of(ticket: Ticket, bits: ShardBits) -> u8 {
  u8.wrap(ticket & ((u32(1) << bits) - 1))
}

inline fn position(ticket: Ticket, bits: ShardBits, starts: [u32]) -> Int {
  Int(starts[shard_of(ticket, bits)]) + Int(ticket >> bits)
}

pub spec fn Shards.is_unflagged(
  self,
  move: Move,
  is_new: [u8],
  flags_at: [Size],
  stride: Int,
) -> Bool {
  any shard, list in @members {
    any rank, member in list {
      member == move and is_new.get((flags_at.get(shard * stride) else 0) + rank) == 0
    }
  }
}

// Drops the moves that aren't new, given the list that was sorted. Each shard has a run of flags in
// `is_new`, and `flags_at` says where that begins, in every `stride`th item.
pub inline fn Shards.keep_new(
  self,
  edit moves: List<Move>,
  is_new: [u8],
  bits: ShardBits,
  flags_at: [Size],
  stride: Size,
) {
  claim every plan: Plan { plan.are_among(moves, old moves) }
  claim if @has_tickets(old moves, bits) {
    every move in old moves {
      moves.has(move) or @is_unflagged(move, is_new, flags_at, stride)
    }
  }

  var starts = [Size(0); 256]
  for shard in 0..1 << bits {
    invariant every done in 0..shard { starts[done] == flags_at.get(done * stride) }

    starts[shard] = flags_at[shard * stride]
    is_new.prefetch(starts[shard])
  }

  var kept = 0
  for i, ticket in @tickets[..moves.size] {
    invariant 0 <= kept <= i and moves[i..] == (old moves)[i..]
    invariant every plan: Plan { plan.are_among(moves[..kept], (old moves)[..i]) }

    moves[kept] = moves[i]
    kept += Int(is_new[starts[shard_of(ticket, bits)] + Int(ticket >> bits)] != 0)
  }

  moves.truncate(kept)
}
