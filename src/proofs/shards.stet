// Why the counting sort gives each move a place of its own.
part of shards

// What decides a move's shard.
spec data Sorter { plan: Plan, state_keys: List<u64>, bits: ShardBits }

spec fn Sorter.shard(self, move: Move) -> Int {
  claim 0 <= result < 1 << @bits

  keys.shard_of(@plan.key_of(move, @state_keys), @bits)
}

spec fn Sorter.members(self, moves: [Move], shard: Int) -> [Move] {
  claim @plan.are_among(result, moves)

  last = moves.last() else return []
  @members(moves[..moves.size - 1], shard) + if @shard(last) == shard { [last] } else { [] }
}

spec fn Sorter.next_ticket(self, moves: [Move], shard: Int) -> Int {
  @members(moves, shard).size * (1 << @bits) + shard
}

spec fn Sorter.has_tickets(self, moves: [Move], tickets: [Ticket], count: Int) -> Bool {
  count <= moves.size == tickets.size
    and every i in 0..count { tickets[i] == @next_ticket(moves[..i], @shard(moves[i])) }
}

spec fn Sorter.has_bounds(self, moves: [Move], bounds: [u32], count: Int) -> Bool {
  count < bounds.size and every shard in 0..count {
    bounds[shard + 1] == bounds[shard] + @members(moves, shard).size
      and every earlier in 0..shard { bounds[earlier + 1] <= bounds[shard] }
  }
}

proof fn ticket_reads_back(ticket: Ticket, bits: ShardBits, shard: Int, rank: Int) {
  require ticket == rank * (1 << bits) + shard, 0 <= shard < 1 << bits
  claim shard_of(ticket, bits) == shard and ticket >> bits == rank by { cases bits }
  claim Int(ticket) % (1 << bits) == shard and Int(ticket) / (1 << bits) == rank
}

proof fn members_keep_their_rank(sorter: Sorter, moves: [Move], shard: Int, count: Int) {
  require 0 <= count <= moves.size

  spec early = sorter.members(moves[..count], shard)
  claim early.size <= sorter.members(moves, shard).size
    and sorter.members(moves, shard)[..early.size] == early

  if count < moves.size {
    members_keep_their_rank(sorter, moves[..moves.size - 1], shard, count)
  }
}

// Move `i` comes next in its shard, and no shard runs into the one after it.
proof fn place_is_free(sorter: Sorter, moves: [Move], tickets: [Ticket], bounds: [u32], i: Int) {
  require sorter.has_tickets(moves, tickets, moves.size), 0 <= i < moves.size
  require sorter.has_bounds(moves, bounds, 1 << sorter.bits)

  spec shard = sorter.shard(moves[i])
  spec rank = sorter.members(moves[..i], shard).size
  claim shard_of(tickets[i], sorter.bits) == shard and tickets[i] >> sorter.bits == rank
  claim Int(tickets[i]) % (1 << sorter.bits) == shard
    and Int(tickets[i]) / (1 << sorter.bits) == rank
  claim sorter.members(moves, shard).get(rank) == moves[i]
  claim every other in 0..1 << sorter.bits {
    bounds[other] + sorter.members(moves[..i], other).size <= bounds[other + 1]
  }

  ticket_reads_back(tickets[i], sorter.bits, shard, rank)
  members_keep_their_rank(sorter, moves, shard, i + 1)
}
