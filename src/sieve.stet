// Finds the repeats among one shard's moves, within a single level. It keeps nothing between uses,
// and a shard is small enough that all of it stays in the core's cache.
import ./archive { Archive }
import ./block { Block }
import ./keys { key_after }
import ./order { Walk }
import ./plan { Move, Plan }
import ./scratch
import ./shards { Shards }
import ./sifting { are_ready, candidates, drops_only_repeats, look_alike, routes_after }

part proofs/sieve

const prefetch_distance = 4

// A move, and the position of its block in the level.
data Origin { block: u32, move: Move }

pub type Sieve {
  keys: List<u64> = [],
  firsts: List<u32> = [],  // For each key, the position of the first one that's equal to it.
  slots: List<u32> = [],
  unsettled: List<u32> = [],
  origins: List<Origin> = [],
}

pub fn Sieve.new() -> Sieve { Sieve {} }

// Sets a flag for each of the shard's moves that's the first to lead to its state.
pub simd fn Sieve.flag_new(
  edit self,
  plan: Plan,
  level: [Block],
  sorted: [Shards],
  shard: Size,
  edit is_new: [u8],
) {
  spec is_ready = are_ready(plan, level, sorted, shard) and plan.tally is not none
  claim if is_ready {
    drops_only_repeats(plan, [], candidates(plan, level, sorted, shard, level.size), is_new)
  }

  @keys.clear()
  for i, block in sorted {
    invariant if is_ready {
      are_keys(plan, candidates(plan, level, sorted, shard, i), @keys)
    }

    if i + prefetch_distance < sorted.size { sorted[i + prefetch_distance].prefetch(shard) }
    @keys.extend(block.keys(shard))
  }

  @find_firsts()
  firsts = @firsts[..is_new.size]
  for i, edit flag in is_new { flag = u8(Int(firsts[i] == u32.wrap(i))) }

  if not plan.keys.are_exact and not @are_repeats_real(plan, level, sorted, shard, is_new) {
    flag_by_state(plan, level, sorted, shard, edit is_new)
  }
}

// This is a hash table without probing, and so without branches that are hard to predict. Each slot
// goes to the first key that wants it. A different key that wants it waits for the next round,
// which has another hash.
inline fn Sieve.find_firsts(edit self) {
  claim every i in 0..@keys.size { is_settled(@keys, @firsts, i) }

  scratch.make_room(edit @firsts, @keys.size, 0)
  scratch.make_room(edit @unsettled, @keys.size, 0)

  var factor = u64(0xd6e8_feb8_6659_fd93), count = @keys.size
  count = @settle(true, count, factor)
  while count > 0 {
    invariant @has_left(count)

    factor *%= 0xd6e8_feb8_6659_fd93
    count = @settle(false, count, factor)
  }
}

// Runs one round, on all the keys or else the first `count` that are unsettled. Returns how many
// are left.
inline fn Sieve.settle(edit self, is_first_round: Bool, count: Size, factor: u64) -> Size {
  proved require if is_first_round { count == @keys.size } else { @has_left(count) }
  claim @has_left(result)

  // The positions of this round's keys.
  spec round: List<Int> = if is_first_round {
    range_list(0, count)
  } else {
    @unsettled[..count].map(i => Int(i))
  }

  bits = u64(count).bit_width() + 1
  scratch.make_room(edit @slots, 1 << bits, 0)
  all = @keys[..]
  edit slots = @slots[..]
  edit firsts = @firsts[..all.size]
  edit unsettled = @unsettled[..all.size]

  // The slots aren't cleared, since only those that have just been written are read.
  for n in reverse 0..count {
    invariant every m in n..count {
      round[m] < all.size
        and slots.get(slot_of(all[round[m]], factor, bits)) is some(first)
        and first <= round[m]
    }

    i = if is_first_round { n } else { Int(unsettled[n]) }
    slots[slot_of(all[i], factor, bits)] = u32(i)
  }

  var left = 0
  for n in 0..count {
    invariant 0 <= left <= n and left <= unsettled.size and is_rising(unsettled[..left])
    invariant every i in unsettled[..left] { i <= round[n - 1] }
    invariant every i in 0..all.size {
      is_settled(all, firsts, i)
        or (any m in 0..left { unsettled[m] == i })
        or any m in n..count { round[m] == i }
    }

    i = if is_first_round { n } else { Int(unsettled[n]) }
    first = slots[slot_of(all[i], factor, bits)]
    firsts[i] = first
    unsettled[left] = u32(i)
    left += Int(all[first] != all[i])
  }

  left
}

inline fn slot_of(key: u64, factor: u64, bits: Int) -> Int { Int((key *% factor) >> (64 - bits)) }

// Tests whether the moves with equal keys really do lead to equal states.
fn Sieve.are_repeats_real(
  edit self,
  plan: Plan,
  level: [Block],
  sorted: [Shards],
  shard: Size,
  is_new: [u8],
) -> Bool {
  spec routes = candidates(plan, level, sorted, shard, level.size)
  spec is_ready = are_ready(plan, level, sorted, shard) and not plan.keys.are_exact
  claim if is_ready and result {
    every i, flag in is_new { flag != 0 or is_like_first(plan, routes, @firsts, i) }
  }

  @origins.clear()
  for i, block in sorted {
    invariant if is_ready {
      are_origins(plan, level, candidates(plan, level, sorted, shard, i), @origins)
    }

    for done, move in block.moves(shard) {
      invariant if is_ready {
        earlier = candidates(plan, level, sorted, shard, i)
        are_origins(
          plan,
          level,
          earlier + routes_after(plan, level[i], block.members_of(shard))[..done],
          @origins,
        )
      }

      @origins.push(Origin { block: u32(i), move })
    }
  }

  var count = 0
  for i, flag in is_new {
    invariant every j in 0..i {
      is_new[j] != 0 or any n in 0..count { @unsettled[n] == j }
    }

    @unsettled[count] = u32(i)
    count += Int(flag == 0)
  }

  repeats = @unsettled[..count]
  var state = copy plan.net.start, other = copy plan.net.start
  for n, i in repeats {
    invariant if is_ready {
      every j in repeats[..n] { is_like_first(plan, routes, @firsts, j) }
    }

    if repeats.get(n + prefetch_distance) is some(later) {
      for origin in [@origins[later], @origins[@firsts[later]]] {
        level[origin.block].states.prefetch(plan.state_of(origin.move), state.size)
      }
    }

    (repeat, first) = (@origins[i], @origins[@firsts[i]])
    level[repeat.block].read_child(plan, repeat.move, edit state)
    level[first.block].read_child(plan, first.move, edit other)
    if state != other { return false }
  }

  true
}

// This is for a shard in which two states have the same key, which hardly ever happens.
fn flag_by_state(plan: Plan, level: [Block], sorted: [Shards], shard: Size, edit is_new: [u8]) {
  var archive = Archive.new(plan.net.width())
  archive.flag_new(plan, level, sorted, shard, edit is_new)
}
