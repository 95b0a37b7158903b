// Finds the repeats among one shard's moves, within a single level. It keeps nothing between uses,
// and a shard is small enough that all of it stays in the core's cache.
import ./archive { Archive }
import ./block { Block }
import ./plan { Move, Plan }
import ./scratch
import ./shards { Shards }

const prefetch_distance = 4

// A move, and the position of its block in the level.
data Origin { block: u32, move: Move }

pub type Sieve {
  keys: List<u64> = [],
  firsts: List<u32> = [],  // For each key, the position of the first one that's equal to it.
  slots: List<u32> = [],
  unsettled: List<u32> = [],
  origins: List<Origin> = [],
}

pub fn Sieve.new() -> Sieve { Sieve {} }

// Sets a flag for each of the shard's moves that's the first to lead to its state.
pub simd fn Sieve.flag_new(
  edit self,
  plan: Plan,
  level: [Block],
  sorted: [Shards],
  shard: Size,
  edit is_new: [u8],
) {
  @keys.clear()
  for i, block in sorted {
    if i + prefetch_distance < sorted.size { sorted[i + prefetch_distance].prefetch(shard) }
    @keys.extend(block.keys(shard))
  }

  @find_firsts()
  firsts = @firsts[..is_new.size]
  for i, edit flag in is_new { flag = u8(Int(firsts[i] == u32.wrap(i))) }

  if not plan.keys.are_exact and not @are_repeats_real(plan, level, sorted, shard, is_new) {
    flag_by_state(plan, level, sorted, shard, edit is_new)
  }
}

// This is a hash table without probing, and so without branches that are hard to predict. Each slot
// goes to the first key that wants it. A different key that wants it waits for the next round,
// which has another hash.
inline fn Sieve.find_firsts(edit self) {
  scratch.make_room(edit @firsts, @keys.size, 0)
  scratch.make_room(edit @unsettled, @keys.size, 0)

  var factor = u64(0xd6e8_feb8_6659_fd93), count = @keys.size
  count = @settle(true, count, factor)
  while count > 0 {
    factor *%= 0xd6e8_feb8_6659_fd93
    count = @settle(false, count, factor)
  }
}

// Runs one round, on all the keys or else the first `count` that are unsettled. Returns how many
// are left.
inline fn Sieve.settle(edit self, is_first_round: Bool, count: Size, factor: u64) -> Size {
  bits = u64(count).bit_width() + 1
  scratch.make_room(edit @slots, 1 << bits, 0)
  keys = @keys[..]
  edit slots = @slots[..]
  edit firsts = @firsts[..keys.size]
  edit unsettled = @unsettled[..keys.size]

  // The slots aren't cleared, since only those that have just been written are read.
  for n in reverse 0..count {
    i = if is_first_round { n } else { Int(unsettled[n]) }
    slots[Int((keys[i] *% factor) >> (64 - bits))] = u32(i)
  }

  var left = 0
  for n in 0..count {
    i = if is_first_round { n } else { Int(unsettled[n]) }
    first = slots[Int((keys[i] *% factor) >> (64 - bits))]
    firsts[i] = first
    unsettled[left] = u32(i)
    left += Int(keys[first] != keys[i])
  }

  left
}

// Tests whether the moves with equal keys really do lead to equal states.
fn Sieve.are_repeats_real(
  edit self,
  plan: Plan,
  level: [Block],
  sorted: [Shards],
  shard: Size,
  is_new: [u8],
) -> Bool {
  @origins.clear()
  for i, block in sorted {
    for move in block.moves(shard) { @origins.push(Origin { block: u32(i), move }) }
  }

  var count = 0
  for i, flag in is_new {
    @unsettled[count] = u32(i)
    count += 1 - Int(flag)
  }

  repeats = @unsettled[..count]
  var state = copy plan.net.start, other = copy plan.net.start
  for n, i in repeats {
    if repeats.get(n + prefetch_distance) is some(later) {
      for origin in [@origins[later], @origins[@firsts[later]]] {
        level[origin.block].states.prefetch(plan.state_of(origin.move), state.size)
      }
    }

    (repeat, first) = (@origins[i], @origins[@firsts[i]])
    level[repeat.block].states.read_child(plan, repeat.move, edit state)
    level[first.block].states.read_child(plan, first.move, edit other)
    if state != other { return false }
  }

  true
}

// This is for a shard in which two states have the same key, which hardly ever happens.
fn flag_by_state(plan: Plan, level: [Block], sorted: [Shards], shard: Size, edit is_new: [u8]) {
  var archive = Archive.new(plan.net.width())
  archive.flag_new(plan, level, sorted, shard, edit is_new)
}
