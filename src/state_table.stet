// The states that have been found, packed end to end and numbered in the order they were added.

part proofs/state_table

const empty: u64 = 0
const initial_slots = 16
const prefetch_distance = 16
const factor: u64 = 0xd6e8_feb8_6659_fd93

// `slots` is a hash table with open addressing, whose size is a power of two. It's never more than
// three quarters full. A slot's low bits, as many as it takes to pick a slot, hold a state's number
// plus one. The rest come from the state's hash, so most other states are ruled out unread. A match
// is always confirmed by comparing the states themselves.
pub type StateTable {
  width: Size,
  words: List<u64>,
  slots: List<u64>,
  pub readonly size: Size,
  pub readonly added: ProofOnly<List<List<u64>>> = proof_only([]),
} where width > 0, slots.size > 0
  claim @added.size == @size and @words.size == @size * @width
  claim every number, state in @added { state == @words[number * @width..(number + 1) * @width] }

// No state was added twice, and each can be found from its hash.
pub spec fn StateTable.is_indexed(self) -> Bool {
  opaque

  claim if result { are_distinct(@added) }

  is_table_size(@slots.size)
    and @size <= @slots.size / 4 * 3
    and are_distinct(@added)
    and every number, state in @added { has_entry(@slots, hash_of(state), number) }
}

pub spec fn are_distinct(states: [List<u64>]) -> Bool {
  every j in 0..states.size {
    every i in 0..j { states[i] != states[j] }
  }
}

// `width` is the number of words in a state.
pub fn StateTable.new(width: Size) -> StateTable {
  require width > 0
  claim result.is_indexed()

  StateTable { width, words: [], slots: List.filled(initial_slots, empty), size: 0 }
}

pub inline fn StateTable.state(self, number: Size) -> [u64] {
  claim number < @size and result == @added[number]

  @words[number * @width..(number + 1) * @width]
}

// Returns the state's number.
pub fn StateTable.find(self, state: [u64]) -> Size? {
  claim if result is some(number) { number < @size and @added[number] == state }
  claim if result is none and @is_indexed() { not @added.has(state) }

  entry = @slots[@find_slot(state, hash(state))]
  if entry == empty { none } else { @number_in(entry) }
}

// Adds the state unless it's there already, and returns whether it was new.
pub inline fn StateTable.add(edit self, state: [u64]) -> Bool {
  require state.size == @width
  claim result or (old @added).has(state)
  claim @added == if result { old @added + [state] } else { old @added }
  claim if (old self).is_indexed() { @is_indexed() }

  code = hash(state)
  slot = @find_slot(state, code)
  if @slots[slot] != empty { return false }
  proof if @is_indexed() {
    entry_is_added(@slots, slot, code, @size, @entry(code, @size))
  }

  @slots[slot] = @entry(code, @size)
  @words.extend(state)
  @added = proof_only(@added + [state])
  @size += 1
  if @size > @slots.size / 4 * 3 { @grow() }
  true
}

fn StateTable.grow(edit self) {
  spec is_ready =
    is_table_size(old @slots.size) and (old @size) <= (old @slots.size) and are_distinct(old @added)
  claim if is_ready { @is_indexed() }

  @slots = List.filled(2 * @slots.size, empty)
  for number in 0..@size {
    invariant if is_ready {
      is_table_size(@slots.size)
        and every done in 0..number { has_entry(@slots, hash_of(@added[done]), done) }
    }

    if number + prefetch_distance < @size { @prefetch(@state(number + prefetch_distance)) }
    code = hash(@state(number))
    slot = @find_slot(@state(number), code)
    proof if is_ready {
      entry_is_added(@slots, slot, code, number, @entry(code, number))
    }

    @slots[slot] = @entry(code, number)
  }
}

// A large table isn't in the cache, so it pays to ask for a state's slot well before adding it.
pub inline fn StateTable.prefetch(self, state: [u64]) {
  @slots.prefetch(Int(hash(state) & @mask()))
}

// Returns the slot that has the state, or else the empty one where it belongs.
inline fn StateTable.find_slot(self, state: [u64], code: u64) -> Int {
  claim 0 <= result < @slots.size and (@slots[result] == empty or @added.has(state))
  claim @slots[result] == empty or @added.get(owner(@slots, result)) == state
  claim if is_table_size(@slots.size) { is_probed(@slots, code, result) }
  claim if @is_indexed() and code == hash_of(state) and @added.has(state) {
    @slots[result] != empty
  }

  var slot = Int(code & @mask())
  loop {
    // The state's own slot hasn't been passed.
    invariant if is_table_size(@slots.size) {
      every home in 0..@slots.size {
        if has_tag(@slots, code, home) and @added.get(owner(@slots, home)) == state {
          not comes_before(@slots.size, code, home, slot)
        }
      }
    }

    entry = @slots[slot]
    if entry == empty { return slot }
    if (entry ^ code) & ~@mask() == 0 and @state(@number_in(entry)) == state { return slot }
    proof if is_table_size(@slots.size) { mask_wraps(@slots.size, slot) }
    slot = (slot + 1) & (@slots.size - 1)
  }
}

inline fn StateTable.mask(self) -> u64 { u64(@slots.size - 1) }

inline fn StateTable.entry(self, code: u64, number: Size) -> u64 {
  (code & ~@mask()) | u64(number + 1)
}

inline fn StateTable.number_in(self, entry: u64) -> Size { Int(entry & @mask()) - 1 }

// States differ in only a few bits, anywhere in a word, so both halves of each product are kept.
inline fn hash(state: [u64]) -> u64 {
  claim result == hash_of(state)

  var code = factor
  for word in state { code = mix(code ^ word) }

  code
}

inline fn mix(word: u64) -> u64 { (word *% factor) ^ word.mul_high(factor) }
