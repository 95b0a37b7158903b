// The states that have been found, packed end to end and numbered in the order they were added.

const empty: u64 = 0
const initial_slots = 16
const prefetch_distance = 16

// `slots` is a hash table with open addressing, whose size is a power of two. It's never more than
// three quarters full. A slot's low bits, as many as it takes to pick a slot, hold a state's number
// plus one. The rest come from the state's hash, so most other states are ruled out unread. A match
// is always confirmed by comparing the states themselves.
pub type StateTable {
  width: Size,
  words: List<u64>,
  slots: List<u64>,
  pub readonly size: Size,
  pub readonly added: ProofOnly<List<List<u64>>> = proof_only([]),
} where width > 0, slots.size > 0
  claim @added.size == @size and @words.size == @size * @width
  claim every number, state in @added { state == @words[number * @width..(number + 1) * @width] }

// `width` is the number of words in a state.
pub fn StateTable.new(width: Size) -> StateTable {
  require width > 0

  StateTable { width, words: [], slots: List.filled(initial_slots, empty), size: 0 }
}

pub inline fn StateTable.state(self, number: Size) -> [u64] {
  claim number < @size and result == @added[number]

  @words[number * @width..(number + 1) * @width]
}

// Returns the state's number.
pub fn StateTable.find(self, state: [u64]) -> Size? {
  entry = @slots[@find_slot(state, hash(state))]
  if entry == empty { none } else { @number_in(entry) }
}

// Adds the state unless it's there already, and returns whether it was new.
pub inline fn StateTable.add(edit self, state: [u64]) -> Bool {
  require state.size == @width
  claim result or (old @added).has(state)
  claim @added == if result { old @added + [state] } else { old @added }

  code = hash(state)
  slot = @find_slot(state, code)
  if @slots[slot] != empty { return false }
  @slots[slot] = @entry(code, @size)
  @words.extend(state)
  @added = proof_only(@added + [state])
  @size += 1
  if @size > @slots.size / 4 * 3 { @grow() }
  true
}

fn StateTable.grow(edit self) {
  @slots = List.filled(2 * @slots.size, empty)
  for number in 0..@size {
    if number + prefetch_distance < @size { @prefetch(@state(number + prefetch_distance)) }
    code = hash(@state(number))
    @slots[@find_slot(@state(number), code)] = @entry(code, number)
  }
}

// A large table isn't in the cache, so it pays to ask for a state's slot well before adding it.
pub inline fn StateTable.prefetch(self, state: [u64]) {
  @slots.prefetch(Int(hash(state) & @mask()))
}

// Returns the slot that has the state, or else the empty one where it belongs.
inline fn StateTable.find_slot(self, state: [u64], code: u64) -> Int {
  claim 0 <= result < @slots.size and (@slots[result] == empty or @added.has(state))

  var slot = Int(code & @mask())
  loop {
    entry = @slots[slot]
    if entry == empty { return slot }
    if (entry ^ code) & ~@mask() == 0 and @state(@number_in(entry)) == state { return slot }
    slot = (slot + 1) & (@slots.size - 1)
  }
}

inline fn StateTable.mask(self) -> u64 { u64(@slots.size - 1) }

inline fn StateTable.entry(self, code: u64, number: Size) -> u64 {
  (code & ~@mask()) | u64(number + 1)
}

inline fn StateTable.number_in(self, entry: u64) -> Size { Int(entry & @mask()) - 1 }

// States differ in only a few bits, anywhere in a word, so both halves of each product are kept.
inline fn hash(state: [u64]) -> u64 {
  factor = u64(0xd6e8_feb8_6659_fd93)
  var code = factor
  for word in state {
    code = ((code ^ word) *% factor) ^ (code ^ word).mul_high(factor)
  }

  code
}
