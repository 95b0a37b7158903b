// Why a lookup finds any state that was added.
part of state_table

spec fn hash_of(state: [u64]) -> u64 {
  last = state.last() else return factor
  mix(hash_of(state[..state.size - 1]) ^ last)
}

spec fn is_table_size(size: Int) -> Bool {
  initial_slots <= size <= 1 << 56 and u64(size) & u64(size - 1) == 0
}

spec fn mask_for(size: Int) -> u64 {
  if 0 < size <= 1 << 56 { u64(size - 1) } else { 0 }
}

// The number of the state that's in a slot, or -1 if there's none.
spec fn owner(slots: [u64], slot: Int) -> Int {
  Int((slots.get(slot) else empty) & mask_for(slots.size)) - 1
}

spec fn has_tag(slots: [u64], code: u64, slot: Int) -> Bool {
  ((slots.get(slot) else empty) ^ code) & ~mask_for(slots.size) == 0
}

// A lookup of that hash tries slot `a` before slot `b`.
spec fn comes_before(size: Int, code: u64, a: Int, b: Int) -> Bool {
  first = Int(code & mask_for(size))
  if first <= b { first <= a < b } else { first <= a or a < b }
}

// No empty slot stops a lookup of that hash short of this one.
spec fn is_probed(slots: [u64], code: u64, slot: Int) -> Bool {
  every other in 0..slots.size {
    not comes_before(slots.size, code, other, slot) or slots[other] != empty
  }
}

spec fn is_home(slots: [u64], code: u64, number: Int, slot: Int) -> Bool {
  owner(slots, slot) == number and has_tag(slots, code, slot) and is_probed(slots, code, slot)
}

spec fn has_entry(slots: [u64], code: u64, number: Int) -> Bool {
  any slot in 0..slots.size { is_home(slots, code, number, slot) }
}

proof fn mask_wraps(size: Size, slot: Size) {
  require is_table_size(size), slot < size
  claim (slot + 1) & (size - 1) == if slot + 1 == size { 0 } else { slot + 1 } by bits
}

proof fn entry_has_both(size: Size, code: u64, number: Size, entry: u64) {
  require is_table_size(size), number + 1 < size
  require entry == (code & ~mask_for(size)) | u64(number + 1)
  claim Int(entry & mask_for(size)) == number + 1 and entry != empty by bits
  claim (entry ^ code) & ~mask_for(size) == 0 by bits
}

proof fn entry_is_added(slots: [u64], slot: Int, code: u64, number: Size, entry: u64) {
  require is_table_size(slots.size), number + 1 < slots.size, 0 <= slot < slots.size
  require is_probed(slots, code, slot), slots[slot] == empty or owner(slots, slot) == number
  require entry == (code & ~mask_for(slots.size)) | u64(number + 1)

  spec next = slots.with_item_at(slot, entry)
  claim has_entry(next, code, number)
  claim every other: Size {
    every other_code: u64 {
      if other != number and has_entry(slots, other_code, other) {
        has_entry(next, other_code, other)
      }
    }
  }

  entry_has_both(slots.size, code, number, entry)
}
