// Facts about masks, a bit at a time. None of this is built into the program.

pub proof fn sets_one(mask: u64, at: Int) {
  require 0 <= at < 64
  claim every k in 0..64 {
    has_bit(mask | (u64(1) << at), k) == (has_bit(mask, k) or k == at)
  } by bits
}

pub proof fn of_union(a: u64, b: u64) {
  claim every k in 0..64 { has_bit(a | b, k) == (has_bit(a, k) or has_bit(b, k)) } by bits
}

pub proof fn of_difference(a: u64, b: u64) {
  claim every k in 0..64 { has_bit(a & ~b, k) == (has_bit(a, k) and not has_bit(b, k)) } by bits
}

pub proof fn has_lowest(mask: u64) {
  require mask != 0
  claim has_bit(mask, mask.trailing_zeros()) by bits
}
