// Facts about masks, a bit at a time. None of this is built into the program.

pub proof fn sets_one(mask: u64, at: Int) {
  require 0 <= at < 64
  claim every k in 0..64 {
    has_bit(mask | (u64(1) << at), k) == (has_bit(mask, k) or k == at)
  } by bits
}

pub proof fn of_union(a: u64, b: u64) {
  claim every k in 0..64 { has_bit(a | b, k) == (has_bit(a, k) or has_bit(b, k)) } by bits
}

pub proof fn of_intersection(a: u64, b: u64) {
  claim every k in 0..64 { has_bit(a & b, k) == (has_bit(a, k) and has_bit(b, k)) } by bits
}

pub proof fn of_difference(a: u64, b: u64) {
  claim every k in 0..64 { has_bit(a & ~b, k) == (has_bit(a, k) and not has_bit(b, k)) } by bits
}

pub proof fn has_lowest(mask: u64) {
  require mask != 0
  claim has_bit(mask, mask.trailing_zeros()) by bits
}

pub proof fn of_zero(mask: u64) {
  claim (mask == 0) == every k in 0..64 { not has_bit(mask, k) } by bits
}

pub proof fn takes_lowest(mask: u64) {
  require mask != 0
  claim mask & (0 -% mask) == u64(1) << mask.trailing_zeros() by bits
  claim mask ^ (mask & (0 -% mask)) == mask & (mask -% 1) by bits
  claim every k in 0..64 {
    has_bit(mask & (mask -% 1), k) == (has_bit(mask, k) and k != mask.trailing_zeros())
  } by bits

  claim every k in 0..64 { not has_bit(mask, k) or k >= mask.trailing_zeros() } by bits
  claim has_bit(mask, mask.trailing_zeros()) by bits
}

pub proof fn drops_highest(mask: u64, count: Int) {
  claim if 0 <= count < 64 {
    every k in 0..64 {
      has_bit(mask & (u64.max_value() >> count), k) == (has_bit(mask, k) and k < 64 - count)
    }
  } by bits
}

pub proof fn counts_lowest(mask: u64) {
  claim mask.count_ones()
    == if mask == 0 { 0 } else { (mask & (mask -% 1)).count_ones() + 1 } by bits
}
