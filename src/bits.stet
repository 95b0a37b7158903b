// Facts about masks, a bit at a time. None of this is built into the program.

pub proof fn sets_one(mask: u64, at: Int) {
  require 0 <= at < 64
  claim every k in 0..64 {
    has_bit(mask | (u64(1) << at), k) == (has_bit(mask, k) or k == at)
  } by bits
}

pub proof fn takes_lowest(mask: u64) {
  require mask != 0
  claim mask & (0 -% mask) == u64(1) << mask.trailing_zeros() by bits
  claim mask ^ (mask & (0 -% mask)) == mask & (mask -% 1) by bits
  claim every k in 0..64 {
    has_bit(mask & (mask -% 1), k) == (has_bit(mask, k) and k != mask.trailing_zeros())
  } by bits

  claim every k in 0..64 { not has_bit(mask, k) or k >= mask.trailing_zeros() } by bits
  claim has_bit(mask, mask.trailing_zeros()) by bits
}

pub proof fn counts_lowest(mask: u64) {
  claim mask.count_ones()
    == if mask == 0 { 0 } else { (mask & (mask -% 1)).count_ones() + 1 } by bits
}
