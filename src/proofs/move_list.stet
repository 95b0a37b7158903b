// What the lister should write, as plain lists of numbers.
part of move_list

// A move for each bit of the mask.
spec fn codes_of(mask: u64, base: Int) -> [Int] {
  decreases mask

  if mask == 0 { return [] }
  [base + mask.trailing_zeros()] + codes_of(mask & (mask -% 1), base)
}

proof fn codes_are_bits(mask: u64, base: Int) {
  decreases mask

  spec codes = codes_of(mask, base)
  claim codes.size == mask.count_ones()
  claim every code in codes { has_bit(mask, code - base) }
  claim every k in 0..64 { not has_bit(mask, k) or codes.has(base + k) }
  claim is_rising(codes)

  bits.counts_lowest(mask)
  if mask != 0 {
    bits.takes_lowest(mask)
    codes_are_bits(mask & (mask -% 1), base)
  }
}

spec fn is_rising(codes: [Int]) -> Bool {
  every j in 0..codes.size {
    every i in 0..j { codes[i] < codes[j] }
  }
}

spec fn without_lowest(mask: u64, count: Int) -> u64 {
  if count <= 0 { return mask }
  rest = without_lowest(mask, count - 1)
  rest & (rest -% 1)
}

proof fn skips_codes(mask: u64, base: Int, count: Int) {
  require 0 <= count <= codes_of(mask, base).size
  claim codes_of(without_lowest(mask, count), base) == codes_of(mask, base)[count..]

  if count > 0 { skips_codes(mask, base, count - 1) }
}

spec fn all_codes_of(masks: [u64], bases: [Move]) -> [Int] {
  claim result.size == masks.sum(mask => mask.count_ones()) by {
    codes_are_bits(masks.last() else 0, bases.last() else 0)
  }

  mask = masks.last() else return []
  all_codes_of(masks[..masks.size - 1], bases[..max(bases.size - 1, 0)])
    + codes_of(mask, bases.last() else 0)
}

spec fn starts_with(moves: [Move], codes: [Int]) -> Bool {
  codes.size <= moves.size and every i, code in codes { moves[i] == code % (1 << 32) }
}

// The first `count` masks have been decoded, and their moves end there.
spec fn has_decoded(masks: [u64], bases: [Move], count: Int, moves: [Move], end: Int) -> Bool {
  if not (0 <= count <= min(masks.size, bases.size)) { return false }
  codes = all_codes_of(masks[..count], bases[..count])
  end == codes.size and starts_with(moves, codes)
}

// The moves of the first `count` states, and of the first `columns` words of the next one's mask.
spec fn Masks.codes(self, plan: Plan, count: Int, columns: Int) -> [Int] {
  decreases (count, columns)

  if count < 0 { return [] }
  if columns <= 0 {
    return if count == 0 { [] } else { @codes(plan, count - 1, plan.mask_words) }
  }

  @codes(plan, count, columns - 1)
    + codes_of(@word(count, columns - 1), plan.code(@first + count, 64 * (columns - 1)))
}

proof fn codes_are_listed(masks: Masks, plan: Plan, size: Int, count: Int, columns: Int) {
  require plan.is_consistent(), masks.has_only_steps(plan, size)
  require 0 <= count, 0 <= columns <= plan.mask_words, count + Int(columns > 0) <= size
  decreases (count, columns)

  spec codes = masks.codes(plan, count, columns)
  spec end = plan.code(masks.first + count, min(64 * columns, plan.net.steps.size))
  claim is_rising(codes) and every code in codes { code < end }
  claim every code in codes {
    any index in 0..size {
      any step in 0..plan.net.steps.size {
        masks.has(index, step) and code == plan.code(masks.first + index, step)
      }
    }
  }

  claim every index in 0..count + 1 {
    every step in 0..plan.net.steps.size {
      if masks.has(index, step) and (index < count or step < 64 * columns) {
        codes.has(plan.code(masks.first + index, step))
      }
    }
  }

  if columns > 0 {
    spec base = plan.code(masks.first + count, 64 * (columns - 1))
    codes_are_listed(masks, plan, size, count, columns - 1)
    codes_are_bits(masks.word(count, columns - 1), base)
    prove every code in codes_of(masks.word(count, columns - 1), base) {
      step = 64 * (columns - 1) + code - base
      masks.has(count, step) and step < plan.net.steps.size
    }
  } else if count > 0 {
    codes_are_listed(masks, plan, size, count - 1, plan.mask_words)
  }
}

proof fn moves_are_listed(masks: Masks, plan: Plan, count: Int, moves: [Move]) {
  require plan.is_consistent(), masks.has_only_steps(plan, count), count >= 0
  require masks.first >= 0, plan.can_number(masks.first + count)
  require starts_with(moves, masks.codes(plan, count, 0))
  require moves.size == masks.codes(plan, count, 0).size
  claim masks.are_listed(plan, count, moves)

  codes_are_listed(masks, plan, count, count, 0)
  prove every i, code in masks.codes(plan, count, 0) { 0 <= code < 1 << 32 and moves[i] == code }
  prove every move in moves {
    move == plan.code(plan.state_of(move), plan.step_of(move))
      and plan.step_of(move) < 1 << plan.step_bits
  }

  prove every move in moves {
    every index in 0..count {
      every step in 0..plan.net.steps.size {
        if move == plan.code(masks.first + index, step) {
          plan.state_of(move) == masks.first + index and plan.step_of(move) == step
        }
      }
    }
  }
}
