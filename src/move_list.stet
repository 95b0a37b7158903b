// Turns masks of steps into a list of moves, without a branch for each step.
import ./bits
import ./plan { Move, Plan, code_reads_back }

part proofs/move_list

// This many masks are decoded side by side.
const group = 16

// A mask seldom has more steps than this. That many moves are always written, and the next mask's
// then overwrite any that weren't real.
const usual_count = 4

// This is all scratch space.
pub type MoveLister {
  masks: List<u64> = [],   // Those that aren't empty, in the order of their moves.
  bases: List<Move> = [],  // The move that each mask's lowest bit stands for.
}

pub fn MoveLister.new() -> MoveLister { MoveLister {} }

// The masks that `list` is given, for the states from index `first` on.
pub spec data Masks { columns: List<u64>, stride: Int, first: Int }

pub spec fn Masks.word(self, offset: Int, column: Int) -> u64 {
  @columns.get(column * @stride + offset) else 0
}

pub spec fn Masks.has(self, offset: Int, step: Int) -> Bool {
  has_bit(@word(offset, step / 64), step % 64)
}

pub spec fn Masks.has_only_steps(self, plan: Plan, count: Int) -> Bool {
  every offset in 0..count {
    every step in plan.net.steps.size..64 * plan.mask_words { not @has(offset, step) }
  }
}

// The moves are just the bits of the first `count` masks, in order.
pub spec fn Masks.are_listed(self, plan: Plan, count: Int, moves: [Move]) -> Bool {
  plan.are_in_order(moves)
    and (every move in moves {
      @first <= plan.state_of(move) < @first + count
        and plan.step_of(move) < plan.net.steps.size
        and @has(plan.state_of(move) - @first, plan.step_of(move))
    })
    and every offset in 0..count {
      every step in 0..plan.net.steps.size {
        not @has(offset, step) or plan.has_move(moves, @first + offset, step)
      }
    }
}

// Adds a move for each bit in the masks of the `count` states from `first` on. `columns` has the
// first word of each state's mask, and then the others, each `stride` after the last.
pub simd fn MoveLister.list(
  edit self,
  plan: Plan,
  columns: [u64],
  stride: Size,
  first: Size,
  count: Size,
  edit moves: List<Move>,
) {
  spec given = Masks { columns, stride, first }

  proved require plan.is_consistent() and given.has_only_steps(plan, count)
  proved require columns.size == stride * plan.mask_words and 0 < stride and count <= stride
  proved require plan.can_number(first + count)
  claim moves.size >= old moves.size and moves[..old moves.size] == old moves
  claim given.are_listed(plan, count, moves[old moves.size..])

  @masks.grow_to(count * plan.mask_words + group, 0)
  @bases.grow_to(@masks.size, 0)
  filled = gather(plan, columns, stride, first, count, edit @masks, edit @bases)

  var total = 0
  for done, mask in @masks[..filled] {
    invariant total == @masks[..done].sum(each_mask => each_mask.count_ones())

    total += mask.count_ones()
  }

  end = moves.size
  moves.grow_by(total + usual_count, 0)
  decode(@masks, @bases, filled, edit moves[end..])
  moves.truncate(end + total)
  proof moves_are_listed(given, plan, count, moves[end..])
}

// Copies the masks that aren't empty, and returns how many there are.
inline fn gather(
  plan: Plan,
  columns: [u64],
  stride: Size,
  first: Size,
  count: Size,
  edit masks: [u64],
  edit bases: [Move],
) -> Size {
  spec given = Masks { columns, stride, first }

  require masks.size == bases.size
  proved require plan.is_consistent() and plan.can_number(first + count)
  proved require columns.size == stride * plan.mask_words and 0 < stride and count <= stride
  claim result <= masks.size
    and all_codes_of(masks[..result], bases[..result]) == given.codes(plan, count, 0)

  // A base only wraps once there's no mask left for it.
  var filled = 0, base = plan.move(first, 0)
  next_state = u32(1) << plan.step_bits
  if columns.size == stride {
    for index, mask in columns[..count] {
      invariant filled <= masks.size
        and all_codes_of(masks[..filled], bases[..filled]) == given.codes(plan, index, 0)
      invariant index == count or base == plan.code(first + index, 0)

      (masks[filled], bases[filled]) = (mask, base)
      filled += Int(mask != 0)
      base +%= next_state
    }

    return filled
  }

  for index in 0..count {
    invariant filled <= masks.size
      and all_codes_of(masks[..filled], bases[..filled]) == given.codes(plan, index, 0)
    invariant index == count or base == plan.code(first + index, 0)

    spec var column = 0
    var at = index, column_base = base
    while at < columns.size {
      invariant filled <= masks.size
        and all_codes_of(masks[..filled], bases[..filled]) == given.codes(plan, index, column)
      invariant 0 <= column <= plan.mask_words and at == column * stride + index
      invariant column == plan.mask_words or column_base == plan.code(first + index, 64 * column)

      spec column += 1
      mask = columns[at]
      (masks[filled], bases[filled]) = (mask, column_base)
      filled += Int(mask != 0)
      at += stride
      column_base +%= 64
    }

    base +%= next_state
  }

  filled
}

inline fn decode(masks: [u64], bases: [Move], count: Size, edit moves: [Move]) {
  proved require count <= masks.size and count <= bases.size
  claim starts_with(moves, all_codes_of(masks[..count], bases[..count]))

  var end: Size = 0, decoded = [[Move(0); usual_count]; group]
  for from in 0..count by group {
    invariant has_decoded(masks, bases, min(from, count), moves, end)

    some_masks = masks[from..from + group]
    some_bases = bases[from..from + group]
    decode_usual(some_masks, some_bases, edit decoded)
    for k in 0..min(group, count - from) {
      invariant has_decoded(masks, bases, from + k, moves, end)

      proof codes_are_bits(some_masks[k], some_bases[k])
      moves[end..end + usual_count].copy_from(decoded[k])
      size = some_masks[k].count_ones()
      if size > usual_count {
        decode_one(some_masks[k], some_bases[k], edit moves[end..end + size])
      }

      end += size
    }
  }
}

// Writes the first few moves of each mask in a group.
inline fn decode_usual(masks: [u64], bases: [Move], edit decoded: [[Move; usual_count]; group]) {
  proved require masks.size == group and bases.size == group
  claim every k in 0..group {
    every n in 0..min(usual_count, codes_of(masks[k], bases[k]).size) {
      decoded[k][n] == codes_of(masks[k], bases[k])[n] % (1 << 32)
    }
  } by {
    skips_codes(masks[k], bases[k], n)
  }

  var rest = [u64(0); group], rows = [[Move(0); group]; usual_count]
  for k in 0..group { rest[k] = masks[k] }
  for n in 0..usual_count {
    invariant every k in 0..group {
      rest[k] == without_lowest(masks[k], n) and every done in 0..n {
        rows[done][k] == (bases[k] + without_lowest(masks[k], done).trailing_zeros()) % (1 << 32)
      }
    }

    for k in 0..group {
      rows[n][k] = bases[k] +% u32(rest[k].trailing_zeros())
      rest[k] &= rest[k] -% 1
    }
  }

  for k in 0..group {
    decoded[k] = [rows[0][k], rows[1][k], rows[2][k], rows[3][k]]
  }
}

inline fn decode_one(mask: u64, base: Move, edit moves: [Move]) {
  proved require moves.size == codes_of(mask, base).size
  claim starts_with(moves, codes_of(mask, base))

  var rest = mask
  for done, edit move in moves {
    invariant codes_of(rest, base) == codes_of(mask, base)[done..]

    move = base + u32(rest.trailing_zeros())
    rest &= rest -% 1
  }
}
