// Turns masks of steps into a list of moves, without a branch for each step.
import ./plan { Move, Plan }

// This many masks are decoded side by side.
const group = 16

// A mask seldom has more steps than this. That many moves are always written, and the next mask's
// then overwrite any that weren't real.
const usual_count = 4

// This is all scratch space.
pub type MoveLister {
  masks: List<u64> = [],   // Those that aren't empty, in the order of their moves.
  bases: List<Move> = [],  // The move that each mask's lowest bit stands for.
}

pub fn MoveLister.new() -> MoveLister { MoveLister {} }

// Adds a move for each bit in the masks of the `count` states from `first` on. `columns` has the
// first word of each state's mask, and then the others, each `stride` after the last.
pub simd fn MoveLister.list(
  edit self,
  plan: Plan,
  columns: [u64],
  stride: Size,
  first: Size,
  count: Size,
  edit moves: List<Move>,
) {
  @masks.grow_to(count * plan.mask_words + group, 0)
  @bases.grow_to(@masks.size, 0)
  filled = gather(plan, columns, stride, first, count, edit @masks, edit @bases)

  var total = 0
  for mask in @masks[..filled] { total += mask.count_ones() }
  end = moves.size
  moves.grow_by(total + usual_count, 0)
  decode(@masks, @bases, filled, edit moves[end..])
  moves.truncate(end + total)
}

// Copies the masks that aren't empty, and returns how many there are.
inline fn gather(
  plan: Plan,
  columns: [u64],
  stride: Size,
  first: Size,
  count: Size,
  edit masks: [u64],
  edit bases: [Move],
) -> Size {
  require masks.size == bases.size

  // A base only wraps once there's no mask left for it.
  var filled = 0, base = plan.move(first, 0)
  next_state = u32(1) << plan.step_bits
  if columns.size == stride {
    for mask in columns[..count] {
      (masks[filled], bases[filled]) = (mask, base)
      filled += Int(mask != 0)
      base +%= next_state
    }

    return filled
  }

  for index in 0..count {
    var at = index, column_base = base
    while at < columns.size {
      mask = columns[at]
      (masks[filled], bases[filled]) = (mask, column_base)
      filled += Int(mask != 0)
      at += stride
      column_base +%= 64
    }

    base +%= next_state
  }

  filled
}

inline fn decode(masks: [u64], bases: [Move], count: Size, edit moves: [Move]) {
  var end: Size = 0, decoded = [[Move(0); usual_count]; group]
  for from in 0..count by group {
    some_masks = masks[from..from + group]
    some_bases = bases[from..from + group]
    var rest = [u64(0); group], rows = [[Move(0); group]; usual_count]
    for k in 0..group { rest[k] = some_masks[k] }
    for n in 0..usual_count {
      for k in 0..group {
        rows[n][k] = some_bases[k] +% u32(rest[k].trailing_zeros())
        rest[k] &= rest[k] -% 1
      }
    }

    for k in 0..group {
      decoded[k] = [rows[0][k], rows[1][k], rows[2][k], rows[3][k]]
    }

    for k in 0..min(group, count - from) {
      moves[end..end + usual_count].copy_from(decoded[k])
      size = some_masks[k].count_ones()
      if size > usual_count {
        decode_one(some_masks[k], some_bases[k], edit moves[end..end + size])
      }

      end += size
    }
  }
}

inline fn decode_one(mask: u64, base: Move, edit moves: [Move]) {
  var rest = mask
  for edit move in moves {
    move = base + u32(rest.trailing_zeros())
    rest &= rest -% 1
  }
}
