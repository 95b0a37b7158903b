// A piece of a level, which is one core's work at a time: some states, and the moves out of them.
import ./plan { Move }
import ./states { States }

// A state, with its number in the order that states are found.
pub data Found { number: Size, state: List<u64>, key: u64 }

pub data Block {
  first: Size = 0,  // The first state's number.
  size: Size = 0,
  states: States = States.new(),  // Empty if the level doesn't keep its states.

  // These are in the order that a plain search would try them. Once the level has been sifted, each
  // leads to a new state, and those are numbered from `first_child` on.
  moves: List<Move> = [],
  first_child: Size = 0,

  findings: Findings = Findings {},
}

pub data Findings {
  deadlock: Found? = none,  // The first one. The states after it have no moves listed.
  finishes: Size = 0,
  has_overflowed: Bool = false,     // One of the states has a guard bit set.
  leads_to_deadlock: Bool = false,  // The last move does, and those after it were dropped.
}

// Returns the number after its last child's.
pub inline fn Block.children_end(self) -> Size { @first_child + @moves.size }

// The block has no deadlock or overflow, and the lookout has dropped none of its moves.
pub spec fn Findings.is_clear(self) -> Bool {
  @deadlock is none and not @has_overflowed and not @leads_to_deadlock
}

pub spec fn differ_only_in_moves(a: [Block], b: [Block]) -> Bool {
  a.size == b.size and every i in 0..a.size {
    a[i].first == b[i].first and a[i].size == b[i].size and a[i].findings == b[i].findings
  }
}
