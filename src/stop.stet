// Where and why a search ended without a verdict. Both searches fail with a `Stop` when they do.
import ./net { Count, Net }
import ./route { Route }
import ./runs

pub data Stop {
  cause: Cause,
  explored: Size,

  // One of the explored states is a deadlock. Only the search for jams goes on past one.
  has_passed_deadlock: Bool = false,
}

pub type Cause =
  // About `level_size` states are as far from the start as the end of the overflow's route.
  | overflow(Overflow, level_size: Size)
  // It explored as many states as it may. The first that's left is `depth` steps from the start.
  | limit(depth: Size)

// After the route, firing `step` would put more than `capacity` tokens in `place`.
pub data Overflow { route: Route, step: Size, place: Size, capacity: Count }

// The search has explored all the states that are fewer steps than this from the start.
pub fn Stop.depth(self) -> Size {
  match @cause {
    :overflow(overflow, _) => overflow.route.size
    :limit(depth) => depth
  }
}

pub spec fn Stop.is_true_of(self, net: Net) -> Bool {
  not @has_passed_deadlock or not runs.has_no_deadlock(net)
}
