// Searches a net's reachable states breadth first, so the first deadlock found is a nearest one.
//
// It goes a level at a time, where a level is all the states at one distance from the start. They
// keep the order in which a plain search would find them, so every answer is the same as its.
import ./block { Block }
import ./keys { ShardBits }
import ./net { Count, Net }
import ./plan { Move, Plan, Tuning }
import ./route { Route }
import ./visited { Visited }

// After the route, firing `step` would put more than `capacity` tokens in `place`.
pub data Overflow { route: Route, step: Size, place: Size, capacity: Count }

pub type Verdict =
  | deadlock_free(finishes: Size)
  | deadlock(Route)
  | overflow(Overflow)
  | out_of_states

pub data Outcome { verdict: Verdict, explored: Size }

// Explores states until there's a verdict, or `max_states` have been explored.
pub fn explore(net: Net, max_states: Int?) -> Outcome {
  var search = Search.new(net, Tuning {})
  loop {
    if search.advance(max_states) is some(outcome) { return outcome }
  }
}

// It's private, since one that was advanced again would carry on past the state that stopped it.
type Search {
  plan: Plan,
  visited: Visited,
  level: List<Block> = [],    // The latest level's states.
  parents: List<Block> = [],  // What's left of the level before, while the latest is being made.
  followed: Size = 0,         // How many moves of the first parent have been made.
  spare: List<Block> = [],
  waiting: Size = 1,  // How many states the next level has.
  explored: Size = 0,
  finishes: Size = 0,
  last_size: Size = 1,  // How many states the latest level has.
  forecast: Forecast = :unknown,
}

// What the lookout has seen of the next level.
type Forecast = unknown | no_deadlock | ends_in_deadlock

// How the blocks of one level are to be treated.
data Orders { shard_bits: ShardBits?, looks_ahead: Bool }

fn Search.new(net: Net, tuning: Tuning) -> Search {
  plan = Plan.new(net, tuning)
  Search { plan, visited: Visited.new(plan) }
}

// Explores the next level, and returns the outcome if that ends the search.
fn Search.advance(edit self, max_states: Int?) -> Outcome? {
  tested claim if result is some(outcome) and outcome.verdict is :deadlock_free(_) { @waiting == 0 }
  tested claim if result is some(outcome) and outcome.verdict is :out_of_states {
    max_states == outcome.explored and @waiting > 0
  }

  swap(edit @parents, edit @level)
  limit = max_states else Int.max_value()
  orders = @orders(limit)
  (@last_size, @followed) = (@waiting, 0)
  if @forecast is :ends_in_deadlock { @pass(min(@waiting - 1, limit - @explored)) }

  var forecast: Forecast = if orders.looks_ahead { :no_deadlock } else { :unknown }
  while @waiting > 0 {
    count = min(min(@waiting, limit - @explored), @plan.tuning.wave_blocks * @plan.block_size)
    if count == 0 {
      return @first_trouble() else Outcome { verdict: :out_of_states, explored: limit }
    }

    wave = @level.size
    @explore_wave(count, orders)
    if @level[wave..].any(block => block.has_overflowed or block.deadlock is not none) {
      return @first_trouble() else panic("a state that overflowed was reached by some move")
    }

    @finishes += @level[wave..].sum(block => block.finishes)
    @pass(count)
    fatal = @level[wave..].find_where(block => block.leads_to_deadlock) else continue
    if @forecast is :no_deadlock {
      // The rest of this level has no trouble, and its moves would come after the deadlock.
      @level.truncate(wave + fatal + 1)
      @pass(@waiting)
      forecast = :ends_in_deadlock
    } else {
      forecast = :unknown
    }
  }

  @visited.sift(@plan, edit @level, orders.shard_bits)
  (@waiting, @forecast) = (@level.sum(block => block.moves.size), forecast)
  if @waiting > 0 { return none }
  Outcome { verdict: :deadlock_free(@finishes), explored: @explored }
}

fn Search.orders(self, limit: Int) -> Orders {
  is_growing = F64(@waiting) >= @plan.tuning.lookout_growth * F64(@last_size)
  Orders {
    shard_bits: visited.shard_bits(@plan, @waiting),
    looks_ahead: is_growing and @plan.lookout is not none and @waiting < limit - @explored,
  }
}

// Adds the next `count` states to the level, and explores them on all cores.
fn Search.explore_wave(edit self, count: Size, orders: Orders) {
  size = @plan.block_size_for(count)
  wave = @level.size
  for _ in 0..count.ceil_div(size) { @level.push(@spare.pop() else Block.new()) }

  plan = @plan
  parents = @parents[..]
  (first, followed) = (@explored, @followed)
  @level[wave..].parallel_each((i, edit block) => {
    block.reset(plan, first + i * size, min(size, count - i * size))
    if first == 0 {
      block.put_start(plan)
    } else {
      fill(edit block, plan, parents, followed + i * size)
    }

    block.explore(plan)
    if orders.looks_ahead and plan.lookout is some(lookout) { block.look_ahead(plan, lookout) }
    if orders.shard_bits is some(bits) { block.sort_moves(plan, bits) }
  })
}

// Makes the block's states by the parents' moves, after skipping some of those.
fn fill(edit block: Block, plan: Plan, parents: [Block], skipped: Size) {
  var from = skipped, at = 0
  for parent in parents {
    count = min(parent.moves.size - from, block.size - at)
    if count > 0 {
      block.follow(plan, at, parent, from, from + count)
      at += count
    }

    if at == block.size { return }
    from = max(from - parent.moves.size, 0)
  }

  panic("there's a move for each state that's waiting")
}

// Counts the next states as explored, and sets aside the parents that are no longer needed.
fn Search.pass(edit self, count: Size) {
  (@explored, @waiting, @followed) = (@explored + count, @waiting - count, @followed + count)

  var done = 0
  while done < @parents.size and @parents[done].moves.size <= @followed {
    @followed -= @parents[done].moves.size
    @spare.push(replace(edit @parents[done], Block.new()))
    done += 1
  }

  @parents.remove_range(0, done)
}

// Returns the overflow or deadlock that a plain search would meet first. A move is only checked for
// overflow as it's made, so before the search stops, it has to check those that are still waiting.
fn Search.first_trouble(self) -> Outcome? {
  for block in @parents {
    if block.first_overflow(@plan) is some(move) { return @overflow(block, move) }
  }

  for block in @level {
    if block.first_overflow(@plan) is some(move) { return @overflow(block, move) }
    if block.deadlock is some(index) {
      return Outcome {
        verdict: :deadlock(@route_to(block, index)),
        explored: block.first + index + 1,
      }
    }
  }

  none
}

fn Search.overflow(self, block: Block, move: Move) -> Outcome {
  (index, step) = (@plan.state_of(move), @plan.step_of(move))
  var state = @state(block, index)
  _ = @plan.net.steps[step].fire(edit state)
  place = @plan.net.outgrown_place(state) else panic("a step that overflows sets a guard bit")
  overflow = Overflow {
    route: @route_to(block, index),
    step,
    place,
    capacity: @plan.net.capacity(place),
  }

  Outcome { verdict: :overflow(overflow), explored: block.first + index + 1 }
}

fn Search.state(self, block: Block, index: Size) -> List<u64> {
  var state = copy @plan.net.start
  block.read_state(index, edit state)
  state
}

fn Search.route_to(self, block: Block, index: Size) -> Route {
  state = @state(block, index)
  tally = @plan.tally else return @visited.route_to(@plan, state, block.keys[index])
  route.rebuild(@plan.net, tally, state)
}
