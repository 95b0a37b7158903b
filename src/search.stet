// Searches a net's reachable states breadth first, so the first deadlock found is a nearest one.
//
// It goes a level at a time, where a level is all the states at one distance from the start. They
// keep the order in which a plain search would find them, so it gives the same answers.
import parallel
import ./block { Block, Found, Routes, are_complete, are_thinned, can_build, is_lineage, lead_to }
import ./explorer { Explorer }
import ./keys { ShardBits }
import ./net { Net }
import ./order { Walk }
import ./plan { Move, Plan, Tuning }
import ./route { Route }
import ./runs
import ./shards { Shards }
import ./sifting
import ./stop { Overflow, Stop }
import ./visited { Visited }

part proofs/search

pub type Verdict = deadlock_free(finishes: Size) | deadlock(Route)

pub data Outcome { verdict: Verdict, explored: Size }

// Explores states until there's a verdict. Fails with a `Stop` at the first overflow, or once
// `max_states` have been explored.
pub fn explore(net: Net, max_states: Int?) -> Outcome {
  proved require net.is_valid()
  claim if succeeds and result.verdict is :deadlock_free(_) { runs.has_no_deadlock(net) }
  claim if succeeds and result.verdict is :deadlock(route) {
    runs.has_no_deadlock_nearer(net, route.size)
  }

  claim if fails stop { not stop.has_passed_deadlock }

  var search = Search.new(net, Tuning {})
  loop {
    // This is what each level hands on to the next.
    invariant search.is_balanced() and search.is_between_levels() and search.is_on_course()

    outcome = search.advance(max_states) else continue
    if outcome.verdict is :deadlock(route) and route.size != search.depth {
      panic("a deadlock's route has a step for each level before its own")
    }

    return outcome
  }
}

// It's private, since one that was advanced again would carry on past the state that stopped it.
type Search {
  plan: Plan,
  visited: Visited,
  level: List<Block> = [],  // The latest level.
  keeps_states: Bool = true,  // Whether its blocks do.
  lineage: List<List<Block>> = [],  // The levels that it's built from. See src/explorer.stet.
  reused: Size = 0,  // How many blocks of the last of those have been moved to `spare`.
  spare: List<Block> = [],
  sorted: List<Shards> = [],       // The moves of each of the latest level's blocks.
  explorers: List<Explorer> = [],  // One for each block of a wave.
  waiting: Size = 1,               // How many states the next level has.
  depth: Size = 0,                 // How many steps those are from the start.
  explored: Size = 0,
  finishes: Size = 0,
  last_size: Size = 1,  // How many states the latest level has.
  forecast: Forecast = :unknown,
  ledger: ProofOnly<Ledger> = proof_only(Ledger { found: 1, explored_in_full: 0 }),
  roster: ProofOnly<Roster> = proof_only(Roster { first: 0, routes: [Walk { steps: [] }] }),
}
  claim @plan.is_sound()
  claim every explorer in @explorers { explorer.suits(@plan) }

// These are added up from the blocks themselves, whatever the search has counted. `found` is the
// start, and a state for each move that the sifting kept.
spec data Ledger { found: Int, explored_in_full: Int }

// Adds a level that has been sifted, and should have had the states from `first` up to `end`.
spec fn Ledger.with_level(self, level: [Block], first: Int, end: Int) -> Ledger {
  is_full = has_states(level, first, end) and every block in level { block.findings.is_clear() }
  Ledger {
    found: @found + level.sum(block => block.moves.size),
    explored_in_full: @explored_in_full + if is_full { end - first } else { 0 },
  }
}

// The blocks have each of the states from number `first` up to `end`, once.
spec fn has_states(blocks: [Block], first: Int, end: Int) -> Bool {
  (every i in 0..blocks.size { blocks[i].first == start_of(blocks, i, first) })
    and start_of(blocks, blocks.size, first) == end
}

spec fn start_of(blocks: [Block], i: Int, first: Int) -> Int {
  if 0 < i <= blocks.size { blocks[i - 1].first + blocks[i - 1].size } else { first }
}

// Each state that was found is waiting or has been explored in full, unless a deadlock is ahead.
spec fn Search.is_balanced(self) -> Bool {
  @ledger.found == @explored + @waiting
    and (@forecast.is_grim() or @ledger.explored_in_full == @explored)
}

// No deadlock has been passed. Unless one is ahead, no state of a plain search has been missed.
spec fn Search.is_on_course(self) -> Bool {
  runs.has_no_deadlock_nearer(@plan.source, @depth)
    and (@forecast is not :no_deadlock or order.are_safe(@plan.source, @roster.routes))
    and (@forecast.is_grim()
      or (order.has_firsts(@plan.source, @roster.routes, @depth)
        and sifting.are_tries(@plan, @roster.routes, @depth)
        and @visited.is_within(@plan, @depth)))
}

// What the lookout has seen of the next level.
type Forecast = unknown | no_deadlock | has_deadlock | ends_in_deadlock

fn Forecast.is_grim(self) -> Bool { self is :has_deadlock | :ends_in_deadlock }

// How the blocks of one level are to be treated.
data Orders { shard_bits: ShardBits?, looks_ahead: Bool, keeps_states: Bool }

fn Search.new(net: Net, tuning: Tuning) -> Search {
  proved require net.is_valid()
  claim result.is_balanced() and result.is_between_levels() and result.is_on_course()
  claim result.plan.source == net

  plan = Plan.new(net, tuning)
  Search { plan, visited: Visited.new(plan) }
}

// Explores the next level, and returns the outcome if that gives a verdict.
fn Search.advance(edit self, max_states: Int?) -> Outcome? {
  proved require @is_balanced() and @is_between_levels() and @is_on_course()
  claim if succeeds and result is none {
    @is_balanced() and @is_between_levels() and @is_on_course()
  }

  claim runs.has_no_deadlock_nearer(@plan.source, @depth)
  claim if succeeds and result is some(outcome) and outcome.verdict is :deadlock_free(_) {
    runs.has_no_deadlock(@plan.source)
  }

  // "No deadlock" means that every state found, in any level, has been explored in full.
  claim if succeeds and result is some(outcome) and outcome.verdict is :deadlock_free(_) {
    @ledger.explored_in_full == @ledger.found
      and outcome.explored == @ledger.found
      and outcome.explored == @explored
      and every block in @level { block.moves.is_empty() }
  }

  claim if fails stop { not stop.has_passed_deadlock }
  claim if fails stop and stop.cause is :limit(_) {
    max_states == @explored and stop.explored == @explored and @waiting > 0
  }

  if @keeps_states { @lineage.clear() }
  @lineage.push(@level.take())
  @reused = 0

  limit = max_states else Int.max_value()
  orders = @orders(limit)
  (@last_size, @keeps_states) = (@waiting, orders.keeps_states)
  if @forecast is :ends_in_deadlock { @pass(min(@waiting - 1, limit - @explored)) }

  var forecast: Forecast = if orders.looks_ahead { :no_deadlock } else { :unknown }
  if @explore_level(orders, limit, edit forecast) is some(outcome) { return outcome }

  // Moves were dropped on the lookout's word, so the search couldn't be completed if it was wrong.
  if @forecast.is_grim() { panic("the deadlock ahead wasn't there") }

  @close_level(orders, forecast)
  if @waiting > 0 { return none }
  if forecast.is_grim() { panic("the move to the deadlock ahead was lost") }
  proof order.empty_level_ends_search(@plan.source, @depth)
  Outcome { verdict: :deadlock_free(@finishes), explored: @explored }
}

// Explores the states that are waiting, a wave of blocks at a time. `forecast` is for the level
// after them.
fn Search.explore_level(
  edit self,
  orders: Orders,
  limit: Int,
  edit forecast: Forecast,
) -> Outcome? {
  proved require @can_go_on() and @is_on_course() and @can_follow(orders)
  proved require @level.is_empty() and (@forecast.is_grim() or @explored == @roster.first)
  claim if succeeds and result is none {
    @waiting == 0 and @can_go_on() and @has_explored(orders, forecast)
  }

  claim forecast == old forecast or forecast.is_grim()
  claim if succeeds and result is some(outcome) { outcome.verdict is :deadlock(_) }
  claim if fails stop { not stop.has_passed_deadlock }
  claim if fails stop and stop.cause is :limit(_) {
    stop.explored == limit == @explored and @waiting > 0
  }

  while @waiting > 0 {
    invariant @can_go_on() and @has_explored(orders, forecast)

    count = min(min(@waiting, limit - @explored), @plan.wave_size())
    if count == 0 {
      return @first_trouble() else fail Stop { cause: :limit(@depth), explored: limit }
    }

    wave = @level.size
    @explore_wave(count, orders)
    proof wave_follows_on(@level, wave, @roster.first, @explored, @explored + count)
    if @level[wave..].any(block => block.findings.has_trouble()) {
      return @first_trouble() else panic("a state that overflowed was reached by some move")
    }

    proof blocks_have_every_route(@roster, @level[wave..], @explored, @explored + count)
    prove if not @forecast.is_grim() { @roster.is_safe_up_to(@plan, @explored + count) }
    @finishes += @level[wave..].sum(block => block.findings.finishes)
    @pass(count)
    fatal = @level[wave..].find_where(block => block.findings.leads_to_deadlock) else continue
    if @forecast is :no_deadlock {
      // The rest of this level has no trouble, and its moves would come after the deadlock.
      @level.truncate(wave + fatal + 1)
      @pass(@waiting)
      forecast = :ends_in_deadlock
    } else {
      forecast = :has_deadlock
    }
  }

  none
}

// Turns the moves of a level that has been explored into the states that are waiting.
fn Search.close_level(edit self, orders: Orders, forecast: Forecast) {
  proved require @can_go_on() and @is_on_course() and @can_follow(orders)
  proved require @waiting == 0 and @has_explored(orders, forecast) and not @forecast.is_grim()
  proved require orders.looks_ahead or forecast is not :no_deadlock
  proved require @ledger.found == @explored and @ledger.explored_in_full == @roster.first
  claim @is_balanced() and @is_between_levels() and @is_on_course() and @forecast == forecast
  claim if @waiting == 0 {
    every block in @level { block.moves.is_empty() }
  }

  proof order.safe_level_clears_its_depth(@plan.source, @roster.routes, @depth)
  proof if not forecast.is_grim() { blocks_make_a_level(@plan, @roster, @level, @depth) }
  spec unsifted = @level
  @sift(orders)
  proof children_can_be_tried(@plan, @level)
  proof if not forecast.is_grim() { children_make_next_level(@plan, unsifted, @level, @depth) }
  spec first = @roster.first
  @number_children()
  @ledger = proof_only(@ledger.with_level(@level, first, @explored))
  @forecast = forecast
  @depth += 1
}

fn Search.orders(self, limit: Int) -> Orders {
  claim result.suit(@plan)

  is_growing = F64(@waiting) >= @plan.tuning.fast_growth * F64(@last_size)

  // If a count could overflow, that might come before the deadlock, so every move has to be made.
  looks_ahead = is_growing and @plan.never_overflows and @waiting < limit - @explored

  // A large level that has grown fast is quicker to build again than to find memory for. With exact
  // keys and no overflows, nothing else needs its states.
  is_large = @waiting > @plan.wave_size()
  Orders {
    shard_bits: visited.shard_bits(@plan, @waiting),
    looks_ahead,
    keeps_states: not (is_growing and is_large and @plan.never_overflows and @plan.keys.are_exact),
  }
}

// Adds the next `count` states to the level, and explores them on all cores.
fn Search.explore_wave(edit self, count: Size, orders: Orders) {
  proved require @can_go_on() and 0 < count <= @waiting and @can_follow(orders)

  spec earlier = old @level
  claim @level.size >= earlier.size and @level[..earlier.size] == earlier
  claim has_states(@level[earlier.size..], @explored, @explored + count)
  claim every block in @level[earlier.size..] { block.findings.has_trouble() or @has_built(block) }
  claim @sorted.size >= old @sorted.size
  claim every i in 0..min(earlier.size, old @sorted.size) {
    identical(@sorted[i], (old @sorted)[i])
  }

  claim @forecast.is_grim() or every i in earlier.size..@level.size {
    not @level[i].findings.is_clear() or @is_ready_to_sift(orders, i)
  }

  size = @plan.block_size_for(count)
  (wave, blocks) = (@level.size, count.ceil_div(size))
  for _ in 0..blocks { @level.push(@spare.pop() else Block {}) }
  while @sorted.size < @level.size { @sorted.push(Shards.new()) }
  while @explorers.size < blocks { @explorers.push(Explorer.new(@plan)) }

  plan = @plan
  lineage = @lineage[..]
  first = @explored
  roster = @roster
  edit level = @level[wave..]
  edit sorted = @sorted[wave..]
  edit explorers = @explorers[..]
  parallel.each_index(blocks, k => {
    invariant every i in 0..k {
      level[i].first == first + i * size and level[i].size == min(size, count - i * size)
    }

    invariant every i in 0..k {
      level[i].findings.has_trouble() or roster.has_block(plan, level[i], orders.keeps_states)
    }

    invariant every i in 0..k {
      if level[i].findings.is_clear() and are_complete(plan, lineage[lineage.size - 1]) {
        sorted.get(i) is some(shards) and orders.are_met(plan, level[i], shards)
      }
    }

    (from, block_size) = (first + k * size, min(size, count - k * size))
    routes = share_of(roster, from, block_size)
    prove lead_to(plan, lineage[lineage.size - 1], from, routes)
    explore_block(
      plan,
      lineage,
      orders,
      from,
      block_size,
      routes,
      edit explorers[k],
      edit level[k],
      edit sorted[k],
    )
  })
}

// This is one core's work at a time.
inline fn explore_block(
  plan: Plan,
  lineage: [List<Block>],
  orders: Orders,
  first: Size,
  size: Size,
  routes: Routes,
  edit explorer: Explorer,
  edit block: Block,
  edit sorted: Shards,
) {
  proved require explorer.suits(plan) and plan.can_number(size) and routes.size == size
  proved require can_build(plan, lineage, first, routes) and orders.suit(plan)
  proved require every route in routes { plan.net.can_try(plan.source, route.steps) }
  proved require first > 0 or (size == 1 and routes[0].steps.is_empty())
  claim explorer.suits(plan)
  claim block.first == first and block.size == size and block.routes == routes
  claim if not block.findings.has_trouble() {
    block.is_sound(plan)
      and block.has_no_deadlock(plan)
      and (block.has_its_states(plan) or not orders.keeps_states)
  }

  claim if block.findings.is_clear() and are_complete(plan, lineage[lineage.size - 1]) {
    orders.are_met(plan, block, sorted)
  }

  if not orders.keeps_states { swap(edit block.states, edit explorer.loan) }
  explorer.explore(plan, lineage, first, size, routes, edit block)
  if orders.looks_ahead { explorer.look_ahead(plan, edit block) }
  if orders.shard_bits is some(bits) { sorted.sort(plan, block.moves, block.states.keys, bits) }

  if not orders.keeps_states {
    swap(edit block.states, edit explorer.loan)
    block.moves.shrink_to_fit()
  }
}

// Counts the next states as explored, and sets aside the parents that are no longer needed.
fn Search.pass(edit self, count: Size) {
  proved require @can_go_on()
  claim @can_go_on()
  claim @explored == old @explored + count and @waiting == old @waiting - count

  (@explored, @waiting) = (@explored + count, @waiting - count)
  if not @keeps_states { return }

  edit parents = @lineage[@lineage.size - 1]
  done = parents.partition_point(block => block.children_end() <= @explored)
  for edit block in parents[@reused..done] { @spare.push(replace(edit block, Block {})) }
  @reused = done
}

// Keeps the level's moves that lead to new states, which make up the next level.
fn Search.sift(edit self, orders: Orders) {
  claim are_thinned(@plan, @level, old @level)
  claim if (old self).can_sift(orders) {
    are_complete(@plan, @level) and @visited.is_within(@plan, @depth + 1)
  }

  match orders.shard_bits {
    some(bits) => @visited.sift(@plan, edit @level, @sorted[..@level.size], bits, @depth)
    none => @visited.sift_in_turn(@plan, edit @level, @depth)
  }
}

// Numbers the states that the level's moves lead to, and leaves them waiting.
fn Search.number_children(edit self) {
  proved require @waiting == 0
  claim @waiting == @level.sum(block => block.moves.size)
  claim if @waiting == 0 {
    every block in @level { block.moves.is_empty() }
  }

  claim are_renumbered(@level, old @level)
  claim @roster.first == @explored and @roster.routes == children(@plan, old @level)
  claim @roster.routes.size == @waiting and lead_to(@plan, @level, @explored, @roster.routes)

  spec before = @level
  @roster = proof_only(Roster { first: @explored, routes: children(@plan, @level) })
  for i in 0..@level.size {
    invariant are_renumbered(@level, before) and @waiting == children(@plan, before[..i]).size
    invariant every block in @level[..i] {
      block.first_child + block.moves.size <= @explored + @waiting
    }

    invariant lead_to(@plan, @level[..i], @explored, children(@plan, before[..i]))

    @level[i].first_child = @explored + @waiting
    @waiting += @level[i].moves.size
  }
}

// Returns the deadlock that a plain search would meet first, or fails if an overflow comes before
// it. A move is only checked for overflow as it's made, so before the search stops, it has to check
// those that are still waiting.
fn Search.first_trouble(self) -> Outcome? {
  claim if succeeds and result is some(outcome) { outcome.verdict is :deadlock(_) }
  claim if fails stop {
    stop.cause is :overflow(_, _) and not stop.has_passed_deadlock
  }

  @fail_on_overflow(@lineage[@lineage.size - 1])
  for i, block in @level {
    deadlock = block.findings.deadlock else continue
    @fail_on_overflow(@level[..i + 1])
    return Outcome { verdict: :deadlock(@route_to(deadlock)), explored: deadlock.number + 1 }
  }

  @fail_on_overflow(@level)
  none
}

// Fails at the first of the blocks' moves that overflows, if any does.
fn Search.fail_on_overflow(self, blocks: [Block]) {
  claim if fails stop {
    stop.cause is :overflow(_, _) and not stop.has_passed_deadlock
  }

  plan = @plan
  if plan.never_overflows { return }
  moves = parallel.map(
    blocks,
    block => block.moves.find_where(move => block.states.overflows(plan, move)),
  )
  for i, block in blocks {
    if moves[i] is some(at) { fail @overflow(block, block.moves[at]) }
  }
}

fn Search.overflow(self, block: Block, move: Move) -> Stop {
  (index, step) = (@plan.state_of(move), @plan.step_of(move))
  var state = copy @plan.net.start
  block.states.read(index, edit state)
  before = Found { number: block.first + index, state, key: block.states.keys[index] }

  _ = @plan.net.steps[step].fire(edit state)
  place = @plan.net.outgrown_place(state) else panic("a step that overflows sets a guard bit")
  overflow = Overflow { route: @route_to(before), step, place, capacity: @plan.net.capacity(place) }
  Stop { cause: :overflow(overflow, @last_size), explored: before.number + 1 }
}

fn Search.route_to(self, target: Found) -> Route {
  tally = @plan.tally else return @visited.route_to(@plan, target)
  route.rebuild(@plan.net, tally, target.state)
}
