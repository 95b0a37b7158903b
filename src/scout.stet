// Works out the rooms for --widen, so that the search needn't start again for each bit of a lane.
//
// From an overflow, it walks on with ordinary counters, and notes the counts that it comes to. Each
// can really be reached, so a complete search meets them all. One that stops short may not, and the
// counts that lie beyond it then have to be forgotten. What the walks miss is found by a later
// overflow, so no answer depends on where they go.
import random
import ./net { Count, Effect, Net }
import ./packed_net { PackedNet }
import ./route { Route }

// A room that a place needs, because its count gets above half of it.
data Need { place: Size, room: Count }

pub type Scout {
  capacities: List<Count>,  // What each place's lane holds in the planner's net.
  effects: List<List<Effect>>,
  is_idle: List<Bool>,
  takers: List<List<Size>>,  // For each place, the steps that need it.
  max_states: Int,
  max_depth: Int = Int.max_value(),  // Once a search has stopped short, this is where.
  rng: random.Rng = random.new(1),

  // Each place's room in the planner's net, or a larger one that a search is known to need.
  sure_rooms: List<Count>,

  // The needs that the walks have come to, with the fewest steps that are known to lead to each.
  pub readonly guesses: Map<Need, Size> = Map(),
}

pub fn Scout.new(net: Net, max_states: Int?) -> Scout {
  proved require net.is_valid()
  claim result.guesses.is_empty()

  packed = PackedNet.new(net)
  var takers = List.filled(net.places.size, List<Size>())
  for index, step in net.steps {
    for arc in step.inputs { takers[arc.place].push(index) }
  }

  Scout {
    capacities: List.filled_by(net.places.size, place => packed.capacity(place)),
    effects: net.steps.map(step => step.effects()),
    is_idle: net.steps.map(step => step.is_idle()),
    takers,
    max_states: max_states else Int.max_value(),
    sure_rooms: net.places.map(place => place.room),
  }
}

// Returns the room to declare for each place.
pub fn Scout.rooms(self) -> List<Count> {
  var rooms = copy @sure_rooms
  for need, _ in @guesses { rooms[need.place] = max(rooms[need.place], need.room) }
  rooms
}

// Forgets the guesses that a search may not have met, if it stopped `depth` steps from the start,
// and keeps later walks within that depth. Returns whether any room shrank.
pub fn Scout.forget_beyond(edit self, depth: Size) -> Bool {
  claim if (old @guesses).is_empty() { not result }

  if @guesses.is_empty() { return false }
  before = @rooms()
  @max_depth = depth
  @guesses.retain((_, steps) => steps <= depth)
  @rooms() != before
}

// How many steps before the end of the route a walk sets out. Most leave it early, to try the
// choices that it passed up. Those may be near its end or far back, so the distances double.
const setbacks = [0, 1, 3, 7, 15, 31, 63, 127]

// A walk takes just one way at each choice, so it takes several from each setback to see most of
// the ways. This ends the walks if they're too short to use up the budget.
const rounds = 8

// Work is counted in steps that are tried and counts that are changed. The walks get one unit for
// each state that was explored, and this many for each place and step, which a search has to pack.
// Setting out costs one for each of those, so even after a tiny search there are several walks.
const work_per_item = 16

// Notes the needs at and beyond the end of the route, where an overflow stopped the search. It had
// explored that many states, and had about `level_size` at that distance from the start.
pub fn Scout.follow(edit self, net: Net, route: Route, explored: Size, level_size: Size) {
  proved require net.is_valid()

  @note_sure_needs(net, net.replay(route) else panic("the audit followed the route"))

  // A guess that's too high costs a whole search. So the walks go about as deep as the search will
  // by the time that it's three times as large, when starting again would be worth its cost anyway.
  states_ahead = min(2 * explored, @max_states - explored)
  max_depth = min(route.size + 1 + states_ahead / level_size, @max_depth)

  // This takes a fraction of the time that it took to pack the net and search.
  var budget = work_per_item * (net.places.size + net.steps.size) + explored
  for _ in 0..rounds {
    for setback in setbacks {
      // A walk that's caught in a cycle uses all that it's given, so each leaves half for the rest.
      budget -= @walk(net, route[..max(route.size - setback, 0)], max_depth, budget / 2)
      if budget <= 0 { return }
    }
  }
}

// The search tries every step in a state that it explores, unless the widest lane stops it.
fn Scout.note_sure_needs(edit self, net: Net, counts: [Count]) {
  for index, step in net.steps {
    if not step.can_fire(counts) { continue }
    for Effect { place, gain } in @effects[index] {
      count = counts[place].checked_add(gain) else return
      if count > @capacities[place] {
        @sure_rooms[place] = max(@sure_rooms[place], room_for(count))
      }
    }
  }
}

// Where one walk has got to, and how far it may go.
type Walker {
  counts: List<Count>,
  rooms: List<Count>,  // These hold every count that it has come to.
  depth: Size,
  work: Int = 0,
  max_depth: Int,
  max_work: Int,
}

fn Walker.may_go_on(self) -> Bool { @depth < @max_depth and @work < @max_work }

// Goes on from the end of the route, and returns how much work that took. It picks steps at random,
// and fires each for as long as it can, since that piles up the most tokens.
fn Scout.walk(edit self, net: Net, route: [Size], max_depth: Int, max_work: Int) -> Int {
  proved require net.is_valid()

  counts = net.replay(route) else panic("the audit followed the route")
  var walker = Walker { counts, rooms: @capacities, depth: route.size, max_depth, max_work }
  var candidates = Candidates.all(net.steps.size)
  while walker.may_go_on() and candidates.pick(edit @rng) is some(step) {
    walker.work += 1
    if @fire_repeatedly(net, step, edit walker) {
      walker.work += @offer_takers(step, edit candidates)
    }
  }

  setting_out = route.size + net.places.size + net.steps.size
  setting_out + walker.work
}

// Returns whether the step fired at all.
fn Scout.fire_repeatedly(edit self, net: Net, step: Size, edit walker: Walker) -> Bool {
  if @is_idle[step] { return false }
  (effects, before) = (@effects[step], walker.depth)
  while walker.may_go_on()
      and net.steps[step].can_fire(walker.counts)
      and fit_counters(effects, walker.counts) {
    walker.advance(effects, edit @guesses)
  }

  walker.depth > before
}

// Takes a step with those effects, and notes each room that it comes to need.
fn Walker.advance(edit self, effects: [Effect], edit guesses: Map<Need, Size>) {
  @depth += 1
  @work += effects.size
  for Effect { place, gain } in effects {
    @counts[place] += gain
    if @counts[place] <= @rooms[place] { continue }
    @rooms[place] = room_for(@counts[place])
    edit fewest = guesses.get_or_insert(Need { place, room: @rooms[place] }, @depth)
    fewest = min(fewest, @depth)
  }
}

// Offers the steps that need a place which this one has added to. Returns how many it looked at.
fn Scout.offer_takers(self, step: Size, edit candidates: Candidates) -> Int {
  var work = 0
  for Effect { place, gain } in @effects[step] {
    if gain < 0 { continue }
    for taker in @takers[place] { candidates.offer(taker) }
    work += @takers[place].size
  }

  work
}

// The steps that a walk may yet be able to fire. One that has been picked is only offered again
// when one of its inputs has gained tokens.
type Candidates { steps: List<Size>, is_listed: List<Bool> }

fn Candidates.all(count: Size) -> Candidates {
  Candidates {
    steps: List.filled_by(count, step => Size(step)),
    is_listed: List.filled(count, true),
  }
}

// Takes one off the list, at random.
fn Candidates.pick(edit self, edit rng: random.Rng) -> Size? {
  if @steps.is_empty() { return none }
  step = @steps.swap_remove(rng.below(@steps.size))
  @is_listed[step] = false
  step
}

fn Candidates.offer(edit self, step: Size) {
  if not replace(edit @is_listed[step], true) { @steps.push(step) }
}

fn fit_counters(effects: [Effect], counts: [Count]) -> Bool {
  effects.all(effect => counts[effect.place].checked_add(effect.gain) is not none)
}

// Returns the first of 1, 3, 7 and so on that holds the count.
fn room_for(count: Count) -> Count { Int((u64(1) << u64(count).bit_width()) - 1) }
