// Works out the rooms for --widen, so that the search needn't start again for each bit of a lane.
//
// From an overflow, it walks on with ordinary counters, and notes the counts that it comes to. Each
// can really be reached, so a complete search meets them all. One that stops short may not, and the
// counts that lie beyond it then have to be forgotten. What the walks miss is found by a later
// overflow, so no answer depends on where they go.
import random
import ./net { Count, Effect, Net, Step }
import ./packed_net { PackedNet }
import ./route { Route }

const max_walks = 64

// A room that a place needs, because its count gets above half of it.
data Need { place: Size, room: Count }

pub type Scout {
  declared: List<Count>,    // Each place's room in the planner's net.
  capacities: List<Count>,  // What its lane holds there.
  effects: List<List<Effect>>,
  is_idle: List<Bool>,
  takers: List<List<Size>>,  // For each place, the steps that need it.
  max_states: Int,
  max_depth: Int = Int.max_value(),  // Once a search has stopped short, this is where.
  rng: random.Rng = random.new(1),

  // The fewest steps that are known to lead to each need, or 0 if the search has met it.
  pub readonly needs: Map<Need, Size> = Map(),
}

pub fn Scout.new(net: Net, max_states: Int?) -> Scout {
  proved require net.is_valid()
  claim result.needs.is_empty()

  packed = PackedNet.new(net)
  var takers = List.filled(net.places.size, List<Size>())
  for index, step in net.steps {
    for arc in step.inputs { takers[arc.place].push(index) }
  }

  Scout {
    declared: net.places.map(place => place.room),
    capacities: List.filled_by(net.places.size, place => packed.capacity(place)),
    effects: net.steps.map(step => step.effects()),
    is_idle: net.steps.map(step => step.is_idle()),
    takers,
    max_states: max_states else Int.max_value(),
  }
}

// Returns the room to declare for each place.
pub fn Scout.rooms(self) -> List<Count> {
  var rooms = copy @declared
  for need, _ in @needs { rooms[need.place] = max(rooms[need.place], need.room) }
  rooms
}

// Notes the needs at and beyond the end of the route, where an overflow stopped the search. It had
// explored that many states, and had about `level_size` at that distance from the start.
pub fn Scout.follow(edit self, net: Net, route: Route, explored: Size, level_size: Size) {
  proved require net.is_valid()

  @note_steps_from(net, net.replay(route) else panic("the audit followed the route"))

  // A guess that's too high costs a whole search. So the walks go about as deep as the search will
  // by the time that it's three times as large, when starting again would be worth its cost anyway.
  states_ahead = min(2 * explored, @max_states - explored)
  depth = min(route.size + 1 + states_ahead / level_size, @max_depth)

  // This many tries of a step take a fraction of the time that it took to pack the net and search.
  var budget = 16 * (net.places.size + net.steps.size) + explored
  for walk in 0..max_walks {
    // Most walks leave the route early, to try the choices that it passed up.
    back = min((1 << (walk % 8)) - 1, route.size)
    budget -= @walk(net, route[..route.size - back], depth, budget / 2)
    if budget <= 0 { break }
  }
}

// Forgets the needs that a search may not have met, if it stopped `depth` steps from the start.
// Returns whether any room shrank.
pub fn Scout.stop_at(edit self, depth: Size) -> Bool {
  claim if (old @needs).is_empty() { not result }

  if @needs.is_empty() { return false }
  before = @rooms()
  @max_depth = depth
  @needs.retain((_, steps) => steps <= depth)
  @rooms() != before
}

// The search tries every step in a state that it explores, unless the widest lane stops it.
fn Scout.note_steps_from(edit self, net: Net, counts: [Count]) {
  for index, step in net.steps {
    if not step.can_fire(counts) { continue }
    for Effect { place, gain } in @effects[index] {
      count = counts[place].checked_add(gain) else return
      if count > @capacities[place] { @needs[Need { place, room: room_for(count) }] = 0 }
    }
  }
}

// Goes on from the end of the route, and returns how many tries that took. It picks steps at
// random, and fires each for as long as it can, since that piles up the most tokens.
fn Scout.walk(edit self, net: Net, route: [Size], depth: Int, budget: Int) -> Int {
  proved require net.is_valid()

  var counts = net.replay(route) else panic("the audit followed the route")
  var steps = route.size, rooms = copy @capacities, tries = 0

  // No other step can fire.
  var candidates = List.filled_by(net.steps.size, step => Size(step))
  var is_candidate = List.filled(net.steps.size, true)
  while not candidates.is_empty() and steps < depth and tries < budget {
    step = candidates.swap_remove(@rng.below(candidates.size))
    is_candidate[step] = false
    (effects, before) = (@effects[step], steps)
    tries += 1
    if @is_idle[step] { continue }
    while steps < depth and tries < budget and can_fire_safely(net.steps[step], effects, counts) {
      (steps, tries) = (steps + 1, tries + effects.size)
      for Effect { place, gain } in effects {
        counts[place] += gain
        if counts[place] <= rooms[place] { continue }
        rooms[place] = room_for(counts[place])
        edit fewest = @needs.get_or_insert(Need { place, room: rooms[place] }, steps)
        fewest = min(fewest, steps)
      }
    }

    if steps == before { continue }
    for Effect { place, gain } in effects {
      if gain < 0 { continue }
      tries += @takers[place].size
      for taker in @takers[place] {
        if not replace(edit is_candidate[taker], true) { candidates.push(taker) }
      }
    }
  }

  tries + route.size + net.places.size + net.steps.size
}

// The step can fire, and overflows no counter.
fn can_fire_safely(step: Step, effects: [Effect], counts: [Count]) -> Bool {
  step.can_fire(counts)
    and effects.all(effect => counts[effect.place].checked_add(effect.gain) is not none)
}

// Returns the first of 1, 3, 7 and so on that holds the count.
fn room_for(count: Count) -> Count { Int((u64(1) << u64(count).bit_width()) - 1) }
