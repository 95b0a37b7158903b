// A net whose states are packed into words, and whose steps work on whole words.
import ./finishes { Finishes }
import ./lanes { Layout }
import ./net { Count, Finish, Net, Step, Tokens }
import ./runs

part proofs/packed_net

// What a step does to one word of a state.
pub data Change { word: Size, needs: u64, gives: u64, guards: u64 }

// It has a Change only for the words that it touches, so a step costs no more in a larger net.
pub type PackedStep {
  pub readonly changes: List<Change>,
  pub readonly inputs: List<Change>,  // The changes that need tokens.
}

pub type PackedNet {
  layout: Layout,
  finishes: Finishes,
  pub readonly start: List<u64>,
  pub readonly steps: List<PackedStep>,
}

// The start and each step have the net's counts in their lanes, and no guard bits set.
pub spec fn PackedNet.is_packing_of(self, net: Net) -> Bool {
  net.is_valid()
    and @layout.is_valid()
    and @layout.positions.size == net.places.size
    and @finishes.all == net.finishes
    and @is_state(@start, net, [])
    and @steps.size == net.steps.size
    and every i in 0..@steps.size { @steps[i].is_packing_of(net.steps[i], @layout) }
}

// What the loops over words rely on, whichever net this is.
pub spec fn PackedNet.is_well_formed(self) -> Bool {
  @start.size == @layout.guards.size and every step in @steps {
    step.has_distinct_words()
      and step.inputs == step.changes.filter(change => change.needs != 0)
      and every change in step.changes {
        change.word < @start.size
          and change.guards == @layout.guards[change.word]
          and change.needs & change.guards == 0
      }
  }
}

// The words have the counts that the route leads to, and no guard bits set.
pub spec fn PackedNet.is_state(self, state: [u64], net: Net, route: [Int]) -> Bool {
  is_clean(@layout, state) and every place, at in @layout.positions {
    at.word < state.size and at.lane.read(state[at.word]) == runs.count_after(net, route, place)
  }
}

pub spec fn PackedNet.limit(self, place: Int) -> Int {
  if @layout.positions.get(place) is some(at) { at.lane.capacity() } else { 0 }
}

// Each count that the route leads to fits in its lane.
pub spec fn PackedNet.fits(self, net: Net, route: [Int]) -> Bool {
  every place, at in @layout.positions { runs.count_after(net, route, place) <= at.lane.capacity() }
}

pub spec fn PackedNet.guards(self, word: Int) -> u64 { @layout.guards.get(word) else 0 }

// No guard bit is set.
pub spec fn PackedNet.is_clear(self, state: [u64]) -> Bool { is_clean(@layout, state) }

spec fn is_clean(layout: Layout, state: [u64]) -> Bool {
  state.size == layout.guards.size and every i in 0..state.size { state[i] & layout.guards[i] == 0 }
}

pub fn PackedNet.new(net: Net) -> PackedNet {
  proved require net.is_valid()
  claim result.is_packing_of(net) and result.is_well_formed()
  claim every i, place in net.places { result.limit(i) >= place.room }

  layout = lanes.lay_out(largest_counts(net))
  var start = List.filled(layout.guards.size, u64(0))
  for place, position in layout.positions {
    invariant is_clean(layout, start)
    invariant every other, at in layout.positions {
      at.lane.read(start[at.word]) == if other < place { net.places[other].start } else { 0 }
    }

    proof lanes.writes_one_lane(layout, place, start[position.word], net.places[place].start)
    start[position.word] |= position.lane.holding(net.places[place].start)
  }

  steps = net.steps.map(step => pack_step(step, layout))
  PackedNet { layout, finishes: Finishes.new(net.finishes), start, steps }
}

// Returns the largest number that the net mentions for each place, which its lane has to hold.
fn largest_counts(net: Net) -> List<Count> {
  claim result.size == net.places.size
  claim every i, place in net.places { result[i] >= max(place.start, place.room) }

  var largest: List<Count> = net.places.map(place => max(place.start, place.room))
  mentions = net.steps.flat_map(step => step.inputs + step.outputs)
    + net.finishes.flat_map(finish => finish.counts)
  for tokens in mentions {
    largest[tokens.place] = max(largest[tokens.place], tokens.count)
  }

  largest
}

fn pack_step(step: Step, layout: Layout) -> PackedStep {
  proved require layout.is_valid() and step.is_valid(layout.positions.size)
  claim result.is_packing_of(step, layout)

  var changes = Map<Size, Change>()
  for index, arc in step.inputs + step.outputs {
    spec inputs = step.inputs[..min(index, step.inputs.size)]
    spec outputs = step.outputs[..max(index - step.inputs.size, 0)]

    invariant every word, change in changes {
      change.word == word and change.packs(inputs, outputs, layout)
    }

    invariant every place, at in layout.positions {
      changes.has(at.word) or is_untouched(place, inputs, outputs)
    }

    position = layout.positions[arc.place]
    unchanged = Change {
      word: position.word,
      needs: 0,
      gives: 0,
      guards: layout.guards[position.word],
    }

    edit change = changes.get_or_insert(position.word, unchanged)
    tokens = position.lane.holding(arc.count)
    proof if index < step.inputs.size {
      packs_next_arc(layout, step.inputs, index, change.needs)
    } else {
      packs_next_arc(layout, step.outputs, index - step.inputs.size, change.gives)
    }

    if index < step.inputs.size { change.needs |= tokens } else { change.gives |= tokens }
  }

  PackedStep {
    changes: changes.values(),
    inputs: changes.values().filter(change => change.needs != 0),
  }
}

inline fn Change.is_covered(self, state: [u64]) -> Bool {
  lanes.covers(state[@word], @needs, @guards)
}

// Returns the one number to add to the word, to take the inputs and deliver the outputs.
pub inline fn Change.gain(self) -> u64 { lanes.exchange(0, @needs, @gives) }

// Tests whether a count would outgrow its lane, in a word that covers the change's needs.
pub inline fn Change.overflows(self, word: u64) -> Bool { (word +% @gain()) & @guards != 0 }

// Each word of `next` is the state's, plus the step's gain for that word.
pub spec fn PackedStep.leads(self, state: [u64], next: [u64]) -> Bool {
  next.size == state.size
    and every word in 0..state.size { next[word] == state[word] +% @gain(word) }
}

pub spec fn PackedStep.gain(self, word: Int) -> u64 { gain_of(@changes, word) }

// Returns the number of words in a state.
pub fn PackedNet.width(self) -> Size { @start.size }

pub fn PackedNet.count(self, state: [u64], place: Size) -> Count {
  position = @layout.positions[place]
  position.lane.read(state[position.word])
}

pub fn PackedNet.counts(self, state: [u64]) -> List<Count> {
  @layout.positions.map(position => position.lane.read(state[position.word]))
}

pub fn PackedNet.capacity(self, place: Size) -> Count { @layout.positions[place].lane.capacity() }

pub spec fn PackedNet.matches_finish(self, state: [u64]) -> Bool {
  any finish in @finishes.all { @matches(state, finish) }
}

spec fn PackedNet.matches(self, state: [u64], finish: Finish) -> Bool {
  every tokens in finish.counts {
    @layout.positions.get(tokens.place) is some(at)
      and at.lane.read(state.get(at.word) else 0) == tokens.count
  }
}

// Tests whether the state matches a finish line, whether or not a step can fire in it.
pub fn PackedNet.is_finish(self, state: [u64]) -> Bool {
  claim result == @matches_finish(state)

  @finishes.scanned.any(
    finish => finish.counts.all(tokens => @count(state, tokens.place) == tokens.count)
  ) or @finishes.shapes.any(places => @finishes.indexed.has(@finish_at(state, places)))
}

// Returns the only finish line about those places that the state would match.
fn PackedNet.finish_at(self, state: [u64], places: [Size]) -> Finish {
  claim @matches(state, result)
  claim every finish in @finishes.indexed {
    if finish.places() == places and @matches(state, finish) { finish == result }
  }

  Finish { counts: places.map(place => Tokens { place, count: @count(state, place) }) }
}

pub inline fn PackedNet.has_overflowed(self, state: [u64]) -> Bool {
  claim if state.size == @layout.guards.size { result == not @is_clear(state) }

  for i, guards in @layout.guards {
    if state[i] & guards != 0 { return true }
  }

  false
}

// Returns the first place whose guard bit is set, in a state that `fire` returned false for.
pub fn PackedNet.outgrown_place(self, state: [u64]) -> Size? {
  @layout.positions.find_where(position => state[position.word] & position.lane.guard() != 0)
}

pub spec fn PackedStep.is_covered(self, state: [u64]) -> Bool {
  every change in @inputs {
    change.word < state.size and lanes.covers(state[change.word], change.needs, change.guards)
  }
}

pub spec fn PackedNet.allows(self, state: [u64], step: Int) -> Bool {
  0 <= step < @steps.size and @steps[step].is_covered(state)
}

// It's that word of the mask of the steps that can fire in the state.
pub spec fn PackedNet.is_mask(self, mask: u64, state: [u64], column: Int) -> Bool {
  every k in 0..64 { has_bit(mask, k) == @allows(state, 64 * column + k) }
}

pub inline fn PackedStep.can_fire(self, state: [u64]) -> Bool {
  claim result == @is_covered(state)

  @inputs.all(change => change.is_covered(state))
}

// Fires a step that can fire. Returns false if a count outgrew its lane, which leaves that lane's
// guard bit set.
pub inline fn PackedStep.fire(self, edit state: [u64]) -> Bool {
  claim if @has_distinct_words() {
    @leads(old state, state)
      and result == every change in @changes { state[change.word] & change.guards == 0 }
  }

  var carries: u64 = 0
  for done, change in @changes {
    invariant if @has_distinct_words() {
      (every word in 0..state.size {
        state[word] == (old state)[word] +% gain_of(@changes[..done], word)
      })
        and (carries == 0)
          == every earlier in @changes[..done] { state[earlier.word] & earlier.guards == 0 }
    }

    state[change.word] = lanes.exchange(state[change.word], change.needs, change.gives)
    carries |= state[change.word] & change.guards
  }

  carries == 0
}

pub spec fn PackedStep.is_delivered(self, state: [u64]) -> Bool {
  every change in @changes {
    change.word < state.size and lanes.covers(state[change.word], change.gives, change.guards)
  }
}

// Tests whether the state has the step's outputs, as any state that it led to does.
pub inline fn PackedStep.may_have_led_to(self, state: [u64]) -> Bool {
  claim result == @is_delivered(state)

  @changes.all(change => lanes.covers(state[change.word], change.gives, change.guards))
}

// Takes a state that this step led to back to the one that it was fired in.
pub fn PackedStep.undo(self, edit state: [u64]) {
  claim if @has_distinct_words() { @leads(state, old state) }

  for change in @changes { state[change.word] -%= change.gain() }
}

// Between two states that differ by a step's gain, it can fire in the first exactly when the second
// has its outputs.
pub proof fn undoing_is_right(packed: PackedNet, net: Net, state: [u64], step: Int, next: [u64]) {
  require packed.is_packing_of(net), packed.is_clear(state), packed.is_clear(next)
  require 0 <= step < packed.steps.size, packed.steps[step].leads(state, next)

  claim packed.allows(state, step) == packed.steps[step].is_delivered(next)

  inputs_compare_counts(packed.layout, packed.steps[step], net.steps[step], state)
  prove every i, change in packed.steps[step].changes {
    lanes.covers(state[change.word], change.needs, change.guards)
      == lanes.covers(next[change.word], change.gives, change.guards)
  } by {
    change_gives_the_gain(packed.steps[step].changes, i)
  }
}

// The subtractions let a step fire exactly when ordinary counters would.
pub proof fn test_is_right(packed: PackedNet, net: Net, state: [u64], route: [Int], step: Int) {
  require packed.is_packing_of(net), packed.is_state(state, net, route), 0 <= step < net.steps.size

  claim packed.steps[step].is_covered(state) == runs.is_enabled(net, route, step)

  inputs_compare_counts(packed.layout, packed.steps[step], net.steps[step], state)
}

// The additions give the counts that ordinary counters would. If any don't fit, just those lanes
// are flagged, and the others still have the right counts.
pub proof fn firing_is_right(
  packed: PackedNet,
  net: Net,
  state: [u64],
  route: [Int],
  step: Int,
  next: [u64],
) {
  require packed.is_packing_of(net), packed.is_state(state, net, route)
  require runs.is_enabled(net, route, step), packed.steps[step].leads(state, next)

  spec longer = route + [step]
  claim every place, at in packed.layout.positions {
    if runs.count_after(net, longer, place) <= at.lane.capacity() {
      next[at.word] & at.lane.guard() == 0
        and at.lane.read(next[at.word]) == runs.count_after(net, longer, place)
    } else {
      next[at.word] & at.lane.guard() != 0
        and at.lane.read(next[at.word])
          == runs.count_after(net, longer, place) - at.lane.capacity() - 1
    }
  } by {
    runs.one_more_step(net, route, step)
    test_is_right(packed, net, state, route, step)
    lane_gets_its_gain(packed.layout, packed.steps[step], net.steps[step], state, place)
  }

  claim packed.is_state(next, net, longer) == packed.fits(net, longer) by {
    clean_unless_flagged(packed.layout, next)
  }

  claim is_clean(packed.layout, next) == packed.fits(net, longer) by {
    clean_unless_flagged(packed.layout, next)
  }
}

pub proof fn finish_is_right(packed: PackedNet, net: Net, state: [u64], route: [Int]) {
  require packed.is_packing_of(net), packed.is_state(state, net, route)

  claim packed.matches_finish(state) == runs.is_finish(net, route)
}

// The words that the additions leave, after each of the route's steps.
pub spec fn PackedNet.words_after(self, route: [Int]) -> [u64] {
  claim result.size == @start.size

  last = route.last() else return @start
  before = @words_after(route[..route.size - 1])
  step = @steps.get(last) else return before
  range_list(0, before.size).map(word => before[word] +% step.gain(word))
}

// The route can be followed, and no count outgrows its lane on the way.
pub spec fn PackedNet.can_follow(self, net: Net, route: [Int]) -> Bool {
  claim if result { runs.is_run(net, route) and @fits(net, route) }

  runs.is_run(net, route)
    and @fits(net, route)
    and (route.is_empty() or @can_follow(net, route[..route.size - 1]))
}

// The same, except that the last step may overflow. The search makes only such routes.
pub spec fn PackedNet.can_try(self, net: Net, route: [Int]) -> Bool {
  runs.is_run(net, route) and @can_follow(net, route[..max(route.size - 1, 0)])
}

pub proof fn words_are_right(packed: PackedNet, net: Net, route: [Int]) {
  require packed.is_packing_of(net), packed.can_try(net, route)
  decreases route.size

  spec words = packed.words_after(route)
  claim packed.is_clear(words) == packed.can_follow(net, route)
  claim packed.fits(net, route) == packed.can_follow(net, route)
  claim if packed.is_clear(words) { packed.is_state(words, net, route) }
  claim every place, at in packed.layout.positions {
    runs.count_after(net, route, place)
      == at.lane.read(words[at.word])
        + if words[at.word] & at.lane.guard() == 0 { 0 } else { at.lane.capacity() + 1 }
  }

  if route.last() is some(step) {
    spec before = route[..route.size - 1]
    words_are_right(packed, net, before)
    firing_is_right(packed, net, packed.words_after(before), before, step, words)
  }
}

// Equal words mean equal counts, even in a lane that has just overflowed.
pub proof fn words_tell_state(packed: PackedNet, net: Net, a: [Int], b: [Int]) {
  require packed.is_packing_of(net), packed.can_try(net, a), packed.can_try(net, b)
  require packed.words_after(a) == packed.words_after(b)
  claim runs.is_same_state(net, a, b)

  words_are_right(packed, net, a)
  words_are_right(packed, net, b)
}

// The subtractions and the finishes agree with ordinary counters, wherever a route leads.
pub proof fn tests_are_right(packed: PackedNet, net: Net, route: [Int]) {
  require packed.is_packing_of(net), packed.can_follow(net, route)

  spec words = packed.words_after(route)
  claim every i, step in packed.steps { step.is_covered(words) == runs.is_enabled(net, route, i) }
  claim packed.is_deadlocked(words) == runs.ends_in_deadlock(net, route)

  words_are_right(packed, net, route)
  prove every i, step in packed.steps {
    step.is_covered(words) == runs.is_enabled(net, route, i)
  } by {
    test_is_right(packed, net, words, route, i)
  }
}

pub spec fn PackedNet.is_deadlocked(self, state: [u64]) -> Bool {
  (every step in @steps { not step.is_covered(state) }) and not @matches_finish(state)
}

// Every bit of the state is in the union.
pub spec fn is_within(state: [u64], union: [u64]) -> Bool {
  state.size == union.size and every i, word in state { word | union[i] == union[i] }
}

pub proof fn union_covers_steps(packed: PackedNet, state: [u64], union: [u64]) {
  require packed.is_well_formed(), is_within(state, union), packed.is_clear(union)
  claim packed.is_clear(state)
  claim every step in packed.steps {
    every change in step.inputs {
      not lanes.covers(state[change.word], change.needs, change.guards)
        or lanes.covers(union[change.word], change.needs, change.guards)
    }
  } by {
    part_of_union(state[change.word], union[change.word], change.needs, change.guards)
  }
}
