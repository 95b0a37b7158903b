// A net whose states are packed into words, and whose steps work on whole words.
import ./lanes { Layout }
import ./net { Count, Finish, Net, Step }

// What a step does to one word of a state.
pub data Change { word: Size, needs: u64, gives: u64, guards: u64 }

// It has a Change only for the words that it touches, so a step costs no more in a larger net.
pub type PackedStep {
  pub readonly changes: List<Change>,
  pub readonly inputs: List<Change>,  // The changes that need tokens.
}

pub type PackedNet {
  layout: Layout,
  finishes: List<Finish>,
  pub readonly start: List<u64>,
  pub readonly steps: List<PackedStep>,
}

pub fn PackedNet.new(net: Net) -> PackedNet {
  layout = lanes.lay_out(largest_counts(net))
  var start = List.filled(layout.guards.size, u64(0))
  for place, position in layout.positions {
    start[position.word] |= position.lane.holding(net.places[place].start)
  }

  steps = net.steps.map(step => pack_step(step, layout))
  PackedNet { layout, finishes: net.finishes, start, steps }
}

// Returns the largest number that the net mentions for each place, which its lane has to hold.
fn largest_counts(net: Net) -> List<Count> {
  var largest: List<Count> = net.places.map(place => max(place.start, place.room))
  mentions = net.steps.flat_map(step => step.inputs + step.outputs)
    + net.finishes.flat_map(finish => finish.counts)
  for tokens in mentions {
    largest[tokens.place] = max(largest[tokens.place], tokens.count)
  }

  largest
}

fn pack_step(step: Step, layout: Layout) -> PackedStep {
  var changes = Map<Size, Change>()
  for index, arc in step.inputs + step.outputs {
    position = layout.positions[arc.place]
    unchanged = Change {
      word: position.word,
      needs: 0,
      gives: 0,
      guards: layout.guards[position.word],
    }

    edit change = changes.get_or_insert(position.word, unchanged)
    tokens = position.lane.holding(arc.count)
    if index < step.inputs.size { change.needs |= tokens } else { change.gives |= tokens }
  }

  PackedStep {
    changes: changes.values(),
    inputs: changes.values().filter(change => change.needs != 0),
  }
}

inline fn Change.is_covered(self, state: [u64]) -> Bool {
  lanes.covers(state[@word], @needs, @guards)
}

// Returns the one number to add to the word, to take the inputs and deliver the outputs.
pub inline fn Change.gain(self) -> u64 { lanes.exchange(0, @needs, @gives) }

// Tests whether a count would outgrow its lane, in a word that covers the change's needs.
pub inline fn Change.overflows(self, word: u64) -> Bool { (word +% @gain()) & @guards != 0 }

// Returns the number of words in a state.
pub fn PackedNet.width(self) -> Size { @start.size }

pub fn PackedNet.count(self, state: [u64], place: Size) -> Count {
  position = @layout.positions[place]
  position.lane.read(state[position.word])
}

pub fn PackedNet.counts(self, state: [u64]) -> List<Count> {
  @layout.positions.map(position => position.lane.read(state[position.word]))
}

pub fn PackedNet.capacity(self, place: Size) -> Count { @layout.positions[place].lane.capacity() }

// Tests a state in which no step can fire.
pub fn PackedNet.is_finish(self, state: [u64]) -> Bool {
  @finishes.any(finish => finish.counts.all(tokens => @count(state, tokens.place) == tokens.count))
}

pub inline fn PackedNet.has_overflowed(self, state: [u64]) -> Bool {
  for i, guards in @layout.guards {
    if state[i] & guards != 0 { return true }
  }

  false
}

// Returns the first place whose guard bit is set, in a state that `fire` returned false for.
pub fn PackedNet.outgrown_place(self, state: [u64]) -> Size? {
  @layout.positions.find_where(position => state[position.word] & position.lane.guard() != 0)
}

pub inline fn PackedStep.can_fire(self, state: [u64]) -> Bool {
  @inputs.all(change => change.is_covered(state))
}

// Fires a step that can fire. Returns false if a count outgrew its lane, which leaves that lane's
// guard bit set.
pub inline fn PackedStep.fire(self, edit state: [u64]) -> Bool {
  var carries: u64 = 0
  for change in @changes {
    state[change.word] = lanes.exchange(state[change.word], change.needs, change.gives)
    carries |= state[change.word] & change.guards
  }

  carries == 0
}

// Takes a state that this step led to back to the one that it was fired in.
pub fn PackedStep.undo(self, edit state: [u64]) {
  for change in @changes { state[change.word] -%= change.gain() }
}
