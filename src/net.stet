// A Petri net as the planner describes it, before anything is packed.

pub type Count = Int where it >= 0

// `room` asks for a lane that can hold that many tokens. It doesn't hold back any step.
pub data Place { name: Text, start: Count = 0, room: Count = 0 }

// Some tokens in one place, which is given by its position in the net's places.
pub data Tokens { place: Size, count: Count }

// A transition. Neither list names a place twice, but a place may be in both.
pub data Step { name: Text, inputs: List<Tokens>, outputs: List<Tokens> }

// How many tokens a step adds to a place, which is negative if it takes more than it gives.
pub data Effect { place: Size, gain: Int }

// A state in which no step can fire is a proper finish if these places hold exactly these counts.
pub data Finish { counts: List<Tokens> }

pub data Net { places: List<Place> = [], steps: List<Step> = [], finishes: List<Finish> = [] }

pub fn Net.start(self) -> List<Count> { @places.map(place => place.start) }

// Fires the steps in turn with ordinary counters, and returns each place's count. Returns none if
// one of them can't fire.
pub fn Net.replay(self, route: [Size]) -> List<Count>? {
  var counts = @start()
  for index in route {
    step = @steps[index]
    if not step.can_fire(counts) { return none }
    step.fire(edit counts)
  }

  counts
}

pub fn Net.is_stuck(self, counts: [Count]) -> Bool { not @steps.any(step => step.can_fire(counts)) }

pub fn Net.is_deadlock(self, counts: [Count]) -> Bool {
  @is_stuck(counts)
    and not @finishes.any(
      finish => finish.counts.all(tokens => counts[tokens.place] == tokens.count)
    )
}

pub fn Step.can_fire(self, counts: [Count]) -> Bool {
  @inputs.all(arc => counts[arc.place] >= arc.count)
}

// Fires a step that can fire.
pub fn Step.fire(self, edit counts: [Count]) {
  for arc in @inputs { counts[arc.place] -= arc.count }
  for arc in @outputs { counts[arc.place] += arc.count }
}

// Returns an effect for each place whose count the step changes, in the order of the places.
pub fn Step.effects(self) -> List<Effect> {
  var gains = Map<Size, Int>()
  for arc in @inputs { gains[arc.place] = -arc.count }
  for arc in @outputs { gains.get_or_insert(arc.place, 0) += arc.count }
  gains
    .map((place, gain) => Effect { place, gain })
    .filter(effect => effect.gain != 0)
    .sorted_by(effect => effect.place)
}
