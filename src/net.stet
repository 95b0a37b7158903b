// A Petri net as the planner describes it, before anything is packed.
import ./runs

part proofs/net

pub type Count = Int where it >= 0

// `room` asks for a lane that can hold that many tokens. It doesn't hold back any step.
pub data Place { name: Text, start: Count = 0, room: Count = 0 }

// Some tokens in one place, which is given by its position in the net's places.
pub data Tokens { place: Size, count: Count }

// A transition. Neither list names a place twice, but a place may be in both.
pub data Step { name: Text, inputs: List<Tokens>, outputs: List<Tokens> }

// How many tokens a step adds to a place, which is negative if it takes more than it gives.
pub data Effect { place: Size, gain: Int }

// A state in which no step can fire is a proper finish if these places hold exactly these counts.
pub data Finish { counts: List<Tokens> }

pub data Net { places: List<Place> = [], steps: List<Step> = [], finishes: List<Finish> = [] }

// Each list names only the net's places, and none of them twice.
pub spec fn Net.is_valid(self) -> Bool {
  (every step in @steps { step.is_valid(@places.size) })
    and every finish in @finishes { are_valid(finish.counts, @places.size) }
}

pub spec fn Step.is_valid(self, places: Int) -> Bool {
  are_valid(@inputs, places) and are_valid(@outputs, places)
}

pub spec fn are_valid(list: [Tokens], places: Int) -> Bool {
  (every tokens in list { tokens.place < places }) and are_distinct(list)
}

pub spec fn are_distinct(list: [Tokens]) -> Bool {
  every j in 0..list.size {
    every i in 0..j { list[i].place != list[j].place }
  }
}

pub spec fn count_in(list: [Tokens], place: Int) -> Int {
  claim result >= 0

  list.sum(tokens => if tokens.place == place { tokens.count } else { 0 })
}

pub spec fn Step.needs(self, place: Int) -> Int { count_in(@inputs, place) }

pub spec fn Step.gain(self, place: Int) -> Int { count_in(@outputs, place) - @needs(place) }

pub spec fn Step.is_enabled(self, counts: [Int]) -> Bool {
  every place in 0..counts.size { counts[place] >= @needs(place) }
}

pub spec fn Net.is_deadlocked(self, counts: [Int]) -> Bool {
  (every step in @steps { not step.is_enabled(counts) }) and every finish in @finishes {
    any tokens in finish.counts { (counts.get(tokens.place) else 0) != tokens.count }
  }
}

pub fn Finish.places(self) -> List<Size> { @counts.map(tokens => tokens.place) }

pub fn Net.start(self) -> List<Count> {
  claim runs.leads_to(self, [], result)

  @places.map(place => place.start)
}

// Fires the steps in turn with ordinary counters, and returns each place's count. Returns none if
// one of them can't fire.
pub fn Net.replay(self, route: [Size]) -> List<Count>? {
  proved require @is_valid()
  claim if result is some(counts) {
    runs.is_run(self, route) and runs.leads_to(self, route, counts)
  }

  var counts = @start()
  for done, index in route {
    invariant runs.is_run(self, route[..done]) and runs.leads_to(self, route[..done], counts)

    step = @steps[index]
    if not step.can_fire(counts) { return none }
    step.fire(edit counts)
  }

  counts
}

pub fn Net.is_stuck(self, counts: [Count]) -> Bool { not @steps.any(step => step.can_fire(counts)) }

pub fn Net.is_deadlock(self, counts: [Count]) -> Bool {
  claim if @is_valid() and counts.size == @places.size { result == @is_deadlocked(counts) }

  @is_stuck(counts)
    and not @finishes.any(
      finish => finish.counts.all(tokens => counts[tokens.place] == tokens.count)
    )
}

pub fn Step.can_fire(self, counts: [Count]) -> Bool {
  claim if @is_valid(counts.size) {
    result == every place in 0..counts.size { counts[place] >= @needs(place) }
  }

  @inputs.all(arc => counts[arc.place] >= arc.count)
}

// Fires a step that can fire.
pub fn Step.fire(self, edit counts: [Count]) {
  claim every place in 0..counts.size { counts[place] == (old counts)[place] + @gain(place) }

  for done, arc in @inputs {
    invariant every place in 0..counts.size {
      counts[place] == (old counts)[place] - count_in(@inputs[..done], place)
    }

    counts[arc.place] -= arc.count
  }

  for done, arc in @outputs {
    invariant every place in 0..counts.size {
      counts[place] == (old counts)[place] - @needs(place) + count_in(@outputs[..done], place)
    }

    counts[arc.place] += arc.count
  }
}

// There's an effect for each place whose count the step changes, in the order of the places.
pub spec fn Step.has_effects(self, effects: [Effect], places: Int) -> Bool {
  (every effect in effects {
    effect.place < places and effect.gain == @gain(effect.place) and effect.gain != 0
  })
    and (every place in 0..places {
      @gain(place) == 0 or any effect in effects { effect.place == place }
    })
    and every j in 0..effects.size {
      every i in 0..j { effects[i].place < effects[j].place }
    }
}

pub fn Step.effects(self) -> List<Effect> {
  claim every places: Size {
    if @is_valid(places) { @has_effects(result, places) }
  }

  var gains = Map<Size, Int>()
  for done, arc in @inputs {
    invariant if are_distinct(@inputs) {
      every place: Size {
        (gains.get(place) else 0) == -count_in(@inputs[..done], place)
      }
    }

    proof if are_distinct(@inputs) { unlisted_count_is_zero(@inputs[..done], arc.place) }
    gains[arc.place] = -arc.count
  }

  for done, arc in @outputs {
    invariant every place, _ in gains {
      any other in @inputs + @outputs { other.place == place }
    }

    invariant if are_distinct(@inputs) {
      every place: Size {
        (gains.get(place) else 0) == count_in(@outputs[..done], place) - @needs(place)
      }
    }

    gains.get_or_insert(arc.place, 0) += arc.count
  }

  gains
    .map((place, gain) => Effect { place, gain })
    .filter(effect => effect.gain != 0)
    .sorted_by(effect => effect.place)
}

// A step is *idle* if it gives back just what it takes, as chilling does. No search or walk fires
// one, since it would lead back to the same state. But a state in which it can fire is no deadlock.
pub fn Step.is_idle(self) -> Bool {
  claim every places: Size {
    if @is_valid(places) {
      result == every place in 0..places { @gain(place) == 0 }
    }
  }

  // Looking each arc up allocates nothing, so it's much quicker unless there are very many.
  if @inputs.size > 32 and @outputs.size > 32 { return @effects().is_empty() }
  proof if are_distinct(@inputs) { arcs_tell_counts(@inputs) }
  proof if are_distinct(@outputs) { arcs_tell_counts(@outputs) }
  are_among(@inputs, @outputs) and are_among(@outputs, @inputs)
}

// Each arc that moves any tokens is in the other list too.
fn are_among(arcs: [Tokens], others: [Tokens]) -> Bool {
  arcs.all(arc => arc.count == 0 or others.has(arc))
}
