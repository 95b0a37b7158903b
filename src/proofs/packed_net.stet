// Why the packed steps meet the conditions of the proofs about lanes.
part of packed_net

spec fn PackedStep.is_packing_of(self, step: Step, layout: Layout) -> Bool {
  @has_distinct_words()
    and @inputs == @changes.filter(change => change.needs != 0)
    and (every change in @changes { change.packs(step.inputs, step.outputs, layout) })
    and every place, at in layout.positions {
      is_untouched(place, step.inputs, step.outputs)
        or any change in @changes { change.word == at.word }
    }
}

pub spec fn PackedStep.has_distinct_words(self) -> Bool {
  every j in 0..@changes.size {
    every i in 0..j { @changes[i].word != @changes[j].word }
  }
}

spec fn Change.packs(self, inputs: [Tokens], outputs: [Tokens], layout: Layout) -> Bool {
  @word < layout.guards.size
    and @guards == layout.guards[@word]
    and has_counts(layout, @word, @needs, inputs)
    and has_counts(layout, @word, @gives, outputs)
}

// The bits have the list's count for each place in that word, and no guard bits set.
spec fn has_counts(layout: Layout, word: Int, bits: u64, list: [Tokens]) -> Bool {
  0 <= word < layout.guards.size
    and bits & layout.guards[word] == 0
    and every place, at in layout.positions {
      at.word != word or at.lane.read(bits) == net.count_in(list, place)
    }
}

spec fn is_untouched(place: Int, inputs: [Tokens], outputs: [Tokens]) -> Bool {
  net.count_in(inputs, place) == 0 and net.count_in(outputs, place) == 0
}

pub spec fn gain_of(changes: [Change], word: Int) -> u64 {
  claim if (every change in changes { change.word != word }) { result == 0 }
  claim result == 0 or any change in changes { change.word == word and result == change.gain() }

  last = changes.last() else return 0
  if last.word == word { last.gain() } else { gain_of(changes[..changes.size - 1], word) }
}

pub proof fn change_gives_the_gain(changes: [Change], at: Int) {
  require 0 <= at < changes.size,
    every j in at + 1..changes.size { changes[j].word != changes[at].word }
  claim gain_of(changes, changes[at].word) == changes[at].gain()

  if at < changes.size - 1 { change_gives_the_gain(changes[..changes.size - 1], at) }
}

proof fn packs_next_arc(layout: Layout, list: [Tokens], done: Int, bits: u64) {
  require layout.is_valid(), net.are_valid(list, layout.positions.size), 0 <= done < list.size

  spec arc = list[done]
  spec at = layout.positions[arc.place]

  require arc.count <= at.lane.capacity(), has_counts(layout, at.word, bits, list[..done])

  claim has_counts(layout, at.word, bits | at.lane.holding(arc.count), list[..done + 1])
  claim every place in 0..layout.positions.size {
    place == arc.place or net.count_in(list[..done + 1], place) == net.count_in(list[..done], place)
  }

  net.unlisted_count_is_zero(list[..done], arc.place)
  lanes.writes_one_lane(layout, arc.place, bits, arc.count)
}

proof fn inputs_compare_counts(layout: Layout, packed: PackedStep, step: Step, state: [u64]) {
  require layout.is_valid(), packed.is_packing_of(step, layout), is_clean(layout, state)

  claim packed.is_covered(state)
    == every place, at in layout.positions { at.lane.read(state[at.word]) >= step.needs(place) }
  claim if packed.is_covered(state) {
    every change in packed.changes {
      lanes.covers(state[change.word], change.needs, change.guards)
    }
  }

  prove every change in packed.changes {
    lanes.covers(state[change.word], change.needs, change.guards)
      == every place, at in layout.positions {
        at.word != change.word or at.lane.read(state[at.word]) >= step.needs(place)
      }
  } by {
    lanes.covers_compares_every_lane(layout, change.word, state[change.word], change.needs)
  }

  prove every change in packed.changes {
    change.needs != 0 or lanes.covers(state[change.word], change.needs, change.guards)
  }
}

proof fn lane_gets_its_gain(
  layout: Layout,
  packed: PackedStep,
  step: Step,
  state: [u64],
  place: Int,
) {
  require layout.is_valid(), packed.is_packing_of(step, layout), is_clean(layout, state)
  require packed.is_covered(state), 0 <= place < layout.positions.size

  spec at = layout.positions[place]
  spec next = state[at.word] +% packed.gain(at.word)
  spec count = at.lane.read(state[at.word]) + step.gain(place)
  claim (next & at.lane.guard() != 0) == (count > at.lane.capacity())
  claim at.lane.read(next)
    == if count <= at.lane.capacity() { count } else { count - at.lane.capacity() - 1 }

  inputs_compare_counts(layout, packed, step, state)
  if packed.changes.find_where(change => change.word == at.word) is some(i) {
    spec change = packed.changes[i]
    change_gives_the_gain(packed.changes, i)
    lanes.one_addition_exchanges(state[at.word], change.needs, change.gives)
    lanes.exchange_keeps_lanes_apart(layout, place, state[at.word], change.needs, change.gives)
  } else {
    lanes.flags_belong_to_lanes(layout, at.word, state[at.word])
  }
}

proof fn clean_unless_flagged(layout: Layout, state: [u64]) {
  require layout.is_valid(), state.size == layout.guards.size

  claim is_clean(layout, state)
    == every at in layout.positions { state[at.word] & at.lane.guard() == 0 }
}

// So a step that can't fire in the union of some states can't fire in any of them.
proof fn part_of_union(word: u64, union: u64, needs: u64, guards: u64) {
  require word | union == union, union & guards == 0, needs & guards == 0
  claim word & guards == 0 by bits
  claim if lanes.covers(word, needs, guards) { lanes.covers(union, needs, guards) }
}

pub proof fn no_carry_is_clear(packed: PackedNet, state: [u64], step: Int, next: [u64]) {
  require packed.is_well_formed(), packed.is_clear(state), 0 <= step < packed.steps.size
  require packed.steps[step].leads(state, next)
  require every change in packed.steps[step].changes { next[change.word] & change.guards == 0 }
  claim packed.is_clear(next)
}
