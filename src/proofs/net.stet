part of net

pub proof fn unlisted_count_is_zero(list: [Tokens], place: Int) {
  require every tokens in list { tokens.place != place }
  claim count_in(list, place) == 0
}

pub proof fn listed_count_is_exact(list: [Tokens], at: Int) {
  require are_distinct(list), 0 <= at < list.size
  claim count_in(list, list[at].place) == list[at].count

  unlisted_count_is_zero(list[..at], list[at].place)
  unlisted_count_is_zero(list[at + 1..], list[at].place)
}

proof fn needs_are_listed(step: Step, counts: [Int]) {
  require step.is_valid(counts.size), every count in counts { count >= 0 }
  claim (every arc in step.inputs { counts[arc.place] >= arc.count })
    == every place in 0..counts.size { counts[place] >= step.needs(place) }

  prove every at in 0..step.inputs.size {
    step.needs(step.inputs[at].place) == step.inputs[at].count
  } by {
    listed_count_is_exact(step.inputs, at)
  }

  prove every place in 0..counts.size {
    step.needs(place) == 0 or any arc in step.inputs { arc.place == place }
  } by {
    unlisted_count_is_zero(step.inputs, place)
  }
}
