part of net

pub proof fn unlisted_count_is_zero(list: [Tokens], place: Int) {
  require every tokens in list { tokens.place != place }
  claim count_in(list, place) == 0
}

// A place's count is that of its one arc, or 0 if it has none.
spec fn has_counts_of_arcs(list: [Tokens]) -> Bool {
  (every tokens in list { count_in(list, tokens.place) == tokens.count }) and every place: Int {
    count_in(list, place) == 0 or any tokens in list { tokens.place == place }
  }
}

proof fn arcs_tell_counts(list: [Tokens]) {
  require are_distinct(list)
  claim has_counts_of_arcs(list)

  if list.size > 0 { arcs_tell_counts(list[..list.size - 1]) }
}
