part of net

pub proof fn unlisted_count_is_zero(list: [Tokens], place: Int) {
  require every tokens in list { tokens.place != place }
  claim count_in(list, place) == 0
}

pub proof fn listed_count_is_exact(list: [Tokens], at: Int) {
  require are_distinct(list), 0 <= at < list.size
  claim count_in(list, list[at].place) == list[at].count
}
