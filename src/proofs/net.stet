part of net

pub proof fn unlisted_count_is_zero(list: [Tokens], place: Int) {
  require every tokens in list { tokens.place != place }
  claim count_in(list, place) == 0
}
