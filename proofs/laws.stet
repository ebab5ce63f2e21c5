// Why being in the running is the same as ranking within the places, once ranks are decided.
part of laws

proof fn placed_when_in_running(ranking: Ranking<Int>, outcome: List<Int>, key: Int) {
  require ranking.allows(outcome), not ranking.is_in_running(key) or ranking.is_decided(key)
  claim is_placed(ranking, outcome, key) == ranking.is_in_running(key)

  if ranking.ranks(key) is some(ranks) {
    prove ranks.best <= ranking.rank_in(outcome, key) <= ranks.worst
  }
}
