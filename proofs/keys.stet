// Lemmas that carry facts about numbered items over to the caller's keys.
part of askrank

// Only the caller's answers rule an outcome out.
pub proof fn allows_what_fits<K: Key + Copy + Owned>(ranking: Ranking<K>, outcome: [Int]) {
  require outcome.size >= ranking.keys.size
  claim ranking.allows(outcome) == every a: K, said: Verdict, b: K {
    if ranking.was_answered(a, said, b) { ranking.verdict_in(outcome, a, b) == said }
  }

  prove every link in ranking.board.knowledge.links {
    ranking.was_answered(ranking.keys[link.upper], link.verdict(), ranking.keys[link.lower])
  }
}

// A chain that only uses the answers in `knowledge`.
spec fn Ranking.is_chain_in(
  self,
  knowledge: Knowledge,
  chain: [Answer<K>],
  upper: K,
  lower: K,
) -> Bool {
  @is_chain(chain, upper, lower) and every answer in chain {
    @ids.get(answer.first) is some(a)
      and @ids.get(answer.second) is some(b)
      and knowledge.was_told(a, answer.verdict, b)
  }
}

spec fn Ranking.is_shortest_in(
  self,
  knowledge: Knowledge,
  chain: [Answer<K>],
  upper: K,
  lower: K,
) -> Bool {
  @is_chain_in(knowledge, chain, upper, lower) and every other: List<Answer<K>> {
    if @is_chain_in(knowledge, other, upper, lower) { chain.size <= other.size }
  }
}

proof fn chain_has_links<K: Key + Copy + Owned>(
  ranking: Ranking<K>,
  knowledge: Knowledge,
  chain: [Answer<K>],
  upper: Id,
  lower: Id,
) {
  require upper < ranking.keys.size, lower < ranking.keys.size, chain.size <= 1 << 48
  require ranking.is_chain_in(knowledge, chain, ranking.keys[upper], ranking.keys[lower])
  claim any links: List<Link> {
    links.size == chain.size and chains.is_chain(knowledge, links, upper, lower)
  }

  links = chain.map(answer => Link {
    upper: ranking.ids.get(answer.first) else 0,
    lower: ranking.ids.get(answer.second) else 0,
    is_tie: answer.verdict == :ties,
  })

  prove chains.is_chain(knowledge, links, upper, lower)
}

// The chains that are left without one answer are just the detours around it.
proof fn shortest_in_others<K: Key + Copy + Owned>(
  ranking: Ranking<K>,
  knowledge: Knowledge,
  chain: [Answer<K>],
  upper: Id,
  lower: Id,
) {
  require upper < ranking.keys.size, lower < ranking.keys.size

  spec top = ranking.keys[upper]
  spec bottom = ranking.keys[lower]

  require ranking.is_shortest_in(knowledge, chain, top, bottom)

  claim if knowledge.has_all_but(ranking.board.knowledge, upper, lower) {
    ranking.is_shortest_detour(chain, top, bottom)
  }

  if knowledge.has_all_but(ranking.board.knowledge, upper, lower) {
    prove every other: List<Answer<K>> {
      if ranking.is_detour(other, top, bottom) {
        ranking.is_chain_in(knowledge, other, top, bottom)
      }
    }
  }
}

// Any outcome that fits a chain gives its two ends the verdict that's known of them.
proof fn chain_forces_verdict<K: Key + Copy + Owned>(
  ranking: Ranking<K>,
  outcome: [Int],
  chain: [Answer<K>],
  upper: K,
  lower: K,
) {
  require ranking.is_chain(chain, upper, lower), ranking.fits(outcome, chain)
  decreases chain.size
  claim ranking.verdict(upper, lower) is some(:beats | :ties)
  claim ranking.verdict_in(outcome, upper, lower) == ranking.verdict(upper, lower)

  last = chain[chain.size - 1]
  prove ranking.verdict(last.first, lower) == last.verdict
  prove ranking.verdict_in(outcome, last.first, lower) == last.verdict
  if chain.size > 1 {
    rest = chain[..chain.size - 1]
    chain_forces_verdict(ranking, outcome, rest, upper, last.first)
    knowledge.verdicts_join(
      ranking.board.knowledge,
      ranking.ids[upper],
      ranking.ids[last.first],
      ranking.ids[lower],
    )
  }
}

pub proof fn answers_decide_verdicts<K: Key + Copy + Owned>(one: Ranking<K>, other: Ranking<K>) {
  require one.keys == other.keys, one.has_same_answers(other)
  claim one.keeps_verdicts(other)

  prove every key: K { one.ids.get(key) == other.ids.get(key) }
  prove every outcome: List<Int> {
    if one.allows(outcome) { other.allows(outcome) }
  } by {
    allows_what_fits(one, outcome)
    allows_what_fits(other, outcome)
  }

  prove every a: K, b: K {
    if other.verdict(a, b) is some(known) { one.verdict(a, b) == known }
  } by {
    // If `one` had no verdict, these two outcomes would disagree about the pair.
    prove other.allows(one.board.knowledge.worst_outcome(one.ids[a]))
      and other.allows(one.board.knowledge.worst_outcome(one.ids[b]))
  }
}

// An item is pending just until it's known against every settled item.
pub proof fn pending_until_known<K: Key + Copy + Owned>(ranking: Ranking<K>) {
  claim every key: K, other: K {
    if ranking.is_settled(key) and ranking.is_settled(other) {
      ranking.verdict(key, other) is not none
    }
  }

  claim every key: K {
    if ranking.is_pending(key) {
      any other: K {
        ranking.is_settled(other) and ranking.verdict(key, other) is none
      }
    }
  }

  board.lists_each_once(ranking.board)
  prove every id in ranking.board.settled { ranking.is_settled(ranking.keys[id]) }
}

proof fn winners_match<K: Key + Copy + Owned>(ranking: Ranking<K>) {
  claim every key: K {
    ranking.is_winner(key) == (ranking.ids.get(key) is some(id) and ranking.board.is_winner(id))
  }

  prove every id: Id {
    if ranking.board.has(id) {
      ranking.ids.get(ranking.keys[id]) == id
        and ranking.has(ranking.keys[id])
        and ranking.is_decided(ranking.keys[id]) == ranking.board.is_decided(id)
    }
  }
}

pub proof fn winners_come_first<K: Key + Copy + Owned>(ranking: Ranking<K>, key: K, other: K) {
  require ranking.is_winner(key), ranking.has(other), not ranking.is_winner(other)
  claim ranking.verdict(key, other) == :beats

  winners_match(ranking)
  if ranking.verdict(key, other) != :beats {
    board.winners_come_first(ranking.board, ranking.ids[key], ranking.ids[other])
  }
}

// Once a ranking is complete, all that are in the running have won.
pub proof fn complete_is_decided<K: Key + Copy + Owned>(ranking: Ranking<K>, key: K) {
  require ranking.is_complete()
  claim ranking.is_winner(key) == ranking.is_in_running(key)
  claim if ranking.is_in_running(key) { ranking.is_decided(key) }

  if ranking.is_in_running(key) { board.complete_is_decided(ranking.board, ranking.ids[key]) }
}
