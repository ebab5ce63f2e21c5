// The words that a Ranking's claims are written in.
part of askrank

pub spec fn Ranking.is_settled(self, key: K) -> Bool {
  @ids.get(key) is some(id) and @board.settled.has(id)
}

pub spec fn Ranking.is_pending(self, key: K) -> Bool {
  @ids.get(key) is some(id) and @board.pending.has(id)
}

// The claims of `ranks` say what this means.
pub spec fn Ranking.is_in_running(self, key: K) -> Bool {
  @ids.get(key) is some(id) and @board.is_in_running(id)
}

// Whether an item in the running is unknown against a settled one that's in the running too.
pub spec fn Ranking.can_be_asked(self, key: K) -> Bool {
  @ids.get(key) is some(id) and @board.can_be_asked(id)
}

// Whether a bound is the nearest of the settled items that have this verdict against `key`, or is
// none because none has.
pub spec fn Ranking.is_nearest(self, bound: K?, verdict: Verdict, key: K) -> Bool {
  (if bound is some(item) { @is_settled(item) and @verdict(item, key) == verdict } else { true })
    and every other: K {
      if @is_settled(other) and @verdict(other, key) == verdict {
        bound is some(item) and (@verdict(other, item) == verdict or @verdict(other, item) == :ties)
      }
    }
}

// The items in one tier tie, and beat all those in later tiers.
pub spec fn Ranking.is_tiered(self, tiers: [List<K>]) -> Bool {
  every i, tier in tiers {
    every j, later in tiers {
      every a in tier {
        every b in later {
          if i <= j {
            @verdict(a, b) == if i == j { Verdict.ties } else { Verdict.beats }
          }
        }
      }
    }
  }
}

// Whether `ask` has returned this question, this way round.
pub spec fn Ranking.was_asked(self, first: K, second: K) -> Bool {
  @ids.get(first) is some(item)
    and @ids.get(second) is some(opponent)
    and @questions.asked.has(Pair { item, opponent })
}

pub spec fn Ranking.is_open(self, first: K, second: K) -> Bool {
  @was_asked(first, second)
    and @is_in_running(first)
    and @is_in_running(second)
    and @verdict(first, second) is none
}

// No question is there twice, either way round.
pub spec fn are_distinct<K: Key + Copy + Owned>(list: [Question<K>]) -> Bool {
  every j, later in list {
    every earlier in list[..j] {
      earlier != later and earlier != Question { first: later.second, second: later.first }
    }
  }
}

// Whether this answer is on record, either way round.
pub spec fn Ranking.was_answered(self, first: K, verdict: Verdict, second: K) -> Bool {
  @ids.get(first) is some(a)
    and @ids.get(second) is some(b)
    and @board.knowledge.was_told(a, verdict, b)
}

// Whether an answer about these very items was accepted, whatever it said.
pub spec fn Ranking.has_answer(self, first: K, second: K) -> Bool {
  @was_answered(first, :beats, second)
    or @was_answered(first, :ties, second)
    or @was_answered(first, :loses_to, second)
}

pub spec fn is_same_pair<K: Key + Copy + Owned>(a: K, b: K, first: K, second: K) -> Bool {
  (a == first and b == second) or (a == second and b == first)
}

pub spec fn opposite(verdict: Verdict) -> Verdict {
  match verdict {
    :beats => :loses_to
    :ties => :ties
    :loses_to => :beats
  }
}

// An *outcome* is one way that all the items could end up ranked. It lists a score for each, in the
// order that they were added. The lower score wins, and equal scores tie.
pub spec fn Ranking.verdict_in(self, outcome: [Int], first: K, second: K) -> Verdict? {
  knowledge.verdict_in(outcome, try @ids.get(first), try @ids.get(second))
}

// Whether an outcome fits every answer that was accepted.
pub spec fn Ranking.allows(self, outcome: [Int]) -> Bool { @board.knowledge.allows(outcome) }

// The same, leaving out the answer about these two items.
pub spec fn Ranking.others_allow(self, outcome: [Int], first: K, second: K) -> Bool {
  outcome.size >= @keys.size and every a: K, said: Verdict, b: K {
    if @was_answered(a, said, b) and not is_same_pair(a, b, first, second) {
      @verdict_in(outcome, a, b) == said
    }
  }
}

pub spec fn Ranking.could_be(self, first: K, verdict: Verdict, second: K) -> Bool {
  any outcome: List<Int> {
    @allows(outcome) and @verdict_in(outcome, first, second) == verdict
  }
}

pub spec fn Ranking.fits(self, outcome: [Int], answers: [Answer<K>]) -> Bool {
  every answer in answers {
    @verdict_in(outcome, answer.first, answer.second) == answer.verdict
  }
}

// Whether these are accepted answers that join up, and lead from `upper` down to `lower`.
pub spec fn Ranking.is_chain(self, chain: [Answer<K>], upper: K, lower: K) -> Bool {
  chain.size > 0
    and chain[0].first == upper
    and chain[chain.size - 1].second == lower
    and (every at in 1..chain.size { chain[at - 1].second == chain[at].first })
    and every answer in chain {
      answer.verdict != :loses_to and @was_answered(answer.first, answer.verdict, answer.second)
    }
}

pub spec fn Ranking.is_shortest_chain(self, chain: [Answer<K>], upper: K, lower: K) -> Bool {
  opaque
  @is_chain(chain, upper, lower) and every other: List<Answer<K>> {
    if @is_chain(other, upper, lower) { chain.size <= other.size }
  }
}

// A chain that doesn't use the answer about its own two ends.
pub spec fn Ranking.is_detour(self, chain: [Answer<K>], upper: K, lower: K) -> Bool {
  @is_chain(chain, upper, lower)
    and every answer in chain { not is_same_pair(answer.first, answer.second, upper, lower) }
}

pub spec fn Ranking.is_shortest_detour(self, chain: [Answer<K>], upper: K, lower: K) -> Bool {
  opaque
  @is_detour(chain, upper, lower) and every other: List<Answer<K>> {
    if @is_detour(other, upper, lower) { chain.size <= other.size }
  }
}

// An item's rank in an outcome, among those that are now in the ranking.
pub spec fn Ranking.rank_in(self, outcome: [Int], key: K) -> Int {
  require @has(key)

  board.rank_in(outcome, @board.settled + @board.pending, @ids[key])
}

// The claims of `ranks` say what this means.
pub spec fn Ranking.is_decided(self, key: K) -> Bool {
  @present_id(key) is some(id) and @board.is_decided(id)
}

// Whether an item is in the running, and no undecided item could tie with it or come before it.
pub spec fn Ranking.is_winner(self, key: K) -> Bool {
  @is_in_running(key) and every other: K {
    if @has(other) and @verdict(key, other) != :beats { @is_decided(other) }
  }
}

pub spec fn Ranking.could_rank(self, key: K, rank: Int) -> Bool {
  @has(key) and any outcome: List<Int> { @allows(outcome) and @rank_in(outcome, key) == rank }
}

// It falls with each answer that wasn't known, so there can only be so many of those.
pub spec fn Ranking.room_to_learn(self) -> Int { @board.knowledge.room_to_learn() }

pub spec fn Ranking.keeps_verdicts(self, earlier: Ranking<K>) -> Bool {
  every a: K, b: K {
    if earlier.verdict(a, b) is some(known) { @verdict(a, b) == known }
  }
}

pub spec fn Ranking.keeps_settled(self, earlier: Ranking<K>) -> Bool {
  every key: K {
    if earlier.is_settled(key) { not @is_pending(key) }
  }
}

pub spec fn Ranking.has_same_items(self, other: Ranking<K>) -> Bool {
  every key: K {
    @has(key) == other.has(key) and @ids.has(key) == other.ids.has(key)
  }
}

pub spec fn Ranking.has_same_questions(self, other: Ranking<K>) -> Bool {
  every a: K, b: K { @was_asked(a, b) == other.was_asked(a, b) }
}

// Whether it has just the answers that `whole` has about the other pairs.
pub spec fn Ranking.has_all_but(self, whole: Ranking<K>, first: K, second: K) -> Bool {
  every a: K, said: Verdict, b: K {
    @was_answered(a, said, b)
      == (whole.was_answered(a, said, b) and not is_same_pair(a, b, first, second))
  }
}

pub spec fn Ranking.has_same_answers(self, other: Ranking<K>) -> Bool {
  every a: K, said: Verdict, b: K { @was_answered(a, said, b) == other.was_answered(a, said, b) }
}
