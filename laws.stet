// Rules about several calls together. Nothing runs these functions: they're here for their claims.
//
// If this file were named proved.stet, `stet prove` would skip code that they don't call.
part proofs/laws

import ./askrank { Ranking, Verdict }

// Which open question a judge picks up, and what they say.
pub data Reply { pick: Size = 0, verdict: Verdict = :beats }

// From any state, the ranking completes if the open questions get answered, in whatever order and
// whatever the answers are. None of those answers is refused. With no number of places set, every
// item settles.
pub fn finish(edit ranking: Ranking<Int>, limit: Size, crowding: Size, take replies: List<Reply>) {
  require limit > 0
  claim terminates
  claim succeeds and ranking.is_complete() and ranking.has_same_items(old ranking)
  claim if (old ranking).places() is none {
    every key: Int { ranking.is_settled(key) == (old ranking).has(key) }
  }

  while not ranking.is_complete() {
    decreases ranking.room_to_learn()
    invariant ranking.has_same_items(old ranking) and ranking.places() == (old ranking).places()

    _ = ranking.ask(limit, crowding)
    open = ranking.open_questions()
    if open.is_empty() { return }  // The claim shows that this never happens.
    reply = replies.pop() else Reply {}
    question = open[reply.pick % open.size]
    ranking.answer(question.first, reply.verdict, question.second)
  }
}

// Once a ranking is complete, nobody misses a prize or gets the wrong one, however the comparisons
// that weren't made would have come out.
pub fn award(ranking: Ranking<Int>) -> List<List<Int>> {
  require ranking.is_complete()

  // The winners are just those that rank within the places.
  claim every outcome: List<Int>, key: Int {
    if ranking.allows(outcome) {
      (any tier in result { tier.has(key) }) == is_placed(ranking, outcome, key)
    }
  } by {
    askrank.complete_is_decided(ranking, key)
    placed_when_in_running(ranking, outcome, key)
  }

  // The items that come before a winner are just those in earlier tiers, so its rank is right too.
  claim every outcome: List<Int>, at: Size, key: Int, other: Int {
    if ranking.allows(outcome) and at < result.size and result[at].has(key) and ranking.has(other) {
      (ranking.verdict_in(outcome, other, key) == :beats)
        == any earlier in 0..at { result[earlier].has(other) }
    }
  } by {
    prove ranking.is_winner(key)
    if not ranking.is_winner(other) { askrank.winners_come_first(ranking, key, other) }
    prove ranking.verdict(other, key) is not none
    prove ranking.verdict_in(outcome, other, key) == ranking.verdict(other, key)
  }

  ranking.winners()
}

spec fn is_placed(ranking: Ranking<Int>, outcome: [Int], key: Int) -> Bool {
  ranking.has(key)
    and if ranking.places() is some(places) {
      ranking.rank_in(outcome, key) <= places
    } else {
      true
    }
}

// A ranking can always be restored from its snapshot, and nothing is lost or made up on the way.
pub fn restart(ranking: Ranking<Int>) -> Ranking<Int> {
  claim succeeds and result.has_same_items(ranking) and result.places() == ranking.places()
  claim succeeds and result.has_same_answers(ranking) and result.has_same_questions(ranking)
  claim succeeds and result.keeps_verdicts(ranking) and ranking.keeps_verdicts(result)
  claim succeeds and every key: Int { result.is_settled(key) == ranking.is_settled(key) }

  restored = Ranking.restore(ranking.snapshot())
  proof askrank.answers_decide_verdicts(ranking, restored)
  proof askrank.answers_decide_verdicts(restored, ranking)
  proof askrank.pending_until_known(ranking)
  proof askrank.pending_until_known(restored)
  prove restored.are_all_known(ranking.snapshot().settled)
  prove every key: Int {
    if ranking.is_settled(key) { restored.is_settled(key) }
  }

  restored
}
