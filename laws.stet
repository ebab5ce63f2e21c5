// Rules about several calls together. Nothing runs these functions: they're here for their claims.
//
// If this file were named proved.stet, `stet prove` would skip code that they don't call.
import ./askrank { Ranking, Verdict }

// Which open question a judge picks up, and what they say.
pub data Reply { pick: Size = 0, verdict: Verdict = :beats }

// From any state, the ranking completes if the open questions get answered, in whatever order and
// whatever the answers are. None of those answers is refused. With no number of places set, every
// item settles.
pub fn finish(edit ranking: Ranking<Int>, limit: Size, crowding: Size, take replies: List<Reply>) {
  require limit > 0
  claim terminates
  claim succeeds and ranking.is_complete() and ranking.has_same_items(old ranking)
  claim if (old ranking).places() is none {
    every key: Int { ranking.is_settled(key) == (old ranking).has(key) }
  }

  while not ranking.is_complete() {
    decreases ranking.room_to_learn()
    invariant ranking.has_same_items(old ranking) and ranking.places() == (old ranking).places()

    _ = ranking.ask(limit, crowding)
    open = ranking.open_questions()
    if open.is_empty() { return }  // The claim shows that this never happens.
    reply = replies.pop() else Reply {}
    question = open[reply.pick % open.size]
    ranking.answer(question.first, reply.verdict, question.second)
  }
}

// A ranking can always be restored from its snapshot, and nothing is lost or made up on the way.
pub fn restart(ranking: Ranking<Int>) -> Ranking<Int> {
  claim succeeds and result.has_same_items(ranking) and result.places() == ranking.places()
  claim succeeds and result.has_same_answers(ranking) and result.has_same_questions(ranking)
  claim succeeds and result.keeps_verdicts(ranking) and ranking.keeps_verdicts(result)
  claim succeeds and every key: Int { result.is_settled(key) == ranking.is_settled(key) }

  restored = Ranking.restore(ranking.snapshot())
  proof askrank.answers_decide_verdicts(ranking, restored)
  proof askrank.answers_decide_verdicts(restored, ranking)
  proof askrank.pending_until_known(ranking)
  proof askrank.pending_until_known(restored)
  prove restored.are_all_known(ranking.snapshot().settled)
  prove every key: Int {
    if ranking.is_settled(key) { restored.is_settled(key) }
  }

  prove every key: Int {
    if restored.is_settled(key) { restored.has(key) and ranking.has(key) }
  }

  restored
}
