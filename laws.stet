// Rules about several calls together. Nothing runs these functions: they're here for their claims.
//
// If this file were named proved.stet, `stet prove` would skip code that these functions don't
// call.
import ./askrank { Ranking, Verdict }

// Which open question a judge picks up, and what they say.
pub data Reply { pick: Size = 0, verdict: Verdict = :beats }

// From any state, every item settles if the open questions get answered, in whatever order and
// whatever the answers are. None of those answers is refused.
pub fn finish(edit ranking: Ranking<Int>, limit: Size, crowding: Size, take replies: List<Reply>) {
  require limit > 0
  claim terminates
  claim succeeds and every key: Int { ranking.is_settled(key) == (old ranking).has(key) }

  while not ranking.is_complete() {
    decreases ranking.room_to_learn()
    invariant ranking.has_same_items(old ranking)

    _ = ranking.ask(limit, crowding)
    open = ranking.open_questions()
    if open.is_empty() { return }  // The claim shows that this never happens.
    reply = replies.pop() else Reply {}
    question = open[reply.pick % open.size]
    ranking.answer(question.first, reply.verdict, question.second)
  }
}
