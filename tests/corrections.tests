// A judge presses the wrong button, and the organizer corrects the answer or retracts it.
import askrank { Answer, Question, Ranking, Ranks, Snapshot, Verdict }
import json
import ./letters { judged, question, spelled, tie, win }

test "an answer is corrected to each verdict in turn, either way round" {
  var ranking = judged("AB", "AB")
  ranking.correct("B", :beats, "A")
  expect spelled(ranking.order()) == "B A" and ranking.is_complete()
  ranking.correct("A", :ties, "B")
  expect spelled(ranking.order()) == "AB"
  ranking.correct("B", :loses_to, "A")
  expect spelled(ranking.order()) == "A B" and ranking.snapshot().answers == [win("A", "B")]
}

test "what rested on the old answer is no longer known, and is asked" {
  var ranking = judged("ABC", "AB BC")
  ranking.correct("C", :beats, "B")
  expect ranking.verdict("A", "C") is none and not ranking.is_complete()
  expect ranking.ranks(each("A", "C")) == Ranks { best: 1, worst: 2 }
  expect ranking.ranks("B") == Ranks { best: 3, worst: 3 }
  expect ranking.ask() == [question("C", "A")]
  ranking.answer("C", :beats, "A")
  expect spelled(ranking.order()) == "C A B"
  saved = json.encode(ranking.snapshot())
  expect spelled(Ranking.restore(json.decode<Snapshot<Text>>(saved)).order()) == "C A B"
}

test "a question that the old answer had closed is open again, and isn't asked again" {
  var ranking = judged("ABC", "")
  expect ranking.ask() == [question("C", "A"), question("B", "A")]
  ranking.answer("A", :beats, "B")
  ranking.answer("B", :beats, "C")
  expect ranking.open_questions() == []
  ranking.correct("C", :beats, "B")
  expect ranking.open_questions() == [question("C", "A")] and ranking.ask() == []
}

test "an item that's out of the running comes back and wins a place" {
  var ranking = judged("ABCD", "")
  ranking.set_places(2)
  for (first, second) in [("A", "B"), ("B", "C"), ("B", "D")] {
    ranking.answer(first, :beats, second)
  }

  expect spelled(ranking.winners()) == "A B" and not ranking.in_running().has("D")
  ranking.correct("D", :beats, "B")
  expect ranking.in_running() == ["A", "D"] and ranking.places() == 2
  expect ranking.winners() == [] and not ranking.is_complete()
  expect ranking.ask() == [question("D", "A")]
  ranking.answer("A", :beats, "D")
  expect spelled(ranking.winners()) == "A D" and ranking.is_complete()
}

test "an answer about a removed item is corrected, and the item stays out" {
  var ranking = judged("ABC", "AB BC")
  ranking.remove("B")
  ranking.correct("B", :ties, "C")
  expect not ranking.has("B") and spelled(ranking.order()) == "A C"
  expect ranking.put_back("B") and spelled(ranking.order()) == "A BC"
}

test "what also follows from other answers is still known" {
  var ranking = judged("ABCD", "AB BD AC CD")
  ranking.correct("D", :beats, "B")
  expect ranking.verdict("A", "D") == :beats and ranking.verdict("C", "B") == :beats
  expect spelled(ranking.order()) == "A C D B" and ranking.is_complete()
}

test "a correction that's refused, or gives the verdict on record, changes nothing" {
  var ranking = judged("ABCD", "AB BC")
  before = ranking.snapshot()
  match each(0..5) {
    0 => expect ranking.correct("A", :beats, "C") fails :never_answered("A", "C")
    1 => expect ranking.correct("D", :beats, "A") fails :never_answered("D", "A")
    2 => expect ranking.correct("A", :beats, "Z") fails :never_added("Z")
    3 => expect ranking.correct("A", :ties, "A") fails :compared_with_itself("A")
    else => ranking.correct("B", :loses_to, "A")
  }

  expect ranking.snapshot() == before
}

test "a correction that contradicts other answers is refused with a chain of those" {
  var ranking = judged("ABC", "AC AB BC")
  before = ranking
  expect ranking.correct("C", each(Verdict.beats, Verdict.ties), "A") fails :contradicts([
    Answer { first: "A", verdict: :beats, second: "B" },
    Answer { first: "B", verdict: :beats, second: "C" },
  ])
  expect ranking == before

  // Once one of those is corrected, it's accepted.
  ranking.correct("C", :beats, "B")
  ranking.correct("C", :beats, "A")
  expect spelled(ranking.order()) == "C A B"
}

test "a chain of ties starts at the item that the refused correction says is better" {
  var ranking = judged("ABC", "")
  for (first, second) in [("A", "C"), ("A", "B"), ("B", "C")] {
    ranking.answer(first, :ties, second)
  }

  (first, verdict, second) = each(("C", Verdict.beats, "A"), ("A", Verdict.loses_to, "C"))
  var refused_with = List<Answer<Text>>()
  ranking.correct(first, verdict, second) catch :contradicts(chain) { refused_with = chain }
  expect refused_with == [tie("C", "B"), tie("B", "A")]
}

test "the old verdict is refused if it comes again" {
  var ranking = judged("AB", "AB")
  ranking.correct("B", :beats, "A")
  expect ranking.answer("A", :beats, "B") fails :contradicts(_)
  expect spelled(ranking.order()) == "B A"
}

test "two settled items that change places both stay settled, ahead of a pending one" {
  var ranking = judged("ABCX", "AB BC AC XC")
  expect ranking.pending() == ["X"]
  ranking.correct("B", :beats, "A")
  expect spelled(ranking.order()) == "B A C" and ranking.pending() == ["X"]
}

test "answers that hold each other in place are freed by retracting one" {
  var ranking = judged("ABC", "AB AC BC")
  ranking.correct("A", :ties, "B")
  expect ranking.correct("B", :ties, "C") fails :contradicts(_)
  ranking.retract("C", "A")
  expect ranking.verdict("A", "C") == :beats and spelled(ranking.order()) == "AB C"
  ranking.correct("B", :ties, "C")
  before = ranking.snapshot()
  expect spelled(ranking.order()) == "ABC" and before.answers.size == 2

  match each(0..3) {
    0 => expect ranking.retract("A", "C") fails :never_answered("A", "C")
    1 => expect ranking.retract("A", "Z") fails :never_added("Z")
    else => expect ranking.retract("A", "A") fails :compared_with_itself("A")
  }

  expect ranking.snapshot() == before and ranking.verdict("A", "C") == :ties
}

test "a question whose answer is retracted is open again, and isn't asked again" {
  var ranking = judged("AB", "")
  asked = ranking.ask()
  ranking.answer("A", :beats, "B")
  ranking.retract("B", "A")
  expect ranking.verdict("A", "B") is none and not ranking.is_complete()
  expect asked == [question("B", "A")] and ranking.open_questions() == asked and ranking.ask() == []
  ranking.answer("B", :beats, "A")
  expect spelled(ranking.order()) == "B A"
}

test "an answer about a removed item is retracted, and the item stays out" {
  var ranking = judged("ABC", "AB BC")
  ranking.remove("B")
  expect ranking.answer("C", :beats, "A") fails :contradicts(_)
  ranking.retract("B", "C")
  expect not ranking.has("B")
  ranking.answer("C", :beats, "A")
  expect spelled(ranking.order()) == "C A"
}

test "an item is back in the running once the answer that put it out is retracted" {
  var ranking = judged("ABC", "AB AC")
  ranking.set_places(1)
  ranking.retract("C", "A")
  expect ranking.in_running() == ["A", "C"] and ranking.winners() == []
}

test "what rested on a tie is no longer known once it's retracted" {
  var ranking = judged("ABC", "")
  ranking.answer("A", :ties, "B")
  ranking.answer("B", :beats, "C")
  ranking.retract("B", "A")
  expect ranking.verdict("A", "C") is none and spelled(ranking.order()) == "B C"
  expect ranking.pending() == ["A"] and ranking.ranks("A") == Ranks { best: 1, worst: 3 }
  expect ranking.ask() == [question("A", "C")]
}

test "retracting a corrected answer doesn't bring the first one back" {
  var ranking = judged("AB", "AB")
  ranking.correct("B", :beats, "A")
  ranking.retract("A", "B")
  expect ranking.verdict("A", "B") is none

  var refusals = List<Text>()
  ranking.retract("A", "B") catch refusal { refusals.push("{refusal}") }
  ranking.correct("A", :beats, "B") catch refusal { refusals.push("{refusal}") }
  text: Text = "there's no answer about A and B to correct"
  expect refusals == [text, text]

  ranking.answer("A", :beats, "B")
  expect spelled(ranking.order()) == "A B"
}

test "a snapshot lists an answer last once it's corrected, or is retracted and given again" {
  var ranking = judged("ABCD", "AB BC CD")
  ranking.correct("A", :ties, "B")
  expect ranking.snapshot().answers == [win("B", "C"), win("C", "D"), tie("A", "B")]
  ranking.retract("B", "C")
  ranking.answer("C", :loses_to, "B")
  expect ranking.snapshot().answers == [win("C", "D"), tie("A", "B"), win("B", "C")]
  expect spelled(ranking.order()) == "AB C D"
}
