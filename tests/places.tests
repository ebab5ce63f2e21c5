// A contest that only needs its top few places, from start to finish.
import askrank { Answer, Question, Ranking, Ranks, Refusal, Snapshot }
import bytes
import json
import ./letters { question, spelled, win }
import ../support/numbers { entries, judge, ranking_of, top }

fn four_entries(places: Size?) -> Ranking<Text> {
  var ranking = Ranking<Text>.new()
  ranking.set_places(places)
  for key in ["A", "B", "C", "D"] { ranking.add(key) }
  ranking
}

fn running(ranking: Ranking<Text>) -> Text { ranking.in_running().join("") }

// A and B have won the two places, and nobody knows whether C or D is better.
fn decided() -> Ranking<Text> {
  var ranking = four_entries(2)
  ranking.answer("A", :beats, "B")
  ranking.answer("B", :beats, "C")
  expect running(ranking) == "ABD" and ranking.winners() == [] and not ranking.is_complete()
  expect ranking.ask() == [question("D", "B")]
  ranking.answer("B", :beats, "D")
  ranking
}

test "it's complete once the places are decided, though an item is pending" {
  var ranking = decided()
  expect running(ranking) == "AB" and spelled(ranking.winners()) == "A B" and ranking.is_complete()
  expect ranking.ask() == [] and ranking.open_questions() == []
  expect ranking.pending() == ["D"] and ranking.ranks("D") == Ranks { best: 3, worst: 4 }
}

test "a question opens and closes as its items go in and out of the running" {
  var ranking = decided()
  ranking.remove("A")
  expect running(ranking) == "BCD" and spelled(ranking.winners()) == "B"
  expect ranking.ask() == [question("D", "C")]
  expect ranking.put_back("A") and ranking.open_questions() == [] and ranking.is_complete()

  ranking.set_places(3)
  expect ranking.open_questions() == [question("D", "C")] and not ranking.is_complete()
  expect ranking.ask() == []
  ranking.answer("D", :beats, "C")
  expect spelled(ranking.winners()) == "A B D" and ranking.is_complete()
}

test "an answer about items out of the running is refused or accepted like any other" {
  var ranking = decided()
  expect ranking.answer("D", :beats, "A") fails :contradicts([win("A", "B"), win("B", "D")])
  ranking.answer("C", :beats, "D")
  expect spelled(ranking.order()) == "A B C D" and spelled(ranking.winners()) == "A B"
}

test "a late entry can take a place" {
  var ranking = decided()
  ranking.add("E")
  expect running(ranking) == "ABE" and ranking.winners() == [] and not ranking.is_complete()
  ranking.answer("E", :beats, "A")
  expect running(ranking) == "AE" and spelled(ranking.winners()) == "E A" and ranking.is_complete()
}

test "all that tie for the last place win" {
  var ranking = four_entries(none)
  ranking.answer("A", :beats, "B")
  ranking.answer("B", :ties, "C")
  ranking.answer("C", :beats, "D")
  for (places, winners) in [(1, "A"), (2, "A BC"), (3, "A BC"), (4, "A BC D"), (9, "A BC D")] {
    ranking.set_places(places)
    expect spelled(ranking.winners()) == winners
  }

  ranking.set_places(none)
  expect spelled(ranking.winners()) == "A BC D"
  ranking.set_places(0)
  expect ranking.winners() == [] and ranking.in_running() == [] and ranking.is_complete()
}

test "a place isn't given until those above it are" {
  var ranking = four_entries(3)
  ranking.answer("A", :beats, "C")
  ranking.answer("B", :beats, "C")
  ranking.answer("C", :beats, "D")
  expect ranking.ranks("C") == Ranks { best: 3, worst: 3 } and ranking.winners() == []
  expect ranking.ask() == [question("B", "A")]
  ranking.answer("A", :ties, "B")
  expect spelled(ranking.winners()) == "AB C"
}

test "a restart keeps the winners, and a retraction brings an item back into the running" {
  saved = decided().snapshot()
  from_bytes = bytes.try_decode<Snapshot<Text>>(bytes.encode(saved)) else panic("it wasn't read")
  var snapshot = each(json.decode<Snapshot<Text>>(json.encode(saved)), from_bytes)
  var ranking = Ranking.restore(snapshot)
  expect ranking.places() == 2 and spelled(ranking.winners()) == "A B" and ranking.is_complete()

  snapshot.answers.retain(answer => answer != win("B", "D"))
  ranking = Ranking.restore(snapshot)
  expect running(ranking) == "ABD" and ranking.winners() == []
  expect ranking.open_questions() == [question("D", "B")] and ranking.ask() == []
}

test "clearing the number carries on to a full order" {
  var ranking = decided()
  ranking.set_places(none)
  expect running(ranking) == "ABCD" and spelled(ranking.winners()) == "A B"
  expect not ranking.is_complete()

  asked = question("D", "C")
  expect ranking.ask() == [asked]
  expect json.decode<Question<Text>>(json.encode(asked)) == asked
  expect bytes.try_decode<Question<Text>>(bytes.encode(asked)) == asked
}

test "an item whose rival leaves gets a new question, and both are open once the rival is back" {
  var ranking = four_entries(1)
  (c_or_b, d_or_a, c_or_a) = (question("C", "B"), question("D", "A"), question("C", "A"))
  expect ranking.ask() == [c_or_b, d_or_a]
  ranking.remove("B")
  expect ranking.open_questions() == [d_or_a] and ranking.ask() == [c_or_a]
  expect ranking.put_back("B") and ranking.ask() == []
  expect ranking.open_questions() == [c_or_b, d_or_a, c_or_a]
  ranking.answer("A", :beats, "C")
  expect ranking.open_questions() == [d_or_a] and ranking.ask() == [question("B", "A")]
}

test "a knockout in which all tie takes one question for each item but the first" {
  var ranking = ranking_of(entries(16, :best_first), 1), questions = 0
  while not ranking.is_complete() {
    round = ranking.ask()
    expect not round.is_empty()
    for Question { first, second } in round { ranking.answer(first, :ties, second) }
    questions += round.size
  }

  expect questions == 15 and ranking.winners() == [entries(16, :best_first)]
}

test "a knockout that's restored partway through a round goes on to ask the same questions" {
  var ranking = ranking_of(entries(16, :best_first), 2)
  round = ranking.ask()
  expect round.size == 8
  for asked in round[..4] { judge(edit ranking, asked) }
  var restored = Ranking.restore(json.decode<Snapshot<Int>>(json.encode(ranking.snapshot())))
  expect restored.open_questions() == round[4..]

  while not ranking.is_complete() {
    expect restored.ask() == ranking.ask()
    open = ranking.open_questions()
    expect not open.is_empty() and restored.open_questions() == open
    for asked in open {
      judge(edit ranking, asked)
      judge(edit restored, asked)
    }
  }

  expect restored.is_complete() and restored.winners() == top(2) and ranking.winners() == top(2)
}
