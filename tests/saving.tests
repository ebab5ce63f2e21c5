import askrank { Answer, Question, Ranking, Snapshot }
import bytes
import codec
import json

// Three essays have settled, "dune" has a question out, and "echo" has left.
fn under_way() -> Ranking<Text> {
  var ranking = Ranking<Text>.new()
  for key in ["ash", "birch", "cove", "dune", "echo"] { ranking.add(key) }
  ranking.answer("ash", :beats, "birch")
  ranking.answer("cove", :loses_to, "birch")
  ranking.remove("echo")
  _ = ranking.ask()
  ranking
}

// Users keep these files, so a later version has to go on reading them. The first version didn't
// write `asked`.
const first_json = `{"items":["ash","birch","cove","dune","echo"],`
  + `"settled":["ash","birch","cove"],"pending":["dune"],`
  + `"answers":[{"first":"ash","verdict":"beats","second":"birch"},`
  + `{"first":"birch","verdict":"beats","second":"cove"}],`
  + `"unanswered":[{"first":"dune","second":"birch"}]}`

const first_bytes = "85f6096c28c667f5b183e6654361736845626972636844636f76654464756e65446563686f"
  + "a203257fd68bc090456269726368c01e0a4361736844636f7665c01e0a45626972636863436173684562697263"
  + "6844636f7665a102257fc0904562697263684464756e65614464756e65"

// The second version didn't write `places`.
const second_bytes =
  "86f6095c206c28c667f5b183e6654361736845626972636844636f76654464756e65446563686f"
    + "a102257fc0904562697263684464756e65a203257fd68bc090456269726368c01e0a4361736844636f7665c01e"
    + "0a456269726368634361736845626972636844636f7665a102257fc0904562697263684464756e65614464756e65"

const latest_json = first_json.trim_suffix(`}`) + `,"asked":[{"first":"dune","second":"birch"}]}`

test "a ranking that's read back from JSON doesn't ask its open question again" {
  expect json.encode(under_way().snapshot()) == latest_json
  var ranking = Ranking.restore(json.decode<Snapshot<Text>>(each(first_json, latest_json)))
  expect ranking.order() == under_way().order() and not ranking.has("echo")
  expect ranking.ask() == [] and ranking.places() is none
  expect ranking.open_questions() == [Question<Text> { first: "dune", second: "birch" }]
}

test "a snapshot reads back from bytes" {
  snapshot = under_way().snapshot()
  expect bytes.try_decode<Snapshot<Text>>(bytes.encode(snapshot)) == snapshot
}

test "a snapshot keeps the number of places, in each form" {
  var ranking = under_way()
  ranking.set_places(each(0, 2, Size.largest()))
  snapshot = ranking.snapshot()
  expect json.decode<Snapshot<Text>>(json.encode(snapshot)) == snapshot
  expect bytes.try_decode<Snapshot<Text>>(bytes.encode(snapshot)) == snapshot
  expect Ranking.restore(snapshot).places() == ranking.places()
}

expect json.try_decode<Snapshot<Text>>(latest_json.trim_suffix(`}`) + `,"places":-1}`) is none

test "earlier versions' bytes are still read" {
  saved = codec.from_hex(each(first_bytes, second_bytes)) else panic("it's hex")
  snapshot = bytes.try_decode<Snapshot<Text>>(saved) else panic("it wasn't read")
  expect Ranking.restore(snapshot).snapshot() == under_way().snapshot()
}

test "a question is written and read by itself" (question: Question<Text>) {
  expect json.decode<Question<Text>>(json.encode(question)) == question
  expect bytes.try_decode<Question<Text>>(bytes.encode(question)) == question
}

expect json.encode(Question<Int> { first: 1, second: 2 }) == `{"first":1,"second":2}`

test "if a mistaken answer is left out of a snapshot, what rested on it is pending again" {
  var snapshot = under_way().snapshot()
  snapshot.answers.retain(answer => answer.second != "cove")
  expect Ranking.restore(snapshot).pending() == ["cove", "dune"]
}

test "an answer is retracted by its two items, whichever way round it was given" {
  var ranking = under_way()
  (first, second) = each(("dune", "ash"), ("ash", "dune"))
  ranking.answer(first, each(askrank.Verdict.all), second)

  var snapshot = ranking.snapshot()
  snapshot.answers.retain(answer => {
    (answer.first, answer.second) != (first, second)
      and (answer.first, answer.second) != (second, first)
  })

  expect Ranking.restore(snapshot).snapshot() == under_way().snapshot()
}

test "retracting an answer reopens the questions that it closed, and none is asked again" {
  var ranking = Ranking<Text>.new()
  for key in ["a", "b", "c"] { ranking.add(key) }
  c_or_a = Question<Text> { first: "c", second: "a" }
  expect ranking.ask() == [c_or_a, Question<Text> { first: "b", second: "a" }]
  ranking.answer("a", :beats, "b")
  ranking.answer("b", :beats, "c")
  expect ranking.open_questions() == []

  var snapshot = ranking.snapshot()
  _ = snapshot.answers.pop()
  ranking = Ranking.restore(snapshot)
  ranking.answer("c", :beats, "b")
  expect ranking.ask() == [] and ranking.open_questions() == [c_or_a]
}

test "a snapshot that makes no sense is refused" {
  good = under_way().snapshot()
  wrong = Answer<Text> { first: "cove", verdict: :beats, second: "ash" }
  expect Ranking.restore(Snapshot { ..good, answers: good.answers + [wrong] }) fails :contradicts(_)
  expect Ranking.restore(Snapshot { ..good, pending: ["ash"] }) fails :already_added("ash")
  expect Ranking.restore(Snapshot { ..good, pending: ["fern"] }) fails :never_added("fern")
  expect Ranking.restore(Snapshot { ..good, items: good.items + ["echo"] }) fails :already_added(
    "echo"
  )
  stray = Question<Text> { first: "ash", second: "fern" }
  expect Ranking.restore(Snapshot { ..good, asked: [stray] }) fails :never_added("fern")
}

test "a snapshot with two faults in its lists of items is always refused for the same one" {
  good = under_way().snapshot()
  repeat_first: List<Text> = ["dune", "dune", "fern"]
  expect Ranking.restore(Snapshot { ..good, settled: repeat_first }) fails :never_added("fern")
  expect Ranking.restore(Snapshot { ..good, pending: repeat_first }) fails :already_added("dune")
  both = Snapshot { ..good, settled: ["ash", "ash"], pending: ["fern"] }
  expect Ranking.restore(both) fails :already_added("ash")
}

test "a snapshot with a question or an answer that pairs an item with itself is refused" {
  var ranking = Ranking<Text>.new()
  for key in ["A", "B"] { ranking.add(key) }
  var snapshot = ranking.snapshot()
  question = Question<Text> { first: "A", second: "A" }
  match each(0..3) {
    0 => snapshot.unanswered.push(question)
    1 => snapshot.asked.push(question)
    else => snapshot.answers.push(Answer<Text> { first: "A", verdict: :ties, second: "A" })
  }

  expect Ranking.restore(snapshot) fails :compared_with_itself("A")
}

test "a question that a snapshot lists twice, either way round, is open once" {
  var snapshot = under_way().snapshot()
  (first, second) = each(("dune", "birch"), ("birch", "dune"))
  snapshot.unanswered.push(Question<Text> { first, second })
  expect Ranking.restore(snapshot).open_questions() == under_way().open_questions()
}

type Key = a | b | c | d

test "any snapshot is refused, or gives a ranking that can be finished" (drawn: Snapshot<Key>) {
  var snapshot = Snapshot { ..drawn, items: copy Key.all }

  // Nearly all that are drawn have an item twice somewhere, so each is also tried with that mended.
  if each(false, true) {
    snapshot.settled = Set.of(drawn.settled).keys()
    snapshot.pending = Set.of(drawn.pending).keys().filter(key => not drawn.settled.has(key))
    snapshot.answers.retain(answer => answer.first != answer.second)
    snapshot.asked.retain(question => question.first != question.second)
    snapshot.unanswered.retain(question => question.first != question.second)
  }

  var ranking = Ranking.restore(snapshot) catch _ { return }
  for _ in 0..6 {
    _ = ranking.ask()
    question = ranking.open_questions().first() else break
    ranking.answer(question.first, :beats, question.second)
  }

  expect ranking.is_complete()
}
