// How much work the judges are given. In these tests, the smaller number is the better item.
import askrank { Ranking }
import random

data Effort { questions: Int = 0, rounds: Int = 0 }

// In each round, it asks up to `at_once` questions, and answers those about the best items first.
// That's the worst order, since the first item to settle in a gap then never splits the others. The
// first round also has any questions that were open already. With `in_turn`, they're answered in
// the order that they were asked.
fn rank_all(
  edit ranking: Ranking<Int>,
  items: [Int],
  at_once: Size,
  in_turn: Bool = false,
) -> Effort {
  for item in items { ranking.add(item) }
  var effort = Effort {}
  while not ranking.is_complete() {
    open = ranking.open_questions()
    var round = open + ranking.ask(at_once)
    if not in_turn { round.sort_by(question => question.first) }
    expect not round.is_empty()
    for question in round {
      verdict: askrank.Verdict = if question.first < question.second { :beats } else { :loses_to }
      ranking.answer(question.first, verdict, question.second)
    }

    effort.questions += round.size
    effort.rounds += 1
  }

  effort
}

type Arrival = best_first | worst_first | shuffled

fn hundred_items(arrival: Arrival) -> List<Int> {
  var items = List.filled_by(100, i => i), rng = random.new(7)
  match arrival {
    :best_first => {}
    :worst_first => items.reverse()
    :shuffled => rng.shuffle(edit items)
  }

  items
}

test "one question at a time never takes more than binary insertion's worst case" {
  var ranking = Ranking<Int>.new()
  effort = rank_all(edit ranking, hundred_items(each(Arrival.all)), 1)
  expect ranking.order() == List.filled_by(100, i => [i] + List<Int>())
  expect effort.questions <= 573  // The sum of ceil(log2(n)) for n up to 100.
}

test "asking all at once takes few rounds, and not many more questions" {
  var ranking = Ranking<Int>.new()
  effort = rank_all(edit ranking, hundred_items(each(Arrival.all)), 100)
  expect ranking.order() == List.filled_by(100, i => [i] + List<Int>())
  expect effort.questions <= 650 and effort.rounds <= 25
}

test "a batch that all lands in one gap doesn't take a question for each pair" {
  var ranking = Ranking<Int>.new()
  _ = rank_all(edit ranking, List.filled_by(100, i => i - 100), 100)

  // Each takes up to 7 questions to get past the earlier items.
  expect rank_all(edit ranking, hundred_items(each(Arrival.all)), 100).questions <= 700 + 650
}

fn undone(ranking: Ranking<Int>, winner: Int, loser: Int) -> Ranking<Int> {
  var snapshot = ranking.snapshot()
  snapshot.answers.retain(answer => (answer.first, answer.second) != (winner, loser))
  Ranking.restore(snapshot)
}

test "undoing a slip about the worst item leaves the other hundred in order" {
  var ranking = Ranking<Int>.new()
  _ = rank_all(edit ranking, hundred_items(:shuffled), 100)
  ranking.add(100)
  expect ranking.ask() == [askrank.Question { first: 100, second: 50 }]
  ranking.answer(100, :beats, 50)
  _ = rank_all(edit ranking, [], 100)

  ranking = undone(ranking, 100, 50)
  pending = ranking.pending()
  expect rank_all(edit ranking, [], 100).questions <= 7
  expect pending == [100]
}

type Cut = Int where 1 <= it <= 99

// Two lists are each in order, and a slip puts the whole of one on the wrong side of the other.
test "undoing a slip between two lists unsettles the shorter, and is cheap to mend" (cut: Cut) {
  var ranking = Ranking<Int>.new()
  for item in hundred_items(each(Arrival.all)) { ranking.add(item) }
  for item in 1..100 {
    if item != cut { ranking.answer(item - 1, :beats, item) }
  }

  ranking.answer(99, :beats, 0)
  ranking = undone(ranking, 99, 0)
  expect ranking.pending().size == min(cut, 100 - cut)

  // If they took their turns in order, each could need a whole search of its own.
  expect rank_all(edit ranking, [], 1).questions <= 100
  expect ranking.order() == List.filled_by(100, i => [i] + List<Int>())
}

const shuffles = 20

// The total effort to find the top places in each of those shuffles.
fn find_top(places: Size, item_count: Size, at_once: Size, in_turn: Bool) -> Effort {
  var total = Effort {}
  for seed in 0..shuffles {
    var items = List.filled_by(item_count, i => i), rng = random.new(u64(seed))
    rng.shuffle(edit items)
    var ranking = Ranking<Int>.new()
    ranking.set_places(places)
    effort = rank_all(edit ranking, items, at_once, in_turn)
    expect ranking.winners() == List.filled_by(places, i => [i] + List<Int>())
    total.questions += effort.questions
    total.rounds += effort.rounds
  }

  total
}

test "the top places take few questions, one at a time" {
  set_time_limit(120s)
  (places, item_count, questions) = each((3, 200, 250), (10, 1000, 1350), (50, 100, 530))
  expect find_top(places, item_count, 1, true).questions <= shuffles * questions
}

test "the top places take few questions and few rounds, all at once" {
  set_time_limit(120s)
  (places, item_count, questions, rounds) =
    each((3, 200, 330, 16), (10, 1000, 2000, 30), (50, 100, 560, 20))
  total = find_top(places, item_count, Size.largest(), each(true, false))
  expect total.questions <= shuffles * questions and total.rounds <= shuffles * rounds
}

test "the top places take few questions if the items arrive in order" {
  var ranking = Ranking<Int>.new()
  ranking.set_places(3)
  expect rank_all(edit ranking, hundred_items(each(Arrival.all)), each(1, 100)).questions <= 200
  expect ranking.winners() == [[0], [1], [2]]
}
