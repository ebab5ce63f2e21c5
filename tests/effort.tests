// How much work the judges are given. In these tests, the smaller number is the better item.
import askrank { Question, Ranking }
import ../support/numbers { Arrival, Effort, complete, entries, judge_round, ranking_of, top }

// Like `complete`, but each round's questions about the best items are answered first. That's the
// worst order, since the first item to settle in a gap then never splits the others. The first
// round also has any questions that were open already.
fn complete_in_worst_order(edit ranking: Ranking<Int>, at_once: Size) -> ignorable Effort {
  var effort = Effort {}
  while not ranking.is_complete() {
    open = ranking.open_questions()
    round = (open + ranking.ask(at_once)).sorted_by(question => question.first)
    effort.add(judge_round(edit ranking, round))
  }

  effort
}

test "one question at a time never takes more than binary insertion's worst case" {
  var ranking = ranking_of(entries(100, each(Arrival.all)))
  effort = complete_in_worst_order(edit ranking, 1)
  expect ranking.order() == top(100)
  expect effort.questions <= 573  // The sum of ceil(log2(n)) for n up to 100.
}

test "asking all at once takes few rounds, and not many more questions" {
  var ranking = ranking_of(entries(100, each(Arrival.all)))
  effort = complete_in_worst_order(edit ranking, 100)
  expect ranking.order() == top(100)
  expect effort.questions <= 650 and effort.rounds <= 25
}

test "a batch that all lands in one gap doesn't take a question for each pair" {
  var ranking = ranking_of(entries(100, :best_first))
  complete_in_worst_order(edit ranking, 100)
  for item in entries(100, each(Arrival.all)) { ranking.add(100 + item) }

  // Each takes up to 7 questions to get past the earlier items.
  expect complete_in_worst_order(edit ranking, 100).questions <= 700 + 650
}

fn retracted_in_snapshot(ranking: Ranking<Int>, winner: Int, loser: Int) -> Ranking<Int> {
  var snapshot = ranking.snapshot()
  snapshot.answers.retain(answer => (answer.first, answer.second) != (winner, loser))
  Ranking.restore(snapshot)
}

test "retracting a slip about the worst item leaves the other hundred in order" {
  var ranking = ranking_of(entries(100, :shuffled))
  complete_in_worst_order(edit ranking, 100)
  ranking.add(101)
  expect ranking.ask() == [Question { first: 101, second: 51 }]
  ranking.answer(101, :beats, 51)
  complete_in_worst_order(edit ranking, 100)

  ranking = retracted_in_snapshot(ranking, 101, 51)
  pending = ranking.pending()
  expect complete_in_worst_order(edit ranking, 100).questions <= 7
  expect pending == [101]
}

type Cut = Int where 1 <= it <= 99

// Two lists are each in order, and a slip puts the whole of one on the wrong side of the other.
test "retracting a slip between two lists unsettles the shorter, and is cheap to mend" (cut: Cut) {
  var ranking = ranking_of(entries(100, each(Arrival.all)))
  for item in 1..100 {
    if item != cut { ranking.answer(item, :beats, item + 1) }
  }

  ranking.answer(100, :beats, 1)
  ranking = retracted_in_snapshot(ranking, 100, 1)
  expect ranking.pending().size == min(cut, 100 - cut)

  // If they took their turns in order, each could need a whole search of its own.
  expect complete_in_worst_order(edit ranking, 1).questions <= 100
  expect ranking.order() == top(100)
}

const shuffles = 20

// The total effort to find the top places in each of those shuffles.
fn find_top(places: Size, item_count: Size, at_once: Size, in_turn: Bool) -> Effort {
  var total = Effort {}
  for seed in 0..shuffles {
    var ranking = ranking_of(entries(item_count, :shuffled, u64(seed)), places)
    total.add(
      if in_turn {
        complete(edit ranking, at_once)
      } else {
        complete_in_worst_order(edit ranking, at_once)
      }
    )
    expect ranking.winners() == top(places)
  }

  total
}

test "the top places take few questions, one at a time" {
  set_time_limit(120s)
  (places, item_count, questions) = each((3, 200, 250), (10, 1000, 1350), (50, 100, 530))
  expect find_top(places, item_count, 1, true).questions <= shuffles * questions
}

test "the top places take few questions and few rounds, all at once" {
  set_time_limit(120s)
  (places, item_count, questions, rounds) =
    each((3, 200, 330, 16), (10, 1000, 2000, 30), (50, 100, 560, 20))
  total = find_top(places, item_count, Size.largest(), each(true, false))
  expect total.questions <= shuffles * questions and total.rounds <= shuffles * rounds
}

test "the top places take few questions if the items arrive in order" {
  var ranking = ranking_of(entries(100, each(Arrival.all)), 3)
  expect complete_in_worst_order(edit ranking, each(1, 100)).questions <= 200
  expect ranking.winners() == top(3)
}
