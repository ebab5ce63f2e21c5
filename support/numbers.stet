// Contests for the tests and the benchmarks. The entries are numbers from 1, and the smaller always
// wins.
import askrank { Question, Ranking }
import random

pub type Arrival = best_first | worst_first | shuffled

pub fn entries(count: Size, arrival: Arrival, seed: u64 = 7) -> List<Int> {
  var items = List.filled_by(count, i => i + 1), rng = random.new(seed)
  match arrival {
    :best_first => {}
    :worst_first => items.reverse()
    :shuffled => rng.shuffle(edit items)
  }

  items
}

pub fn ranking_of(items: [Int], places: Size? = none) -> Ranking<Int> {
  var ranking = Ranking<Int>.new()
  ranking.set_places(places)
  for item in items { ranking.add(item) }
  ranking
}

pub fn judge(edit ranking: Ranking<Int>, question: Question<Int>) {
  Question { first, second } = question
  ranking.answer(first, if first < second { :beats } else { :loses_to }, second)
}

// How much work the judges have been given.
pub data Effort { questions: Int = 0, rounds: Int = 0 }

pub fn Effort.add(edit self, more: Effort) {
  @questions += more.questions
  @rounds += more.rounds
}

pub fn judge_round(edit ranking: Ranking<Int>, round: [Question<Int>]) -> Effort {
  if round.is_empty() { panic("the judges have nothing to answer") }
  for question in round { judge(edit ranking, question) }
  Effort { questions: round.size, rounds: 1 }
}

// Asks up to `at_once` questions in each round, and answers them in the order that they were asked.
pub fn complete(edit ranking: Ranking<Int>, at_once: Size) -> ignorable Effort {
  var effort = Effort {}
  while not ranking.is_complete() {
    round = ranking.ask(at_once)
    effort.add(judge_round(edit ranking, round))
  }

  effort
}

// The right winners for this many places.
pub fn top(places: Size) -> List<List<Int>> { List.filled_by(places, i => [i + 1] + List<Int>()) }
