// Helpers for contests whose entries are numbers from 1, where the smaller always wins.
import askrank { Question, Ranking }
import random

pub type Arrival = best_first | worst_first | shuffled

pub fn entries(count: Size, arrival: Arrival, seed: u64 = 7) -> List<Int> {
  var items = List.filled_by(count, i => i + 1), rng = random.new(seed)
  match arrival {
    :best_first => {}
    :worst_first => items.reverse()
    :shuffled => rng.shuffle(edit items)
  }

  items
}

pub fn judge(edit ranking: Ranking<Int>, question: Question<Int>) {
  Question { first, second } = question
  ranking.answer(min(first, second), :beats, max(first, second))
}

// The right winners for this many places.
pub fn top(places: Size) -> List<List<Int>> { List.filled_by(places, i => [i + 1] + List<Int>()) }
