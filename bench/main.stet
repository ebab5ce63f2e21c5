// Ranks shuffled numbers with a judge that answers at once, and prints what that took. Each
// argument is a number of items to try, or a number of places and of items, as in 3/200.
import askrank { Ranking, Verdict }
import random

const shuffles = 20

data Effort { questions: Int = 0, rounds: Int = 0 }

fn shuffled(item_count: Size, seed: u64) -> List<Int> {
  var items = List.filled_by(item_count, i => i), rng = random.new(seed)
  rng.shuffle(edit items)
  items
}

fn rank_all(edit ranking: Ranking<Int>, items: [Int], at_once: Size, edit effort: Effort) {
  for item in items { ranking.add(item) }
  while not ranking.is_complete() {
    for question in ranking.ask(at_once) {
      verdict: Verdict = if question.first < question.second { :beats } else { :loses_to }
      ranking.answer(question.first, verdict, question.second)
      effort.questions += 1
    }

    effort.rounds += 1
  }
}

fn measure(item_count: Size, at_once: Size) {
  items = shuffled(item_count, 1)
  start = Clock.monotonic()
  var ranking = Ranking<Int>.new(), effort = Effort {}
  rank_all(edit ranking, items, at_once, edit effort)

  ranked = Clock.monotonic()
  restored = Ranking.restore(ranking.snapshot())
  if restored.order().flat_map(tier => tier) != items.sorted() { panic("the order is wrong") }
  Console.print(
    "{item_count} items, up to {at_once} at once: {effort.questions} questions in {effort.rounds} rounds, "
      + "{ranked - start} to rank, {Clock.monotonic() - ranked} to restore"
  )
}

// The questions and rounds are averages, and the time is the longest.
fn measure_top(places: Size, item_count: Size, at_once: Size) {
  var total = Effort {}, longest = 0s
  for seed in 0..shuffles {
    items = shuffled(item_count, u64(seed))
    start = Clock.monotonic()
    var ranking = Ranking<Int>.new()
    ranking.set_places(places)
    rank_all(edit ranking, items, at_once, edit total)
    winners = ranking.winners().flat_map(tier => tier)
    longest = max(longest, Clock.monotonic() - start)
    if winners != items.sorted().first_items(places) { panic("the winners are wrong") }
  }

  Console.print(
    "{places} of {item_count} items, up to {at_once} at once: {F64(total.questions) / F64(shuffles)} questions "
      + "in {F64(total.rounds) / F64(shuffles)} rounds, {longest.ms()} ms at most"
  )
}

fn main() -> u8 {
  for arg in Env.args() {
    match arg.text().split('/').map(number => Size.of(number.to_int() else -1)) {
      [some(item_count)] => for at_once in [1, item_count] { measure(item_count, at_once) }
      [some(places), some(item_count)] => for at_once in [1, item_count] {
        measure_top(places, item_count, at_once)
      }
      else => {
        Log.line("each argument is a number of items, or of places and items, as in 3/200")
        return 2
      }
    }
  }

  0
}
