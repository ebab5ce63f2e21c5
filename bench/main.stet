// Ranks shuffled numbers with a judge that answers at once, and prints what that took. Its
// arguments are the numbers of items to try.
import askrank { Ranking, Verdict }
import random

fn measure(item_count: Size, at_once: Size) {
  var items = List.filled_by(item_count, i => i), rng = random.new(1)
  rng.shuffle(edit items)

  start = Clock.monotonic()
  var ranking = Ranking<Int>.new(), questions = 0, rounds = 0
  for item in items { ranking.add(item) }
  while not ranking.is_complete() {
    for question in ranking.ask(at_once) {
      verdict: Verdict = if question.first < question.second { :beats } else { :loses_to }
      ranking.answer(question.first, verdict, question.second)
      questions += 1
    }

    rounds += 1
  }

  ranked = Clock.monotonic()
  restored = Ranking.restore(ranking.snapshot())
  if restored.order().flat_map(tier => tier) != items.sorted() { panic("the order is wrong") }
  Console.print(
    "{item_count} items, up to {at_once} at once: {questions} questions in {rounds} rounds, "
      + "{ranked - start} to rank, {Clock.monotonic() - ranked} to restore"
  )
}

fn main() -> u8 {
  for arg in Env.args() {
    item_count = Size.of(arg.to_int() else -1) else {
      Log.line("each argument is a number of items")
      return 2
    }

    measure(item_count, 1)
    measure(item_count, item_count)
  }

  0
}
