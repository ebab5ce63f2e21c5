// Times correcting and retracting answers in a full ranking of as many items as its
// argument says. The smaller number is the better item.
import askrank { Ranking }
import ../support/numbers { complete, entries, ranking_of }

fn as_asked(item_count: Size) -> Ranking<Int> {
  var ranking = ranking_of(entries(item_count, :shuffled, 1))
  complete(edit ranking, Size.largest())
  ranking
}

// The farthest pairs are answered first, so no answer follows from those before it.
fn every_pair(item_count: Size) -> Ranking<Int> {
  var ranking = ranking_of(entries(item_count, :shuffled, 1))
  for gap in reverse 1..item_count {
    for item in 1..=item_count - gap { ranking.answer(item, :beats, item + gap) }
  }

  ranking
}

// It swaps neighbors, since only an answer of their own can have put them in order.
fn measure(name: Str, take ranking: Ranking<Int>, item_count: Size) {
  ranking.set_places(item_count)
  var to_retract = 0s, to_correct = 0s
  for item in [1, item_count / 2 + 1, item_count - 1] {
    var spare = copy ranking
    start = Clock.monotonic()
    spare.retract(item, item + 1)
    retracted = Clock.monotonic()
    ranking.correct(item + 1, :beats, item)
    to_retract = max(to_retract, retracted - start)
    to_correct = max(to_correct, Clock.monotonic() - retracted)
    if spare.verdict(item, item + 1) is not none { panic("it wasn't retracted") }
    if ranking.verdict(item + 1, item) != :beats { panic("it wasn't corrected") }
  }

  Console.print("{item_count} items, {name}, to correct: {to_correct.ms()} ms at most")
  Console.print("{item_count} items, {name}, to retract: {to_retract.ms()} ms at most")
}

fn main() -> u8 {
  if Env.args() is [arg] and Size.of(arg.to_int() else -1) is some(item_count) and item_count >= 6 {
    measure("as asked", as_asked(item_count), item_count)
    measure("every pair answered", every_pair(item_count), item_count)
    return 0
  }

  Log.line("give a number of items, from 6 up")
  2
}
