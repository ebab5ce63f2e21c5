// Ranks shuffled numbers with a judge that answers at once, and prints what that took. Each
// argument is a number of items to try, or a number of places and of items, as in 3/200.
import askrank { Ranking }
import ../support/numbers { Effort, complete, entries, ranking_of, top }

const shuffles = 20

fn measure(item_count: Size, at_once: Size) {
  items = entries(item_count, :shuffled, 1)
  start = Clock.monotonic()
  var ranking = ranking_of(items)
  effort = complete(edit ranking, at_once)

  ranked = Clock.monotonic()
  restored = Ranking.restore(ranking.snapshot())
  if restored.order() != top(item_count) { panic("the order is wrong") }
  Console.print(
    "{item_count} items, up to {at_once} at once: {effort.questions} questions in {effort.rounds} rounds, "
      + "{ranked - start} to rank, {Clock.monotonic() - ranked} to restore"
  )
}

// The questions and rounds are averages, and the time is the longest.
fn measure_top(places: Size, item_count: Size, at_once: Size) {
  var total = Effort {}, longest = 0s
  for seed in 0..shuffles {
    items = entries(item_count, :shuffled, u64(seed))
    start = Clock.monotonic()
    var ranking = ranking_of(items, places)
    total.add(complete(edit ranking, at_once))
    winners = ranking.winners()
    longest = max(longest, Clock.monotonic() - start)
    if winners != top(min(places, item_count)) { panic("the winners are wrong") }
  }

  Console.print(
    "{places} of {item_count} items, up to {at_once} at once: {F64(total.questions) / F64(shuffles)} questions "
      + "in {F64(total.rounds) / F64(shuffles)} rounds, {longest.ms()} ms at most"
  )
}

fn main() -> u8 {
  for arg in Env.args() {
    match arg.text().split('/').map(number => Size.of(number.to_int() else -1)) {
      [some(item_count)] => for at_once in [1, item_count] { measure(item_count, at_once) }
      [some(places), some(item_count)] => for at_once in [1, item_count] {
        measure_top(places, item_count, at_once)
      }
      else => {
        Log.line("each argument is a number of items, or of places and items, as in 3/200")
        return 2
      }
    }
  }

  0
}
