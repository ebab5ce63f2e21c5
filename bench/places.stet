// Counts the questions that 1,000 items take when the places are found in steps, and when `ask` is
// called after every answer. The smaller number is the better item.
import ../support/desk { Choice, Desk }
import ../support/numbers { complete, entries, ranking_of }

const item_count = 1000

fn measure_steps(step: Size, at_once: Size) {
  var ranking = ranking_of(entries(item_count, :shuffled, 1), step)
  var questions = 0, counts = List<Text>()
  for steps in 1..=item_count / step {
    places = steps * step
    ranking.set_places(places)
    questions += complete(edit ranking, at_once).questions
    if [10, 50, item_count].has(places) { counts.push("{questions} for {places}") }
  }

  Console.print("steps of {step}, up to {at_once} at once: {counts.join(", ")}")
}

fn measure_flood(choice: Choice, cancels: Bool) {
  var desk = Desk.new(10, choice, cancels)
  desk.judge_all(entries(item_count, :worst_first))
  Console.print("10 places, answering {choice}, cancelling {cancels}: {desk.handed_out}")
}

fn main() {
  for step in [1, 2, 5, 10] {
    for at_once in [1, item_count] { measure_steps(step, at_once) }
  }

  for choice in Choice.all {
    for cancels in [false, true] { measure_flood(choice, cancels) }
  }
}
