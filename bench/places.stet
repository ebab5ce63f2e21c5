// Counts the questions that 1,000 items take when the places are found in steps, and when `ask` is
// called after every answer. The smaller number is the better item.
import askrank { Question, Ranking }
import random

const item_count = 1000

fn ranking_of(items: [Int], places: Size) -> Ranking<Int> {
  var ranking = Ranking<Int>.new()
  ranking.set_places(places)
  for item in items { ranking.add(item) }
  ranking
}

fn judge(edit ranking: Ranking<Int>, question: Question<Int>) {
  Question { first, second } = question
  ranking.answer(min(first, second), :beats, max(first, second))
}

fn measure_steps(step: Size, at_once: Size) {
  var items = List.filled_by(item_count, i => i), rng = random.new(1)
  rng.shuffle(edit items)
  var ranking = ranking_of(items, step), questions = 0, counts = List<Text>()
  for steps in 1..=item_count / step {
    places = steps * step
    ranking.set_places(places)
    while not ranking.is_complete() {
      round = ranking.ask(at_once)
      for question in round { judge(edit ranking, question) }
      questions += round.size
    }

    if [10, 50, item_count].has(places) { counts.push("{questions} for {places}") }
  }

  Console.print("steps of {step}, up to {at_once} at once: {counts.join(", ")}")
}

type Choice = weakest | strongest | oldest | newest | at_random

fn measure_flood(choice: Choice, cancels: Bool) {
  var ranking = ranking_of(List.filled_by(item_count, i => item_count - i), 10)
  var with_judges = List<Question<Int>>(), questions = 0, rng = random.new(1)
  while not ranking.is_complete() {
    asked = ranking.ask()
    questions += asked.size
    if cancels { with_judges = ranking.open_questions() } else { with_judges.extend(asked) }
    at: Int? = match choice {
      :weakest => with_judges.find_max_by(question => question.first)
      :strongest => with_judges.find_min_by(question => question.first)
      :oldest => 0
      :newest => with_judges.size - 1
      :at_random => rng.below(with_judges.size)
    }

    judge(edit ranking, with_judges.remove(at else panic("no judge has a question")))
  }

  Console.print("10 places, answering {choice}, cancelling {cancels}: {questions}")
}

fn main() {
  for step in [1, 2, 5, 10] {
    for at_once in [1, item_count] { measure_steps(step, at_once) }
  }

  for choice in Choice.all {
    for cancels in [false, true] { measure_flood(choice, cancels) }
  }
}
