// For the tests and the benchmarks: an organizer who asks with no limit after every answer.
import askrank { Question, Ranking }
import random
import ./numbers { judge, ranking_of }

// Which of the questions that were handed out gets answered next. The first two go by its first
// item.
pub type Choice = weakest | strongest | oldest | newest | at_random

pub type Desk {
  pub ranking: Ranking<Int>,
  choice: Choice,
  cancels: Bool,  // Whether a question that closes is taken away from its judge.
  rng: random.Rng = random.new(1),
  with_judges: List<Question<Int>> = [],
  pub readonly handed_out: Int = 0,
}

pub fn Desk.new(places: Size, choice: Choice, cancels: Bool) -> Desk {
  Desk { ranking: ranking_of([], places), choice, cancels }
}

pub fn Desk.ask_and_answer_one(edit self) {
  questions = @ranking.ask()
  @handed_out += questions.size
  if @cancels { @with_judges = @ranking.open_questions() } else { @with_judges.extend(questions) }

  at: Int? = match @choice {
    :weakest => @with_judges.find_max_by(question => question.first)
    :strongest => @with_judges.find_min_by(question => question.first)
    :oldest => 0
    :newest => @with_judges.size - 1
    :at_random => @rng.below(@with_judges.size)
  }

  judge(edit @ranking, @with_judges.remove(at else panic("no judge has a question")))
}

// Adds the items with `pace` answers between one and the next, and then completes the ranking.
pub fn Desk.judge_all(edit self, items: [Int], pace: Size = 0) {
  for item in items {
    @ranking.add(item)
    for _ in 0..pace {
      if not @ranking.is_complete() { @ask_and_answer_one() }
    }
  }

  while not @ranking.is_complete() { @ask_and_answer_one() }
}
