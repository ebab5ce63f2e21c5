// Ranks its arguments by asking you about them, a pair at a time.
import askrank { Question, Ranking, Verdict }
import io

fn main() {
  var ranking = Ranking<Text>.new(), input = io.stdin()
  for name in Env.args() { ranking.add(name.text()) }

  // With several judges, ask for a question for each, and give their answers in any order.
  while ranking.ask(1) is [question] {
    verdict = judge(question, edit input) else break
    ranking.answer(question.first, verdict, question.second)
  }

  for tier in ranking.order() {
    for name in tier { Console.print("{rank_text(ranking, name)}. {name}") }
  }

  for name in ranking.pending() {
    Console.print("{rank_text(ranking, name)}. {name} (pending)")
  }
}

// Returns none if the judge stops.
fn judge(question: Question<Text>, edit input: io.Reader) -> Verdict? {
  loop {
    Console.print("Which is better: {question.first} (1) or {question.second} (2)? Or = or q")
    reply = try input.read_line()
    match reply.utf8_lossy().trim() {
      "1" => return :beats
      "2" => return :loses_to
      "=" => return :ties
      "q" => return none
      else => {}
    }
  }
}

fn rank_text(ranking: Ranking<Text>, name: Text) -> Text {
  ranks = ranking.ranks(name) else panic("the name came from the ranking")
  if ranks.best == ranks.worst { "{ranks.best}" } else { "{ranks.best} to {ranks.worst}" }
}
