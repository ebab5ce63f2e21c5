#!/bin/sh
# Copies README.md's loop of asking and answering into a project of its own, and tests it there.
set -eu

. test/new_project.sh

# Only the first example's is taken. Its passes are counted, so that a loop which spins fails at once.
loop=$(sed -n '/^  while /,$p' "$package/README.md" |
  awk '{ print } NR == 1 { print "    passes += 1; expect passes <= 100" } /^  }/ { exit }')

cat > src/main.tests <<END
import local/askrank { Question, Ranking, Verdict }

fn judge(question: Question<Int>) -> Verdict {
  if question.first > question.second { :beats } else { :loses_to }
}

fn run_guide_loop(edit ranking: Ranking<Int>) {
  var passes = 0
$loop
}

test "the loop ends after a correction has reopened a question" {
  (a, b, c) = (2, 1, 3)
  var ranking = Ranking<Int>.new()
  for key in [a, b, c] { ranking.add(key) }
  _ = ranking.ask()
  ranking.answer(a, :beats, b)
  ranking.answer(b, :beats, c)
  ranking.correct(c, :beats, b)
  expect ranking.ask() == [] and ranking.open_questions() == [Question { first: c, second: a }]
  run_guide_loop(edit ranking)
  expect ranking.order() == [[c], [a], [b]]
}

type Entry = Int where 0 <= it < 5

type Step =
  | ask
  | remove(Entry)
  | put_back(Entry)
  | set_places(Entry?)
  | answer(Entry, Verdict, Entry)
  | correct(Entry, Verdict, Entry)
  | retract(Entry, Entry)
  | run_loop

fn take_step(edit ranking: Ranking<Int>, step: Step) {
  match step {
    :ask => _ = ranking.ask()
    :remove(key) => ranking.remove(key)
    :put_back(key) => _ = ranking.put_back(key)
    :set_places(places) => ranking.set_places(places)
    :answer(a, verdict, b) => ranking.answer(a, verdict, b) catch _ {}
    :correct(a, verdict, b) => ranking.correct(a, verdict, b) catch _ {}
    :retract(a, b) => ranking.retract(a, b) catch _ {}
    :run_loop => run_guide_loop(edit ranking)
  }
}

test "the loop completes the ranking, whatever came before" (steps: List<Step>) {
  var ranking = Ranking<Int>.new()
  for key in 0..5 { ranking.add(key) }
  for step in steps { take_step(edit ranking, step) }
  run_guide_loop(edit ranking)
  expect ranking.is_complete()
}
END

stet test --thorough
