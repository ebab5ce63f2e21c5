#!/bin/sh
# Copies README.md's loop of asking and answering into a project of its own, and tests it there.
set -eu

. test/new_project.sh

# Its passes are counted, so that a loop which spins fails at once.
loop=$(sed -n '/^  while /,/^  }/p' "$package/README.md" |
  awk '{ print } NR == 1 { print "    passes += 1; expect passes <= 100" }')

cat > src/main.tests <<END
import local/askrank { Question, Ranking, Verdict }

// In the guide, the larger number wins.
fn run_guide_loop(edit entries: Ranking<Int>) {
  var passes = 0
$loop
}

test "the loop ends after a correction has reopened a question" {
  (a, b, c) = (2, 1, 3)
  var entries = Ranking<Int>.new()
  for key in [a, b, c] { entries.add(key) }
  _ = entries.ask()
  entries.answer(a, :beats, b)
  entries.answer(b, :beats, c)
  entries.correct(c, :beats, b)
  expect entries.ask() == [] and entries.open_questions() == [Question { first: c, second: a }]
  run_guide_loop(edit entries)
  expect entries.order() == [[c], [a], [b]]
}

type Entry = Int where 0 <= it < 5

type Step =
  | ask
  | remove(Entry)
  | put_back(Entry)
  | set_places(Entry?)
  | answer(Entry, Verdict, Entry)
  | correct(Entry, Verdict, Entry)
  | retract(Entry, Entry)
  | run_loop

fn take_step(edit entries: Ranking<Int>, step: Step) {
  match step {
    :ask => _ = entries.ask()
    :remove(key) => entries.remove(key)
    :put_back(key) => _ = entries.put_back(key)
    :set_places(places) => entries.set_places(places)
    :answer(a, verdict, b) => entries.answer(a, verdict, b) catch _ {}
    :correct(a, verdict, b) => entries.correct(a, verdict, b) catch _ {}
    :retract(a, b) => entries.retract(a, b) catch _ {}
    :run_loop => run_guide_loop(edit entries)
  }
}

test "the loop completes the ranking, whatever came before" (steps: List<Step>) {
  var entries = Ranking<Int>.new()
  for key in 0..5 { entries.add(key) }
  for step in steps { take_step(edit entries, step) }
  run_guide_loop(edit entries)
  expect entries.is_complete()
}
END

stet test --thorough
