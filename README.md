# askrank

askrank is a Stet package that puts items in order when each comparison is a question that someone answers
in their own time, as when judging essays or designs. You add the items, hand out the questions that it
gives you, and pass the answers back in any order. It never asks what it could work out, and it never asks
the same question twice.

## Ranking some items

Add the package to your project with `stet add path/to/askrank local/askrank`. Then put this program in
src/main.stet, and run it with `stet run src/main.stet`. Each example here is followed by what it prints.

```stet
import local/askrank { Question, Ranking, Verdict }

// This stands in for a person. It prefers the longer title.
fn judge(question: Question<Text>) -> Verdict {
  Console.print("{question.first} or {question.second}?")
  lead = question.first.size - question.second.size
  if lead > 0 { :beats } else if lead == 0 { :ties } else { :loses_to }
}

fn main() {
  var ranking = Ranking<Text>.new()
  for title in ["Tides", "Salt", "Lanterns", "Moths"] { ranking.add(title) }

  while not ranking.is_complete() {
    _ = ranking.ask(1)
    question = ranking.open_questions()[0]  // There's always one, until the ranking is complete.
    ranking.answer(question.first, judge(question), question.second)
  }

  Console.print("{ranking.order()}")
}
```
```text
Lanterns or Tides?
Salt or Tides?
Moths or Tides?
[["Lanterns"], ["Tides", "Moths"], ["Salt"]]
```

You name each item by a *key*, which can be anything that a Map's key can. The rest of this guide uses
these words:

- A *verdict* says that one item `:beats`, `:ties` or `:loses_to` another. It's *known* if an answer gave it,
  or if it follows from other answers.
- An item is *settled* once it has joined the order, and *pending* until then. The first item settles at once,
  and each later one settles when its verdict against every settled item is known.
- `order()` lists the settled items, best first, in *tiers* of those that tie.
- A question is *open* while it has been asked and its answer is still needed.
- The ranking is *complete* when no item is pending, or none that could still win a place, if you've set a
  number of places.

`ask` returns only new questions. The loop takes each one from `open_questions` instead, because an old
question can be needed again, as when an answer is corrected, and `ask` won't repeat it.

## Working with several judges

With no limit, `ask` returns every question that's worth handing out now. Call it again as the answers
come in. You can look at the ranking at any time, and an answer that contradicts earlier ones is refused
with the *chain* of answers that rules it out.

```stet
import local/askrank { Ranking }

fn main() {
  var ranking = Ranking<Text>.new()
  for title in ["Tides", "Moths", "Salt"] { ranking.add(title) }

  for question in ranking.ask() {
    Console.print("{question.first} or {question.second}?")  // Send each to a judge.
  }

  ranking.answer("Moths", :beats, "Tides")
  if ranking.ranks("Moths") is some(ranks) {
    Console.print("Moths will rank {ranks.best} to {ranks.worst}")
  }

  ranking.answer("Salt", :loses_to, "Tides")
  Console.print("{ranking.order()}")

  ranking.answer("Salt", :beats, "Moths") catch refusal { Console.print("{refusal}") }
}
```
```text
Salt or Tides?
Moths or Tides?
Moths will rank 1 to 2
[["Moths"], ["Tides"], ["Salt"]]
it contradicts earlier answers: Moths beats Tides, Tides beats Salt
```

`ask` holds back questions that would probably be wasted. If that leaves judges idle, pass their number as
`crowding`, as in `ask(crowding: 20)`. It usually costs more questions in all.

**If `ask` returns nothing and the ranking isn't complete, it's waiting for `open_questions`.** Those can
include old questions that are needed again, which no judge has any more, so hand them out again.

## Saving and restoring

Judging can take days, so save the ranking as you go. `snapshot` turns it into plain data that `json` or
`bytes` can write, and `Ranking.restore` carries on from that data. This program writes a file, so allow
that with `stet needs src/main.stet --fix` before you run it.

```stet
import io
import json
import local/askrank { Ranking, Snapshot }

fn save(ranking: Ranking<Text>) { io.save("ranking.json", json.encode(ranking.snapshot())) }

fn load() -> Ranking<Text> { Ranking.restore(json.decode<Snapshot<Text>>(io.read("ranking.json"))) }

fn main() {
  var monday = Ranking<Text>.new()
  for title in ["Tides", "Moths", "Salt"] { monday.add(title) }
  questions = monday.ask()
  save(monday)  // Save before you hand the questions out.
  Console.print("{questions.size} questions went out")
  monday.answer("Moths", :beats, "Tides")
  save(monday)

  var tuesday = load()
  for question in tuesday.open_questions() {
    Console.print("Still open: {question.first} or {question.second}?")
  }

  tuesday.answer("Salt", :loses_to, "Tides")
  save(tuesday)
  Console.print("{tuesday.order()}")
}
```
```text
2 questions went out
Still open: Salt or Tides?
[["Moths"], ["Tides"], ["Salt"]]
```

A restored ranking only knows what its snapshot holds, so save after each `ask` as well as after each
answer. `json` and `bytes` can also write and read a `Question` or an `Answer` by itself.

## Judging only the top places

If only the top few *places* matter, as when there are prizes, say how many. An item is *in the running*
unless the best rank that it could still take is beyond that number, and nobody is asked about one that
isn't. The loop of asking and answering stays the same, and ends sooner.

```stet
import local/askrank { Question, Ranking, Verdict }

// This judge prefers the larger number.
fn judge(question: Question<Int>) -> Verdict {
  if question.first > question.second { :beats } else { :loses_to }
}

fn main() {
  var ranking = Ranking<Int>.new()
  ranking.set_places(2)
  for entry in [61, 87, 45, 93, 70, 52] { ranking.add(entry) }

  while not ranking.is_complete() {
    _ = ranking.ask(1)
    question = ranking.open_questions()[0]  // There's always one, until the ranking is complete.
    ranking.answer(question.first, judge(question), question.second)
  }

  Console.print("{ranking.winners()}")
  Console.print("{ranking.in_running()}")
}
```
```text
[[93], [87]]
[87, 93]
```

All that tie for the last place win, so there may be more winners than places. The other items may
stay pending for good, and answers about them are still accepted or refused as usual. An item can be back
in the running if a better one is removed, an answer is corrected or retracted, or the number is raised.
`set_places(none)` carries on to a full order.

## Correcting a mistaken answer

`correct` takes the same arguments as `answer`. Its verdict replaces the one that was accepted about
those two items, either way round, even if they've been removed or are out of the running.

```stet
import local/askrank { Ranking }

fn main() {
  var ranking = Ranking<Text>.new()
  for title in ["Tides", "Moths", "Salt"] { ranking.add(title) }
  ranking.answer("Tides", :beats, "Moths")
  ranking.answer("Moths", :beats, "Salt")  // The judge pressed the wrong button.

  ranking.correct("Salt", :beats, "Moths")
  for question in ranking.ask() {
    Console.print("{question.first} or {question.second}?")
  }

  ranking.correct("Tides", :beats, "Salt") catch refusal { Console.print("{refusal}") }
}
```
```text
Salt or Tides?
there's no answer about Tides and Salt to correct
```

What rested only on the old answer is no longer known, so settled items may be pending again, though as
many as can stay settled do. Questions that it had closed are back in `open_questions` if they're still
needed, and `ask` won't repeat them. Giving the verdict that's on record changes nothing.

- It fails with `:never_answered(first, second)` if no answer about those two items was accepted, even
  if their verdict follows from others.
- It never changes another pair's answer, so it fails with `:contradicts(chain)` if those rule the new
  verdict out. One of the answers in the chain must be wrong too, so correct that first. If they hold
  each other in place, as three answers that three items all tie do, retract one.

In a full ranking of 1,000 items, a correction takes about 3 ms, or 40 ms if every pair has been answered
(bench/corrections.stet). With 10,000 it takes about half a second, or a few seconds if most items tie.

## Retracting an answer

To *retract* an answer is to have it no longer count, with no new one to replace it. `retract` takes its two
items, either way round. They may be removed or out of the running, and other answers never block it.

```stet
import local/askrank { Ranking }

fn main() {
  var ranking = Ranking<Text>.new()
  for title in ["Tides", "Moths", "Salt"] { ranking.add(title) }
  ranking.answer("Tides", :beats, "Moths")
  ranking.answer("Tides", :beats, "Salt")
  ranking.answer("Moths", :beats, "Salt")

  // All three really tie. After this correction, the other two answers hold each other in place.
  ranking.correct("Tides", :ties, "Moths")
  ranking.retract("Salt", "Tides")
  ranking.correct("Moths", :ties, "Salt")
  Console.print("{ranking.order()}")
}
```
```text
[["Tides", "Moths", "Salt"]]
```

What's known is then just what follows from the other answers, and as many settled items as can stay
settled do. Each question that the answer had closed, including its own, is back in `open_questions` if
it's still needed, and `ask` won't repeat it. In a full ranking of 1,000 items it takes under 10 ms, or
about 0.1 s if every pair has been answered.

Restoring a snapshot that leaves an answer out of its `answers` retracts it in just the same way. Look
for it by its two items, in either order, since the snapshot may have turned it around: "a loses to b" is
kept as "b beats a".

## The calls

| Call | What it does |
|-|-|
| `add(key)` | It adds an item. A key stands for one item for good, so it's refused if it was ever added before, even if its item has been removed. Give a revised item a new key. |
| `set_places(number)`, `places()` | They set and read how many places matter. The number is `none` in a new ranking, which keeps every item in the running, and 0 keeps none in. Changing it loses no answer. |
| `ask(limit, crowding)` | It returns up to `limit` new questions, at most one for each pending item in the running. Both arguments are optional. Call it again after any change. |
| `open_questions()` | It lists the questions that were asked, whose verdicts aren't known, and whose items are both in the running, oldest first. Use it to reassign a lost one, or to cancel those that have closed. |
| `answer(a, verdict, b)` | It takes a verdict on any two items, asked for or not. It fails with `:contradicts(chain)` if earlier answers rule it out. |
| `correct(a, verdict, b)` | It replaces the answer that was accepted about two items. It fails with `:never_answered(a, b)` if there's none, and `:contradicts(chain)` if the other answers rule it out. |
| `retract(a, b)` | It retracts the answer about two items. It fails with `:never_answered(a, b)` if there's none, even if their verdict follows from others. That refusal's text ends "to correct" here too. |
| `order()` | It returns the settled items in tiers, best first. |
| `winners()` | It returns the places that are decided so far, also in tiers. It starts at rank 1, and stops at the first place that isn't decided or doesn't matter. |
| `in_running()` | It lists the items in the running, in the order that they were added. |
| `pending()`, `is_complete()`, `has(key)` | They say which items are still to settle, whether none in the running is, and whether an item is in the ranking. |
| `ranks(key)` | It returns the best and worst rank that an item could still take. Ties share a rank, as in 1, 2, 2, 4. Even a settled item's rank can move while others are pending. |
| `bounds(key)` | It returns the nearest settled items that an item is known to come after and before. |
| `verdict(a, b)` | It returns how two items compare, if that's known. |
| `remove(key)`, `put_back(key)` | They take an item out, and return it with all that's known of it. Answers about it still count while it's out, even late ones. |
| `snapshot()`, `Ranking.restore(snapshot)` | They turn a ranking into plain data, and back. |

## How many questions it asks

Each pending item does a binary search of the settled order. `ask` holds back questions that would
probably be wasted, so it starts with five and gives more as the order grows. A *round* is one call of
`ask`, and the answers to it. These figures are from bench/main.stet, on shuffled items:

| Items | Fewest possible, on average | One at a time | All that `ask` gives | Time for each answer | To restore |
|-:|-:|-:|-:|-:|-:|
| 100 | 525 | 530 | 560 in 17 rounds | 1 µs | under 1 ms |
| 1,000 | 8,530 | 8,590 | 8,922 in 31 rounds | 7 µs | 30 ms |
| 10,000 | 118,459 | 118,986 | 121,513 in 48 rounds | 0.3 ms | 15 s |

With places set, the pending items in the running play a knockout while there are more than two for
each place left. Its questions may pair two pending items, and the first round takes in nearly all of
them. These are averages over 20 shuffles with no ties, from running the same benchmark with
`3/200 10/1000 50/100`:

| Places | One at a time | All that `ask` gives | Longest run |
|-|-:|-:|-:|
| 3 of 200 | 214 | 236 in 12 rounds | 1 ms |
| 10 of 1,000 | 1,089 | 1,180 in 19 rounds | 60 ms |
| 50 of 100 | 459 | 446 in 18 rounds | 1 ms |

Finding the winners one after another costs about ten questions for each further place, whether you
raise the number or remove each winner. These are the questions so far, for 1,000 shuffled items
(bench/places.stet):

| Places found | In steps of 1, one at a time | In steps of 1, in rounds | In steps of 10, one at a time | In steps of 10, in rounds |
|-:|-:|-:|-:|-:|
| 10 | 1,088 | 1,098 | 1,089 | 1,176 |
| 50 | 1,471 | 1,542 | 1,487 | 1,708 |
| 1,000 | 9,560 | 10,674 | 10,121 | 10,477 |

There, each round's questions are all answered, in the order that they were asked, before the next
`ask`. You can also call it with no limit after each answer. For 10 of 1,000 that were added worst first,
that hands out about 1,100 questions if the newest is always answered next, and 1,300 if it's the oldest
or a random one. It's 1,600 if it's the one whose first item is strongest, and 2,100 for the weakest.
Cancelling those that close makes little difference. Ever better entries that arrive during the judging
cost more, since each takes a place for a while: up to about 9,000 questions for 10 of 1,000.

Besides the answers and questions, it keeps a bit for each pair of items that were ever added, which is
13 MB for 10,000, and setting places when none were set reads them all, which then takes half a
second. So it suits up to some thousands of items, and not millions.

## What's proved

`stet prove` checks the rules below for every ranking whose keys are Ints. An *outcome* is one way that all the items could end
up ranked, ties included.

- **The order.** `order()` has just the items that have settled, and agrees with every answer on
  record. An item settles as soon as it's known against every settled one, and stays settled until it's
  removed, or an answer is corrected or retracted. An item only enters or leaves the ranking when it's
  passed to `add`, `remove` or `put_back`.
- **What's known.** The answers on record are exactly those that `answer` accepted, as they were last
  corrected, less those retracted. `verdict` gives just what's true of every outcome that fits them. Only
  `correct` and `retract` change a verdict that's known, so a late answer or a removal can't overturn a
  placement.
- **Refusals.** An answer about two different items that were added is refused exactly when another
  verdict is already known, and a refusal changes nothing. Its chain is made of accepted answers, joins
  up from one of the two items to the other, and rules the answer out by itself. No shorter chain has
  the same start and end.
- **Corrections.** `correct` replaces its own pair's answer, and changes or drops no other. Nothing that
  rested only on the old answer is still known, and all that follows from the other answers and the new
  one is. The items, the number of places and the record of what was asked stay as they are.
- **Refused corrections.** A correction is refused exactly when its pair has no answer, or the other
  answers rule it out. In the second case, it gives a shortest chain of them. A refusal changes nothing.
  Giving the verdict that's on record succeeds, and changes nothing either.
- **Retractions.** `retract` succeeds exactly when its pair has an answer on record, and a refusal changes
  nothing. It drops that answer, and changes or drops no other. What's known is then just what follows
  from the others. The items, the number of places and the record of what was asked stay as they are.
- **The running.** `in_running` has just the items whose best rank is within the places. Only
  `set_places` changes the number, and it changes no answer, verdict or record of what was asked, and
  settles or unsettles no item.
- **Questions.** `ask` never returns a pair whose verdict is known, that has an item out of the running,
  or that it has returned before, either way round. `open_questions` lists, once each, just those that
  were asked, aren't known and have both items in the running. No ranking holds a question that pairs an
  item with itself, even after a restart.
- **Progress.** If any item in the running is pending, a question is open after `ask`, unless its limit
  is 0. Asking and answering open questions in turn comes to an end with every item in the running
  settled, whatever the answers are.
- **Winners.** An item is *decided* when its best and worst rank are equal. `winners` has just the decided
  items in the running that are known to beat every undecided item. Once the ranking is complete, they're
  exactly the items that rank within the places, in the right order and with the right ties, however the
  other comparisons would come out.
- **Ranks and bounds.** However the remaining questions are answered, an item's rank among the present
  items will be within its `ranks`, and it could take the rank at either end. `bounds` names the nearest
  settled item that's known to be on each side, if there is one.
- **Restarts.** A ranking's own snapshot is always restored, with the same items settled and pending,
  the same answers, verdicts and number of places, and the same questions asked. An edited one, if it's
  accepted, gives just the items, answers, places and questions that it lists. So all of the above holds
  across a restart, and leaving an answer out doesn't get a question asked twice.
- **No panics.** None of the calls in the table panics, short of running out of memory, whatever a
  snapshot holds.

terms.stet defines the words that these claims use, and laws.stet has those about several calls.

### Where the proofs stop

- The proofs are checked for keys of Int. Other types of key are only tested.
- Ranks and winners are for the items and answers as they stand. Even in a complete ranking, they can
  change when an item comes or goes, or an answer is corrected or retracted.
- `limit`, `crowding` and the number of places are each a `Size`. Passing a negative Int panics in your
  own code, so if you work out how many judges are free, write `ask(max(free, 0))`.
- A restored ranking only knows what its snapshot holds, so it may repeat a question that was asked
  after the snapshot was taken. Save after `ask`, before you hand its questions out.
- A snapshot from before the `asked` field only holds the questions that were unanswered, so retracting
  an answer, in it or after restoring it, may get one of the others asked again.
- The verdicts that rested on a retracted answer are no longer known, so a settled item may be pending again.

### What's only tested

The rest is tested, mostly against a model that lists every outcome for five items.

- Tests check which questions `ask` chooses, how many it takes and which ones `crowding` holds back. They
  check that a pending item gets one at a time, and that items which tie don't get the same one.
- Tests check the order of `open_questions`, `pending` and `in_running`, and of the items that tie. They check
  that `order`, `winners`, `pending` and `in_running` list no item twice, and that no tier is empty.
- A restart keeps those orders and the pending items' turns, and a snapshot that makes no sense is refused.
  Questions and snapshots read back from JSON and bytes, and so do older snapshots.
- A correction or a retraction leaves as many items settled as it can, and `retract` leaves the same ones as
  restoring a snapshot without that answer.
- The examples in this guide print what it shows, and its loop completes the ranking whatever came before.
- Calls stay quick when nearly every pair has been answered. Finding 10 of 1,000 takes under a second, as
  does correcting or retracting an answer among 1,000.
- Tests check which refusal a bad key gets, which keys a refusal names, and how each refusal reads.

## Working on the package

To check a change, run `stet prove --thorough`, and then `stet test --thorough --scripts`.

- askrank.stet has the public calls, snapshots.stet has saving and restoring, and terms.stet defines the words
  of their claims. In the other files, those definitions come after the code.
- knowledge.stet works out what follows from the answers, and chains.stet finds the chain for a refusal.
- board.stet settles items. Its parts in board/ have ranks, the running, the winners and rebuilding, and
  cutoff.stet keeps the counts behind the running.
- questions.stet remembers the pairs (pair.stet) that were asked. search.stet or knockout.stet chooses the
  next ones, and round.stet collects them.
- proofs/ has every lemma, and proofs/found/ has the proofs that `stet prove` saved.
- tests/ has the tests that are written in Stet and use the package as a caller would, including the models.
  Smaller tests are beside their modules, in askrank.tests and knowledge.tests.
- test/ has the scripts that `--scripts` runs. They try this guide's examples in a new project, time the
  benchmarks, and count the work that each call does.
- support/ has the made-up entries and judges that the tests and the benchmarks share.

### The benchmarks and the demo

bench/main.stet counts the questions and the time that a ranking takes. Each argument is a number of items,
or a number of places and of items.

```sh
stet build bench/main.stet -o tmp/bench
tmp/bench 100 1000 3/200 10/1000 50/100
```

bench/places.stet counts the questions when places are found in steps, and when `ask` is called after every
answer. It takes no arguments.

```sh
stet build bench/places.stet -o tmp/places
tmp/places
```

bench/corrections.stet times `correct` and `retract` among as many items as its argument says.

```sh
stet build bench/corrections.stet -o tmp/corrections
tmp/corrections 1000
```

demo/main.stet ranks its arguments by asking you about them.

```sh
stet build demo/main.stet -o tmp/demo
tmp/demo fig pear plum lime
```
