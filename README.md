# askrank

A Stet package that ranks items when each comparison is a question that someone answers in their own
time, as when judging essays or designs. You add keys, hand out the questions that it gives you, and
pass the answers back in any order. It never asks what it could work out, and never asks twice.

Add it with `stet add path/to/askrank local/askrank`.

```stet
import local/askrank { Ranking }

fn main() {
  var essays = Ranking<Text>.new()
  for title in ["Tides", "Moths", "Salt"] { essays.add(title) }

  for question in essays.ask() {
    Console.print("{question.first} or {question.second}?")  // Send each to a judge.
  }

  essays.answer("Moths", :beats, "Tides")
  if essays.ranks("Moths") is some(ranks) {
    Console.print("Moths will rank {ranks.best} to {ranks.worst}")  // 1 to 2
  }

  essays.answer("Salt", :loses_to, "Tides")
  Console.print("{essays.order()}")  // Moths, Tides, Salt

  // Prints "it contradicts earlier answers: Moths beats Tides, Tides beats Salt".
  essays.answer("Salt", :beats, "Moths") catch refusal { Console.print("{refusal}") }
}
```

demo/main.stet ranks its arguments by asking you about them. Build it with
`stet build demo/main.stet -o tmp/demo`, and run `tmp/demo fig pear plum lime`.

## Judging only the top places

If only the top few places matter, say how many. An item is *in the running* unless its best rank is
beyond that number, and nobody is asked about one that isn't. The loop of asking and answering stays
the same, and ends sooner.

```stet
import local/askrank { Ranking }

fn main() {
  var entries = Ranking<Int>.new()
  entries.set_places(2)
  for score in [61, 87, 45, 93, 70, 52] { entries.add(score) }

  while not entries.is_complete() {
    _ = entries.ask(1)
    question = entries.open_questions()[0]  // There's always one, until the ranking is complete.
    (a, b) = (question.first, question.second)
    entries.answer(a, if a > b { :beats } else { :loses_to }, b)  // A judge would say.
  }

  Console.print("{entries.winners()}")     // 93, 87
  Console.print("{entries.in_running()}")  // 87, 93
}
```

The loop takes each question from `open_questions`, because `ask` never repeats one that's needed
again. So it also ends after an answer is corrected or taken back, or when an item comes back.

All that tie for the last place win, so there may be more winners than places. The other items may
stay pending for good, and answers about them are still accepted or refused as usual. An item is back
in the running if a better one is removed, an answer is corrected or undone, or the number is raised,
and `set_places(none)` carries on to a full order.

## Correcting a mistaken answer

`correct` takes the same arguments as `answer`. Its verdict replaces the one that was accepted about
those two items, either way round, even if they've been removed or are out of the running.

```stet
import local/askrank { Ranking }

fn main() {
  var essays = Ranking<Text>.new()
  for title in ["Tides", "Moths", "Salt"] { essays.add(title) }
  essays.answer("Tides", :beats, "Moths")
  essays.answer("Moths", :beats, "Salt")  // The judge pressed the wrong button.

  essays.correct("Salt", :beats, "Moths")
  for question in essays.ask() {
    Console.print("{question.first} or {question.second}?")  // Salt or Tides?
  }

  // Prints "there's no answer about Tides and Salt to correct".
  essays.correct("Tides", :beats, "Salt") catch refusal { Console.print("{refusal}") }
}
```

What rested only on the old answer is no longer known, so settled items may be pending again, though as
many as can stay settled do. Questions that it had closed are back in `open_questions` if they're still
needed, and `ask` won't repeat them. Giving the verdict that's on record changes nothing.

- It fails with `:never_answered(first, second)` if no answer about those two items was accepted, even
  if their verdict follows from others.
- It never changes another pair's answer, so it fails with `:contradicts(chain)` if those rule the new
  verdict out. One of the answers in the chain must be wrong too, so correct that first. If they hold
  each other in place, as three answers that three items all tie do, take one back.

In a full ranking of 1,000 items, a correction takes about 3 ms, or 40 ms if every pair has been answered
(bench/corrections.stet). With 10,000 it takes about half a second, or a few seconds if most items tie.

## Taking an answer back

`retract` undoes the answer about two items, either way round, and puts none in its place. The items
may be removed or out of the running, and other answers never block it.

```stet
import local/askrank { Ranking }

fn main() {
  var essays = Ranking<Text>.new()
  for title in ["Tides", "Moths", "Salt"] { essays.add(title) }
  essays.answer("Tides", :beats, "Moths")
  essays.answer("Tides", :beats, "Salt")
  essays.answer("Moths", :beats, "Salt")

  // All three really tie. After this correction, the other two answers hold each other in place.
  essays.correct("Tides", :ties, "Moths")
  essays.retract("Salt", "Tides")
  essays.correct("Moths", :ties, "Salt")
  Console.print("{essays.order()}")  // One tier, with all three.
}
```

What's known is then just what follows from the other answers, and as many settled items as can stay
settled do. Each question that the answer had closed, including its own, is back in `open_questions` if
it's still needed, and `ask` won't repeat it. In a full ranking of 1,000 items it takes under 10 ms, or
about 0.1 s if every pair has been answered.

## The calls

An item is *pending* until it's known against every *settled* item, and then it settles too. A key
can be anything that a Map's can.

| Call | What it does |
|-|-|
| `add(key)` | Adds an item. A key stands for one item for good, so it's refused if it was ever added before, even if its item has been removed. Give a revised item a new key. |
| `set_places(number)`, `places()` | Set and read how many places matter. It's `none` in a new ranking, which keeps every item in the running, and 0 keeps none in. Changing it loses no answer. |
| `ask(limit, crowding)` | Returns new questions, at most one for each pending item in the running. Both arguments are optional. Call it again after any change. |
| `open_questions()` | Lists the questions that were asked and still need an answer, and whose items are both in the running. Use it to reassign a lost one, or to cancel those that have dropped off. |
| `answer(a, verdict, b)` | Takes `:beats`, `:ties` or `:loses_to` for any two items, asked for or not. It fails with `:contradicts(chain)` if earlier answers rule it out. |
| `correct(a, verdict, b)` | Replaces the answer that was accepted about two items. It fails with `:never_answered(a, b)` if there's none, and `:contradicts(chain)` if the other answers rule it out. |
| `retract(a, b)` | Takes back the answer about two items. It fails with `:never_answered(a, b)` if there's none, even if their verdict follows from others. |
| `order()` | Returns the settled items, best first, as lists of those that tie. |
| `winners()` | Returns the places that are decided so far, grouped in the same way. It starts at rank 1, and stops at the first place that isn't decided or doesn't matter. |
| `in_running()` | Lists the items in the running, in the order that they were added. |
| `pending()`, `is_complete()`, `has(key)` | Say which items are still to settle, whether none in the running is, and whether an item is in the ranking. |
| `ranks(key)` | Returns the best and worst rank that an item could still take. Ties share a rank, as in 1, 2, 2, 4. Even a settled item's rank can move while others are pending. |
| `bounds(key)` | Returns the nearest settled items that it's known to come after and before. |
| `verdict(a, b)` | Returns how two items compare, if that's known. |
| `remove(key)`, `put_back(key)` | Take an item out, and return it with all that's known of it. Answers about it still count while it's out, even late ones. |
| `snapshot()`, `Ranking.restore(snapshot)` | Turn a ranking into plain data, which `json` and `bytes` can write, and back. |

`json` and `bytes` can also write and read a `Question` or an `Answer` by itself.

Striking an answer from a snapshot's `answers` and restoring that undoes it just as `retract` does. Look
for it by its two items, in either order, since the snapshot may have turned it around: "a loses to b" is
kept as "b beats a".

**If `ask` returns nothing and the ranking isn't complete, it's waiting for `open_questions`.** After a
correction, an undo or a `put_back`, or when an item is back in the running, those can include questions
that no judge has any more, so hand them out again.

## How many questions it asks

Each pending item does a binary search of the settled order. `ask` holds back questions that would
probably be wasted, so it starts with five and gives more as the order grows. Raise `crowding` if you
have more judges than questions. These figures are from bench/main.stet, on shuffled items:

| Items | Fewest possible, on average | One at a time | All that `ask` gives | Time for each answer | To restore |
|-:|-:|-:|-:|-:|-:|
| 100 | 525 | 530 | 560 in 17 rounds | 1 µs | under 1 ms |
| 1,000 | 8,530 | 8,590 | 8,922 in 31 rounds | 7 µs | 30 ms |
| 10,000 | 118,459 | 118,986 | 121,513 in 48 rounds | 0.3 ms | 15 s |

With places set, the pending items in the running play a knockout while there are more than two for
each place left. Its questions may pair two pending items, and the first round takes in nearly all of
them. These are averages over 20 shuffles with no ties, from running the same benchmark with
`3/200 10/1000 50/100`:

| Places | One at a time | All that `ask` gives | Longest run |
|-|-:|-:|-:|
| 3 of 200 | 214 | 236 in 12 rounds | 1 ms |
| 10 of 1,000 | 1,089 | 1,180 in 19 rounds | 60 ms |
| 50 of 100 | 459 | 446 in 18 rounds | 1 ms |

Finding the winners one after another costs about ten questions for each further place, whether you
raise the number or remove each winner. These are the questions so far, for 1,000 shuffled items
(bench/places.stet):

| Places found | In steps of 1, one at a time | In steps of 1, in rounds | In steps of 10, one at a time | In steps of 10, in rounds |
|-:|-:|-:|-:|-:|
| 10 | 1,088 | 1,098 | 1,089 | 1,176 |
| 50 | 1,471 | 1,542 | 1,487 | 1,708 |
| 1,000 | 9,560 | 10,674 | 10,121 | 10,477 |

There, each round's questions are all answered, in the order that they were asked, before the next
`ask`. You can also call it with no limit after each answer. For 10 of 1,000 that were added worst first,
that hands out about 1,100 questions if the newest is always answered next, and 1,300 if it's the oldest
or a random one. It's 1,600 if it's the one whose first item is strongest, and 2,100 for the weakest.
Cancelling those that close makes little difference. Ever better entries that arrive during the judging
cost more, since each takes a place for a while: up to about 9,000 questions for 10 of 1,000.

Besides the answers and questions, it keeps a bit for each pair of items that were ever added, which is
13 MB for 10,000, and setting places when none were set reads them all, which then takes half a
second. So it suits up to some thousands of items, and not millions.

## What's proved

An *outcome* is one way that all the items could end up ranked, ties included.

- **The order.** `order()` has just the items that have settled, and agrees with every answer on
  record. An item settles as soon as it's known against every settled one, and stays settled until it's
  removed, or an answer is corrected or undone. An item only enters or leaves the ranking when it's
  passed to `add`, `remove` or `put_back`.
- **What's known.** The answers on record are exactly those that `answer` accepted, as they were last
  corrected, less those taken back. `verdict` gives just what's true of every outcome that fits them. Only
  `correct` and `retract` change a verdict that's known, so a late answer or a removal can't overturn a
  placement.
- **Refusals.** An answer about two different items that were added is refused exactly when another
  verdict is already known, and a refusal changes nothing. Its chain is made of accepted answers, joins
  up from one of the two items to the other, and rules the answer out by itself. No shorter chain has
  the same start and end.
- **Corrections.** `correct` replaces its own pair's answer, and changes or drops no other. Nothing that
  rested only on the old answer is still known, and all that follows from the other answers and the new
  one is. The items, the number of places and the record of what was asked stay as they are.
- **Refused corrections.** A correction is refused exactly when its pair has no answer, or the other
  answers rule it out. In the second case, it gives a shortest chain of them. A refusal changes nothing.
  Giving the verdict that's on record succeeds, and changes nothing either.
- **Taking back.** `retract` succeeds exactly when its pair has an answer on record, and a refusal changes
  nothing. It drops that answer, and changes or drops no other. What's known is then just what follows
  from the others. The items, the number of places and the record of what was asked stay as they are.
- **The running.** `in_running` has just the items whose best rank is within the places. Only
  `set_places` changes the number, and it changes no answer, verdict or record of what was asked, and
  settles or unsettles no item.
- **Questions.** `ask` never returns a pair whose verdict is known, that has an item out of the running,
  or that it has returned before, either way round. `open_questions` lists, once each, just those that
  were asked, aren't known and have both items in the running. No ranking holds a question that pairs an
  item with itself, even after a restart.
- **Progress.** If any item in the running is pending, a question is open after `ask`, unless its limit
  is 0. Asking and answering open questions in turn comes to an end with every item in the running
  settled, whatever the answers are.
- **Winners.** An item is *decided* when its best and worst rank are equal. `winners` has just the decided
  items in the running that are known to beat every undecided item. Once the ranking is complete, they're
  exactly the items that rank within the places, in the right order and with the right ties, however the
  other comparisons would come out.
- **Ranks and bounds.** However the remaining questions are answered, an item's rank among the present
  items will be within its `ranks`, and it could take the rank at either end. `bounds` names the nearest
  settled item that's known to be on each side, if there is one.
- **Restarts.** A ranking's own snapshot is always restored, with the same items settled and pending,
  the same answers, verdicts and number of places, and the same questions asked. An edited one, if it's
  accepted, gives just the items, answers, places and questions that it lists. So all of the above holds
  across a restart, and undoing an answer doesn't get a question asked twice.
- **No panics.** None of the calls in the table panics, short of running out of memory, whatever a
  snapshot holds.

terms.stet defines the words that these claims use, and laws.stet has those about several calls.

### Where the proofs stop

- They're checked for keys of Int.
- Ranks and winners are for the items and answers as they stand. Even in a complete ranking, they can
  change when an item comes or goes, or an answer is corrected or undone.
- `limit`, `crowding` and the number of places are each a `Size`. Passing a negative Int panics in your
  own code, so if you work out how many judges are free, write `ask(max(free, 0))`.
- A restored ranking only knows what its snapshot holds, so it may repeat a question that was asked
  after the snapshot was taken. Save after `ask`, before you hand its questions out.
- A snapshot from before the `asked` field only holds the questions that were unanswered, so an undo
  may get one of the others asked again.
- An undo takes back the verdicts that rested on that answer, so a settled item may be pending again.

### What's only tested

Most of these are tested against a model that lists every outcome for five items.

- Which questions `ask` chooses and how many it takes, what `crowding` holds back, that a pending item
  gets one at a time, and that items which tie don't get the same one.
- The order of `open_questions`, `pending` and `in_running`, and of the items that tie. That `order`,
  `winners`, `pending` and `in_running` list no item twice, and that no tier is empty.
- That a restart keeps those orders and the pending items' turns, that a snapshot which makes no sense
  is refused, and that questions and snapshots read back from JSON and bytes, including older snapshots.
- That an undo or a correction leaves as many items settled as it can, and that `retract` leaves the same
  ones as striking the answer from a snapshot.
- That the loop in this guide, as it's written here, completes the ranking whatever came before.
- That calls stay quick when nearly every pair has been answered, and that 10 of 1,000 takes under a
  second, as does correcting an answer or taking one back among 1,000.
- Which refusal a bad key gets, which keys a refusal names, and how each refusal reads.
