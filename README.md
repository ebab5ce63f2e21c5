# askrank

A Stet package that ranks items when each comparison is a question that someone answers in their own
time, as when judging essays or designs. You add keys, hand out the questions that it gives you, and
pass the answers back in any order. It never asks what it could work out, and never asks twice.

Add it with `stet add path/to/askrank local/askrank`.

```stet
import local/askrank { Ranking }

fn main() {
  var essays = Ranking<Text>.new()
  for title in ["Tides", "Moths", "Salt"] { essays.add(title) }

  for question in essays.ask() {
    Console.print("{question.first} or {question.second}?")  // Send each to a judge.
  }

  essays.answer("Moths", :beats, "Tides")
  if essays.ranks("Moths") is some(ranks) {
    Console.print("Moths will rank {ranks.best} to {ranks.worst}")  // 1 to 2
  }

  essays.answer("Salt", :loses_to, "Tides")
  Console.print("{essays.order()}")  // Moths, Tides, Salt

  // Prints "it contradicts earlier answers: Moths beats Tides, Tides beats Salt".
  essays.answer("Salt", :beats, "Moths") catch refusal { Console.print("{refusal}") }
}
```

demo/main.stet ranks its arguments by asking you about them. Build it with
`stet build demo/main.stet -o tmp/demo`, and run `tmp/demo fig pear plum lime`.

## Judging only the top places

If only the top few places matter, say how many. An item is *in the running* unless its best rank is
beyond that number, and nobody is asked about one that isn't. The loop of asking and answering stays
the same, and ends sooner.

```stet
import local/askrank { Ranking }

fn main() {
  var entries = Ranking<Int>.new()
  entries.set_places(2)
  for score in [61, 87, 45, 93, 70, 52] { entries.add(score) }

  while not entries.is_complete() {
    _ = entries.ask(1)
    question = entries.open_questions()[0]  // There's always one, until the ranking is complete.
    (a, b) = (question.first, question.second)
    entries.answer(a, if a > b { :beats } else { :loses_to }, b)  // A judge would say.
  }

  Console.print("{entries.winners()}")     // 93, 87
  Console.print("{entries.in_running()}")  // 87, 93
}
```

The loop takes each question from `open_questions`, because `ask` never repeats one that's needed
again. So it also ends after an answer is corrected or taken back, or when an item comes back.

All that tie for the last place win, so there may be more winners than places. The other items may
stay pending for good, and answers about them are still accepted or refused as usual. An item is back
in the running if a better one is removed, an answer is corrected or undone, or the number is raised,
and `set_places(none)` carries on to a full order.

## Correcting a mistaken answer

`correct` takes the same arguments as `answer`. Its verdict replaces the one that was accepted about
those two items, either way round, even if they've been removed or are out of the running.

```stet
import local/askrank { Ranking }

fn main() {
  var essays = Ranking<Text>.new()
  for title in ["Tides", "Moths", "Salt"] { essays.add(title) }
  essays.answer("Tides", :beats, "Moths")
  essays.answer("Moths", :beats, "Salt")  // The judge pressed the wrong button.

  essays.correct("Salt", :beats, "Moths")
  for question in essays.ask() {
    Console.print("{question.first} or {question.second}?")  // Salt or Tides?
  }

  // Prints "there's no answer about Tides and Salt to correct".
  essays.correct("Tides", :beats, "Salt") catch refusal { Console.print("{refusal}") }
}
```

What rested only on the old answer is no longer known, so settled items may be pending again, though as
many as can stay settled do. Questions that it had closed are back in `open_questions` if they're still
needed, and `ask` won't repeat them. Giving the verdict that's on record changes nothing.

- It fails with `:never_answered(first, second)` if no answer about those two items was accepted, even
  if their verdict follows from others.
- It never changes another pair's answer, so it fails with `:contradicts(chain)` if those rule the new
  verdict out. One of the answers in the chain must be wrong too, so correct that first. If they hold
  each other in place, as three answers that three items all tie do, undo one as shown below.

In a full ranking of 1,000 items, a correction takes about 3 ms, or 40 ms if every pair has been answered
(bench/corrections.stet). With 10,000 it takes about half a second, or a few seconds if most items tie.

## The calls

An item is *pending* until it's known against every *settled* item, and then it settles too. A key
can be anything that a Map's can.

| Call | What it does |
|-|-|
| `add(key)` | Adds an item. A key stands for one item for good, so give a revised item a new one. |
| `set_places(number)`, `places()` | Set and read how many places matter. It's `none` in a new ranking, which keeps every item in the running, and 0 keeps none in. Changing it loses no answer. |
| `ask(limit, crowding)` | Returns new questions, at most one for each pending item in the running. Both arguments are optional. Call it again after any change. |
| `open_questions()` | Lists the questions that were asked and still need an answer, and whose items are both in the running. Use it to reassign a lost one, or to cancel those that have dropped off. |
| `answer(a, verdict, b)` | Takes `:beats`, `:ties` or `:loses_to` for any two items, asked for or not. It fails with `:contradicts(chain)` if earlier answers rule it out. |
| `correct(a, verdict, b)` | Replaces the answer that was accepted about two items. It fails with `:never_answered(a, b)` if there's none, and `:contradicts(chain)` if the other answers rule it out. |
| `order()` | Returns the settled items, best first, as lists of those that tie. |
| `winners()` | Returns the places that are decided so far, grouped in the same way. It starts at rank 1, and stops at the first place that isn't decided or doesn't matter. |
| `in_running()` | Lists the items in the running, in the order that they were added. |
| `pending()`, `is_complete()`, `has(key)` | Say which items are still to settle, whether none in the running is, and whether an item is in the ranking. |
| `ranks(key)` | Returns the best and worst rank that an item could still take. Ties share a rank, as in 1, 2, 2, 4. |
| `bounds(key)` | Returns the nearest settled items that it's known to come after and before. |
| `verdict(a, b)` | Returns how two items compare, if that's known. |
| `remove(key)`, `put_back(key)` | Take an item out and return it. Answers about it still count while it's out, even late ones. |
| `snapshot()`, `Ranking.restore(snapshot)` | Turn a ranking into plain data, which `json` and `bytes` can write, and back. |

`json` and `bytes` can also write and read a `Question` or an `Answer` by itself.

To undo an answer and put none in its place, strike it from a snapshot's `answers` and restore that. Look
for it by its two items, in either order, since the snapshot may have turned it around: "a loses to b" is
kept as "b beats a". Any question that it had closed, including its own, is then in `open_questions` again
while its items are in the running, and `ask` won't repeat it.

**If `ask` returns nothing and the ranking isn't complete, it's waiting for `open_questions`.** After a
correction, an undo or a `put_back`, or when an item is back in the running, those can include questions
that no judge has any more, so hand them out again.

## How many questions it asks

Each pending item does a binary search of the settled order. `ask` holds back questions that would
probably be wasted, so it starts with five and gives more as the order grows. Raise `crowding` if you
have more judges than questions. These figures are from bench/main.stet, on shuffled items:

| Items | Fewest possible, on average | One at a time | All that `ask` gives | Time for each answer | To restore |
|-:|-:|-:|-:|-:|-:|
| 100 | 525 | 530 | 560 in 17 rounds | 1 µs | under 1 ms |
| 1,000 | 8,530 | 8,590 | 8,922 in 31 rounds | 7 µs | 30 ms |
| 10,000 | 118,459 | 118,986 | 121,513 in 48 rounds | 0.3 ms | 15 s |

With places set, most items need one question, which they lose to the item in the last place. `ask`
holds back less as more of them go out of the running. These are averages over 20 shuffles with no
ties, from running the same benchmark with `3/200 10/1000 50/100`:

| Places | One at a time | All that `ask` gives | Longest run |
|-|-:|-:|-:|
| 3 of 200 | 220 | 267 in 12 rounds | under 1 ms |
| 10 of 1,000 | 1,171 | 1,314 in 22 rounds | 20 ms |
| 50 of 100 | 459 | 448 in 17 rounds | under 1 ms |

There, each round's questions are all answered, in the order that they were asked, before the next
`ask`. When the item in the last place goes out of the running, every question about it closes, and
`ask` replaces those that are still unanswered. So if you call `ask` after each answer, limit it to
the judges who are free. With ten judges, 10 of 1,000 takes about 1,400 questions, but with no limit it
takes about 3,000, or 6,000 if you also cancel those that close.

Besides the answers and questions, it keeps a bit for each pair of items that were ever added, which is
13 MB for 10,000, and setting a number of places reads them all, which then takes half a second. So it
suits up to some thousands of items, and not millions.

## What's proved

An *outcome* is one way that all the items could end up ranked, ties included.

- **The order.** `order()` has just the items that have settled, and agrees with every answer on
  record. An item settles as soon as it's known against every settled one, and stays settled until it's
  removed, or an answer is corrected or undone. An item only enters or leaves the ranking when it's
  passed to `add`, `remove` or `put_back`.
- **What's known.** The answers on record are exactly those that `answer` accepted, as they were last
  corrected. `verdict` gives just what's true of every outcome that fits them. No call but `correct`
  changes a verdict that's known, so a late answer or a removal can't overturn a placement.
- **Refusals.** An answer about two different items that were added is refused exactly when another
  verdict is already known, and a refusal changes nothing. Its chain is made of accepted answers, joins
  up from one of the two items to the other, and rules the answer out by itself. No shorter chain has
  the same start and end.
- **Corrections.** `correct` replaces its own pair's answer, and changes or drops no other. Nothing that
  rested only on the old answer is still known, and all that follows from the other answers and the new
  one is. The items, the number of places and the record of what was asked stay as they are.
- **Refused corrections.** A correction is refused exactly when its pair has no answer, or the other
  answers rule it out. In the second case, it gives a shortest chain of them. A refusal changes nothing.
  Giving the verdict that's on record succeeds, and changes nothing either.
- **The running.** `in_running` has just the items whose best rank is within the places. Only
  `set_places` changes the number, and it changes no answer, verdict or record of what was asked, and
  settles or unsettles no item.
- **Questions.** `ask` never returns a pair whose verdict is known, that has an item out of the running,
  or that it has returned before, either way round. `open_questions` lists, once each, just those that
  were asked, aren't known and have both items in the running.
- **Progress.** If any item in the running is pending, a question is open after `ask`, unless its limit
  is 0. Asking and answering open questions in turn comes to an end with every item in the running
  settled, whatever the answers are.
- **Winners.** An item is *decided* when its best and worst rank are equal. `winners` has just the decided
  items in the running that are known to beat every undecided item. Once the ranking is complete, they're
  exactly the items that rank within the places, in the right order and with the right ties, however the
  other comparisons would come out.
- **Ranks and bounds.** However the remaining questions are answered, an item's rank among the present
  items will be within its `ranks`, and it could take the rank at either end. `bounds` names the nearest
  settled item that's known to be on each side, if there is one.
- **Restarts.** A ranking's own snapshot is always restored, with the same items settled and pending,
  the same answers, verdicts and number of places, and the same questions asked. An edited one, if it's
  accepted, gives just the items, answers, places and questions that it lists. So all of the above holds
  across a restart, and undoing an answer doesn't get a question asked twice.
- **No panics.** None of the calls in the table panics, short of running out of memory, whatever a
  snapshot holds.

terms.stet defines the words that these claims use, and laws.stet has those about several calls.

### Where the proofs stop

- They're checked for keys of Int.
- Ranks and winners are for the items and answers as they stand. Even in a complete ranking, they can
  change when an item comes or goes, or an answer is corrected or undone.
- `limit`, `crowding` and the number of places are each a `Size`. Passing a negative Int panics in your
  own code, so if you work out how many judges are free, write `ask(max(free, 0))`.
- A restored ranking only knows what its snapshot holds, so it may repeat a question that was asked
  after the snapshot was taken. Save after `ask`, before you hand its questions out.
- A snapshot from before the `asked` field only holds the questions that were unanswered, so an undo
  may get one of the others asked again.
- An undo takes back the verdicts that rested on that answer, so a settled item may be pending again.

### What's only tested

Most of these are tested against a model that lists every possible ranking of five items.

- Which questions `ask` chooses and how many it takes, what `crowding` holds back, that a pending item
  gets one at a time, and that items which tie don't get the same one.
- The order of `open_questions`, `pending` and `in_running`, and of the items that tie. That `order`,
  `winners`, `pending` and `in_running` list no item twice, and that no tier is empty.
- That a restart keeps those orders and the pending items' turns, that a snapshot which makes no sense
  is refused, and that questions and snapshots read back from JSON and bytes, including older snapshots.
- That an undo or a correction leaves as many items settled as it can.
- That calls stay quick when nearly every pair has been answered, and that 10 of 1,000 takes under a
  second, as does a correction among 1,000.
- Which refusal a bad key gets, which keys a refusal names, and how each refusal reads.
