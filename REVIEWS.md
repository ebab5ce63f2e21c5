# Reviews

## 2027-01-08, at 60c9be7

**No bug found.**

### What was tried

All of it but the demo ran in a separate program that imports the package.

- 58,000 random steps with Text keys and 3 to 130 items, each checked against a separately written
  model. They mixed wrong, late and repeated answers, ties, 5,000 corrections, undos, removals, changes of
  places, and restarts through JSON and bytes. Nothing differed.
- 1,000 items from a known order: shuffled, sorted and reversed, from no ties to all tied, with 1, 10, 100
  or all places, and with answers coming back in different orders. Also raising the places, removing each
  winner in turn, and correcting an early slip once the ranking was complete. Every run completed, and
  the winners were right after each slip was corrected.
- Corrections among 1,000 took at most 0.1 s with every pair answered, and 0.3 s with two unordered halves.
  Among 10,000 they took 0.4 s with no ties, 1.4 s with five grades and 4.4 s with all tied. README.md gave
  only the first figure for 10,000.
- Odd keys (empty text, NUL, accents, the ends of Int, tuples, optionals and bytes) all read back from JSON
  and bytes, and no snapshot that was cut short did. The demo coped with bad replies and a repeated name.

### For the owner to decide

README.md or NOTES.md already names each of these gaps. Each was seen, and could hurt a user.

1. **Two slips can block each other's correction, even if judges only answer what `ask` gives.** Add A, B
   and C, and answer the three questions that come: A beats B, A beats C, B beats C. Say that all three
   really tie. Correcting to "A ties with B" works. Then "A ties with C" is refused because B beats C, and
   "B ties with C" because A beats C. The order stays [A, B], [C] until an answer is struck from a snapshot,
   which is the chore that the ticket set out to end. Should several answers be correctable at once?
2. **A correction can be refused,** though the ticket says that any verdict can be corrected to any other.
   After those same three answers, "C beats A" is refused with the chain A beats B, B beats C. The answer
   that its judge has disowned stays on record.
3. **A question can be open with no judge holding it.** Add A, B and C, and ask. Answer that A beats B and
   B beats C. The answer "C beats A" is refused, and isn't kept. Correct to "C beats B". Now `ask` gives
   nothing and the ranking isn't complete, so a loop that only calls `ask`, like README.md's second example,
   would never end. The caller has to find C against A in `open_questions`, and put it to a judge again.
4. **Judges can be asked what amounts to one question twice.** Add A, B and X, answer that A ties with B,
   and ask, which gives X against B. Remove B, and `ask` gives X against A. Put B back, and both are open.
5. **A removed item's answers can block a later one.** Answer that A beats B and B beats C, and remove B.
   "C beats A" is refused as an answer and as a correction, until an answer about B is corrected.
6. **With a snapshot that has no `asked` list,** striking an answer gets its question asked again.

### What's called proved

Each rule that README.md calls proved follows from its claims. One could mislead: it said that no call
panics, but the claims only cover arguments of the right type. `ask(judges - open_questions().size)`
compiles, and panics in the caller once that number is negative.

## 2027-01-08, second review, at 22cd35b

**One bug, in how many questions are asked.** No wrong order, lost answer or panic was found.

### Bug: finding the winners one after another asks up to a quarter of all pairs

**Input.** Set one place, and add 1 to 1,000. The smaller number always wins. Ask and answer until the
ranking is complete, as README.md's second example does. Then raise the places by one, complete it again,
and so on. Keeping one place and removing each winner in turn gives the same counts.

**Right answer.** No more questions than about what a full order takes, and far fewer for the first few
places. Places are there to save judges' time: README.md says that the loop "ends sooner", and offers both
raising the number and removing an item with no word on their cost. A knockout would need 999 questions for
the first place and at most 10 for each after it, all between items in the running.

**What it did.** The winners are right, but each further place takes hundreds of questions.

| Places found | `ask()`, place by place | `ask()`, set at the start | `ask(1)`, place by place | `ask(1)`, set at the start |
|-:|-:|-:|-:|-:|
| 10 | 5,478 | 1,544 | 7,153 | 1,128 |
| 20 | 8,628 | 1,520 | 13,521 | 1,324 |
| 1,000 | 132,960 | 8,931 | 246,910 | 8,589 |

Shuffled items do the same. Over 20 shuffles, the top 50 took 12,022 questions on average with `ask()`, and
24,775 with `ask(1)`. Both are more than ordering all 1,000.

### For the owner to decide

7. **Calling `ask()` with no limit after each answer can cost 40 times what README.md warns of.** It advises
   a limit, and says that 10 of 1,000 otherwise takes about 3,000 questions, or 6,000 with cancelling. That
   depends on the order of the answers. Set ten places and add 1 to 1,000, where the larger wins, as with
   drafts that improve. Always answer the outstanding question whose `first` is lowest, as a judge would
   from a sorted list. It hands out 122,106 questions and spends 28 s in the package, against 9,890 and
   0.2 s with no places set. Cancelling those that close still hands out 123,249, of which 3,102 get answered.
   With ten out at a time it takes 1,228. Should `ask` hold these back itself, or README.md warn more strongly?

### What was tried

The first review checked that runs end with the right answer, so this one mostly counted their questions.
All of it ran in a separate program that imports the package.

- 1,000 items with 1, 10, 100 or all places, several numbers of judges and six orders of answering. Also
  items that arrive during the judging, which took up to 66,116 questions for ten places when `ask` had no
  limit, as in 7. A `crowding` of 1,000 took 11,297 questions for a full order, or 342,112 if each round was
  answered in order of merit.
- 500,000 random steps on ten items, each made on both the ranking and a freshly restored copy. The two
  never differed. Each of 64,000 corrections left the same open questions and winners as an undo and a new
  answer. They and 81,000 undos kept as many items settled as a search of every subset could.
- Keys that are records, variants, lists, decimals and u64s beyond 2^53, with questions and snapshots
  passed through JSON in every round. A 9 MB snapshot of 10,000 items read back from JSON, and from bytes.
- Every one-bit change to a small snapshot, in both forms. None panicked or gave a ranking that couldn't be
  finished. 56 of 10,672 were valid snapshots with other winners, so guarding the file is up to the caller.
- Corrections among 1,000 items in 3 to 1,000 layers took at most 0.2 s, and 0.4 s in a full order from
  which 9,000 others had been removed.
