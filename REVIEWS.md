# Reviews

## 2027-01-08, at 60c9be7

**No bug found.**

### What was tried

All of it but the demo ran in a separate program that imports the package.

- 58,000 random steps with Text keys and 3 to 130 items, each checked against a separately written
  model. They mixed wrong, late and repeated answers, ties, 5,000 corrections, undos, removals, changes of
  places, and restarts through JSON and bytes. Nothing differed.
- 1,000 items from a known order: shuffled, sorted and reversed, from no ties to all tied, with 1, 10, 100
  or all places, and with answers coming back in different orders. Also raising the places, removing each
  winner in turn, and correcting an early slip once the ranking was complete. Every run completed, and
  the winners were right after each slip was corrected.
- Corrections among 1,000 took at most 0.1 s with every pair answered, and 0.3 s with two unordered halves.
  Among 10,000 they took 0.4 s with no ties, 1.4 s with five grades and 4.4 s with all tied. README.md gave
  only the first figure for 10,000.
- Odd keys (empty text, NUL, accents, the ends of Int, tuples, optionals and bytes) all read back from JSON
  and bytes, and no snapshot that was cut short did. The demo coped with bad replies and a repeated name.

### For the owner to decide

README.md or NOTES.md already names each of these gaps. Each was seen, and could hurt a user.

1. **Two slips can block each other's correction, even if judges only answer what `ask` gives.** Add A, B
   and C, and answer the three questions that come: A beats B, A beats C, B beats C. Say that all three
   really tie. Correcting to "A ties with B" works. Then "A ties with C" is refused because B beats C, and
   "B ties with C" because A beats C. The order stays [A, B], [C] until an answer is struck from a snapshot,
   which is the chore that the ticket set out to end. Should several answers be correctable at once?
2. **A correction can be refused,** though the ticket says that any verdict can be corrected to any other.
   After those same three answers, "C beats A" is refused with the chain A beats B, B beats C. The answer
   that its judge has disowned stays on record.
3. **A question can be open with no judge holding it.** Add A, B and C, and ask. Answer that A beats B and
   B beats C. The answer "C beats A" is refused, and isn't kept. Correct to "C beats B". Now `ask` gives
   nothing and the ranking isn't complete, so a loop that only calls `ask`, like README.md's second example,
   would never end. The caller has to find C against A in `open_questions`, and put it to a judge again.
4. **Judges can be asked what amounts to one question twice.** Add A, B and X, answer that A ties with B,
   and ask, which gives X against B. Remove B, and `ask` gives X against A. Put B back, and both are open.
5. **A removed item's answers can block a later one.** Answer that A beats B and B beats C, and remove B.
   "C beats A" is refused as an answer and as a correction, until an answer about B is corrected.
6. **With a snapshot that has no `asked` list,** striking an answer gets its question asked again.

### What's called proved

Each rule that README.md calls proved follows from its claims. One could mislead: it said that no call
panics, but the claims only cover arguments of the right type. `ask(judges - open_questions().size)`
compiles, and panics in the caller once that number is negative.
