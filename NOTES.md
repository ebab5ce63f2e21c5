# Notes

## Open questions about the spec
None.

## Rules that must always hold
1. The settled order agrees with every answer that was accepted, as it was last corrected, unless it has
   been taken back.
2. Nobody is asked a question whose answer follows from earlier answers.
3. Nobody is asked the same question twice, even after a restart, an undo, a correction or a change in the
   number of places. An *undo* takes an answer back, by `retract` or by striking it from a snapshot.
4. An answer is refused just when it contradicts earlier ones, and a correction of one just when it
   contradicts the others. The refusal shows a chain of accepted answers that it conflicts with, and
   changes nothing.
5. Nothing that's known is lost or made up, however late an answer comes, whoever settles or leaves,
   and however the number of places changes.
6. An item's best and worst rank are exactly the best and worst that it could still take.
7. The ranking completes if its open questions get answered. Every item in the running has then settled.
8. Nobody is asked about an item that's out of the running, which is one whose best rank is beyond the
   number of places.
9. Once the ranking is complete, the winners are exactly the items that would rank within the places, at
   those ranks, however the other comparisons came out.
10. After a correction or an undo, nothing is still known that rested only on the old answer, and all that
    follows from the other answers is still known.
11. A correction or an undo never changes or drops the answer about any other pair.

## Other rules
- A removed item's answers still count. If A beat B and B beat C, then A beats C after B has left, and
  a chain may name B. But B doesn't take up a place.
- A key that comes back is the same item. `put_back` returns it with all that was known of it, and `add`
  refuses the key.
- A snapshot lists a corrected answer last, as the newest.
- Only a pair whose own answer is on record can be corrected or taken back, even if its verdict follows from
  others. Its items may be removed or out of the running. Giving the verdict that's on record changes nothing.
- An answer that was taken back leaves no trace, so it's treated as a new one if it comes again.
- Once an answer is corrected, the old verdict is refused like any other contradiction if it comes again.
- A question isn't asked again once its answer is undone or corrected. Each one that the answer had closed
  is in `open_questions` again, if it's still needed. A snapshot that has no `asked` list only remembers
  its unanswered questions.
- A question isn't asked again once its item is put back, or is back in the running. It's in
  `open_questions` again, and until it's answered it can hold up other items too.
- Two questions that only differ by items that tie count as the same only while the first is open. If X
  was asked about B, and B leaves, X may be asked about an A that ties with B.
- A settled item stays settled until it's removed, or an answer is undone or corrected, but its rank can
  still move while others are pending.
- After a correction or an undo, as many settled items as can stay settled do, even if their order has changed.
  Where there's a choice, any of the largest groups may stay.
- Pending items get their turns in a shuffled order, which is the same for the same calls. Those that
  an undo or a correction has unsettled go first. In a knockout, that only decides between items with the
  same best rank and as many wins and ties: the best rank goes first, and then the fewest of those.
- A question's first item is pending. Its second is settled, or in a knockout it may be a pending item with
  the same best rank, which then gets no other question meanwhile.
- A pending item in the running that has lost to all the settled ones in the running, and has no rival in a
  knockout, gets no question until another has settled, or is back in.
- A question closes when its answer follows from others, or when one of its items is removed or goes
  out of the running.
- An answer that was already known is accepted. It's kept once, and may appear in a later chain.
- An answer that compares an item with itself is refused, even if it says that they tie. So is a snapshot
  with such an answer or question.
- If `bounds` has a choice of items that tie, it may name any of them.
- `restore` counts the questions in a snapshot's `asked`, and then its `unanswered`, as asked. One that's
  listed twice, either way round, counts once, as it was first listed.
