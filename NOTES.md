# Notes

## Open questions about the spec
None.

## Rules that must always hold
An answer is *on record* once it's accepted, as it was last corrected, and until it's retracted. It's
retracted by `retract`, or by restoring a snapshot that leaves it out.

1. The settled order agrees with every answer on record.
2. What's known is exactly what follows from the answers on record. That holds however late an answer comes,
   whoever settles or leaves, however the number of places changes, and whatever is corrected or retracted.
3. Nobody is asked the same question twice, even after a restart. A closed question may be needed again when an
   answer is corrected or retracted, an item is put back or is back in the running, or the number of places
   changes. It's then in `open_questions` again, and until it's answered it can hold up other items too.
4. Nobody is asked a question whose answer follows from earlier answers, or about an item that's out of the
   running, which is one whose best rank is beyond the number of places.
5. An answer is refused just when it contradicts earlier ones, and a correction of one just when it
   contradicts the others. The refusal shows a chain of accepted answers that it conflicts with, and
   changes nothing.
6. Correcting or retracting an answer never changes or drops the answer about any other pair.
7. An item's best and worst rank are exactly the best and worst that it could still take.
8. The ranking completes if its open questions get answered. Every item in the running has then settled.
9. Once the ranking is complete, the winners are exactly the items that would rank within the places, at
   those ranks, however the other comparisons came out.

## Other rules

### Answers
- An answer that was already known is accepted. It's kept once, and may appear in a later chain.
- A corrected or retracted answer leaves no trace. If it comes again, it's accepted or refused as a new one
  would be, so the verdict from before a correction is refused as a contradiction.
- An answer that compares an item with itself is refused, even if it says that they tie. So is a snapshot
  with such an answer or question.
- A chain may name a removed item, though that item doesn't take up a place.

### Questions
- A question's first item is pending. Its second is settled, or in a knockout it may be a pending item with
  the same best rank, which then gets no other question meanwhile.
- Pending items get their turns in a shuffled order, which is the same for the same calls. Those that were
  unsettled by a correction or a retraction go first. In a knockout, that only decides between items with the
  same best rank and as many wins and ties: the best rank goes first, and then the fewest of those.
- A pending item in the running that has lost to all the settled ones in the running, and has no rival in a
  knockout, gets no question until another has settled, or is back in.
- An item that may still go either side of n settled ones isn't asked about one that's already the second item of
  n + `crowding` open questions. Until it has beaten a settled one, its n also counts the pending items that
  are out of the running, but n is never more than twice the defeats that would put the settled one out.
- Two questions that only differ by items that tie count as the same only while the first is open, so judges
  can be asked what amounts to one question twice. If X was asked about B, and B is removed, X may be asked
  about an A that ties with B. If B is then put back, both are open.

### The order
- After a correction, items can stay settled even if their order has changed. Where a correction or a
  retraction leaves a choice of which stay settled, any of the largest groups may.
- If `bounds` has a choice of items that tie, it may name any of them.

### Snapshots
- A snapshot lists a corrected answer last, as the newest.
- `restore` counts the questions in a snapshot's `asked`, and then its `unanswered`, as asked. One that's
  listed twice, either way round, counts once, as it was first listed.
