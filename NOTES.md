# Notes

## Open questions about the spec
- **Do a removed item's answers still count?** Here they do. If A beat B and B beat C, then A beats
  C after B has left, and a chain may name B. Otherwise a removal would widen other items' bounds.
- **Is a key that comes back the same item?** Here it is. `put_back` returns it with all that was
  known of it, and `add` refuses the key, so that a revised essay can't inherit the old one's answers.
- **Can an accepted answer be taken back?** The spec doesn't say so, and the first answer wins,
  unless the caller strikes it from a snapshot.
- **May a question be asked again once its answer is struck?** Here it may not. Each question that the
  answer had closed is in `open_questions` again, so a caller who only uses `ask` has to look there
  after an undo. A snapshot that has no `asked` list only remembers its unanswered questions.
- **May a question be asked again once its item is put back?** Here it may not, though the caller may
  have canceled it when the item left. It's in `open_questions` again, and until it's answered it can
  hold up other items too. The alternative is for `ask` to return a reopened question a second time.
- **Is it the same question if it only differs by items that tie?** Here it is only while the first is
  open. If X was asked about B, and B leaves, X may be asked about an A that ties with B, though a late
  answer about B would do. The alternative is to wait for an answer about an item that has left.

## Rules that must always hold
1. The settled order agrees with every answer that was accepted.
2. Nobody is asked a question whose answer follows from earlier answers.
3. Nobody is asked the same question twice, even after a restart or an undo.
4. An answer is refused just when it contradicts earlier ones. The refusal shows a chain of accepted
   answers that it conflicts with, and changes nothing.
5. Nothing that's known is lost or made up, however late an answer comes and whoever settles or leaves.
6. An item's best and worst rank are exactly the best and worst that it could still take.
7. Every item settles if the questions get answered.

## Other rules
- A settled item stays settled until it's removed or an answer is undone, but its rank can still move
  while others are pending.
- Pending items get their turns in a shuffled order, which is the same for the same calls. Those that
  an undo has unsettled go first.
- A question closes when its answer follows from others, or when one of its items is removed.
- A question isn't asked while another is open that only differs from it by items that tie.
- An answer that was already known is accepted. It's kept once, and may appear in a later chain.
- An answer that compares an item with itself is refused, even if it says that they tie.
- If `bounds` has a choice of items that tie, it may name any of them.
- `restore` counts the questions in a snapshot's `asked`, and then its `unanswered`, as asked. One that's
  listed twice, either way round, counts once, as it was first listed.
