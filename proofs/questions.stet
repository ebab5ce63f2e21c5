// Why the list of unanswered pairs stays right, and has none twice.
part of questions

// What's known only grows, so it's enough to look again at the pairs that were unanswered.
pub proof fn closed_stay_closed(pairs: [Pair], before: Knowledge, after: Knowledge) {
  require after.extends(before)
  claim pairs.filter(pair => not after.is_known(pair.item, pair.opponent))
    == pairs
      .filter(pair => not before.is_known(pair.item, pair.opponent))
      .filter(pair => not after.is_known(pair.item, pair.opponent))

  if pairs.size > 0 { closed_stay_closed(pairs[..pairs.size - 1], before, after) }
}

proof fn filter_keeps_distinct(pairs: [Pair], keeps: fn(Pair) -> Bool) {
  require are_distinct(pairs)
  claim are_distinct(pairs.filter(keeps))
}
