// Why counting gives exactly the best and worst rank that an item could take.
part of board

proof fn rank_is_bounded(knowledge: Knowledge, outcome: [Int], items: [Id], id: Id) {
  require id < outcome.size, every other in items { other < outcome.size }
  require every other in items {
    (knowledge.verdict(other, id) != :beats or outcome[other] < outcome[id])
      and (not knowledge.is_at_least(id, other) or outcome[id] <= outcome[other])
  }

  claim 1 + items.count(other => knowledge.verdict(other, id) == :beats)
    <= rank_in(outcome, items, id)
  claim rank_in(outcome, items, id)
    <= 1 + items.count(other => not knowledge.is_at_least(id, other))

  if items.size > 0 {
    rank_is_bounded(knowledge, outcome, items[..items.size - 1], id)
  }
}

proof fn ends_are_reached(knowledge: Knowledge, items: [Id], id: Id) {
  require id < knowledge.size(), every other in items { other < knowledge.size() }
  claim rank_in(knowledge.best_outcome(id), items, id)
    == 1 + items.count(other => knowledge.verdict(other, id) == :beats)
  claim rank_in(knowledge.worst_outcome(id), items, id)
    == 1 + items.count(other => not knowledge.is_at_least(id, other))

  if items.size > 0 { ends_are_reached(knowledge, items[..items.size - 1], id) }
}
