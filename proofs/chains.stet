// What the search keeps true, and why that makes its chain a shortest one.
part of chains

spec fn is_visited(visits: [Visit?], id: Id) -> Bool { id < visits.size and visits[id] is not none }

spec fn unvisited(visits: [Visit?]) -> Int { visits.count(visit => visit is none) }

spec fn distance_of(visits: [Visit?], id: Id) -> Int {
  if id < visits.size and visits[id] is some(visit) { visit.distance } else { 0 }
}

spec fn is_within(visits: [Visit?], id: Id, distance: Int) -> Bool {
  is_visited(visits, id) and distance_of(visits, id) <= distance
}

// Each visit but the first is one answer on from another.
spec fn is_tree(knowledge: Knowledge, visits: [Visit?], start: Id) -> Bool {
  visits.size == knowledge.size() and is_within(visits, start, 0) and every id in 0..visits.size {
    if id != start and visits[id] is some(visit) {
      is_step(knowledge.links, visit.previous, id)
        and is_visited(visits, visit.previous)
        and visit.distance == distance_of(visits, visit.previous) + 1
    }
  }
}

// It has just the items that were visited, nearest first.
spec fn is_queue(visits: [Visit?], queue: [Id]) -> Bool {
  (every id: Id { queue.has(id) == is_visited(visits, id) }) and every j in 0..queue.size {
    every i in 0..j {
      distance_of(visits, queue[i]) <= distance_of(visits, queue[j])
    }
  }
}

// If an item was visited, then each one that it leads to is at most one answer further.
spec fn is_explored(knowledge: Knowledge, visits: [Visit?], id: Id) -> Bool {
  every to: Id {
    if is_visited(visits, id) and is_step(knowledge.links, id, to) {
      is_within(visits, to, distance_of(visits, id) + 1)
    }
  }
}

// Each item was explored, unless going on from it couldn't have reached `end` any sooner.
spec fn is_explored_until(knowledge: Knowledge, visits: [Visit?], end: Id) -> Bool {
  every id in 0..visits.size {
    is_explored(knowledge, visits, id) or is_within(visits, end, distance_of(visits, id) + 1)
  }
}

// If `lower` weren't visited, an outcome could put it before all that were, including `upper`.
proof fn known_is_visited(knowledge: Knowledge, visits: [Visit?], upper: Id, lower: Id) {
  require is_tree(knowledge, visits, upper), knowledge.is_at_least(upper, lower)
  require is_explored_until(knowledge, visits, lower)
  claim is_visited(visits, lower)

  if is_visited(visits, lower) { return }
  is_last = visits.map(visit => visit is not none)
  prove every link in knowledge.links {
    is_step(knowledge.links, link.upper, link.lower)
      and (not link.is_tie or is_step(knowledge.links, link.lower, link.upper))
  }

  outcome_fits(knowledge, is_last)
}

proof fn chain_is_no_shorter(
  knowledge: Knowledge,
  visits: [Visit?],
  chain: [Link],
  upper: Id,
  lower: Id,
  end: Id,
) {
  require is_within(visits, upper, 0), is_chain(knowledge, chain, upper, lower)
  require is_explored_until(knowledge, visits, end)
  decreases chain.size
  claim is_within(visits, lower, chain.size) or is_within(visits, end, chain.size)

  last = chain[chain.size - 1]
  if chain.size > 1 {
    chain_is_no_shorter(knowledge, visits, chain[..chain.size - 1], upper, last.upper, end)
  }
}
