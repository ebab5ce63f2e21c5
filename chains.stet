// Explains how one item is known to beat or tie another.
//
// It has its own breadth-first search, since `graph`'s makes no claims for a proof to build on.
part proofs/chains

import ./knowledge { Id, Knowledge, Link, is_step, outcome_fits }

// The search reached an item by `distance` answers, and the last of them led from `previous`.
data Visit { distance: Size, previous: Id }

// Returns the fewest answers that lead from `upper` down to `lower`.
pub fn shortest_chain(knowledge: Knowledge, upper: Id, lower: Id) -> List<Link> {
  require upper != lower, knowledge.is_at_least(upper, lower)
  claim never panics
  claim terminates
  claim is_chain(knowledge, result, upper, lower)
  claim every other: List<Link> {
    if is_chain(knowledge, other, upper, lower) { result.size <= other.size }
  }

  visits = search(knowledge, upper, lower)
  proof known_is_visited(knowledge, visits, upper, lower)
  prove every other: List<Link> {
    if is_chain(knowledge, other, upper, lower) { is_within(visits, lower, other.size) }
  } by {
    chain_is_no_shorter(knowledge, visits, other, upper, lower, lower)
  }

  trace_back(knowledge, visits, upper, lower)
}

// Visits the items that answers lead to from `start`, nearest first, until it reaches `end`.
fn search(knowledge: Knowledge, start: Id, end: Id) -> List<Visit?> {
  require start < knowledge.size(), end < knowledge.size()
  claim is_tree(knowledge, result, start)
  claim is_explored_until(knowledge, result, end)

  var visits = List<Visit?>.filled(knowledge.size(), none), queue: List<Id> = [start]
  visits[start] = Visit { distance: 0, previous: start }
  for at in 0..knowledge.size() {
    invariant at <= queue.size and unvisited(visits) + queue.size == knowledge.size()
    invariant is_tree(knowledge, visits, start) and is_queue(visits, queue)
    invariant every id in queue[..at] { is_explored(knowledge, visits, id) }
    invariant every id in queue { is_within(visits, id, at) }
    invariant if at < queue.size {
      every id in queue { is_within(visits, id, distance_of(visits, queue[at]) + 1) }
    }

    if visits[end] is not none { break }
    previous = queue.get(at) else break
    Visit { distance, .. } = visits[previous] else panic("an item is visited as it's queued")
    visit = Visit { distance: distance + 1, previous }
    queue.extend(visit_new(edit visits, knowledge.successors[previous], visit))
  }

  visits
}

// Visits those of the items that weren't reached before, and returns them.
fn visit_new(edit visits: [Visit?], ids: [Id], visit: Visit) -> List<Id> {
  proved require every id in ids { id < visits.size }
  claim every id: Id {
    result.has(id) == (ids.has(id) and not is_visited(old visits, id))
  }

  claim every id in 0..visits.size {
    visits[id] == if result.has(id) { some(visit) } else { (old visits)[id] }
  }

  claim unvisited(visits) + result.size == unvisited(old visits)

  var found = List<Id>()
  for id in ids {
    invariant every other in 0..visits.size {
      visits[other] == if found.has(other) { some(visit) } else { (old visits)[other] }
    }

    if visits[id] is none {
      visits[id] = visit
      found.push(id)
    }
  }

  found
}

fn trace_back(knowledge: Knowledge, visits: [Visit?], start: Id, end: Id) -> List<Link> {
  proved require is_tree(knowledge, visits, start) and start != end and is_visited(visits, end)
  claim is_chain(knowledge, result, start, end) and result.size == distance_of(visits, end)

  Visit { distance, .. } = visits[end] else panic("all that's known follows from a chain")
  var chain = List<Link>(), id = end
  for traced in 0..distance {
    invariant chain.size == traced and is_visited(visits, id)
    invariant traced + distance_of(visits, id) == distance
    invariant every link in chain { knowledge.was_told(link.upper, link.verdict(), link.lower) }
    invariant every at in 1..chain.size { chain[at].lower == chain[at - 1].upper }
    invariant if chain.last() is some(last) {
      last.upper == id and chain[0].lower == end
    } else {
      id == end
    }

    Visit { previous, .. } = visits[id] else panic("each visit follows another")
    chain.push(Link { upper: previous, lower: id, is_tie: knowledge.is_at_least(id, previous) })
    id = previous
  }

  chain.reverse()
  chain
}

// Each link is a recorded answer, and its lower item is the next link's upper one. So a tie may be
// turned around.
pub spec fn is_chain(knowledge: Knowledge, chain: [Link], upper: Id, lower: Id) -> Bool {
  chain.size > 0
    and chain[0].upper == upper
    and chain[chain.size - 1].lower == lower
    and (every at in 1..chain.size { chain[at - 1].lower == chain[at].upper })
    and every link in chain { knowledge.was_told(link.upper, link.verdict(), link.lower) }
}
