// Chooses the questions to ask, and remembers those that are still out.
//
// Each pending item does its own binary search of the settled order, one question at a time.
import bitset { BitSet }
import ./board { Board }
import ./knowledge { Id, Knowledge }

// When it's asked, `item` is pending and `pivot` is settled.
pub data Pair { item: Id, pivot: Id }

fn Pair.unordered(self) -> (Id, Id) { (min(@item, @pivot), max(@item, @pivot)) }

// The pairs that have been asked, oldest first, and whose answers aren't known yet. A pair stays
// here when one of its items is removed, so that it isn't asked again if the item comes back.
pub type Questions { pub readonly unanswered: List<Pair> }
  claim are_distinct(@unanswered)

// A pair that's listed again, either way round, counts once.
pub fn Questions.of(pairs: [Pair]) -> Questions {
  var unanswered = List<Pair>(), seen = Set<(Id, Id)>()
  for pair in pairs {
    invariant every other in unanswered { seen.has(other.unordered()) }

    if seen.add(pair.unordered()) { unanswered.push(pair) }
  }

  Questions { unanswered }
}

// The unanswered pairs whose items are both on the board.
pub fn Questions.open(self, board: Board) -> List<Pair> {
  @unanswered.filter(pair => board.has(pair.item) and board.has(pair.pivot))
}

// Returns up to `limit` new questions, for pending items that aren't waiting for an answer.
pub fn Questions.ask(edit self, board: Board, limit: Size, crowding: Size) -> List<Pair> {
  claim @unanswered == old @unanswered + result and result.size <= limit
  claim every pair in result { is_needed(board, pair) }
  claim every pair in result {
    every other in old @unanswered { not is_same_pair(pair, other) }
  }

  claim are_distinct(result)

  var open = @open(board), waiting = BitSet.new(), crowds = Map<Id, Int>()
  for pair in open {
    waiting.add(pair.item)
    waiting.add(pair.pivot)
    crowds.increment(pair.pivot)
  }

  var asked = List<Pair>()
  for item in board.pending {
    invariant asked.size <= limit and are_distinct(asked)
    invariant every pair in asked { is_needed(board, pair) and open.has(pair) }
    invariant every pair in @unanswered {
      if board.has(pair.item) and board.has(pair.pivot) { open.has(pair) }
    }

    invariant every pair in asked {
      every other in @unanswered { not is_same_pair(pair, other) }
    }

    if asked.size >= limit { break }
    if waiting.has(item) { continue }
    window = board.window(item)
    pair = Pair { item, pivot: board.settled[(window.from + window.to) / 2] }

    // Only one item can settle in a gap at a time. If any number could search the same few gaps,
    // they'd all be asked about each one that got there first, which can take n²/2 questions.
    if (crowds.get(pair.pivot) else 0) - (window.to - window.from) >= crowding { continue }
    if open.any(other => is_same_question(board.knowledge, pair, other)) { continue }

    crowds.increment(pair.pivot)
    open.push(pair)
    asked.push(pair)
  }

  @unanswered.extend(asked)
  asked
}

// Drops each question whose answer has been given, or follows from those that have.
pub fn Questions.drop_known(edit self, knowledge: Knowledge) {
  @unanswered.retain(pair => not knowledge.is_known(pair.item, pair.pivot))
}

// Items that tie can stand in for each other, so two different pairs may have to get one answer.
fn is_same_question(knowledge: Knowledge, a: Pair, b: Pair) -> Bool {
  (knowledge.ties(a.item, b.item) and knowledge.ties(a.pivot, b.pivot))
    or (knowledge.ties(a.item, b.pivot) and knowledge.ties(a.pivot, b.item))
}

pub spec fn is_needed(board: Board, pair: Pair) -> Bool {
  board.has(pair.item)
    and board.has(pair.pivot)
    and not board.knowledge.is_known(pair.item, pair.pivot)
}

pub spec fn is_same_pair(a: Pair, b: Pair) -> Bool {
  (a.item == b.item and a.pivot == b.pivot) or (a.item == b.pivot and a.pivot == b.item)
}

pub spec fn are_distinct(pairs: [Pair]) -> Bool {
  every j in 0..pairs.size {
    every i in 0..j { not is_same_pair(pairs[i], pairs[j]) }
  }
}
