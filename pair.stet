// A question about two numbered items.
import ./board { Board }
import ./knowledge { Id, Knowledge }

// When it's asked, `item` is pending. Its `opponent` is either a *pivot*, which is a settled item
// that its search has reached, or a *rival*, which is a pending item that it meets in a knockout.
pub data Pair { item: Id, opponent: Id }

pub fn Pair.unordered(self) -> (Id, Id) { (min(@item, @opponent), max(@item, @opponent)) }

pub fn Pair.is_in_running(self, board: Board) -> Bool {
  board.is_in_running(@item) and board.is_in_running(@opponent)
}

// Items that tie can stand in for each other, so two different pairs may have to get one answer.
pub fn is_same_question(knowledge: Knowledge, a: Pair, b: Pair) -> Bool {
  (knowledge.ties(a.item, b.item) and knowledge.ties(a.opponent, b.opponent))
    or (knowledge.ties(a.item, b.opponent) and knowledge.ties(a.opponent, b.item))
}

// The words that claims about pairs are written in.

pub spec fn is_needed(board: Board, pair: Pair) -> Bool {
  pair.is_in_running(board) and not board.knowledge.is_known(pair.item, pair.opponent)
}

// Whether a pair has this item, or one that ties with it.
pub spec fn is_about(knowledge: Knowledge, pair: Pair, id: Id) -> Bool {
  knowledge.ties(id, pair.item) or knowledge.ties(id, pair.opponent)
}

pub spec fn is_same_pair(a: Pair, b: Pair) -> Bool {
  (a.item == b.item and a.opponent == b.opponent) or (a.item == b.opponent and a.opponent == b.item)
}

pub spec fn are_distinct(pairs: [Pair]) -> Bool {
  every j in 0..pairs.size {
    every i in 0..j { not is_same_pair(pairs[i], pairs[j]) }
  }
}
