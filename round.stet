// The questions that one call of `ask` has chosen so far, along with those that were already open.
import bitset { BitSet }
import ./board { Board }
import ./knowledge { Id }
import ./pair { Pair, are_distinct, is_about, is_needed, is_same_pair, is_same_question }

pub type Round {
  pub readonly limit: Size,
  pub readonly crowding: Size,
  pub readonly open: List<Pair>,  // Those that were already open, and then the chosen ones.
  already_open: Size,
  waiting: BitSet,  // The items that an open question is about.
  opponent_counts: Map<Id, Int>,
}
  claim @already_open <= @open.size
  claim are_all_in(@waiting, @open)
  claim every _, count in @opponent_counts { 0 <= count <= @open.size }

pub fn Round.new(take open: List<Pair>, limit: Size, crowding: Size) -> Round {
  claim result.open == open and result.chosen() == []
  claim result.limit == limit and result.crowding == crowding

  var waiting = BitSet.new(), opponent_counts = Map<Id, Int>()
  for at, pair in open {
    invariant every _, count in opponent_counts { 0 <= count <= at }

    waiting.add(pair.item)
    waiting.add(pair.opponent)
    opponent_counts.increment(pair.opponent)
  }

  Round { limit, crowding, already_open: open.size, open, waiting, opponent_counts }
}

pub fn Round.is_full(self) -> Bool { @open.size - @already_open >= @limit }

// A pending item gets one question at a time, so it isn't given another while it's waiting.
pub fn Round.is_waiting(self, id: Id) -> Bool { @waiting.has(id) }

// How many open questions have this item as their opponent.
pub fn Round.questions_against(self, id: Id) -> Int { @opponent_counts.get(id) else 0 }

// Chooses a pair, unless the answer to an open question would answer it too.
pub inline fn Round.offer(edit self, board: Board, pair: Pair) {
  claim @limit == old @limit and @crowding == old @crowding
  claim if (old @open).any(other => is_same_question(board.knowledge, pair, other)) {
    identical(self, old self)
  } else {
    @open == old @open + [pair] and @chosen() == (old self).chosen() + [pair]
  }

  if @open.any(other => is_same_question(board.knowledge, pair, other)) { return }
  @waiting.add(pair.item)
  @waiting.add(pair.opponent)
  @opponent_counts.increment(pair.opponent)
  @open.push(pair)
}

pub fn Round.finish(take self) -> List<Pair> {
  claim result == (old self).chosen()

  @open.remove_range(0, @already_open)
  @open
}

// The words that claims about a round are written in.

pub spec fn Round.chosen(self) -> [Pair] { @open[@already_open..] }

spec fn are_all_in(ids: BitSet, pairs: [Pair]) -> Bool {
  every id: Id {
    if ids.has(id) {
      any pair in pairs { id == pair.item or id == pair.opponent }
    }
  }
}

// Whether all that has happened since `start` is that new and needed pairs were chosen, within the
// limit.
pub spec fn Round.follows(self, start: Round, board: Board) -> Bool {
  @limit == start.limit
    and @crowding == start.crowding
    and @open == start.open + @chosen()
    and @chosen().size <= @limit
    and are_distinct(@chosen())
    and every pair in @chosen() {
      is_needed(board, pair) and every other in start.open { not is_same_pair(pair, other) }
    }
}

// Whether each of these items that can be asked about has an open question, or ties with one that
// has. That's only expected until more than `crowding` are open.
pub spec fn Round.serves(self, board: Board, items: [Id]) -> Bool {
  @open.size > @crowding or every item in items {
    not board.can_be_asked(item) or any pair in @open { is_about(board.knowledge, pair, item) }
  }
}
