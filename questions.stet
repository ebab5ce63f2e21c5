// Chooses the questions to ask, and remembers all that it has asked.
//
// Each call of `ask` is a round, which either a knockout or the search fills with questions.
part proofs/questions

import ./board { Board, someone_can_be_asked }
import ./knockout { Knockout }
import ./knowledge { Id, Knowledge }
import ./pair { Pair, are_distinct, is_about, is_needed, is_same_pair }
import ./round { Round }
import ./search { Search }

pub type Questions {
  // Every pair that's been asked, oldest first. None is forgotten, since its answer may be needed
  // again when an item is put back or another answer is corrected or retracted.
  pub readonly asked: List<Pair>,
  // Those whose answers aren't known, kept apart so that no call has to search them all.
  pub readonly unanswered: List<Pair>,
}

// A pair that's listed again, either way round, counts once.
pub fn Questions.of(pairs: [Pair], knowledge: Knowledge) -> Questions {
  claim result.is_valid(knowledge)
  claim every pair in result.asked { pairs.has(pair) }
  claim every pair in pairs {
    any other in result.asked { is_same_pair(pair, other) }
  }

  var asked = List<Pair>(), seen = Set<(Id, Id)>()
  for pair in pairs {
    invariant every ids in seen {
      any other in asked { other.unordered() == ids }
    }

    invariant every other in asked { seen.has(other.unordered()) }

    if seen.add(pair.unordered()) { asked.push(pair) }
  }

  unanswered = asked.filter(pair => not knowledge.is_known(pair.item, pair.opponent))
  Questions { asked, unanswered }
}

// The unanswered pairs whose items are both in the running.
pub fn Questions.open(self, board: Board) -> List<Pair> {
  claim if @is_valid(board.knowledge) {
    every pair: Pair {
      result.has(pair) == (@asked.has(pair) and is_needed(board, pair))
    }
  }

  claim if @is_valid(board.knowledge) { are_distinct(result) } by {
    // The pairs that were asked are distinct, so those that aren't known are too.
    filter_keeps_distinct(@asked, pair => not board.knowledge.is_known(pair.item, pair.opponent))

    // That gives `unanswered`, which is filtered in turn.
    filter_keeps_distinct(@unanswered, pair => pair.is_in_running(board))
  }

  @unanswered.filter(pair => pair.is_in_running(board))
}

// Returns up to `limit` new questions, for pending items that aren't waiting for an answer.
pub fn Questions.ask(edit self, board: Board, limit: Size, crowding: Size) -> List<Pair> {
  claim never panics
  claim if (old self).is_valid(board.knowledge) { @is_valid(board.knowledge) }
  claim @asked == old @asked + result and result.size <= limit
  claim every pair in result { is_needed(board, pair) }
  claim if result.size < limit and @open(board).size <= crowding {
    every item in board.pending {
      not board.can_be_asked(item)
        or any pair in @open(board) { is_about(board.knowledge, pair, item) }
    }
  }

  claim if limit > 0 and not board.is_complete() { @open(board).size > 0 } by {
    someone_can_be_asked(board)
  }

  var round = Round.new(@open(board), limit, crowding)
  if Knockout.of(board) is some(knockout) {
    knockout.fill(board, edit round)
  } else {
    Search.of(board).fill(board, edit round)
  }

  chosen = round.finish()
  proof filter_all(chosen, pair => pair.is_in_running(board))
  @asked.extend(chosen)
  @unanswered.extend(chosen)
  chosen
}

// Drops each question whose answer has been given, or follows from those that have.
pub fn Questions.drop_known(edit self, knowledge: Knowledge) {
  @unanswered.retain(pair => not knowledge.is_known(pair.item, pair.opponent))
}

// Looks again at every question, since one that was closed may not be known once an answer is gone.
pub fn Questions.reopen(edit self, knowledge: Knowledge) {
  @unanswered = @asked.filter(pair => not knowledge.is_known(pair.item, pair.opponent))
}

// Whether no pair was asked twice, and `unanswered` has kept up with what's known.
pub spec fn Questions.is_valid(self, knowledge: Knowledge) -> Bool {
  are_distinct(@asked)
    and @unanswered == @asked.filter(pair => not knowledge.is_known(pair.item, pair.opponent))
}
