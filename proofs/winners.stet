// Why `winners` picks the right items, and why a complete board has its places decided.
part of board

proof fn ranks_meet_when_known(knowledge: Knowledge, items: [Id], id: Id) {
  spec behind = count_unbeaten(knowledge, items, id)

  claim count_ahead(knowledge, items, id) <= behind
  claim (count_ahead(knowledge, items, id) == behind)
    == every other in items { knowledge.is_known(id, other) }

  if items.size > 0 {
    ranks_meet_when_known(knowledge, items[..items.size - 1], id)
  }
}

// An item's best and worst rank are equal just when it has settled and is known against all that
// haven't.
proof fn decided_when_known(board: Board, id: Id) {
  require board.has(id)
  claim board.is_decided(id)
    == (board.settled.has(id)
      and every other in board.pending { board.knowledge.is_known(id, other) })

  ranks_meet_when_known(board.knowledge, board.settled + board.pending, id)
  prove every other in board.settled { (board.settled + board.pending).has(other) }
  prove every other in board.pending { (board.settled + board.pending).has(other) }
}

pub proof fn complete_is_decided(board: Board, id: Id) {
  require board.is_complete(), board.is_in_running(id)
  claim board.is_winner(id)

  better_is_in_running(board)
  prove every other in board.pending { board.knowledge.is_known(id, other) } by {
    if not board.knowledge.is_known(id, other) { contender_is_in_running(board, id, other) }
  }

  prove board.settled.has(id) and board.has_won(id)
  won_when_decided(board, id)
}

proof fn better_has_won(board: Board, upper: Id, lower: Id) {
  require board.has(upper), board.knowledge.is_at_least(upper, lower), board.has_won(lower)
  claim board.has_won(upper)

  better_is_in_running(board)
  prove every other in board.pending { board.knowledge.verdict(upper, other) == :beats } by {
    knowledge.verdicts_join(board.knowledge, upper, lower, other)
  }
}

// The test that `winners` makes picks out the items in the running that have no undecided place
// above them.
proof fn won_when_decided(board: Board, id: Id) {
  claim (board.settled.has(id) and board.has_won(id)) == board.is_winner(id)

  if board.settled.has(id) and board.has_won(id) {
    prove every other: Id {
      if board.has(other) and board.knowledge.verdict(id, other) != :beats {
        board.is_decided(other)
      }
    } by {
      prove board.settled.has(other) and board.knowledge.is_at_least(other, id)
      better_has_won(board, other, id)
      decided_when_known(board, other)
    }
  }

  if board.is_winner(id) {
    decided_when_known(board, id)
    prove every other in board.pending { board.knowledge.verdict(id, other) == :beats } by {
      decided_when_known(board, other)
    }
  }
}

pub proof fn winners_come_first(board: Board, id: Id, other: Id) {
  require board.is_winner(id), board.has(other), board.knowledge.verdict(id, other) != :beats
  claim board.is_winner(other)

  won_when_decided(board, id)
  won_when_decided(board, other)
  prove board.settled.has(other) and board.knowledge.is_at_least(other, id)
  better_has_won(board, other, id)
}
