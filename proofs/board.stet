// What the board's claims about counts mean for its lists.
part of board

pub proof fn lists_each_once(board: Board) {
  claim board.settled.all_distinct(id => id) and board.pending.all_distinct(id => id)
  claim every id in board.settled { board.has(id) and id < board.knowledge.size() }
  claim every id in board.pending { board.has(id) and id < board.knowledge.size() }
}
