// Each pending item's own binary search of the settled order.
import ./board { Board }
import ./knowledge { Id }
import ./pair { Pair }
import ./round { Round }

// What all the searches in one round share.
pub type Search { pivot_count: Size, left_behind: Size }

pub fn Search.of(board: Board) -> Search {
  Search { pivot_count: board.settled_in_running(), left_behind: board.pending_out_of_running() }
}

// Gives each pending item its next question, in the order of their turns.
internal fn Search.fill(self, board: Board, edit round: Round) {
  proved require @is_for(board) and round.chosen() == []
  claim never panics
  claim round.follows(old round, board)
  claim round.is_full() or round.serves(board, board.pending)

  for at, item in board.pending {
    invariant round.follows(old round, board) and round.serves(board, board.pending[..at])

    if round.is_full() { break }
    if round.is_waiting(item) or not board.is_in_running(item) { continue }
    opponent = @pivot(board, item, round) else continue
    round.offer(board, Pair { item, opponent })
  }
}

// Returns the settled item to compare a pending one with, or none if it has to wait.
pub inline fn Search.pivot(self, board: Board, item: Id, round: Round) -> Id? {
  claim if @is_for(board) and board.pending.has(item) and result is some(id) {
    board.is_in_running(id) and not board.knowledge.is_known(item, id)
  }

  claim if @is_for(board) and board.can_be_asked(item) and result is none {
    round.open.size > round.crowding
  }

  window = board.window(item)

  // It has lost to all that it could be asked about, so it waits for a better item to settle.
  if window.from >= @pivot_count { return none }

  // Most items that go out of the running never settle, so the search counts them as the end of
  // the order. Once there are many, a new item is asked about the last place first.
  span = window.to - window.from + if window.to == board.settled.size { @left_behind } else { 0 }
  pivot = board.settled[min(window.from + span / 2, @pivot_count - 1)]

  // Only one item can settle in a gap at a time. If any number could search the same few gaps,
  // they'd all be asked about each one that got there first, which can take n²/2 questions.
  // And when a pivot goes out of the running, every question about it is wasted, so its room
  // shrinks as that gets near. One question for each life would cost rounds, and save little.
  room = min(span, 2 * board.lives(pivot))
  if round.questions_against(pivot) - room >= round.crowding { none } else { pivot }
}

pub spec fn Search.is_for(self, board: Board) -> Bool { @pivot_count == board.settled_in_running() }
