// Each pending item's own binary search of the settled order.
import ./board { Board }
import ./knowledge { Id }

// What all the searches in one call of `ask` share.
pub type Search { pivot_count: Size, left_behind: Size, pub readonly crowding: Size }

pub fn Search.of(board: Board, crowding: Size) -> Search {
  Search {
    pivot_count: board.settled_in_running(),
    left_behind: board.pending_out_of_running(),
    crowding,
  }
}

// Returns the settled item to compare a pending one with, or none if it has to wait. `crowds` has
// the number of questions that are out about each.
pub fn Search.pivot(self, board: Board, item: Id, crowds: Map<Id, Int>) -> Id? {
  claim if @is_for(board) and board.pending.has(item) and result is some(id) {
    board.is_in_running(id) and not board.knowledge.is_known(item, id)
  }

  claim if @is_for(board) and board.can_be_asked(item) and result is none {
    any _, crowd in crowds { crowd > @crowding }
  }

  window = board.window(item)

  // It has lost to all that it could be asked about, so it waits for a better item to settle.
  if window.from >= @pivot_count { return none }

  // Most items that go out of the running never settle, so the search counts them as the end of
  // the order. Once there are many, a new item is asked about the last place first.
  span = window.to - window.from + if window.to == board.settled.size { @left_behind } else { 0 }
  pivot = board.settled[min(window.from + span / 2, @pivot_count - 1)]

  // Only one item can settle in a gap at a time. If any number could search the same few gaps,
  // they'd all be asked about each one that got there first, which can take n²/2 questions.
  // And when a pivot goes out of the running, every question about it is wasted, so its crowd
  // shrinks as that gets near. One question for each life would cost rounds, and save little.
  room = min(span, 2 * board.lives(pivot))
  if (crowds.get(pivot) else 0) - room >= @crowding { none } else { pivot }
}

pub spec fn Search.is_for(self, board: Board) -> Bool { @pivot_count == board.settled_in_running() }
