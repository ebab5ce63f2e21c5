// Thins out a field that's large for the places left, by pairing its pending items.
//
// If they searched the settled order, most would lose to the same few items, and nothing would be
// known among them when the next place came free. After a knockout, only the few that lost to a
// winner can be next. It keeps no state, so it carries on after any change, or a restart.
import bitset { BitSet }
import ./board { Board }
import ./knowledge { Id }

pub type Knockout {
  // The pending items in the running. The *leaders*, which have the most lives, come first.
  pub readonly entrants: List<Id>,
  most_lives: Size,
}

// Returns none if half of the entrants could take a place, since a search then wastes little.
pub fn Knockout.of(board: Board) -> Knockout? {
  claim if result is some(knockout) {
    every id: Id {
      knockout.entrants.has(id) == (board.pending.has(id) and board.is_in_running(id))
    }
  }

  if board.places() is none { return none }
  var entrants = board.pending.filter(id => board.is_in_running(id))
  most_lives = board.lives(try entrants.max_by(id => board.lives(id)))
  if entrants.size <= 2 * most_lives { return none }

  // Those with the fewest wins go first. Otherwise one item could beat all the rest in turn, and
  // they'd all be level again once it had its place.
  entrants.sort_by_int(id => board.knowledge.wins_and_ties(id))
  entrants.sort_by_int(id => -board.lives(id))
  Knockout { entrants, most_lives }
}

// Whether an item has to wait, when `excess` more questions are open than `crowding` allows for.
// Asking only the leaders would take the fewest questions, but each place would then take several
// rounds.
pub fn Knockout.holds_back(self, board: Board, item: Id, excess: Int) -> Bool {
  lives = board.lives(item)
  lives < @most_lives and excess > 2 * lives
}

// Finds the next entrant that's level with the one at this position, and free to be compared with
// it.
pub fn Knockout.rival(self, board: Board, at: Size, waiting: BitSet) -> Id? {
  require at < @entrants.size
  claim if result is some(id) {
    @entrants.has(id) and not board.knowledge.is_known(@entrants[at], id)
  }

  item = @entrants[at]
  for other in @entrants[at + 1..] {
    if not @is_level(board, item, other) { break }
    if not waiting.has(other) and not board.knowledge.is_known(item, other) { return other }
  }

  none
}

// Only a leader meets a later entrant that has won much more. Otherwise each weak item could lose
// to a long line of strong ones, one life at a time, where a search would take a few questions.
fn Knockout.is_level(self, board: Board, item: Id, later: Id) -> Bool {
  lives = board.lives(item)
  gap = board.knowledge.wins_and_ties(later) - board.knowledge.wins_and_ties(item)
  board.lives(later) == lives and (lives == @most_lives or gap <= 1)
}
