// Thins out a field that's large for the places left, by pairing its pending items.
//
// If they searched the settled order, most would lose to the same few items, and nothing would be
// known among them when the next place came free. After a knockout, only the few that lost to a
// winner can be next. It keeps no state, so it carries on after any change, or a restart.
import ./board { Board }
import ./knowledge { Id }
import ./pair { Pair }
import ./round { Round }
import ./search { Search }

pub type Knockout {
  // The pending items in the running, in the order that `seed` gives them.
  entrants: List<Id>,
  most_lives: Size,  // The entrants that have this many are the *leaders*.
}

// Returns none if half of the entrants could take a place, since a search then wastes little.
pub fn Knockout.of(board: Board) -> Knockout? {
  claim if result is some(knockout) { knockout.is_for(board) }

  if board.places() is none { return none }
  var entrants = board.pending.filter(id => board.is_in_running(id))
  most_lives = board.lives(try entrants.max_by(id => board.lives(id)))
  if entrants.size <= 2 * most_lives { return none }
  seed(board, edit entrants)
  Knockout { entrants, most_lives }
}

// Those with the most lives go first, and among them, those with the fewest wins. Otherwise one
// item could beat all the rest in turn, and they'd all be level again once it had its place.
fn seed(board: Board, edit entrants: [Id]) {
  proved require every id in entrants { board.has(id) }
  claim is_permutation(entrants, old entrants)

  // Both sorts have to be stable. The second keeps the order of the first among equal lives, and
  // entrants that are equal in both keep their shuffled turns.
  entrants.sort_by_int(id => board.knowledge.wins_and_ties(id))
  entrants.sort_by_int(id => -board.lives(id))
}

// Pairs each entrant with a rival. One that has none searches the settled order instead.
internal fn Knockout.fill(self, board: Board, edit round: Round) {
  proved require @is_for(board) and round.chosen() == []
  claim never panics
  claim round.follows(old round, board)
  claim round.is_full() or round.serves(board, board.pending)

  search = Search.of(board)
  for at, item in @entrants {
    invariant round.follows(old round, board) and round.serves(board, @entrants[..at])

    if round.is_full() { break }
    if round.is_waiting(item) or @holds_back(board, item, round) { continue }
    opponent = (@rival(board, at, round) else search.pivot(board, item, round)) else continue
    round.offer(board, Pair { item, opponent })
  }
}

// Whether an entrant that's behind the leaders has to wait. The fewer lives it has, the likelier it
// is that the open questions will put it out anyway, so the sooner it waits.
//
// The 2 trades questions for rounds. In bench/main.stet, 10 of 1,000 takes 1,180 questions in 19
// rounds. With 0 it would take 1,128 in 35, with 4 it would take 1,246 in 17, and if nobody waited,
// 2,955 in 16.
fn Knockout.holds_back(self, board: Board, item: Id, round: Round) -> Bool {
  lives = board.lives(item)
  lives < @most_lives and round.open.size - round.crowding > 2 * lives
}

// Finds the next entrant that's level with the one at this position, and free to be compared with
// it.
fn Knockout.rival(self, board: Board, at: Size, round: Round) -> Id? {
  require at < @entrants.size
  claim if result is some(id) {
    @entrants.has(id) and not board.knowledge.is_known(@entrants[at], id)
  }

  item = @entrants[at]
  for other in @entrants[at + 1..] {
    if not @is_level(board, item, other) { break }
    if not round.is_waiting(other) and not board.knowledge.is_known(item, other) { return other }
  }

  none
}

// Only a leader meets a later entrant that has won much more. Otherwise each weak item could lose
// to a long line of strong ones, one life at a time, where a search would take a few questions.
fn Knockout.is_level(self, board: Board, item: Id, later: Id) -> Bool {
  lives = board.lives(item)
  gap = board.knowledge.wins_and_ties(later) - board.knowledge.wins_and_ties(item)
  board.lives(later) == lives and (lives == @most_lives or gap <= 1)
}

pub spec fn Knockout.is_for(self, board: Board) -> Bool {
  every id: Id {
    @entrants.has(id) == (board.pending.has(id) and board.is_in_running(id))
  }
}
