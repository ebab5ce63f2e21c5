// Fills a new board with items that have been on another.
//
// A board can only learn more, so it's rebuilt when an answer is corrected or retracted. `restore`
// takes the same two steps, `entry_order` and `enter_all`, and checks its lists between them.
part of board

// The same items and places, with other answers. `settled` lists the items that had settled, and as
// many stay settled as are known to be in that order.
internal fn Board.rebuilt(self, take knowledge: Knowledge, settled: [Id]) -> Board {
  require knowledge.size() == @knowledge.size()
  proved require is_permutation(settled, @settled)
  claim never panics
  claim identical(result.knowledge, knowledge) and result.places() == @places()
  claim every id: Id { result.has(id) == @has(id) }

  var board = Board.new(knowledge)
  proof lists_each_once(self)
  board.enter_all(board.entry_order(settled))
  board.enter_all(@pending)
  board.set_places(@places())
  board
}

// The order in which to enter items that had settled, if some of their answers may have been
// retracted. One that's no longer in order would keep out all that it's no longer known against, so
// the most that can settle together go first. The rest are shuffled, for the same reason as in
// `enter`.
pub fn Board.entry_order(self, ids: [Id]) -> List<Id> {
  claim is_permutation(result, ids)

  kept = BitSet.of(@knowledge.longest_run(ids))
  ids.sorted_by(id => if kept.has(id) { (false, u64(0)) } else { (true, splitmix.mix(u64(id))) })
}

// Those that don't settle get their turns in this order.
internal fn Board.enter_all(edit self, ids: [Id]) {
  proved require @can_enter(ids)
  claim never panics
  claim every id: Id { @has(id) == ((old self).has(id) or ids.has(id)) }
  claim identical(@knowledge, old @knowledge)
  claim if (old @settled).is_empty() { @has_settled_known(ids) }

  for at, id in ids {
    invariant every other: Id {
      @has(other) == ((old self).has(other) or ids[..at].has(other))
    }

    invariant every other in old @settled { not @pending.has(other) }
    invariant every other in @settled { (old @settled).has(other) or ids[..at].has(other) }
    invariant if (old @settled).is_empty() { @has_settled_known(ids[..at]) }

    @enter_at(id, @pending.size)
  }
}

// The claims above are written in terms of these definitions.

spec fn Board.can_enter(self, ids: [Id]) -> Bool {
  ids.all_distinct(id => id) and every id in ids { id < @knowledge.size() and not @has(id) }
}

// Whether each item that's known against all those listed before it has settled.
pub spec fn Board.has_settled_known(self, ids: [Id]) -> Bool {
  every at, id in ids {
    if can_settle(@knowledge, ids[..at], id) { @settled.has(id) }
  }
}
