// Why it's enough to ask about the items in the running.
part of board

proof fn better_has_fewer_ahead(knowledge: Knowledge, items: [Id], upper: Id, lower: Id) {
  require knowledge.is_at_least(upper, lower)
  claim count_ahead(knowledge, items, upper)
      + Int(items.has(upper) and not knowledge.is_at_least(lower, upper))
    <= count_ahead(knowledge, items, lower)

  if items.size > 0 {
    better_has_fewer_ahead(knowledge, items[..items.size - 1], upper, lower)
  }
}

proof fn extra_is_ahead(knowledge: Knowledge, items: [Id], a: Id, b: Id) {
  require count_ahead(knowledge, items, a) < count_ahead(knowledge, items, b)
  claim any other in items {
    knowledge.verdict(other, b) == :beats and knowledge.verdict(other, a) != :beats
  }

  rest = items[..items.size - 1]
  if count_ahead(knowledge, rest, a) < count_ahead(knowledge, rest, b) {
    extra_is_ahead(knowledge, rest, a, b)
  }
}

// Whatever beats or ties an item in the running is in it too.
proof fn better_is_in_running(board: Board) {
  claim every upper: Id, lower: Id {
    if board.has(upper)
        and board.is_in_running(lower)
        and board.knowledge.is_at_least(upper, lower) {
      board.is_in_running(upper)
    }
  } by {
    better_has_fewer_ahead(board.knowledge, board.settled + board.pending, upper, lower)
  }
}

// If an item in the running is unknown against another, it's also unknown against a *contender*,
// which is one that's in the running and no worse than that other.
proof fn contender_is_in_running(board: Board, id: Id, other: Id) {
  require board.is_in_running(id), board.has(other), not board.knowledge.is_known(id, other)
  decreases board.ahead_of(other)
  claim any contender in board.settled + board.pending {
    board.is_in_running(contender)
      and board.knowledge.is_at_least(contender, other)
      and not board.knowledge.is_known(id, contender)
  }

  items = board.settled + board.pending
  prove items.has(other)
  if not board.is_in_running(other) {
    extra_is_ahead(board.knowledge, items, id, other)
    if items.first_where(
      item => board.knowledge.verdict(item, other) == :beats
        and board.knowledge.verdict(item, id) != :beats
    ) is some(better) {
      better_has_fewer_ahead(board.knowledge, items, better, other)
      contender_is_in_running(board, id, better)
      prove every contender in items {
        if board.knowledge.is_at_least(contender, better) {
          board.knowledge.is_at_least(contender, other)
        }
      } by {
        knowledge.verdicts_join(board.knowledge, contender, better, other)
      }
    }
  }
}

// If an item's pivot is out of the running, following its contenders up the order leads to a
// pending item whose pivot isn't.
proof fn pivot_is_in_running(board: Board, id: Id, pivot: Id) {
  require board.is_in_running(id), board.settled.has(pivot), not board.knowledge.is_known(id, pivot)
  decreases board.ahead_of(pivot)
  claim any item in board.pending { board.can_be_asked(item) }

  items = board.settled + board.pending
  prove board.pending.has(id)
  contender_is_in_running(board, id, pivot)
  if items.first_where(
    item => board.is_in_running(item)
      and board.knowledge.is_at_least(item, pivot)
      and not board.knowledge.is_known(id, item)
  ) is some(contender) {
    // A contender that has settled will do as the pivot. One that's pending needs a better pivot.
    if not board.settled.has(contender) {
      if board.settled.first_where(item => not board.knowledge.is_known(contender, item))
          is some(better) {
        if board.knowledge.is_at_least(pivot, better) {
          knowledge.verdicts_join(board.knowledge, contender, pivot, better)
        }

        better_has_fewer_ahead(board.knowledge, items, better, pivot)
        pivot_is_in_running(board, contender, better)
      }
    }
  }
}

// A pending item may have to wait for a better one, but they can't all be waiting.
pub proof fn someone_can_be_asked(board: Board) {
  claim board.is_complete() or any item in board.pending { board.can_be_asked(item) }
  claim if board.places() is none {
    every item in board.pending { board.can_be_asked(item) }
  }

  if board.pending.first_where(id => board.is_in_running(id)) is some(id) {
    if board.settled.first_where(other => not board.knowledge.is_known(id, other)) is some(pivot) {
      pivot_is_in_running(board, id, pivot)
    }
  }
}
