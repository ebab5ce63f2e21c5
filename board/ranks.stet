// The best and worst rank that an item could still take.
part of board

// A rank is 1 more than the number of items that come before, so items that tie share one.
pub data Ranks { best: Int, worst: Int }

// At best an item is behind only those that are known to beat it, and at worst it's behind all that
// it isn't known to beat or tie.
pub fn Board.ranks(self, id: Id) -> Ranks {
  claim result.best == 1 + @ahead_of(id)
  claim result.worst == 1 + count_unbeaten(@knowledge, @settled + @pending, id)

  // However the open questions are answered, the item's rank will be in this range.
  claim every outcome: List<Int> {
    if @has(id) and @knowledge.allows(outcome) {
      result.best <= rank_in(outcome, @settled + @pending, id) <= result.worst
    }
  } by {
    prove every other in @settled + @pending { other < @knowledge.size() }
    rank_is_bounded(@knowledge, outcome, @settled + @pending, id)
  }

  // It could take the rank at either end.
  claim if @has(id) {
    @could_rank(id, result.best) and @could_rank(id, result.worst)
  } by {
    prove every other in @settled + @pending { other < @knowledge.size() }
    ends_are_reached(@knowledge, @settled + @pending, id)
  }

  items = @settled + @pending
  Ranks {
    best: 1 + items.count(other => @knowledge.verdict(other, id) == :beats),
    worst: 1 + items.count(other => not @knowledge.is_at_least(id, other)),
  }
}

// The claims above are written in terms of these definitions.

// How many of these items one isn't known to beat or tie.
pub spec fn count_unbeaten(knowledge: Knowledge, items: [Id], id: Id) -> Int {
  items.count(other => not knowledge.is_at_least(id, other))
}

pub spec fn Board.could_rank(self, id: Id, rank: Int) -> Bool {
  any outcome: List<Int> {
    @knowledge.allows(outcome) and rank_in(outcome, @settled + @pending, id) == rank
  }
}

pub spec fn rank_in(outcome: [Int], items: [Id], id: Id) -> Int {
  1 + items.count(
    other => other < outcome.size and id < outcome.size and outcome[other] < outcome[id]
  )
}
