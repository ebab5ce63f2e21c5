// The settled order as tiers of items that tie, and which of those tiers have won a place.
part of board

// The settled order, with the items that tie grouped together.
pub fn Board.tiers(self) -> List<List<Id>> {
  claim is_tiered(@knowledge, result) and every tier in result { tier.size > 0 }
  claim every id: Id {
    @settled.has(id) == any tier in result { tier.has(id) }
  }

  var tiers = List<List<Id>>()
  for at, id in @settled {
    invariant is_tiered(@knowledge, tiers) and every tier in tiers { tier.size > 0 }
    invariant every tier in tiers {
      every other in tier { @settled[..at].has(other) }
    }

    invariant every other in @settled[..at] {
      any tier in tiers { tier.has(other) }
    }

    prove every tier in tiers {
      every other in tier { @knowledge.is_at_least(other, id) }
    }

    // The last tier's first item stands for all of it, and comes between this one and earlier
    // tiers.
    prove if tiers.last() is some(last) {
      @knowledge.is_at_least(last[0], id) and every i, tier in tiers {
        every other in tier {
          @knowledge.is_at_least(other, last[0])
            and @knowledge.is_at_least(last[0], other) == (i == tiers.size - 1)
        }
      }
    }

    prove if tiers.last() is some(last) {
      every i, tier in tiers {
        every other in tier {
          @knowledge.is_at_least(id, other)
            == (i == tiers.size - 1 and @knowledge.is_at_least(id, last[0]))
        }
      }
    }

    if edit tiers.last() is some(tier) and @knowledge.is_at_least(id, tier[0]) {
      tier.push(id)
    } else {
      tiers.push([id])
    }
  }

  tiers
}

// The first tiers, for as long as they're in the running and no pending item could join or pass
// them.
pub fn Board.winners(self) -> List<List<Id>> {
  claim is_tiered(@knowledge, result)
  claim every id: Id {
    @is_winner(id) == any tier in result { tier.has(id) }
  } by {
    won_when_decided(self, id)
  }

  var tiers = @tiers()
  prove every tier in tiers {
    every id in tier { @settled.has(id) and @has(id) }
  }

  prove every upper: Id, lower: Id {
    if @has(upper) and @knowledge.is_at_least(upper, lower) and @has_won(lower) { @has_won(upper) }
  } by {
    better_has_won(self, upper, lower)
  }

  count = tiers.partition_point(tier => @has_won(tier[0]))
  prove every at, tier in tiers {
    every id in tier { @has_won(id) == (at < count) }
  }

  tiers.truncate(count)
  tiers
}

fn Board.has_won(self, id: Id) -> Bool {
  @is_in_running(id) and @pending.all(other => @knowledge.verdict(id, other) == :beats)
}

// The claims above are written in terms of these definitions.

// Items in one tier are known to tie, and each is known to beat all those in later tiers.
pub spec fn is_tiered(knowledge: Knowledge, tiers: [List<Id>]) -> Bool {
  every i, tier in tiers {
    every j, other_tier in tiers {
      every a in tier {
        every b in other_tier { knowledge.is_at_least(a, b) == (i <= j) }
      }
    }
  }
}

pub spec fn Board.is_decided(self, id: Id) -> Bool {
  @ahead_of(id) == count_unbeaten(@knowledge, @settled + @pending, id)
}

// Whether an item is in the running, and it and all that could come before it have their ranks
// decided.
pub spec fn Board.is_winner(self, id: Id) -> Bool {
  @is_in_running(id) and every other: Id {
    if @has(other) and @knowledge.verdict(id, other) != :beats { @is_decided(other) }
  }
}
