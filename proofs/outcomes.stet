// Builds outcomes that fit the answers, to show that whatever isn't known could really go either
// way.
part of knowledge

// How many of the first `count` items are known to beat or tie this one.
spec fn depth(knowledge: Knowledge, id: Id, count: Size) -> Int {
  claim 0 <= result <= count

  if count == 0 { return 0 }
  depth(knowledge, id, count - 1) + Int(knowledge.is_at_least(count - 1, id))
}

proof fn lower_is_deeper(knowledge: Knowledge, upper: Id, lower: Id, count: Size) {
  require knowledge.is_at_least(upper, lower)
  claim depth(knowledge, upper, count)
      + Int(lower < count and not knowledge.is_at_least(lower, upper))
    <= depth(knowledge, lower, count)

  if count > 0 { lower_is_deeper(knowledge, upper, lower, count - 1) }
}

// An outcome in which the marked items come after all the rest. It fits the answers if none of them
// has a marked item beat or tie an unmarked one.
pub spec fn Knowledge.outcome_with(self, is_last: [Bool]) -> [Int] {
  opaque

  require is_last.size == @size()
  claim result.size == @size()
  claim every id, score in result {
    score == depth(self, id, @size()) + if is_last[id] { @size() + 1 } else { 0 }
  }

  range_list(0, @size())
    .map(id => depth(self, id, @size()) + if is_last[id] { @size() + 1 } else { 0 })
}

pub proof fn outcome_fits(knowledge: Knowledge, is_last: [Bool]) {
  require is_last.size == knowledge.size()
  require every link in knowledge.links {
    is_last[link.upper] == is_last[link.lower] or (is_last[link.lower] and not link.is_tie)
  }

  outcome = knowledge.outcome_with(is_last)
  claim is_outcome(knowledge, outcome)
  claim every a, first in outcome {
    every b, second in outcome {
      if is_last[b] and not is_last[a] { first < second }
    }
  }

  prove every link in knowledge.links { fits(outcome, link) } by {
    lower_is_deeper(knowledge, link.upper, link.lower, knowledge.size())
    if link.is_tie {
      lower_is_deeper(knowledge, link.lower, link.upper, knowledge.size())
    }
  }
}

// An outcome in which an item is only behind those that are known to beat it.
pub spec fn Knowledge.best_outcome(self, id: Id) -> [Int] {
  opaque

  require id < @size()
  claim is_outcome(self, result)
    and every other, score in result { (score < result[id]) == (@verdict(other, id) == :beats) }

  is_last = range_list(0, @size()).map(other => not @is_at_least(other, id))
  proof outcome_fits(self, is_last)
  @outcome_with(is_last)
}

// An outcome in which an item is behind all that it isn't known to beat or tie.
pub spec fn Knowledge.worst_outcome(self, id: Id) -> [Int] {
  opaque

  require id < @size()
  claim is_outcome(self, result)
    and every other, score in result { (score < result[id]) == not @is_at_least(id, other) }

  is_last = range_list(0, @size()).map(other => @is_at_least(id, other))
  proof outcome_fits(self, is_last)
  @outcome_with(is_last)
}

// The bounds show that it's a list which code could hold, as `any places: List<Int>` needs.
pub spec fn is_outcome(knowledge: Knowledge, outcome: [Int]) -> Bool {
  outcome.size == knowledge.size()
    and knowledge.allows(outcome)
    and every score in outcome { 0 <= score <= 2 * knowledge.size() + 1 }
}
