// Counts what's left to learn, to show that the questions run out.
part of knowledge

// How many pairs there are whose first item isn't known to beat or tie the second.
pub spec fn Knowledge.room_to_learn(self) -> Int {
  opaque

  claim result >= 0

  room_above(self, @size())
}

// The same, for the pairs whose second item is one of the first `count`.
spec fn room_above(knowledge: Knowledge, count: Size) -> Int {
  claim result >= 0

  if count == 0 { return 0 }
  room_above(knowledge, count - 1)
    + knowledge.size()
    - depth(knowledge, count - 1, knowledge.size())
}

pub proof fn learning_takes_room(before: Knowledge, after: Knowledge, a: Id, b: Id) {
  require after.extends(before), after.size() == before.size()
  require after.is_known(a, b), not before.is_known(a, b)
  claim after.room_to_learn() < before.room_to_learn()

  room_shrinks(before, after, a, b, after.size())
  room_shrinks(before, after, b, a, after.size())
}

spec fn is_new(before: Knowledge, after: Knowledge, upper: Id, lower: Id) -> Bool {
  after.is_at_least(upper, lower) and not before.is_at_least(upper, lower)
}

proof fn room_shrinks(before: Knowledge, after: Knowledge, upper: Id, lower: Id, count: Size) {
  require after.extends(before), after.size() == before.size()
  claim room_above(after, count) + Int(lower < count and is_new(before, after, upper, lower))
    <= room_above(before, count)

  if count > 0 {
    room_shrinks(before, after, upper, lower, count - 1)
    depth_grows(before, after, upper, count - 1, after.size())
  }
}

proof fn depth_grows(before: Knowledge, after: Knowledge, upper: Id, lower: Id, count: Size) {
  require after.extends(before)
  claim depth(before, lower, count) + Int(upper < count and is_new(before, after, upper, lower))
    <= depth(after, lower, count)

  if count > 0 { depth_grows(before, after, upper, lower, count - 1) }
}
