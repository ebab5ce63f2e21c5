fn knowing(size: Size, answers: [(Id, Verdict, Id)]) -> Knowledge {
  var knowledge = Knowledge.new()
  for _ in 0..size { _ = knowledge.add_item() }
  for (first, verdict, second) in answers { knowledge.learn(Link.of(first, verdict, second)) }
  knowledge
}

test "an answer joins all that's above one item to all that's below the other" {
  knowledge = knowing(5, [(0, :beats, 1), (3, :loses_to, 2), (1, :beats, 2)])
  expect knowledge.verdict(0, 3) == :beats and knowledge.verdict(3, 0) == :loses_to
  expect knowledge.verdict(0, 4) is none
}

test "items that tie share what's known of each" {
  knowledge = knowing(5, [(0, :beats, 1), (2, :beats, 3), (2, :ties, 1), (4, :ties, 1)])
  expect knowledge.verdict(0, 3) == :beats and knowledge.verdict(2, 4) == :ties
}

test "two items that beat the same one aren't known against each other" {
  expect knowing(3, [(0, :beats, 2), (1, :beats, 2)]).verdict(0, 1) is none
}

test "only the verdict that follows is free of contradiction" {
  verdict = each(Verdict.all)
  knowledge = knowing(3, [(0, :beats, 1), (1, :ties, 2)])
  expect knowledge.contradicts(Link.of(0, verdict, 2)) == (verdict != :beats)
  expect knowledge.contradicts(Link.of(2, verdict, 1)) == (verdict != :ties)
}

test "an answer that's given again is kept once" {
  knowledge = knowing(3, [(0, :beats, 1), (1, :loses_to, 0), (1, :ties, 2), (2, :ties, 1)])
  expect knowledge.links.size == 2
}
