fn knowing(size: Size, answers: [(Id, Verdict, Id)]) -> Knowledge {
  var knowledge = Knowledge.new()
  for _ in 0..size { _ = knowledge.add_item() }
  for (first, verdict, second) in answers { knowledge.learn(Link.of(first, verdict, second)) }
  knowledge
}

test "an answer joins all that's above one item to all that's below the other" {
  knowledge = knowing(5, [(0, :beats, 1), (3, :loses_to, 2), (1, :beats, 2)])
  expect knowledge.verdict(0, 3) == :beats and knowledge.verdict(3, 0) == :loses_to
  expect knowledge.verdict(0, 4) is none
}

test "items that tie share what's known of each" {
  knowledge = knowing(5, [(0, :beats, 1), (2, :beats, 3), (2, :ties, 1), (4, :ties, 1)])
  expect knowledge.verdict(0, 3) == :beats and knowledge.verdict(2, 4) == :ties
}

test "two items that beat the same one aren't known against each other" {
  expect knowing(3, [(0, :beats, 2), (1, :beats, 2)]).verdict(0, 1) is none
}

test "only the verdict that follows is free of contradiction" {
  verdict = each(Verdict.all)
  knowledge = knowing(3, [(0, :beats, 1), (1, :ties, 2)])
  expect knowledge.contradicts(Link.of(0, verdict, 2)) == (verdict != :beats)
  expect knowledge.contradicts(Link.of(2, verdict, 1)) == (verdict != :ties)
}

test "an answer that's given again is kept once" {
  knowledge = knowing(3, [(0, :beats, 1), (1, :loses_to, 0), (1, :ties, 2), (2, :ties, 1)])
  expect knowledge.links.size == 2
}

test "without an answer, only what follows from the others is known" {
  (a, b) = each((1, 3), (3, 1))
  knowledge = knowing(5, [(0, :beats, 1), (1, :beats, 3), (0, :beats, 2), (2, :ties, 3)])
  rest = knowledge.without(Id(a), Id(b))
  expect knowledge.has_answer(Id(a), Id(b)) and not rest.has_answer(Id(a), Id(b))
  expect rest.verdict(1, 3) is none and rest.verdict(1, 2) is none
  expect rest.verdict(0, 3) == :beats and not rest.has_answer(0, 3)
}

type Few = Int where 0 <= it < 6

test "leaving an answer out is the same as never learning it" (
  answers: List<(Few, Verdict, Few)>,
  pick: Size,
) {
  var knowledge = knowing(6, [])
  for (first, verdict, second) in answers {
    link = Link.of(first, verdict, second)
    if first != second and not knowledge.contradicts(link) { knowledge.learn(link) }
  }

  var links = copy knowledge.links
  if links.is_empty() { return }
  left_out = links.remove(pick % links.size)
  expect knowledge.without(left_out.upper, left_out.lower)
    == knowing(6, links.map(link => (link.upper, link.verdict(), link.lower)))
}
