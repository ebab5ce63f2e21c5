// A process may compare every pair without being asked, which leaves far more answers than items.
// In these tests, the smaller number is the better item.
import askrank { Ranking }

// Each item has beaten the next `reach` items, and the nearest pairs were answered first.
fn compared(item_count: Size, reach: Size) -> Ranking<Int> {
  var ranking = Ranking<Int>.new()
  for item in 0..item_count { ranking.add(item) }
  for gap in 1..=reach {
    for item in gap..item_count { ranking.answer(item - gap, :beats, item) }
  }

  ranking
}

// It would run out of time if each answer searches those before it.
test "every pair of 700 items is answered, and restored" {
  snapshot = compared(700, 700).snapshot()
  expect snapshot.answers.size == 700 * 699 / 2
  expect Ranking.restore(snapshot).snapshot() == snapshot
}
