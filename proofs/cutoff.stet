// Why the counts stay right as items and answers come in.
part of cutoff

proof fn only_tops_count(knowledge: Knowledge, items: [Id], link: Link, id: Id) {
  claim new_wins(knowledge, items, link, id)
    == items
      .filter(other => is_only_above(knowledge, link, other))
      .count(top => is_new_win(knowledge, link, top, id))
  claim is_only_below(knowledge, link, id) or new_wins(knowledge, items, link, id) == 0

  prove every top in items {
    if is_new_win(knowledge, link, top, id) {
      is_only_above(knowledge, link, top) and is_only_below(knowledge, link, id)
    }
  }

  if items.size > 0 {
    only_tops_count(knowledge, items[..items.size - 1], link, id)
  }
}

proof fn win_is_old_or_new(before: Knowledge, after: Knowledge, link: Link, a: Id, b: Id) {
  require after.is_after(before, link)
  claim Int(after.verdict(a, b) == :beats)
    == Int(before.verdict(a, b) == :beats)
      + if before.is_known(link.upper, link.lower) {
        0
      } else {
        Int(is_new_win(before, link, a, b))
          + Int(link.is_tie and is_new_win(before, link.reversed(), a, b))
      }
}

pub proof fn answer_adds_gain(
  before: Knowledge,
  after: Knowledge,
  items: [Id],
  link: Link,
  id: Id,
) {
  require after.is_after(before, link)
  claim count_ahead(after, items, id)
    == count_ahead(before, items, id) + gain(before, items, link, id)

  if items.size > 0 {
    win_is_old_or_new(before, after, link, items[items.size - 1], id)
    answer_adds_gain(before, after, items[..items.size - 1], link, id)
  }
}

pub proof fn order_is_ignored(knowledge: Knowledge, items: [Id], others: [Id]) {
  require is_permutation(items, others)
  claim every id: Id {
    count_ahead(knowledge, items, id) == count_ahead(knowledge, others, id)
  }
}

pub proof fn new_item_is_unbeaten(before: Knowledge, after: Knowledge, items: [Id], id: Id) {
  require id == before.size()
  require every a: Id, b: Id {
    after.is_at_least(a, b) == (before.is_at_least(a, b) or (a == id and b == id))
  }

  claim count_ahead(after, items, id) == 0
  claim every other: Id {
    count_ahead(after, items, other) == count_ahead(before, items, other)
  }

  if items.size > 0 {
    new_item_is_unbeaten(before, after, items[..items.size - 1], id)
  }
}
