// Which items could still rank within the places that matter.
//
// Working out an item's best rank means reading every other item, and `ask` needs it for them all.
// So it's kept as a count for each item, which is updated as answers come in.
part proofs/cutoff

import ./knowledge { Id, Knowledge, Link }

pub type Cutoff {
  pub readonly places: Size,
  // For each item, even one that's been removed, how many present items are known to beat it.
  pub readonly ahead: List<Int>,
}

pub fn Cutoff.of(places: Size, knowledge: Knowledge, items: [Id]) -> Cutoff {
  claim result.places == places and result.is_valid(knowledge, items)

  ahead = List.filled_by(knowledge.size(), id => {
    items.count(other => knowledge.verdict(other, id) == :beats)
  })

  Cutoff { places, ahead }
}

// The counts don't depend on the number of places, so they're kept.
pub fn Cutoff.set_places(edit self, places: Size) { @places = places }

// Whether an item's best rank is within the places.
pub fn Cutoff.admits(self, id: Id) -> Bool { @ahead[id] < @places }

pub fn Cutoff.lives(self, id: Id) -> Size {
  if @admits(id) { @places - @ahead[id] } else { 0 }
}

// Adds an item about which nothing is known yet.
pub fn Cutoff.add_item(edit self) { @ahead.push(0) }

// Counts an item against those that it beats, with a change of 1 as it enters, or -1 as it leaves.
pub fn Cutoff.count_item(edit self, knowledge: Knowledge, id: Id, change: Int) {
  claim @places == old @places and @ahead.size == old @ahead.size
  claim every other, count in @ahead {
    count == (old @ahead)[other] + if knowledge.verdict(id, other) == :beats { change } else { 0 }
  }

  for other in 0..@ahead.size {
    if knowledge.verdict(id, other) == :beats { @ahead[other] += change }
  }
}

// Counts what an answer adds to `knowledge`, which mustn't have learned it yet.
pub fn Cutoff.count_answer(edit self, knowledge: Knowledge, items: [Id], link: Link) {
  claim @places == old @places and @ahead.size == old @ahead.size
  claim every id, count in @ahead { count == (old @ahead)[id] + gain(knowledge, items, link, id) }

  if knowledge.is_known(link.upper, link.lower) { return }
  @count_wins(knowledge, items, link)
  if link.is_tie { @count_wins(knowledge, items, link.reversed()) }
}

fn Cutoff.count_wins(edit self, knowledge: Knowledge, items: [Id], link: Link) {
  claim @places == old @places and @ahead.size == old @ahead.size
  claim every id, count in @ahead {
    count == (old @ahead)[id] + new_wins(knowledge, items, link, id)
  }

  // A new win's top item is only known to be above `upper`, and its bottom one is only known to be
  // below `lower`. There are usually few of one kind or the other.
  tops = items.filter(id => is_only_above(knowledge, link, id))
  for id in 0..@ahead.size {
    invariant every other, count in @ahead {
      count
        == (old @ahead)[other]
          + if other < id { new_wins(knowledge, items, link, other) } else { 0 }
    }

    proof only_tops_count(knowledge, items, link, id)
    if is_only_below(knowledge, link, id) {
      @ahead[id] += tops.count(top => is_new_win(knowledge, link, top, id))
    }
  }
}

fn is_only_above(knowledge: Knowledge, link: Link, id: Id) -> Bool {
  knowledge.is_at_least(id, link.upper) and not knowledge.is_at_least(id, link.lower)
}

fn is_only_below(knowledge: Knowledge, link: Link, id: Id) -> Bool {
  knowledge.is_at_least(link.lower, id) and not knowledge.is_at_least(link.upper, id)
}

// Whether a chain that goes down a new link is the first to show that `top` beats `bottom`.
fn is_new_win(knowledge: Knowledge, link: Link, top: Id, bottom: Id) -> Bool {
  knowledge.leads_through(top, link, bottom)
    and not knowledge.is_at_least(top, bottom)
    and not (link.is_tie and knowledge.leads_through(bottom, link.reversed(), top))
}

// Whether the counts are right for these present items.
pub spec fn Cutoff.is_valid(self, knowledge: Knowledge, items: [Id]) -> Bool {
  @ahead.size == knowledge.size()
    and every id, count in @ahead { count == count_ahead(knowledge, items, id) }
}

pub spec fn count_ahead(knowledge: Knowledge, items: [Id], id: Id) -> Int {
  items.count(other => knowledge.verdict(other, id) == :beats)
}

pub spec fn gain(knowledge: Knowledge, items: [Id], link: Link, id: Id) -> Int {
  if knowledge.is_known(link.upper, link.lower) { return 0 }
  new_wins(knowledge, items, link, id)
    + if link.is_tie { new_wins(knowledge, items, link.reversed(), id) } else { 0 }
}

spec fn new_wins(knowledge: Knowledge, items: [Id], link: Link, id: Id) -> Int {
  items.count(top => is_new_win(knowledge, link, top, id))
}
