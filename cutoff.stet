// Which items could still rank within the places that matter.
//
// Working out an item's best rank means reading every other item, and `ask` needs it for them all.
// So it's kept as a count for each item, which is updated as answers come in.
import bitset { BitSet }
import ./knowledge { Id, Knowledge, Link }

pub type Cutoff {
  pub places: Size,
  // For each item, even one that's been removed, how many present items are known to beat it.
  pub readonly ahead: List<Int>,
}

pub fn Cutoff.of(places: Size, knowledge: Knowledge, present: BitSet) -> Cutoff {
  items = present.list()
  ahead = List.filled_by(knowledge.size(), id => {
    items.count(other => knowledge.verdict(other, id) == :beats)
  })

  Cutoff { places, ahead }
}

// Whether an item's best rank is within the places.
pub fn Cutoff.admits(self, id: Id) -> Bool { @ahead[id] < @places }

// Adds an item about which nothing is known yet.
pub fn Cutoff.add_item(edit self) { @ahead.push(0) }

// Counts an item against those that it beats, with a change of 1 as it enters, or -1 as it leaves.
pub fn Cutoff.count_item(edit self, knowledge: Knowledge, id: Id, change: Int) {
  for other in 0..@ahead.size {
    if knowledge.verdict(id, other) == :beats { @ahead[other] += change }
  }
}

// Counts what an answer adds to `knowledge`, which mustn't have learned it yet.
pub fn Cutoff.count_answer(edit self, knowledge: Knowledge, present: BitSet, link: Link) {
  if knowledge.is_known(link.upper, link.lower) { return }
  @count_wins(knowledge, present, link)
  if link.is_tie { @count_wins(knowledge, present, link.reversed()) }
}

fn Cutoff.count_wins(edit self, knowledge: Knowledge, present: BitSet, link: Link) {
  // A new win is of an item that's only known to be above `upper`, over one that's only known to be
  // below `lower`. There are usually few of one kind or the other.
  winners = present.list().filter(id => {
    knowledge.is_at_least(id, link.upper) and not knowledge.is_at_least(id, link.lower)
  })

  for id in 0..@ahead.size {
    if knowledge.is_at_least(link.lower, id) and not knowledge.is_at_least(link.upper, id) {
      @ahead[id] += winners.count(winner => is_new_win(knowledge, link, winner, id))
    }
  }
}

// Whether a chain that goes down a new link is the first to show that one item beats another.
fn is_new_win(knowledge: Knowledge, link: Link, winner: Id, loser: Id) -> Bool {
  knowledge.is_at_least(winner, link.upper)
    and knowledge.is_at_least(link.lower, loser)
    and not knowledge.is_at_least(winner, loser)
    and not (link.is_tie
      and knowledge.ties(winner, link.upper)
      and knowledge.ties(link.lower, loser))
}
