// Which items have settled into the order, and which are still pending. The parts in board/ work
// out ranks, the running and the winners from that.
//
// A pending item's bounds aren't stored. They're looked up in what's known, so they can't go stale
// when other items settle or leave.
part board/ranks, board/rebuilding, board/running, board/winners
part proofs/board, proofs/ranks, proofs/running, proofs/winners

import bitset { BitSet }
import splitmix
import ./cutoff { Cutoff, count_ahead }
import ./knowledge { Id, Knowledge, Link, with_link }

pub type Board {
  pub readonly knowledge: Knowledge,
  pub readonly settled: List<Id>,  // The best comes first, and items that tie are side by side.
  pub readonly pending: List<Id>,  // In the order that they get their turns.
  present: BitSet,                 // The items in those two lists. Any other has been removed.
  cutoff: Cutoff?,                 // It's none unless a number of places is set.
}
  claim is_in_order(@knowledge, @settled)
  // No item is lost, or is listed twice.
  claim every id: Id {
    @settled.count_of(id) + @pending.count_of(id) == Int(@present.has(id))
  }
  claim every id: Id {
    if @present.has(id) { id < @knowledge.size() }
  }
  // An item is only pending while there's something to ask about it.
  claim every id in @pending { not can_settle(@knowledge, @settled, id) }
  claim if @cutoff is some(counts) { counts.is_valid(@knowledge, @settled + @pending) }
  claim every method except [set_places] { @places() == (old self).places() }
  claim every method {
    every other in old @settled { not @pending.has(other) }
  }

// A board that no item has entered yet.
pub fn Board.new(take knowledge: Knowledge) -> Board {
  Board { knowledge, settled: [], pending: [], present: BitSet.new(), cutoff: none }
}

pub fn Board.has(self, id: Id) -> Bool { @present.has(id) }

// Numbers a new item, which isn't on the board until it enters.
pub fn Board.register(edit self) -> Id {
  claim result == old @knowledge.size() and @knowledge.size() == result + 1
  claim @knowledge.extends(old @knowledge) and @knowledge.links == old @knowledge.links
  claim every a: Id, b: Id {
    if a != result {
      @knowledge.is_at_least(a, b) == (old @knowledge).is_at_least(a, b)
    }
  }

  claim every id: Id { @has(id) == (old self).has(id) }

  if edit @cutoff is some(counts) { counts.add_item() }
  id = @knowledge.add_item()
  proof cutoff.new_item_is_unbeaten(old @knowledge, @knowledge, @settled + @pending, id)
  id
}

// Puts an item on the board. If items took their turns as they arrived, sorted ones would all crowd
// into the same gap, so its turn is shuffled among the others.
pub fn Board.enter(edit self, id: Id) {
  @enter_at(id, Size(splitmix.mix(u64(id)) % u64(@pending.size + 1)))
}

fn Board.enter_at(edit self, id: Id, turn: Size) {
  require id < @knowledge.size(), not @has(id), turn <= @pending.size
  claim every other: Id { @has(other) == (other == id or (old self).has(other)) }
  claim if can_settle(@knowledge, old @settled, id) { @pending == old @pending }
  claim identical(@knowledge, old @knowledge)

  if edit @cutoff is some(counts) { counts.count_item(@knowledge, id, 1) }
  @present.add(id)
  if not settle(@knowledge, edit @settled, id) { @pending.insert(turn, id) }
  proof cutoff.order_is_ignored(@knowledge, @settled + @pending, old @settled + old @pending + [id])
}

// What's known of the item is kept, since other items' bounds may rest on it.
pub fn Board.remove(edit self, id: Id) {
  require @has(id)
  claim every other: Id { @has(other) == (other != id and (old self).has(other)) }
  claim identical(@knowledge, old @knowledge)

  if edit @cutoff is some(counts) { counts.count_item(@knowledge, id, -1) }
  @present.remove(id)
  @settled.retain(other => other != id)
  @pending.retain(other => other != id)
  @pending = settle_all(@knowledge, edit @settled, @pending, @present)
  proof cutoff.order_is_ignored(@knowledge, @settled + @pending + [id], old @settled + old @pending)
}

pub fn Board.learn(edit self, link: Link) {
  require link.upper < @knowledge.size(), link.lower < @knowledge.size()
  require not @knowledge.contradicts(link)
  claim @knowledge.size() == old @knowledge.size() and @knowledge.extends(old @knowledge)
  claim @knowledge.links == with_link(old @knowledge.links, link)
  claim every id: Id { @has(id) == (old self).has(id) }

  if edit @cutoff is some(counts) { counts.count_answer(@knowledge, @settled + @pending, link) }
  affected = @knowledge.learn(link)
  @pending = settle_all(@knowledge, edit @settled, @pending, affected)
  spec items = old @settled + old @pending
  proof cutoff.order_is_ignored(@knowledge, @settled + @pending, items)
  prove every id: Id {
    count_ahead(@knowledge, items, id)
      == count_ahead(old @knowledge, items, id) + cutoff.gain(old @knowledge, items, link, id)
  } by {
    cutoff.answer_adds_gain(old @knowledge, @knowledge, items, link, id)
  }
}

// Settles each candidate that can be, and returns the items left pending. One pass is enough, since
// an item that settles only makes it harder for the rest.
fn settle_all(
  knowledge: Knowledge,
  edit settled: List<Id>,
  pending: [Id],
  candidates: BitSet,
) -> List<Id> {
  proved require is_in_order(knowledge, settled)
  proved require every id in pending { id < knowledge.size() }
  proved require every id in pending {
    candidates.has(id) or not can_settle(knowledge, settled, id)
  }

  claim is_in_order(knowledge, settled)
  claim every id: Id {
    settled.count_of(id) + result.count_of(id) == (old settled).count_of(id) + pending.count_of(id)
  }

  claim every id in result { pending.has(id) and not can_settle(knowledge, settled, id) }

  var left = List<Id>()
  for id in pending {
    invariant every other in old settled { settled.has(other) }

    if not (candidates.has(id) and settle(knowledge, edit settled, id)) { left.push(id) }
  }

  left
}

// Puts an item in the order if it's known against all that are there, and returns whether it did.
fn settle(knowledge: Knowledge, edit settled: List<Id>, id: Id) -> Bool {
  proved require is_in_order(knowledge, settled) and id < knowledge.size()
  claim is_in_order(knowledge, settled)
  claim result == can_settle(knowledge, old settled, id)
  claim every other: Id {
    settled.count_of(other) == (old settled).count_of(other) + Int(result and other == id)
  }

  claim every other in old settled { settled.has(other) }

  at = settled.partition_point(other => knowledge.is_at_least(other, id))
  if at < settled.size and not knowledge.is_at_least(id, settled[at]) { return false }
  settled.insert(at, id)
  true
}

// The settled items before `from` are known to beat an item, and it's known to beat those from `to`
// on. Those in between tie with it if it has settled, and are unknown against it if it's pending.
pub data Window { from: Size, to: Size }

pub fn Board.window(self, id: Id) -> Window {
  claim result.from <= result.to <= @settled.size
  claim every at, other in @settled {
    (at < result.from) == (@knowledge.verdict(other, id) == :beats)
      and (at >= result.to) == (@knowledge.verdict(id, other) == :beats)
  }

  Window {
    from: @settled.partition_point(other => @knowledge.verdict(other, id) == :beats),
    to: @settled.partition_point(other => @knowledge.verdict(id, other) != :beats),
  }
}

// The claims above are written in terms of these definitions.

// Each item is known to beat or tie all that come after it.
spec fn is_in_order(knowledge: Knowledge, ids: [Id]) -> Bool {
  every j in 0..ids.size {
    every i in 0..j { knowledge.is_at_least(ids[i], ids[j]) }
  }
}

pub spec fn can_settle(knowledge: Knowledge, settled: [Id], id: Id) -> Bool {
  every other in settled { knowledge.is_known(id, other) }
}
