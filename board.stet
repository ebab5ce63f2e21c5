// Which items have settled into the order, which are still pending, and which are in the running.
//
// A pending item's bounds aren't stored. They're looked up in what's known, so they can't go stale
// when other items settle or leave.
part proofs/board, proofs/ranks, proofs/running, proofs/winners

import bitset { BitSet }
import splitmix
import ./cutoff { Cutoff, count_ahead }
import ./knowledge { Id, Knowledge, Link, with_link }

pub type Board {
  pub readonly knowledge: Knowledge,
  pub readonly settled: List<Id>,  // The best comes first, and items that tie are side by side.
  pub readonly pending: List<Id>,  // In the order that they get their turns.
  present: BitSet,                 // The items in those two lists. Any other has been removed.
  cutoff: Cutoff?,                 // It's none unless a number of places is set.
}
  claim is_in_order(@knowledge, @settled)
  // No item is lost, or is listed twice.
  claim every id: Id {
    @settled.count_of(id) + @pending.count_of(id) == Int(@present.has(id))
  }
  claim every id: Id {
    if @present.has(id) { id < @knowledge.size() }
  }
  // An item is only pending while there's something to ask about it.
  claim every id in @pending { not can_settle(@knowledge, @settled, id) }
  claim if @cutoff is some(counts) { counts.is_valid(@knowledge, @settled + @pending) }
  claim every method except [set_places] { @places() == (old self).places() }
  claim every method {
    every other in old @settled { not @pending.has(other) }
  }

// A board that no item has entered yet.
pub fn Board.new(take knowledge: Knowledge) -> Board {
  Board { knowledge, settled: [], pending: [], present: BitSet.new(), cutoff: none }
}

pub fn Board.has(self, id: Id) -> Bool { @present.has(id) }

pub fn Board.places(self) -> Size? { @cutoff?.places }

pub fn Board.set_places(edit self, places: Size?) {
  claim @places() == places and identical(self, Board { ..old self, cutoff: @cutoff })

  if edit @cutoff is some(counts) and places is some(count) {
    counts.set_places(count)
    return
  }

  items = @settled + @pending
  @cutoff = places.map(count => Cutoff.of(count, @knowledge, items))
}

pub fn Board.is_in_running(self, id: Id) -> Bool {
  claim result
    == (@has(id) and if @places() is some(places) { @ahead_of(id) < places } else { true })

  @present.has(id) and if @cutoff is some(counts) { counts.admits(id) } else { true }
}

// How many more items have to beat this one to put it out of the running.
pub fn Board.lives(self, id: Id) -> Size {
  require @has(id)
  claim (result > 0) == @is_in_running(id)

  if @cutoff is some(counts) { counts.lives(id) } else { Size.largest() }
}

pub fn Board.in_running(self) -> List<Id> {
  claim every id: Id { result.has(id) == @is_in_running(id) }

  @present.list().filter(id => @is_in_running(id))
}

pub fn Board.is_complete(self) -> Bool { not @pending.any(id => @is_in_running(id)) }

// How many settled items are in the running. They come before all those that aren't.
pub fn Board.settled_in_running(self) -> Size {
  claim result <= @settled.size and every at, id in @settled { (at < result) == @is_in_running(id) }

  proof better_is_in_running(self)
  if @cutoff is none { @settled.size } else { @settled.partition_point(id => @is_in_running(id)) }
}

pub fn Board.pending_out_of_running(self) -> Size {
  if @cutoff is none { 0 } else { @pending.count(id => not @is_in_running(id)) }
}

// Numbers a new item, which isn't on the board until it enters.
pub fn Board.register(edit self) -> Id {
  claim result == old @knowledge.size() and @knowledge.size() == result + 1
  claim @knowledge.extends(old @knowledge) and @knowledge.links == old @knowledge.links
  claim every a: Id, b: Id {
    if a != result {
      @knowledge.is_at_least(a, b) == (old @knowledge).is_at_least(a, b)
    }
  }

  claim every id: Id { @has(id) == (old self).has(id) }

  if edit @cutoff is some(counts) { counts.add_item() }
  id = @knowledge.add_item()
  proof cutoff.new_item_is_unbeaten(old @knowledge, @knowledge, @settled + @pending, id)
  id
}

// Puts an item on the board. If items took their turns as they arrived, sorted ones would all crowd
// into the same gap, so its turn is shuffled among the others.
pub fn Board.enter(edit self, id: Id) {
  @enter_at(id, Size(splitmix.mix(u64(id)) % u64(@pending.size + 1)))
}

pub fn Board.enter_at(edit self, id: Id, turn: Size) {
  require id < @knowledge.size(), not @has(id), turn <= @pending.size
  claim every other: Id { @has(other) == (other == id or (old self).has(other)) }
  claim if can_settle(@knowledge, old @settled, id) { @pending == old @pending }
  claim identical(@knowledge, old @knowledge)

  if edit @cutoff is some(counts) { counts.count_item(@knowledge, id, 1) }
  @present.add(id)
  if not settle(@knowledge, edit @settled, id) { @pending.insert(turn, id) }
  proof cutoff.order_is_ignored(@knowledge, @settled + @pending, old @settled + old @pending + [id])
}

// The order in which to enter items that had settled, if some of their answers may have been
// struck. One that has lost its place would keep out all that it's no longer known against, so the
// most that can settle together go first. The rest are shuffled, for the same reason as in `enter`.
pub fn Board.entry_order(self, ids: [Id]) -> List<Id> {
  claim is_permutation(result, ids)

  kept = BitSet.of(@knowledge.longest_run(ids))
  ids.sorted_by(id => if kept.has(id) { (false, u64(0)) } else { (true, splitmix.mix(u64(id))) })
}

// The same items and places, once an answer has been corrected. The settled items may be in another
// order now, so they're sorted again to find the most that can stay settled.
pub fn Board.revised(self, take knowledge: Knowledge) -> Board {
  require knowledge.size() == @knowledge.size()
  claim identical(result.knowledge, knowledge) and result.places() == @places()
  claim every id: Id { result.has(id) == @has(id) }

  settled = knowledge.best_first(@settled)
  @rebuilt(knowledge, settled)
}

// The same items and places, once the answer about two of them has been taken back.
pub fn Board.without(self, a: Id, b: Id) -> Board {
  require a < @knowledge.size(), b < @knowledge.size()

  @rebuilt(@knowledge.without(a, b), @settled)
}

// Enters every item again, and keeps as many settled as are known to be in the order given.
fn Board.rebuilt(self, take knowledge: Knowledge, settled: [Id]) -> Board {
  require knowledge.size() == @knowledge.size()
  proved require is_permutation(settled, @settled)
  claim identical(result.knowledge, knowledge) and result.places() == @places()
  claim every id: Id { result.has(id) == @has(id) }

  var board = Board.new(knowledge)
  ids = board.entry_order(settled) + @pending
  proof lists_each_once(self)
  prove every id: Id { ids.count_of(id) == Int(@has(id)) }
  for at, id in ids {
    invariant every other: Id { board.has(other) == ids[..at].has(other) }

    board.enter_at(id, board.pending.size)
  }

  board.set_places(@places())
  board
}

// What's known of the item is kept, since other items' bounds may rest on it.
pub fn Board.remove(edit self, id: Id) {
  require @has(id)
  claim every other: Id { @has(other) == (other != id and (old self).has(other)) }
  claim identical(@knowledge, old @knowledge)

  if edit @cutoff is some(counts) { counts.count_item(@knowledge, id, -1) }
  @present.remove(id)
  @settled.retain(other => other != id)
  @pending.retain(other => other != id)
  @pending = settle_all(@knowledge, edit @settled, @pending, @present)
  proof cutoff.order_is_ignored(@knowledge, @settled + @pending + [id], old @settled + old @pending)
}

pub fn Board.learn(edit self, link: Link) {
  require link.upper < @knowledge.size(), link.lower < @knowledge.size()
  require not @knowledge.contradicts(link)
  claim @knowledge.size() == old @knowledge.size() and @knowledge.extends(old @knowledge)
  claim @knowledge.links == with_link(old @knowledge.links, link)
  claim every id: Id { @has(id) == (old self).has(id) }

  if edit @cutoff is some(counts) { counts.count_answer(@knowledge, @settled + @pending, link) }
  affected = @knowledge.learn(link)
  @pending = settle_all(@knowledge, edit @settled, @pending, affected)
  spec items = old @settled + old @pending
  proof cutoff.order_is_ignored(@knowledge, @settled + @pending, items)
  prove every id: Id {
    count_ahead(@knowledge, items, id)
      == count_ahead(old @knowledge, items, id) + cutoff.gain(old @knowledge, items, link, id)
  } by {
    cutoff.answer_adds_gain(old @knowledge, @knowledge, items, link, id)
  }
}

// Settles each candidate that can be, and returns the items left pending. One pass is enough, since
// an item that settles only makes it harder for the rest.
fn settle_all(
  knowledge: Knowledge,
  edit settled: List<Id>,
  pending: [Id],
  candidates: BitSet,
) -> List<Id> {
  proved require is_in_order(knowledge, settled)
  proved require every id in pending { id < knowledge.size() }
  proved require every id in pending {
    candidates.has(id) or not can_settle(knowledge, settled, id)
  }

  claim is_in_order(knowledge, settled)
  claim every id: Id {
    settled.count_of(id) + result.count_of(id) == (old settled).count_of(id) + pending.count_of(id)
  }

  claim every id in result { pending.has(id) and not can_settle(knowledge, settled, id) }

  var left = List<Id>()
  for id in pending {
    invariant every other in old settled { settled.has(other) }

    if not (candidates.has(id) and settle(knowledge, edit settled, id)) { left.push(id) }
  }

  left
}

// Puts an item in the order if it's known against all that are there, and returns whether it did.
fn settle(knowledge: Knowledge, edit settled: List<Id>, id: Id) -> Bool {
  proved require is_in_order(knowledge, settled) and id < knowledge.size()
  claim is_in_order(knowledge, settled)
  claim result == can_settle(knowledge, old settled, id)
  claim every other: Id {
    settled.count_of(other) == (old settled).count_of(other) + Int(result and other == id)
  }

  claim every other in old settled { settled.has(other) }

  at = settled.partition_point(other => knowledge.is_at_least(other, id))
  if at < settled.size and not knowledge.is_at_least(id, settled[at]) { return false }
  settled.insert(at, id)
  true
}

// The settled items before `from` are known to beat an item, and it's known to beat those from `to`
// on. Those in between tie with it if it has settled, and are unknown against it if it's pending.
pub data Window { from: Size, to: Size }

pub fn Board.window(self, id: Id) -> Window {
  claim result.from <= result.to <= @settled.size
  claim every at, other in @settled {
    (at < result.from) == (@knowledge.verdict(other, id) == :beats)
      and (at >= result.to) == (@knowledge.verdict(id, other) == :beats)
  }

  Window {
    from: @settled.partition_point(other => @knowledge.verdict(other, id) == :beats),
    to: @settled.partition_point(other => @knowledge.verdict(id, other) != :beats),
  }
}

// A rank is 1 more than the number of items that come before, so items that tie share one.
pub data Ranks { best: Int, worst: Int }

// At best an item is behind only those that are known to beat it, and at worst it's behind all that
// it isn't known to beat or tie.
pub fn Board.ranks(self, id: Id) -> Ranks {
  claim result.best == 1 + @ahead_of(id)
  claim result.worst == 1 + count_unbeaten(@knowledge, @settled + @pending, id)

  // However the open questions are answered, the item's rank will be in this range.
  claim every outcome: List<Int> {
    if @has(id) and @knowledge.allows(outcome) {
      result.best <= rank_in(outcome, @settled + @pending, id) <= result.worst
    }
  } by {
    prove every other in @settled + @pending { other < @knowledge.size() }
    rank_is_bounded(@knowledge, outcome, @settled + @pending, id)
  }

  // It could take the rank at either end.
  claim if @has(id) {
    @could_rank(id, result.best) and @could_rank(id, result.worst)
  } by {
    prove every other in @settled + @pending { other < @knowledge.size() }
    ends_are_reached(@knowledge, @settled + @pending, id)
  }

  items = @settled + @pending
  Ranks {
    best: 1 + items.count(other => @knowledge.verdict(other, id) == :beats),
    worst: 1 + items.count(other => not @knowledge.is_at_least(id, other)),
  }
}

// The settled order, with the items that tie grouped together.
pub fn Board.tiers(self) -> List<List<Id>> {
  claim is_tiered(@knowledge, result) and every tier in result { tier.size > 0 }
  claim every id: Id {
    @settled.has(id) == any tier in result { tier.has(id) }
  }

  var tiers = List<List<Id>>()
  for at, id in @settled {
    invariant is_tiered(@knowledge, tiers) and every tier in tiers { tier.size > 0 }
    invariant every tier in tiers {
      every other in tier { @settled[..at].has(other) }
    }

    invariant every other in @settled[..at] {
      any tier in tiers { tier.has(other) }
    }

    prove every tier in tiers {
      every other in tier { @knowledge.is_at_least(other, id) }
    }

    // The last tier's first item stands for all of it, and comes between this one and earlier
    // tiers.
    prove if tiers.last() is some(last) {
      @knowledge.is_at_least(last[0], id) and every i, tier in tiers {
        every other in tier {
          @knowledge.is_at_least(other, last[0])
            and @knowledge.is_at_least(last[0], other) == (i == tiers.size - 1)
        }
      }
    }

    prove if tiers.last() is some(last) {
      every i, tier in tiers {
        every other in tier {
          @knowledge.is_at_least(id, other)
            == (i == tiers.size - 1 and @knowledge.is_at_least(id, last[0]))
        }
      }
    }

    if edit tiers.last() is some(tier) and @knowledge.is_at_least(id, tier[0]) {
      tier.push(id)
    } else {
      tiers.push([id])
    }
  }

  tiers
}

// The first tiers, for as long as they're in the running and no pending item could join or pass
// them.
pub fn Board.winners(self) -> List<List<Id>> {
  claim is_tiered(@knowledge, result)
  claim every id: Id {
    @is_winner(id) == any tier in result { tier.has(id) }
  } by {
    won_when_decided(self, id)
  }

  var tiers = @tiers()
  prove every tier in tiers {
    every id in tier { @settled.has(id) and @has(id) }
  }

  prove every upper: Id, lower: Id {
    if @has(upper) and @knowledge.is_at_least(upper, lower) and @has_won(lower) { @has_won(upper) }
  } by {
    better_has_won(self, upper, lower)
  }

  count = tiers.partition_point(tier => @has_won(tier[0]))
  prove every at, tier in tiers {
    every id in tier { @has_won(id) == (at < count) }
  }

  tiers.truncate(count)
  tiers
}

fn Board.has_won(self, id: Id) -> Bool {
  @is_in_running(id) and @pending.all(other => @knowledge.verdict(id, other) == :beats)
}

// Each item is known to beat or tie all that come after it.
spec fn is_in_order(knowledge: Knowledge, ids: [Id]) -> Bool {
  every j in 0..ids.size {
    every i in 0..j { knowledge.is_at_least(ids[i], ids[j]) }
  }
}

spec fn can_settle(knowledge: Knowledge, settled: [Id], id: Id) -> Bool {
  every other in settled { knowledge.is_known(id, other) }
}

// Items in one tier are known to tie, and each is known to beat all those in later tiers.
pub spec fn is_tiered(knowledge: Knowledge, tiers: [List<Id>]) -> Bool {
  every i, tier in tiers {
    every j, other_tier in tiers {
      every a in tier {
        every b in other_tier { knowledge.is_at_least(a, b) == (i <= j) }
      }
    }
  }
}

// How many of the items on the board are known to beat this one.
pub spec fn Board.ahead_of(self, id: Id) -> Int { count_ahead(@knowledge, @settled + @pending, id) }

// Whether an item in the running is unknown against a settled one that's in the running too.
pub spec fn Board.can_be_asked(self, id: Id) -> Bool {
  @is_in_running(id)
    and any other in @settled { @is_in_running(other) and not @knowledge.is_known(id, other) }
}

// How many of these items one isn't known to beat or tie.
pub spec fn count_unbeaten(knowledge: Knowledge, items: [Id], id: Id) -> Int {
  items.count(other => not knowledge.is_at_least(id, other))
}

pub spec fn Board.is_decided(self, id: Id) -> Bool {
  @ahead_of(id) == count_unbeaten(@knowledge, @settled + @pending, id)
}

// Whether an item is in the running, and it and all that could come before it have their ranks
// decided.
pub spec fn Board.is_winner(self, id: Id) -> Bool {
  @is_in_running(id) and every other: Id {
    if @has(other) and @knowledge.verdict(id, other) != :beats { @is_decided(other) }
  }
}

pub spec fn Board.could_rank(self, id: Id, rank: Int) -> Bool {
  any outcome: List<Int> {
    @knowledge.allows(outcome) and rank_in(outcome, @settled + @pending, id) == rank
  }
}

pub spec fn rank_in(outcome: [Int], items: [Id], id: Id) -> Int {
  1 + items.count(
    other => other < outcome.size and id < outcome.size and outcome[other] < outcome[id]
  )
}
