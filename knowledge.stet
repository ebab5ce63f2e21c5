// All that follows from the answers so far, about items that are numbered from 0.
//
// It's worked out as each answer arrives, and kept as one bit for each pair of items. So a pair is
// looked up in constant time, and what's known doesn't depend on which items are still being
// ranked.
part proofs/knowledge, proofs/outcomes, proofs/progress

import bitset { BitSet }

// How one item compares with another. An item that beats another comes before it.
pub type Verdict = beats | ties | loses_to

pub type Id = Size

// An answer, turned so that the item that didn't lose comes first.
pub data Link { upper: Id, lower: Id, is_tie: Bool }

pub fn Link.of(first: Id, verdict: Verdict, second: Id) -> Link {
  match verdict {
    :beats => Link { upper: first, lower: second, is_tie: false }
    :ties => Link { upper: min(first, second), lower: max(first, second), is_tie: true }
    :loses_to => Link { upper: second, lower: first, is_tie: false }
  }
}

pub fn Link.verdict(self) -> Verdict {
  if @is_tie { :ties } else { :beats }
}

// A tie can be followed either way.
pub fn Link.reversed(self) -> Link { Link { upper: @lower, lower: @upper, is_tie: @is_tie } }

// Whether it's about these two items, either way round.
pub fn Link.is_between(self, a: Id, b: Id) -> Bool {
  (@upper == a and @lower == b) or (@upper == b and @lower == a)
}

pub type Knowledge {
  // An item's row has the items that it's known to beat or tie, including itself.
  rows: List<BitSet>,
  pub readonly links: List<Link>,
  // For each item, those that an answer says it beats or ties, so that no call has to search
  // `links`.
  pub readonly successors: List<List<Id>>,
}
  claim is_closed(@rows)
  claim @successors.size == @rows.size
  claim every from: Id, to: Id {
    is_step(@links, from, to) == (from < @successors.size and @successors[from].has(to))
  }
  // Every answer that was accepted is still known, just as it was given.
  claim every link in @links { knows(@rows, link) }
  // Nothing is made up: what's known is true of every outcome that fits the answers.
  claim every outcome: List<Int> {
    if outcome.size >= @rows.size and fits_all(outcome, @links) { is_true_of(@rows, outcome) }
  }

pub fn Knowledge.new() -> Knowledge { Knowledge { rows: [], links: [], successors: [] } }

pub fn Knowledge.size(self) -> Size { @rows.size }

// Adds an item about which nothing is known yet.
pub fn Knowledge.add_item(edit self) -> Id {
  claim result == old @size() and @size() == result + 1 and @links == old @links
  claim every a: Id, b: Id {
    @is_at_least(a, b) == ((old self).is_at_least(a, b) or (a == result and b == result))
  }

  id = @rows.size
  var row = BitSet.new()
  row.add(id)
  @rows.push(row)
  @successors.push([])
  id
}

// Whether the first item is known to beat or tie the second.
pub fn Knowledge.is_at_least(self, first: Id, second: Id) -> Bool {
  first < @rows.size and @rows[first].has(second)
}

pub fn Knowledge.is_known(self, first: Id, second: Id) -> Bool {
  @is_at_least(first, second) or @is_at_least(second, first)
}

pub fn Knowledge.ties(self, first: Id, second: Id) -> Bool {
  @is_at_least(first, second) and @is_at_least(second, first)
}

// Returns none if the answers so far leave it open.
pub fn Knowledge.verdict(self, first: Id, second: Id) -> Verdict? {
  match (@is_at_least(first, second), @is_at_least(second, first)) {
    (true, true) => :ties
    (true, false) => :beats
    (false, true) => :loses_to
    (false, false) => none
  }
}

// Whether a chain would lead from `top` down to `bottom` by way of this link.
pub fn Knowledge.leads_through(self, top: Id, link: Link, bottom: Id) -> Bool {
  @is_at_least(top, link.upper) and @is_at_least(link.lower, bottom)
}

pub fn Knowledge.contradicts(self, link: Link) -> Bool {
  @verdict(link.upper, link.lower) is some(known) and known != link.verdict()
}

// Whether an answer about these very items was recorded.
pub fn Knowledge.has_answer(self, a: Id, b: Id) -> Bool {
  require a < @size(), b < @size()

  @successors[a].has(b) or @successors[b].has(a)
}

// How many answers say that an item beats or ties another.
pub fn Knowledge.wins_and_ties(self, id: Id) -> Size {
  require id < @size()

  @successors[id].size
}

// Sorts items so that each comes before all that it's known to beat.
pub fn Knowledge.best_first(self, ids: [Id]) -> List<Id> {
  require every id in ids { id < @size() }
  claim is_permutation(result, ids)

  ids.sorted_by(id => -@rows[id].count())
}

// Returns as many of these items as are known to be in the order in which they're listed.
pub fn Knowledge.longest_run(self, ids: [Id]) -> List<Id> {
  var sizes = List.filled(ids.size, 1)  // Of the longest run that starts at each position.
  for at in reverse 0..ids.size {
    invariant every size in sizes { 1 <= size <= 1 + ids.size - at }

    for later in at + 1..ids.size {
      if sizes[later] >= sizes[at] and @is_at_least(ids[at], ids[later]) {
        sizes[at] = sizes[later] + 1
      }
    }
  }

  longest = sizes.max() else return []
  var run = List<Id>()
  for at, id in ids {
    if run.size + sizes[at] == longest and @is_at_least(run.last() else id, id) { run.push(id) }
  }

  run
}

// Records an answer and all that follows from it. Returns the items that more is now known about.
pub fn Knowledge.learn(edit self, link: Link) -> ignorable BitSet {
  require link.upper < @size(), link.lower < @size(), not @contradicts(link)
  claim @size() == old @size() and @links == with_link(old @links, link)
  claim @extends(old self) and @is_after(old self, link)
  claim every a: Id, b: Id {
    if @is_at_least(a, b) and not (old self).is_at_least(a, b) { result.has(a) and result.has(b) }
  }

  var affected = BitSet.new()
  if not @is_known(link.upper, link.lower) {
    connect(edit @rows, link.upper, link.lower, edit affected)
    if link.is_tie { connect(edit @rows, link.lower, link.upper, edit affected) }
  } else if @successors[link.upper].has(link.lower) {
    return affected
  }

  // Even an answer that adds nothing may be the shortest way to explain a refusal.
  @links.push(link)
  @successors[link.upper].push(link.lower)
  if link.is_tie { @successors[link.lower].push(link.upper) }
  affected
}

// Returns what would be known if the answer about two items had never been given.
pub fn Knowledge.without(self, a: Id, b: Id) -> Knowledge {
  require a < @size(), b < @size()
  claim result.size() == @size()
  claim every link: Link {
    result.links.has(link) == (@links.has(link) and not link.is_between(a, b))
  }

  links = @links.filter(link => not link.is_between(a, b))
  var successors = copy @successors
  successors[a].retain(id => id != b)
  successors[b].retain(id => id != a)

  // Any order gives the same rows. But from the bottom up, with each item's nearest first, an
  // answer seldom adds to more than one row, and one that follows from others is skipped.
  heights = @rows.map(row => row.count())
  var rows = List.filled_by(@size(), id => BitSet.of([id])), affected = BitSet.new()
  sorted = links.sorted_by(link => (heights[link.upper], -heights[link.lower]))
  for at, link in sorted {
    invariant rows.size == @size() and is_closed(rows) and is_part_of(rows, @rows)
    invariant every done in sorted[..at] { has(rows, done.upper, done.lower) }
    invariant every outcome: List<Int> {
      if outcome.size >= rows.size and fits_all(outcome, links) { is_true_of(rows, outcome) }
    }

    prove links.has(link) and knows(@rows, link)
    if not rows[link.upper].has(link.lower) {
      connect(edit rows, link.upper, link.lower, edit affected)
      if link.is_tie { connect(edit rows, link.lower, link.upper, edit affected) }
    }
  }

  Knowledge { rows, links, successors }
}

// Makes everything that's at least `upper` at least everything that `lower` is.
fn connect(edit rows: [BitSet], upper: Id, lower: Id, edit affected: BitSet) {
  require upper < rows.size, lower < rows.size
  proved require is_closed(rows)
  claim rows.size == (old rows).size and is_closed(rows)
  claim every a: Id, b: Id {
    has(rows, a, b)
      == (has(old rows, a, b) or (has(old rows, a, upper) and has(old rows, lower, b)))
  }

  claim affected_all(old rows, rows, affected)
  claim every id: Id {
    if (old affected).has(id) { affected.has(id) }
  }

  // A row that has an item already has all that's below it. So only these can be new to a row that
  // has `upper`, and none is new to one that has `lower`.
  var gained = copy rows[lower]
  gained.remove_all(rows[upper])
  affected.add_all(gained)

  for id in 0..rows.size {
    invariant every other: Id {
      if (old affected).has(other) or gained.has(other) { affected.has(other) }
    }

    invariant every a: Id, b: Id {
      has(rows, a, b)
        == (has(old rows, a, b) or (a < id and has(old rows, a, upper) and has(old rows, lower, b)))
    }

    if rows[id].has(upper) and not rows[id].has(lower) {
      rows[id].add_all(gained)
      affected.add(id)
    }
  }
}

// The claims above are written in terms of these definitions.

spec fn has(rows: [BitSet], a: Id, b: Id) -> Bool { a < rows.size and rows[a].has(b) }

// All that follows from what's known is known too.
spec fn is_closed(rows: [BitSet]) -> Bool {
  (every a: Id {
    if a < rows.size { has(rows, a, a) }
  })
    and (every a: Id, b: Id {
      if has(rows, a, b) { b < rows.size }
    })
    and every a: Id, b: Id, c: Id {
      if has(rows, a, b) and has(rows, b, c) { has(rows, a, c) }
    }
}

spec fn knows(rows: [BitSet], link: Link) -> Bool {
  has(rows, link.upper, link.lower) and has(rows, link.lower, link.upper) == link.is_tie
}

// Each pair that's known has the verdict that it has in `whole`.
spec fn is_part_of(rows: [BitSet], whole: [BitSet]) -> Bool {
  every a: Id, b: Id {
    if has(rows, a, b) { has(whole, a, b) and has(rows, b, a) == has(whole, b, a) }
  }
}

spec fn affected_all(before: [BitSet], after: [BitSet], affected: BitSet) -> Bool {
  every a: Id, b: Id {
    if has(after, a, b) and not has(before, a, b) { affected.has(a) and affected.has(b) }
  }
}

// Whether an answer says that one item beats or ties the other.
pub spec fn is_step(links: [Link], from: Id, to: Id) -> Bool {
  links.has(Link { upper: from, lower: to, is_tie: false })
    or links.has(Link { upper: from, lower: to, is_tie: true })
    or links.has(Link { upper: to, lower: from, is_tie: true })
}

// An answer that's given again is kept once.
pub spec fn with_link(links: [Link], link: Link) -> [Link] {
  if is_step(links, link.upper, link.lower) { links } else { links + [link] }
}

// Whether this very answer was recorded, whichever way round it was put.
pub spec fn Knowledge.was_told(self, first: Id, verdict: Verdict, second: Id) -> Bool {
  is_tie = verdict == :ties
  (verdict != :loses_to and @links.has(Link { upper: first, lower: second, is_tie }))
    or (verdict != :beats and @links.has(Link { upper: second, lower: first, is_tie }))
}

// Whether it has the same items as `whole`, and no answer that `whole` lacks.
pub spec fn Knowledge.has_some_of(self, whole: Knowledge) -> Bool {
  @size() == whole.size() and every link in @links { whole.links.has(link) }
}

// Whether it has just the answers that `whole` has about the other pairs.
pub spec fn Knowledge.has_all_but(self, whole: Knowledge, a: Id, b: Id) -> Bool {
  every link: Link {
    @links.has(link) == (whole.links.has(link) and not link.is_between(a, b))
  }
}

// An *outcome* is one way that all the items could end up ranked. It gives each item a score. The
// lower score wins, and equal scores tie.
pub spec fn fits(outcome: [Int], link: Link) -> Bool {
  link.upper < outcome.size
    and link.lower < outcome.size
    and if link.is_tie {
      outcome[link.upper] == outcome[link.lower]
    } else {
      outcome[link.upper] < outcome[link.lower]
    }
}

pub spec fn fits_all(outcome: [Int], links: [Link]) -> Bool {
  every link in links { fits(outcome, link) }
}

// Whether the items could still end up ranked this way.
pub spec fn Knowledge.allows(self, outcome: [Int]) -> Bool {
  outcome.size >= @size() and fits_all(outcome, @links)
}

pub spec fn verdict_in(outcome: [Int], first: Id, second: Id) -> Verdict? {
  (a, b) = (try outcome.get(first), try outcome.get(second))
  if a < b { :beats } else if a == b { :ties } else { :loses_to }
}

spec fn is_true_of(rows: [BitSet], outcome: [Int]) -> Bool {
  every a: Id, b: Id {
    if a < outcome.size and b < outcome.size and has(rows, a, b) {
      outcome[a] <= outcome[b] and (has(rows, b, a) or outcome[a] < outcome[b])
    }
  }
}

// Every pair that was known still has the same verdict.
pub spec fn Knowledge.extends(self, earlier: Knowledge) -> Bool {
  every a: Id, b: Id {
    if earlier.is_at_least(a, b) {
      @is_at_least(a, b) and @is_at_least(b, a) == earlier.is_at_least(b, a)
    }
  }
}

// Whether this is just what was known earlier, and what follows from one more answer.
pub spec fn Knowledge.is_after(self, earlier: Knowledge, link: Link) -> Bool {
  opaque

  every a: Id, b: Id {
    @is_at_least(a, b)
      == (earlier.is_at_least(a, b)
        or (not earlier.is_known(link.upper, link.lower)
          and (earlier.leads_through(a, link, b)
            or (link.is_tie and earlier.leads_through(a, link.reversed(), b)))))
  }
}
