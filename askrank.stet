// Ranks items by comparisons that a person or a slow process answers later.

pub module

part proofs/keys

import bytes { Bytes }
import json { Json }
import ./board { Board }
import ./chains
import ./knowledge { Id, Link }
import ./questions { Pair, Questions }

const no_limit = Size.largest()

// `:beats`, `:ties` or `:loses_to`. An item that beats another comes before it.
pub type Verdict = knowledge.Verdict

// The `best` and `worst` rank that an item could still take. The top rank is 1, and items that tie
// share a rank, as in 1, 2, 2, 4.
pub type Ranks = board.Ranks

// Asks how the first item compares with the second.
pub data Question<K: Owned> { first: K, second: K }

// Reads as a sentence, as in "first beats second".
pub data Answer<K: Owned> { first: K, verdict: Verdict, second: K }

// The nearest settled items that an item is known to come after and before. A side is none if no
// settled item is known to be there.
pub data Bounds<K: Owned> { after: K?, before: K? }

// All that a ranking holds, as plain data that can be saved.
pub data Snapshot<K: Owned> {
  items: List<K>,  // Every key that was added. One that's in neither list below has been removed.
  settled: List<K>,
  pending: List<K>,
  answers: List<Answer<K>>,
  unanswered: List<Question<K>>,
  // Every question that was asked, oldest first. Snapshots from before this field don't have it.
  asked: List<Question<K>> = [],
}

pub Answer<K: Owned + Json> is Json
pub Answer<K: Owned + Bytes<For>> is Bytes
pub Snapshot<K: Owned + Json> is Json
pub Snapshot<K: Owned + Bytes<For>> is Bytes

// Why a call was refused. A call that's refused changes nothing.
pub type Refusal<K: Owned> =
  | already_added(K)
  | never_added(K)
  | compared_with_itself(K)
  // The fewest accepted answers that rule the new one out. They lead from the better of its two
  // items down to the other, so each verdict is `:beats` or `:ties`.
  | contradicts(List<Answer<K>>)

Answer<K: Owned + Shown> is Shown {
  fn text(self) -> Text { "{@first} {@verdict.name.replace("_", " ")} {@second}" }
}

Refusal<K: Owned + Shown> is Shown {
  fn text(self) -> Text {
    match self {
      :already_added(key) => "{key} has been added before"
      :never_added(key) => "{key} was never added"
      :compared_with_itself(key) => "{key} can't be compared with itself"
      :contradicts(chain) => {
        "it contradicts earlier answers: {chain.map(answer => "{answer}").join(", ")}"
      }
    }
  }
}

// A key stands for one item for good, so an item that has been revised needs a new key.
pub type Ranking<K: Key + Copy + Owned> {
  keys: List<K>,
  ids: Map<K, Id>,
  board: Board,
  questions: Questions,
}
  claim @keys.size == @board.knowledge.size()
  claim every id, key in @keys { @ids.get(key) == id }
  claim every key, id in @ids { id < @keys.size and @keys[id] == key }
  claim every pair in @questions.asked { pair.item < @keys.size and pair.pivot < @keys.size }
  claim every link in @board.knowledge.links { link.upper != link.lower }
  claim @questions.is_current(@board.knowledge)
  // An answer that's accepted holds for good.
  claim every pub method { @keeps_verdicts(old self) }
  // Items only come and go when the caller says so, and one that has settled stays settled.
  claim every pub method except [add, remove, put_back] { @has_same_items(old self) }
  claim every pub method { @keeps_settled(old self) }
  // Only `answer` records an answer, and none is forgotten.
  claim every pub method except [answer] { @has_same_answers(old self) }
  // Only `ask` asks a question, and none is forgotten.
  claim every pub method except [ask] { @has_same_questions(old self) }

pub fn Ranking.new() -> Ranking<K> {
  claim every key: K { not result.has(key) }
  claim every a: K, b: K { not result.was_asked(a, b) }
  claim every a: K, said: Verdict, b: K { not result.was_answered(a, said, b) }

  board = Board.new()
  Ranking { keys: [], ids: Map(), questions: Questions.of([], board.knowledge), board }
}

// Adds an item, which is pending until it's known against every settled one.
pub fn Ranking.add(edit self, take key: K) fails Refusal<K> {
  claim fails == old @ids.has(key)
  claim if succeeds { @has(key) } else { identical(self, old self) }
  claim every other: K { other == key or @has(other) == (old self).has(other) }

  id = @register(key)
  @board.enter(id)
}

// Takes an item out, and returns whether it was in. Its questions are no longer open, but answers
// about it still count, including late ones.
pub fn Ranking.remove(edit self, key: K) -> ignorable Bool {
  claim result == (old self).has(key)
  claim every other: K { @has(other) == (other != key and (old self).has(other)) }

  id = @present_id(key) else return false
  @board.remove(id)
  true
}

// Returns a removed item to the ranking with all that's known of it, or returns false if the key
// isn't one that's been removed. Its unanswered questions are open again.
pub fn Ranking.put_back(edit self, key: K) -> Bool {
  claim result == (old @ids.has(key) and not (old self).has(key))
  claim every other: K {
    @has(other) == ((old self).has(other) or (result and other == key))
  }

  id = @ids.get(key) else return false
  if @board.has(id) { return false }
  @board.enter(id)
  true
}

// Whether an item is in the ranking, either settled or pending.
pub fn Ranking.has(self, key: K) -> Bool {
  claim Int(result) == Int(@is_settled(key)) + Int(@is_pending(key))

  @present_id(key) is not none
}

// Returns up to `limit` questions that have never been asked, and whose answers aren't known. A
// pending item gets one question at a time, so call this again after answers come in.
//
// It holds back questions that would probably be wasted. An item that may still go either side of n
// settled ones isn't asked about one that already has n + `crowding` questions out. Raise
// `crowding` to keep more judges busy at the start, at the cost of more questions in all.
pub fn Ranking.ask(edit self, limit: Size = no_limit, crowding: Size = 4) -> List<Question<K>> {
  claim result.size <= limit
  claim every question in result { @has(question.first) and @has(question.second) }
  claim every question in result { @verdict(question.first, question.second) is none }
  claim every question in result {
    not (old self).was_asked(question.first, question.second)
      and not (old self).was_asked(question.second, question.first)
  }

  claim every first: K, second: K {
    @was_asked(first, second)
      == ((old self).was_asked(first, second) or result.has(Question { first, second }))
  }

  claim are_distinct(result)

  // It never leaves an item pending with no answer to wait for.
  claim if limit > 0 and not @is_complete() { @open_questions().size > 0 }

  // Only `limit` and `crowding` hold a pending item back. One question serves all that tie.
  claim if result.size < limit and @open_questions().size <= crowding {
    every key: K {
      if @is_pending(key) {
        any open in @open_questions() {
          @verdict(key, open.first) == :ties or @verdict(key, open.second) == :ties
        }
      }
    }
  }

  @questions.ask(@board, limit, crowding).map(pair => @question_of(pair))
}

// Returns the questions that have been asked and still need an answer, oldest first. If a question
// is lost or its judge gives up, find it here, since `ask` won't return it again.
pub fn Ranking.open_questions(self) -> List<Question<K>> {
  claim every first: K, second: K {
    result.has(Question { first, second }) == @is_open(first, second)
  }

  claim are_distinct(result)

  @questions.open(@board).map(pair => @question_of(pair))
}

// Accepts an answer about any two items, whether or not it was asked for and however late it is,
// unless it contradicts earlier ones.
pub fn Ranking.answer(edit self, first: K, verdict: Verdict, second: K) fails Refusal<K> {
  spec known = (old self).verdict(first, second)
  spec are_added = old @ids.has(first) and old @ids.has(second)

  claim succeeds == (are_added and first != second and (known is none or known == verdict))
  claim if succeeds { @verdict(first, second) == verdict } else { identical(self, old self) }

  claim if succeeds and known is none { @room_to_learn() < (old self).room_to_learn() } by {
    knowledge.learning_takes_room(old @board.knowledge, @board.knowledge, @ids[first], @ids[second])
  }

  // It records this answer, which can be read either way round, and no other.
  claim every a: K, said: Verdict, b: K {
    is_this = (a == first and said == verdict and b == second)
      or (a == second and said == opposite(verdict) and b == first)
    @was_answered(a, said, b) == ((old self).was_answered(a, said, b) or (succeeds and is_this))
  }

  // A contradiction is refused with a shortest chain of accepted answers between its two items.
  claim (fails :contradicts(_)) == (first != second and known is not none and known != verdict)
  claim if fails :contradicts(chain) {
    @is_shortest_chain(chain, first, second) or @is_shortest_chain(chain, second, first)
  }

  // That chain rules the answer out with no help from any other.
  claim if fails :contradicts(chain) {
    every places: List<Int> {
      if @fits(places, chain) { @verdict_in(places, first, second) != verdict }
    }
  }

  link = Link.of(@id_of(first), verdict, @id_of(second))
  if link.upper == link.lower { fail :compared_with_itself(first) }
  if @board.knowledge.contradicts(link) {
    fail :contradicts(@chain_between(link.upper, link.lower))
  }

  @board.learn(link)
  @questions.drop_known(@board.knowledge)
  proof questions.closed_stay_closed(@questions.asked, old @board.knowledge, @board.knowledge)
}

// Returns how the first item compares with the second, if that follows from the answers so far.
pub fn Ranking.verdict(self, first: K, second: K) -> Verdict? {
  claim every said: Verdict {
    if @was_answered(first, said, second) { result == said }
  }

  // Nothing is made up.
  claim every places: List<Int> {
    if result is not none and @allows(places) { result == @verdict_in(places, first, second) }
  }

  // Nothing is missed: if there's no verdict, either item could still beat the other.
  claim if result is none and @ids.has(first) and @ids.has(second) {
    @could_be(first, :beats, second) and @could_be(first, :loses_to, second)
  } by {
    prove @verdict_in(@board.knowledge.worst_outcome(@ids[second]), first, second) == :beats
    prove @verdict_in(@board.knowledge.worst_outcome(@ids[first]), first, second) == :loses_to
  }

  @board.knowledge.verdict(try @ids.get(first), try @ids.get(second))
}

// Returns the settled items, best first. Those that tie share a list, in the order they were added.
pub fn Ranking.order(self) -> List<List<K>> {
  claim every i, tier in result {
    every j, later in result {
      every a in tier {
        every b in later {
          if i <= j {
            @verdict(a, b) == if i == j { Verdict.ties } else { Verdict.beats }
          }
        }
      }
    }
  }

  claim every key: K {
    @is_settled(key) == any tier in result { tier.has(key) }
  }

  @board.tiers().map(tier => @keys_of(tier.sorted()))
}

// Returns the items that haven't settled, in the order that they were added.
pub fn Ranking.pending(self) -> List<K> {
  claim every key: K { result.has(key) == @is_pending(key) }

  @keys_of(@board.pending.sorted())
}

// Whether every item has settled.
pub fn Ranking.is_complete(self) -> Bool {
  claim result == every key: K { not @is_pending(key) }

  prove every id in @board.pending { @is_pending(@keys[id]) }
  @board.pending.is_empty()
}

// Returns the best and worst rank that an item could take among all those now in the ranking, or
// none if it isn't one of them. Even a settled item's may differ, while others are pending.
pub fn Ranking.ranks(self, key: K) -> Ranks? {
  claim (result is not none) == @has(key)
  claim if result is some(ranks) {
    every places: List<Int> {
      if @allows(places) { ranks.best <= @rank_in(places, key) <= ranks.worst }
    }
  }

  claim if result is some(ranks) {
    @could_rank(key, ranks.best) and @could_rank(key, ranks.worst)
  }

  @board.ranks(try @present_id(key))
}

// Returns none if the item isn't in the ranking.
pub fn Ranking.bounds(self, key: K) -> Bounds<K>? {
  claim (result is not none) == @has(key)
  claim if result is some(bounds) {
    @is_nearest(bounds.after, :beats, key) and @is_nearest(bounds.before, :loses_to, key)
  }

  window = @board.window(try @present_id(key))
  Bounds {
    after: @board.settled.get(window.from - 1).map(id => @keys[id]),
    before: @board.settled.get(window.to).map(id => @keys[id]),
  }
}

pub fn Ranking.snapshot(self) -> Snapshot<K> {
  claim @matches(result)
  claim every key: K { result.settled.has(key) == @is_settled(key) }
  claim every a: K, b: K {
    result.questions().has(Question { first: a, second: b }) == @was_asked(a, b)
  }

  claim result.makes_sense() by {
    board.lists_each_once(@board)
    none_last = @keys.map(_ => false)
    knowledge.outcome_fits(@board.knowledge, none_last)
    prove result.allows(@board.knowledge.outcome_with(none_last))
  }

  Snapshot {
    items: @keys,
    settled: @keys_of(@board.settled),
    pending: @keys_of(@board.pending),
    answers: @board.knowledge.links.map(link => @answer_of(link)),
    unanswered: @questions.unanswered.map(pair => @question_of(pair)),
    asked: @questions.asked.map(pair => @question_of(pair)),
  }
}

// Carries on from a snapshot. Its answers are checked again, and an item only settles if they bear
// that out, so a snapshot that has been edited can't give a wrong order. If an answer has been
// struck from it, the questions which that answer had closed are open again.
pub fn Ranking.restore(snapshot: Snapshot<K>) -> Ranking<K> fails Refusal<K> {
  claim if snapshot.makes_sense() { succeeds }
  claim if succeeds { result.matches(snapshot) }
  claim if succeeds and result.are_all_known(snapshot.settled) {
    every key in snapshot.settled { result.is_settled(key) }
  }

  var ranking = Ranking.of_removed(snapshot.items)
  ranking.answer_all(snapshot.answers)
  ranking.enter_all(snapshot.settled)
  ranking.enter_all(snapshot.pending)
  ranking.set_asked(snapshot.asked + snapshot.unanswered)
  ranking
}

// A ranking that knows these keys, and has none of them in it yet.
fn Ranking.of_removed(keys: [K]) -> Ranking<K> fails Refusal<K> {
  claim if keys.all_distinct(key => key) { succeeds }
  claim if succeeds { result.keys == keys and result.is_blank() }

  var ranking = Ranking<K>.new()
  for at, key in keys {
    invariant ranking.keys == keys[..at] and ranking.is_blank()

    _ = ranking.register(key)
  }

  ranking
}

fn Ranking.answer_all(edit self, answers: [Answer<K>]) fails Refusal<K> {
  claim @keys == old @keys and identical(@ids, old @ids) and @has_same_items(old self)
  claim if succeeds { @has_gained(answers, old self) }
  claim every places: List<Int> {
    if (old self).allows(places) and (old self).fits(places, answers) {
      succeeds or any answer in answers { answer.first == answer.second }
    }
  }

  for at, answer in answers {
    invariant @keys == old @keys and identical(@ids, old @ids) and @has_same_items(old self)
    invariant @has_gained(answers[..at], old self)
    invariant every places: List<Int> {
      if (old self).allows(places) and (old self).fits(places, answers) { @allows(places) }
    }

    @answer(answer.first, answer.verdict, answer.second)
  }
}

// Those that don't settle get their turns in this order.
fn Ranking.enter_all(edit self, keys: [K]) fails Refusal<K> {
  claim @only_moved_items(old self) and @keeps_settled(old self)
  claim if succeeds {
    every key: K { @has(key) == ((old self).has(key) or keys.has(key)) }
  }

  claim if (old self).is_empty() and (old self).are_all_known(keys) { @is_complete() }
  claim if keys.all_distinct(key => key) {
    succeeds or any key in keys { not @ids.has(key) or (old self).has(key) }
  }

  for at, key in keys {
    invariant @only_moved_items(old self) and @keeps_settled(old self)
    invariant every other: K {
      @has(other) == ((old self).has(other) or keys[..at].has(other))
    }

    invariant if (old self).is_empty() and (old self).are_all_known(keys) { @is_complete() }

    id = @id_of(key)
    if @board.has(id) { fail :already_added(key) }
    proof board.lists_each_once(@board)
    prove every other in @board.settled {
      @has(@keys[other]) and @verdict(key, @keys[other]) == @board.knowledge.verdict(id, other)
    }

    @board.enter_at(id, @board.pending.size)
  }
}

fn Ranking.set_asked(edit self, asked: [Question<K>]) fails Refusal<K> {
  claim @keys == old @keys and identical(@ids, old @ids) and identical(@board, old @board)
  claim succeeds
    == every question in asked { @ids.has(question.first) and @ids.has(question.second) }
  claim if succeeds { @has_asked_just(asked) }

  pairs =
    asked.map(question => Pair { item: @id_of(question.first), pivot: @id_of(question.second) })
  @questions = Questions.of(pairs, @board.knowledge)
}

fn Ranking.register(edit self, take key: K) -> Id fails Refusal<K> {
  claim @has_same_answers(old self)

  if @ids.has(key) { fail :already_added(key) }
  id = @board.register()
  proof filter_same(
    @questions.asked,
    pair => not (old @board.knowledge).is_known(pair.item, pair.pivot),
    pair => not @board.knowledge.is_known(pair.item, pair.pivot),
  )

  @ids[key] = id
  @keys.push(key)
  id
}

fn Ranking.keys_of(self, ids: [Id]) -> List<K> { ids.map(id => @keys[id]) }

fn Ranking.present_id(self, key: K) -> Id? {
  id = try @ids.get(key)
  if @board.has(id) { id } else { none }
}

fn Ranking.id_of(self, key: K) -> Id fails Refusal<K> { @ids.get(key) else fail :never_added(key) }

fn Ranking.chain_between(self, a: Id, b: Id) -> List<Answer<K>> {
  proved require a != b and @board.knowledge.is_known(a, b)

  if @board.knowledge.is_at_least(a, b) { @chain_down(a, b) } else { @chain_down(b, a) }
}

fn Ranking.chain_down(self, upper: Id, lower: Id) -> List<Answer<K>> {
  proved require upper != lower and @board.knowledge.is_at_least(upper, lower)
  claim @is_shortest_chain(result, @keys[upper], @keys[lower])
  claim every places: List<Int> {
    if @fits(places, result) {
      knowledge.verdict_in(places, upper, lower) == @board.knowledge.verdict(upper, lower)
    }
  } by {
    chain_forces_verdict(self, places, result, @keys[upper], @keys[lower])
  }

  links = chains.shortest_chain(@board.knowledge, upper, lower)
  prove every other: List<Answer<K>> {
    if @is_chain(other, @keys[upper], @keys[lower]) { links.size <= other.size }
  } by {
    chain_has_links(self, other, upper, lower)
  }

  links.map(link => @answer_of(link))
}

fn Ranking.answer_of(self, link: Link) -> Answer<K> {
  Answer { first: @keys[link.upper], verdict: link.verdict(), second: @keys[link.lower] }
}

fn Ranking.question_of(self, pair: Pair) -> Question<K> {
  Question { first: @keys[pair.item], second: @keys[pair.pivot] }
}

// The claims above are written in terms of these definitions.

pub spec fn Ranking.is_settled(self, key: K) -> Bool {
  @ids.get(key) is some(id) and @board.settled.has(id)
}

pub spec fn Ranking.is_pending(self, key: K) -> Bool {
  @ids.get(key) is some(id) and @board.pending.has(id)
}

// Whether a bound is the nearest of the settled items that have this verdict against `key`, or is
// none because none has.
pub spec fn Ranking.is_nearest(self, bound: K?, verdict: Verdict, key: K) -> Bool {
  (if bound is some(item) { @is_settled(item) and @verdict(item, key) == verdict } else { true })
    and every other: K {
      if @is_settled(other) and @verdict(other, key) == verdict {
        bound is some(item) and (@verdict(other, item) == verdict or @verdict(other, item) == :ties)
      }
    }
}

// Whether `ask` has returned this question, this way round.
pub spec fn Ranking.was_asked(self, first: K, second: K) -> Bool {
  @ids.get(first) is some(item)
    and @ids.get(second) is some(pivot)
    and @questions.asked.has(Pair { item, pivot })
}

pub spec fn Ranking.is_open(self, first: K, second: K) -> Bool {
  @was_asked(first, second) and @has(first) and @has(second) and @verdict(first, second) is none
}

// No question is there twice, either way round.
pub spec fn are_distinct<K: Key + Copy + Owned>(list: [Question<K>]) -> Bool {
  every j, later in list {
    every earlier in list[..j] {
      earlier != later and earlier != Question { first: later.second, second: later.first }
    }
  }
}

// Whether `answer` has accepted this, either way round.
pub spec fn Ranking.was_answered(self, first: K, verdict: Verdict, second: K) -> Bool {
  @ids.get(first) is some(a)
    and @ids.get(second) is some(b)
    and @board.knowledge.was_told(a, verdict, b)
}

pub spec fn opposite(verdict: Verdict) -> Verdict {
  match verdict {
    :beats => :loses_to
    :ties => :ties
    :loses_to => :beats
  }
}

// A possible outcome is a place for each item, in the order that they were added. The lower place
// wins, and equal places tie.
pub spec fn Ranking.verdict_in(self, places: [Int], first: K, second: K) -> Verdict? {
  knowledge.verdict_in(places, try @ids.get(first), try @ids.get(second))
}

// Whether an outcome fits every answer that was accepted.
pub spec fn Ranking.allows(self, places: [Int]) -> Bool { @board.knowledge.allows(places) }

pub spec fn Ranking.could_be(self, first: K, verdict: Verdict, second: K) -> Bool {
  any places: List<Int> {
    @allows(places) and @verdict_in(places, first, second) == verdict
  }
}

pub spec fn Ranking.fits(self, places: [Int], answers: [Answer<K>]) -> Bool {
  every answer in answers {
    @verdict_in(places, answer.first, answer.second) == answer.verdict
  }
}

// Whether these are accepted answers that join up, and lead from `upper` down to `lower`.
pub spec fn Ranking.is_chain(self, chain: [Answer<K>], upper: K, lower: K) -> Bool {
  chain.size > 0
    and chain[0].first == upper
    and chain[chain.size - 1].second == lower
    and (every at in 1..chain.size { chain[at - 1].second == chain[at].first })
    and every answer in chain {
      answer.verdict != :loses_to and @was_answered(answer.first, answer.verdict, answer.second)
    }
}

pub spec fn Ranking.is_shortest_chain(self, chain: [Answer<K>], upper: K, lower: K) -> Bool {
  opaque
  @is_chain(chain, upper, lower) and every other: List<Answer<K>> {
    if @is_chain(other, upper, lower) { chain.size <= other.size }
  }
}

// An item's rank in an outcome, among those that are now in the ranking.
pub spec fn Ranking.rank_in(self, places: [Int], key: K) -> Int {
  require @has(key)

  board.rank_in(places, @board.settled + @board.pending, @ids[key])
}

pub spec fn Ranking.could_rank(self, key: K, rank: Int) -> Bool {
  @has(key) and any places: List<Int> { @allows(places) and @rank_in(places, key) == rank }
}

// Only the caller's answers rule an outcome out.
pub proof fn allows_what_fits<K: Key + Copy + Owned>(ranking: Ranking<K>, places: [Int]) {
  require places.size >= ranking.keys.size
  claim ranking.allows(places) == every a: K, said: Verdict, b: K {
    if ranking.was_answered(a, said, b) { ranking.verdict_in(places, a, b) == said }
  }

  prove every link in ranking.board.knowledge.links {
    ranking.was_answered(ranking.keys[link.upper], link.verdict(), ranking.keys[link.lower])
  }
}

// It falls with each answer that wasn't known, so there can only be so many of those.
pub spec fn Ranking.room_to_learn(self) -> Int { @board.knowledge.room_to_learn() }

pub spec fn Ranking.keeps_verdicts(self, earlier: Ranking<K>) -> Bool {
  every a: K, b: K {
    if earlier.verdict(a, b) is some(known) { @verdict(a, b) == known }
  }
}

pub spec fn Ranking.keeps_settled(self, earlier: Ranking<K>) -> Bool {
  every key: K {
    if earlier.is_settled(key) { not @is_pending(key) }
  }
}

pub spec fn Ranking.has_same_items(self, other: Ranking<K>) -> Bool {
  every key: K {
    @has(key) == other.has(key) and @ids.has(key) == other.ids.has(key)
  }
}

pub spec fn Ranking.has_same_questions(self, other: Ranking<K>) -> Bool {
  every a: K, b: K { @was_asked(a, b) == other.was_asked(a, b) }
}

pub spec fn Ranking.has_same_answers(self, other: Ranking<K>) -> Bool {
  every a: K, said: Verdict, b: K { @was_answered(a, said, b) == other.was_answered(a, said, b) }
}

spec fn Ranking.is_empty(self) -> Bool {
  every key: K { not @has(key) }
}

spec fn Ranking.is_blank(self) -> Bool { @is_empty() and @board.knowledge.links.is_empty() }

spec fn Ranking.has_gained(self, answers: [Answer<K>], earlier: Ranking<K>) -> Bool {
  every a: K, said: Verdict, b: K {
    @was_answered(a, said, b) == (earlier.was_answered(a, said, b) or says(answers, a, said, b))
  }
}

spec fn Ranking.only_moved_items(self, earlier: Ranking<K>) -> Bool {
  @keys == earlier.keys
    and identical(@ids, earlier.ids)
    and identical(@board.knowledge, earlier.board.knowledge)
}

// Whether an answer is in a list, either way round.
pub spec fn says<K: Key + Copy + Owned>(
  answers: [Answer<K>],
  first: K,
  verdict: Verdict,
  second: K,
) -> Bool {
  answers.has(Answer { first, verdict, second })
    or answers.has(Answer { first: second, verdict: opposite(verdict), second: first })
}

pub spec fn Ranking.are_all_known(self, keys: [K]) -> Bool {
  every a in keys {
    every b in keys { @verdict(a, b) is not none }
  }
}

// A question that's listed both ways round was asked one of those ways.
pub spec fn Ranking.has_asked_just(self, asked: [Question<K>]) -> Bool {
  (every first: K, second: K {
    if @was_asked(first, second) { asked.has(Question { first, second }) }
  })
    and every question in asked {
      @was_asked(question.first, question.second) or @was_asked(question.second, question.first)
    }
}

// Whether a ranking has just the items, answers and questions that a snapshot lists.
pub spec fn Ranking.matches(self, snapshot: Snapshot<K>) -> Bool {
  @keys == snapshot.items
    and (every key: K {
      @has(key) == (snapshot.settled.has(key) or snapshot.pending.has(key))
    })
    and (every a: K, said: Verdict, b: K {
      @was_answered(a, said, b) == says(snapshot.answers, a, said, b)
    })
    and @has_asked_just(snapshot.questions())
}

pub spec fn Snapshot.questions(self) -> [Question<K>] { @asked + @unanswered }

// It has no item twice, it only names its own items, and some outcome fits all of its answers.
pub spec fn Snapshot.makes_sense<K: Key + Copy + Owned>(self) -> Bool {
  @items.all_distinct(key => key)
    and @settled.all_distinct(key => key)
    and @pending.all_distinct(key => key)
    and (every key in @settled { @items.has(key) })
    and (every key in @pending { @items.has(key) and not @settled.has(key) })
    and (every question in @questions() {
      @items.has(question.first) and @items.has(question.second)
    })
    and any places: List<Int> { @allows(places) }
}

pub spec fn Snapshot.allows<K: Key + Copy + Owned>(self, places: [Int]) -> Bool {
  places.size >= @items.size and every answer in @answers {
    any a in 0..@items.size {
      any b in 0..@items.size {
        a != b
          and @items[a] == answer.first
          and @items[b] == answer.second
          and knowledge.verdict_in(places, a, b) == answer.verdict
      }
    }
  }
}
