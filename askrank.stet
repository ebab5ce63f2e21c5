// Ranks items by comparisons that a person or a slow process answers later.

pub module

part snapshots, terms, proofs/keys

import bitset { BitSet }
import bytes { Bytes }
import json { Json }
import ./board { Board }
import ./chains
import ./knowledge { Id, Knowledge, Link }
import ./pair { Pair, is_about }
import ./questions { Questions }

const no_limit = Size.largest()

// `:beats`, `:ties` or `:loses_to`. An item that beats another comes before it.
pub type Verdict = knowledge.Verdict

// The `best` and `worst` rank that an item could still take. The top rank is 1, and items that tie
// share a rank, as in 1, 2, 2, 4.
pub type Ranks = board.Ranks

// Asks how the first item compares with the second.
pub data Question<K: Owned> { first: K, second: K }

// Reads as a sentence, as in "first beats second".
pub data Answer<K: Owned> { first: K, verdict: Verdict, second: K }

// The nearest settled items that an item is known to come after and before. A side is none if no
// settled item is known to be there.
pub data Bounds<K: Owned> { after: K?, before: K? }

// All that a ranking holds, as plain data that can be saved.
pub data Snapshot<K: Owned> {
  items: List<K>,  // Every key that was added. One that's in neither list below has been removed.
  settled: List<K>,
  pending: List<K>,
  // At most one for each pair, which may be the other way round from how it was given.
  answers: List<Answer<K>>,
  unanswered: List<Question<K>>,
  // Every question that was asked, oldest first. Snapshots from before this field don't have it.
  asked: List<Question<K>> = [],
  places: Size? = none,  // How many places matter. Older snapshots have none set.
}

pub Question<K: Owned + Json> is Json
pub Question<K: Owned + Bytes<For>> is Bytes
pub Answer<K: Owned + Json> is Json
pub Answer<K: Owned + Bytes<For>> is Bytes
pub Snapshot<K: Owned + Json> is Json
pub Snapshot<K: Owned + Bytes<For>> is Bytes

// Why a call was refused. A call that's refused changes nothing.
pub type Refusal<K: Owned> =
  | already_added(K)
  | never_added(K)
  | compared_with_itself(K)
  // The fewest accepted answers that rule the new one out. They lead from the better of its two
  // items down to the other, so each verdict is `:beats` or `:ties`.
  | contradicts(List<Answer<K>>)
  // No answer about these two items is on record, so there's none to correct or retract.
  | never_answered(K, K)

Answer<K: Owned + Shown> is Shown {
  fn text(self) -> Text { "{@first} {@verdict.name.replace("_", " ")} {@second}" }
}

Refusal<K: Owned + Shown> is Shown {
  fn text(self) -> Text {
    match self {
      :already_added(key) => "{key} has been added before"
      :never_added(key) => "{key} was never added"
      :compared_with_itself(key) => "{key} can't be compared with itself"
      :contradicts(chain) => {
        "it contradicts earlier answers: {chain.map(answer => "{answer}").join(", ")}"
      }
      :never_answered(first, second) => "there's no answer about {first} and {second} to correct"
    }
  }
}

// A key stands for one item for good, so an item that has been revised needs a new key.
pub type Ranking<K: Key + Copy + Owned> {
  keys: List<K>,
  ids: Map<K, Id>,
  board: Board,
  questions: Questions,
}
  claim @keys.size == @board.knowledge.size()
  claim every id, key in @keys { @ids.get(key) == id }
  claim every key, id in @ids { id < @keys.size and @keys[id] == key }
  claim every pair in @questions.asked { pair.item < @keys.size and pair.opponent < @keys.size }
  // Every question and every answer is about two different items.
  claim every pair in @questions.asked { pair.item != pair.opponent }
  claim every link in @board.knowledge.links { link.upper != link.lower }
  claim @questions.is_valid(@board.knowledge)
  // An answer that's accepted holds until an answer is corrected or retracted.
  claim every pub method except [correct, retract] { @keeps_verdicts(old self) }
  // Items only come and go when the caller says so, and only correcting or retracting an answer
  // unsettles one.
  claim every pub method except [add, remove, put_back] { @has_same_items(old self) }
  claim every pub method except [correct, retract] { @keeps_settled(old self) }
  // Only `answer`, `correct` and `retract` change the answers on record.
  claim every pub method except [answer, correct, retract] { @has_same_answers(old self) }
  // Only `ask` asks a question, and none is forgotten.
  claim every pub method except [ask] { @has_same_questions(old self) }
  // Only `set_places` changes the number of places.
  claim every pub method except [set_places] { @places() == (old self).places() }

pub fn Ranking.new() -> Ranking<K> {
  claim never panics
  claim result.places() is none
  claim every key: K { not result.has(key) }
  claim every a: K, b: K { not result.was_asked(a, b) }
  claim every a: K, said: Verdict, b: K { not result.was_answered(a, said, b) }

  board = Board.new(Knowledge.new())
  Ranking { keys: [], ids: Map(), questions: Questions.of([], board.knowledge), board }
}

// Adds an item, which is pending until it's known against every settled one.
pub fn Ranking.add(edit self, take key: K) fails Refusal<K> {
  claim never panics
  claim fails == old @ids.has(key)
  claim if succeeds { @has(key) } else { identical(self, old self) }
  claim every other: K { other == key or @has(other) == (old self).has(other) }

  id = @register(key)
  @board.enter(id)
}

// Takes an item out, and returns whether it was in. Its questions are no longer open, but answers
// about it still count, including late ones.
pub fn Ranking.remove(edit self, key: K) -> ignorable Bool {
  claim never panics
  claim result == (old self).has(key)
  claim every other: K { @has(other) == (other != key and (old self).has(other)) }

  id = @present_id(key) else return false
  @board.remove(id)
  true
}

// Returns a removed item to the ranking with all that's known of it, or returns false if the key
// isn't one that's been removed. Its unanswered questions are open again, if their items are in the
// running.
pub fn Ranking.put_back(edit self, key: K) -> Bool {
  claim never panics
  claim result == (old @ids.has(key) and not (old self).has(key))
  claim every other: K {
    @has(other) == ((old self).has(other) or (result and other == key))
  }

  id = @ids.get(key) else return false
  if @board.has(id) { return false }
  @board.enter(id)
  true
}

// Whether an item is in the ranking, either settled or pending.
pub fn Ranking.has(self, key: K) -> Bool {
  claim never panics
  claim Int(result) == Int(@is_settled(key)) + Int(@is_pending(key))

  @present_id(key) is not none
}

// Says how many of the top places matter, or with none, that they all do. It loses no answer, so it
// can be changed at any time, though going from none to a number reads every pair of items.
pub fn Ranking.set_places(edit self, places: Size?) {
  claim never panics
  claim @places() == places and identical(@board.knowledge, old @board.knowledge)
  claim every key: K { @is_settled(key) == (old self).is_settled(key) }

  @board.set_places(places)
}

// Returns how many places matter, or none if no number is set.
pub fn Ranking.places(self) -> Size? {
  claim never panics

  @board.places()
}

// Returns the items whose best rank is within the places, in the order that they were added.
pub fn Ranking.in_running(self) -> List<K> {
  claim never panics
  claim every key: K { result.has(key) == @is_in_running(key) }

  @keys_of(@board.in_running())
}

// Returns up to `limit` questions that have never been asked, and whose answers aren't known, about
// items in the running. A pending item gets one question at a time, so call this again after
// answers come in.
//
// `crowding` is how many judges you want to keep busy. Once more questions than that are open, it
// may hold back those that would probably be wasted. Leave it out unless judges are left idle, and
// then pass the number of judges. A larger number usually takes fewer rounds, and more questions in
// all.
pub fn Ranking.ask(edit self, limit: Size = no_limit, crowding: Size = 4) -> List<Question<K>> {
  claim never panics
  claim result.size <= limit
  claim every question in result { @has(question.first) and @has(question.second) }
  claim every question in result {
    @is_in_running(question.first) and @is_in_running(question.second)
  }

  claim every question in result { @verdict(question.first, question.second) is none }
  claim every question in result {
    not (old self).was_asked(question.first, question.second)
      and not (old self).was_asked(question.second, question.first)
  }

  claim every first: K, second: K {
    @was_asked(first, second)
      == ((old self).was_asked(first, second) or result.has(Question { first, second }))
  }

  claim are_distinct(result)

  // It never leaves an item in the running pending with no answer to wait for.
  claim if limit > 0 and not @is_complete() { @open_questions().size > 0 }

  // With no number of places set, every pending item can be asked about.
  claim if @places() is none {
    every key: K {
      if @is_pending(key) { @can_be_asked(key) }
    }
  }

  // Only `limit` and `crowding` hold back a pending item that can be asked about. One question
  // serves all that tie.
  claim if result.size < limit and @open_questions().size <= crowding {
    every key: K {
      if @is_pending(key) and @can_be_asked(key) {
        any open in @open_questions() {
          @verdict(key, open.first) == :ties or @verdict(key, open.second) == :ties
        }
      }
    }
  }

  pairs = @questions.ask(@board, limit, crowding)
  prove every pair in pairs { pair.item < @keys.size and pair.opponent < @keys.size }
  proof board.someone_can_be_asked(@board)
  spec open = @questions.open(@board)
  prove @open_questions().size == open.size
  prove every pair in open { @open_questions().has(@question_of(pair)) }
  prove every pair in open {
    every key: K {
      if @ids.get(key) is some(id) and is_about(@board.knowledge, pair, id) {
        @verdict(key, @question_of(pair).first) == :ties
          or @verdict(key, @question_of(pair).second) == :ties
      }
    }
  }

  pairs.map(pair => @question_of(pair))
}

// Returns the questions that have been asked and still need an answer, oldest first. One only does
// while both its items are in the running. If a question is lost or its judge gives up, find it
// here, since `ask` won't return it again.
pub fn Ranking.open_questions(self) -> List<Question<K>> {
  claim never panics
  claim every first: K, second: K {
    result.has(Question { first, second }) == @is_open(first, second)
  }

  claim are_distinct(result)

  @questions.open(@board).map(pair => @question_of(pair))
}

// Accepts an answer about any two items, whether or not it was asked for and however late it is,
// unless it contradicts earlier ones.
pub fn Ranking.answer(edit self, first: K, verdict: Verdict, second: K) fails Refusal<K> {
  spec known = (old self).verdict(first, second)
  spec are_added = old @ids.has(first) and old @ids.has(second)

  claim never panics
  claim succeeds == (are_added and first != second and (known is none or known == verdict))
  claim if succeeds { @verdict(first, second) == verdict } else { identical(self, old self) }

  claim if succeeds and known is none { @room_to_learn() < (old self).room_to_learn() } by {
    knowledge.learning_takes_room(old @board.knowledge, @board.knowledge, @ids[first], @ids[second])
  }

  // It records this answer, which can be read either way round, and no other.
  claim every a: K, said: Verdict, b: K {
    is_this = (a == first and said == verdict and b == second)
      or (a == second and said == opposite(verdict) and b == first)
    @was_answered(a, said, b) == ((old self).was_answered(a, said, b) or (succeeds and is_this))
  }

  // A contradiction is refused with a shortest chain of accepted answers between its two items.
  claim (fails :contradicts(_)) == (first != second and known is not none and known != verdict)
  claim if fails :contradicts(chain) {
    @is_shortest_chain(chain, first, second) or @is_shortest_chain(chain, second, first)
  }

  // That chain rules the answer out with no help from any other.
  claim if fails :contradicts(chain) {
    every outcome: List<Int> {
      if @fits(outcome, chain) { @verdict_in(outcome, first, second) != verdict }
    }
  }

  link = Link.of(@id_of(first), verdict, @id_of(second))
  if link.upper == link.lower { fail :compared_with_itself(first) }
  if @board.knowledge.contradicts(link) {
    fail :contradicts(@chain_between(@board.knowledge, link.upper, link.lower))
  }

  @board.learn(link)
  @questions.drop_known(@board.knowledge)
  proof questions.closed_stay_closed(@questions.asked, old @board.knowledge, @board.knowledge)
}

// Replaces the answer that was accepted about two items, whichever way round either is given,
// unless the new verdict contradicts the answers about other pairs. As many settled items as can
// stay settled do, and questions that the old answer had closed are open again if they're still
// needed.
pub fn Ranking.correct(edit self, first: K, verdict: Verdict, second: K) fails Refusal<K> {
  spec are_added = old @ids.has(first) and old @ids.has(second)
  spec has_answer = (old self).has_answer(first, second)

  claim never panics
  claim (succeeds or fails :contradicts(_)) == has_answer
  claim (fails :never_answered(_, _)) == (are_added and first != second and not has_answer)
  claim if fails { identical(self, old self) }
  claim if (old self).was_answered(first, verdict, second) {
    succeeds and identical(self, old self)
  }

  // The new answer replaces the old one, and no other is changed or dropped.
  claim if succeeds {
    every said: Verdict { @was_answered(first, said, second) == (said == verdict) }
  }

  claim every a: K, said: Verdict, b: K {
    is_same_pair(a, b, first, second)
      or @was_answered(a, said, b) == (old self).was_answered(a, said, b)
  }

  // The old answer no longer rules out any outcome, and each of the others still does. So by the
  // claims of `verdict`, what's known is just what follows from those and the new one.
  claim every outcome: List<Int> {
    if succeeds {
      @allows(outcome)
        == ((old self).others_allow(outcome, first, second)
          and @verdict_in(outcome, first, second) == verdict)
    }
  } by {
    if outcome.size >= @keys.size { allows_what_fits(self, outcome) }
  }

  // A contradiction is refused with a shortest chain of other answers, which rules it out by
  // itself.
  claim if fails :contradicts(chain) {
    @is_shortest_detour(chain, first, second) or @is_shortest_detour(chain, second, first)
  }

  claim if fails :contradicts(chain) {
    every outcome: List<Int> {
      if @fits(outcome, chain) { @verdict_in(outcome, first, second) != verdict }
    }
  }

  (one, other) = @answered_ids(first, second)
  if @board.knowledge.verdict(one, other) == verdict { return }

  // It's tried on a copy of the other answers, so that a refusal changes nothing.
  var revised = @board.knowledge.without(one, other)
  link = Link.of(one, verdict, other)
  if revised.contradicts(link) {
    fail :contradicts(@chain_between(revised, link.upper, link.lower))
  }

  revised.learn(link)
  prove every kept in revised.links { kept.upper != kept.lower }  // It shortens the proof.
  proof board.lists_each_once(@board)

  // The new verdict may have turned settled items around, and they only stay settled if they're
  // listed in their new order.
  settled = revised.best_first(@board.settled)
  @board = @board.rebuilt(revised, settled)
  @questions.reopen(@board.knowledge)
}

// Retracts the answer about two items, whichever way round it was given, so that it's no longer on
// record. Other answers never block that. It's the same as restoring a snapshot that leaves the
// answer out.
pub fn Ranking.retract(edit self, first: K, second: K) fails Refusal<K> {
  spec are_added = old @ids.has(first) and old @ids.has(second)
  spec has_answer = (old self).has_answer(first, second)

  claim never panics
  claim succeeds == has_answer
  claim (fails :never_answered(_, _)) == (are_added and first != second and not has_answer)
  claim if fails { identical(self, old self) }
  claim if succeeds { @has_all_but(old self, first, second) }

  // By the claims of `verdict`, what's known is then just what follows from the other answers.
  claim every outcome: List<Int> {
    if succeeds {
      @allows(outcome) == (old self).others_allow(outcome, first, second)
    }
  } by {
    if outcome.size >= @keys.size { allows_what_fits(self, outcome) }
  }

  (one, other) = @answered_ids(first, second)

  // Unlike a correction, this can't turn any two items around, so the settled ones aren't sorted.
  // Nor are they in `restore`, and sorting could make a different group stay settled.
  @board = @board.rebuilt(@board.knowledge.without(one, other), @board.settled)
  @questions.reopen(@board.knowledge)
}

// Returns how the first item compares with the second, if that follows from the answers so far.
pub fn Ranking.verdict(self, first: K, second: K) -> Verdict? {
  claim never panics
  claim every said: Verdict {
    if @was_answered(first, said, second) { result == said }
  }

  // Nothing is made up.
  claim every outcome: List<Int> {
    if result is not none and @allows(outcome) { result == @verdict_in(outcome, first, second) }
  }

  // Nothing is missed: if there's no verdict, either item could still beat the other.
  claim if result is none and @ids.has(first) and @ids.has(second) {
    @could_be(first, :beats, second) and @could_be(first, :loses_to, second)
  } by {
    prove @verdict_in(@board.knowledge.worst_outcome(@ids[second]), first, second) == :beats
    prove @verdict_in(@board.knowledge.worst_outcome(@ids[first]), first, second) == :loses_to
  }

  @board.knowledge.verdict(try @ids.get(first), try @ids.get(second))
}

// Returns the settled items, best first. Those that tie share a list, in the order they were added.
pub fn Ranking.order(self) -> List<List<K>> {
  claim never panics
  claim @is_tiered(result)
  claim every key: K {
    @is_settled(key) == any tier in result { tier.has(key) }
  }

  @keys_by_tier(@board.tiers())
}

// Returns the places that are decided so far, from rank 1 up to the first that isn't. They're
// grouped as in `order`, and only hold items that are in the running.
pub fn Ranking.winners(self) -> List<List<K>> {
  claim never panics
  claim @is_tiered(result)
  claim every key: K {
    @is_winner(key) == any tier in result { tier.has(key) }
  }

  proof winners_match(self)
  @keys_by_tier(@board.winners())
}

// Returns the items that haven't settled, in the order that they were added.
pub fn Ranking.pending(self) -> List<K> {
  claim never panics
  claim every key: K { result.has(key) == @is_pending(key) }

  @keys_of(@board.pending.sorted())
}

// Whether every item in the running has settled.
pub fn Ranking.is_complete(self) -> Bool {
  claim never panics
  claim result == every key: K { not (@is_pending(key) and @is_in_running(key)) }

  prove every id in @board.pending { @is_pending(@keys[id]) }
  @board.is_complete()
}

// Returns the best and worst rank that an item could take among all those now in the ranking, or
// none if it isn't one of them. Even a settled item's may differ, while others are pending.
pub fn Ranking.ranks(self, key: K) -> Ranks? {
  claim never panics
  claim (result is not none) == @has(key)
  claim @is_in_running(key) == (result is some(ranks) and ranks.best <= (@places() else ranks.best))
  claim @is_decided(key) == (result is some(ranks) and ranks.best == ranks.worst)
  claim if result is some(ranks) {
    every outcome: List<Int> {
      if @allows(outcome) { ranks.best <= @rank_in(outcome, key) <= ranks.worst }
    }
  }

  claim if result is some(ranks) {
    @could_rank(key, ranks.best) and @could_rank(key, ranks.worst)
  }

  @board.ranks(try @present_id(key))
}

// Returns none if the item isn't in the ranking.
pub fn Ranking.bounds(self, key: K) -> Bounds<K>? {
  claim never panics
  claim (result is not none) == @has(key)
  claim if result is some(bounds) {
    @is_nearest(bounds.after, :beats, key) and @is_nearest(bounds.before, :loses_to, key)
  }

  window = @board.window(try @present_id(key))
  Bounds {
    after: @board.settled.get(window.from - 1).map(id => @keys[id]),
    before: @board.settled.get(window.to).map(id => @keys[id]),
  }
}

fn Ranking.register(edit self, take key: K) -> Id fails Refusal<K> {
  claim @has_same_answers(old self)

  if @ids.has(key) { fail :already_added(key) }
  id = @board.register()
  proof filter_same(
    @questions.asked,
    pair => not (old @board.knowledge).is_known(pair.item, pair.opponent),
    pair => not @board.knowledge.is_known(pair.item, pair.opponent),
  )

  @ids[key] = id
  @keys.push(key)
  id
}

fn Ranking.keys_of(self, ids: [Id]) -> List<K> { ids.map(id => @keys[id]) }

fn Ranking.keys_by_tier(self, tiers: [List<Id>]) -> List<List<K>> {
  claim if board.is_tiered(@board.knowledge, tiers) { @is_tiered(result) }
  claim every key: K {
    (any tier in result { tier.has(key) })
      == (@ids.get(key) is some(id) and any tier in tiers { tier.has(id) })
  }

  tiers.map(tier => @keys_of(tier.sorted()))
}

fn Ranking.present_id(self, key: K) -> Id? {
  id = try @ids.get(key)
  if @board.has(id) { id } else { none }
}

fn Ranking.id_of(self, key: K) -> Id fails Refusal<K> { @ids.get(key) else fail :never_added(key) }

fn Ranking.answered_ids(self, first: K, second: K) -> (Id, Id) fails Refusal<K> {
  (one, other) = (@id_of(first), @id_of(second))
  if one == other { fail :compared_with_itself(first) }
  if not @board.knowledge.has_answer(one, other) { fail :never_answered(first, second) }
  (one, other)
}

// Explains a verdict that's known from `knowledge`, which has all or some of the answers on record.
fn Ranking.chain_between(self, knowledge: Knowledge, a: Id, b: Id) -> List<Answer<K>> {
  require a != b, knowledge.is_known(a, b)
  proved require knowledge.has_some_of(@board.knowledge)

  if knowledge.is_at_least(a, b) {
    @chain_down(knowledge, a, b)
  } else {
    @chain_down(knowledge, b, a)
  }
}

fn Ranking.chain_down(self, knowledge: Knowledge, upper: Id, lower: Id) -> List<Answer<K>> {
  require upper != lower, knowledge.is_at_least(upper, lower)
  proved require knowledge.has_some_of(@board.knowledge)
  spec top = @keys[upper]
  spec bottom = @keys[lower]

  claim if identical(knowledge, @board.knowledge) { @is_shortest_chain(result, top, bottom) }
  claim if knowledge.has_all_but(@board.knowledge, upper, lower) {
    @is_shortest_detour(result, top, bottom)
  }

  claim every outcome: List<Int> {
    if @fits(outcome, result) { @verdict_in(outcome, top, bottom) == @verdict(top, bottom) }
  } by {
    chain_forces_verdict(self, outcome, result, top, bottom)
  }

  links = chains.shortest_chain(knowledge, upper, lower)
  prove every other: List<Answer<K>> {
    if @is_chain_in(knowledge, other, top, bottom) { links.size <= other.size }
  } by {
    chain_has_links(self, knowledge, other, upper, lower)
  }

  chain = links.map(link => @answer_of(link))
  prove @is_chain_in(knowledge, chain, top, bottom)
  proof shortest_in_others(self, knowledge, chain, upper, lower)
  chain
}

fn Ranking.answer_of(self, link: Link) -> Answer<K> {
  Answer { first: @keys[link.upper], verdict: link.verdict(), second: @keys[link.lower] }
}

fn Ranking.question_of(self, pair: Pair) -> Question<K> {
  Question { first: @keys[pair.item], second: @keys[pair.opponent] }
}
