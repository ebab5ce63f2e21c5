// Turns a ranking into plain data, and back.
part of askrank

pub fn Ranking.snapshot(self) -> Snapshot<K> {
  claim never panics
  claim @matches(result)
  claim every key: K { result.settled.has(key) == @is_settled(key) }
  claim every a: K, b: K {
    result.questions().has(Question { first: a, second: b }) == @was_asked(a, b)
  }

  claim result.makes_sense() by {
    board.lists_each_once(@board)
    none_last = @keys.map(_ => false)
    knowledge.outcome_fits(@board.knowledge, none_last)
    prove result.allows(@board.knowledge.outcome_with(none_last))
  }

  Snapshot {
    items: @keys,
    settled: @keys_of(@board.settled),
    pending: @keys_of(@board.pending),
    answers: @board.knowledge.links.map(link => @answer_of(link)),
    unanswered: @questions.unanswered.map(pair => @question_of(pair)),
    asked: @questions.asked.map(pair => @question_of(pair)),
    places: @places(),
  }
}

// Carries on from a snapshot. Its answers are checked again, and an item only settles if they bear
// that out, so a snapshot that has been edited can't give a wrong order. Leaving an answer out
// retracts it, so the questions which that answer had closed are open again, and as many of the
// settled items as can stay settled do.
pub fn Ranking.restore(snapshot: Snapshot<K>) -> Ranking<K> fails Refusal<K> {
  claim never panics
  claim if snapshot.makes_sense() { succeeds }
  claim if succeeds { result.matches(snapshot) }
  claim if succeeds and result.are_all_known(snapshot.settled) {
    every key in snapshot.settled { result.is_settled(key) }
  }

  var ranking = Ranking.of_removed(snapshot.items)
  ranking.answer_all(snapshot.answers)
  ranking.set_items(snapshot.settled, snapshot.pending)
  ranking.set_asked(snapshot.asked + snapshot.unanswered)
  ranking.set_places(snapshot.places)
  ranking
}

// A ranking that knows these keys, and has none of them in it yet.
fn Ranking.of_removed(keys: [K]) -> Ranking<K> fails Refusal<K> {
  claim if keys.all_distinct(key => key) { succeeds }
  claim if succeeds { result.keys == keys and result.is_blank() }

  var ranking = Ranking<K>.new()
  for at, key in keys {
    invariant ranking.keys == keys[..at] and ranking.is_blank()

    _ = ranking.register(key)
  }

  ranking
}

fn Ranking.answer_all(edit self, answers: [Answer<K>]) fails Refusal<K> {
  claim @keys == old @keys and identical(@ids, old @ids) and @has_same_items(old self)
  claim if succeeds { @has_gained(answers, old self) }
  claim every outcome: List<Int> {
    if (old self).allows(outcome) and (old self).fits(outcome, answers) {
      succeeds or any answer in answers { answer.first == answer.second }
    }
  }

  for at, answer in answers {
    invariant @has_gained(answers[..at], old self)
    invariant every outcome: List<Int> {
      if (old self).allows(outcome) and (old self).fits(outcome, answers) { @allows(outcome) }
    }

    @answer(answer.first, answer.verdict, answer.second)
  }
}

fn Ranking.set_items(edit self, settled: [K], pending: [K]) fails Refusal<K> {
  proved require @is_empty()
  claim @only_moved_items(old self)
  claim if succeeds {
    every key: K { @has(key) == (settled.has(key) or pending.has(key)) }
  }

  claim if succeeds and @are_all_known(settled) {
    every key in settled { @is_settled(key) }
  }

  claim if (old self).are_added_once(settled) and (old self).are_added_once(pending) {
    succeeds or any key in pending { settled.has(key) }
  }

  prove if @board.settled.first() is some(id) { @has(@keys[id]) }
  prove @board.settled.is_empty()
  keys = @keys_of(@board.entry_order(settled.map(key => @id_of(key)))) + pending
  spec first = keys[..settled.size]
  prove every key: K { first.has(key) == settled.has(key) }
  ids = @distinct_ids(keys)
  prove every at, key in first { @ids.get(key) == ids[at] }
  prove if @are_all_known(settled) {
    every at in 0..first.size { board.can_settle(@board.knowledge, ids[..at], ids[at]) }
  }

  @board.enter_all(ids)
  prove if (old self).are_all_known(settled) {
    every at in 0..first.size { @board.settled.has(ids[at]) }
  }
}

// Refuses the first key that was never added, or is listed again.
fn Ranking.distinct_ids(self, keys: [K]) -> List<Id> fails Refusal<K> {
  claim if @are_added_once(keys) { succeeds }
  claim if succeeds {
    result.all_distinct(id => id)
      and result.size == keys.size
      and every at, key in keys { @ids.get(key) == result[at] }
  }

  claim if succeeds {
    every key, id in @ids { result.has(id) == keys.has(key) }
  }

  var ids = List<Id>(), seen = BitSet.new()
  for at, key in keys {
    invariant ids.size == at and every done, id in ids { @ids.get(keys[done]) == id }
    invariant ids.all_distinct(id => id) and every id: Id { seen.has(id) == ids.has(id) }

    id = @id_of(key)
    if seen.has(id) { fail :already_added(key) }
    seen.add(id)
    ids.push(id)
  }

  ids
}

fn Ranking.set_asked(edit self, asked: [Question<K>]) fails Refusal<K> {
  claim @keys == old @keys and identical(@ids, old @ids) and identical(@board, old @board)
  claim succeeds == every question in asked {
    @ids.has(question.first) and @ids.has(question.second) and question.first != question.second
  }

  claim if succeeds { @has_asked_just(asked) }

  pairs = asked.map(question => @pair_of(question))
  @questions = Questions.of(pairs, @board.knowledge)
}

fn Ranking.pair_of(self, question: Question<K>) -> Pair fails Refusal<K> {
  pair = Pair { item: @id_of(question.first), opponent: @id_of(question.second) }
  if pair.item == pair.opponent { fail :compared_with_itself(question.first) }
  pair
}

// The claims above are written in terms of these definitions.

spec fn Ranking.is_empty(self) -> Bool {
  every key: K { not @has(key) }
}

// Whether each key was added, and is listed once.
spec fn Ranking.are_added_once(self, keys: [K]) -> Bool {
  keys.all_distinct(key => key) and every key in keys { @ids.has(key) }
}

spec fn Ranking.is_blank(self) -> Bool { @is_empty() and @board.knowledge.links.is_empty() }

spec fn Ranking.has_gained(self, answers: [Answer<K>], earlier: Ranking<K>) -> Bool {
  every a: K, said: Verdict, b: K {
    @was_answered(a, said, b) == (earlier.was_answered(a, said, b) or says(answers, a, said, b))
  }
}

spec fn Ranking.only_moved_items(self, earlier: Ranking<K>) -> Bool {
  @keys == earlier.keys
    and identical(@ids, earlier.ids)
    and identical(@board.knowledge, earlier.board.knowledge)
}

// Whether an answer is in a list, either way round.
pub spec fn says<K: Key + Copy + Owned>(
  answers: [Answer<K>],
  first: K,
  verdict: Verdict,
  second: K,
) -> Bool {
  answers.has(Answer { first, verdict, second })
    or answers.has(Answer { first: second, verdict: opposite(verdict), second: first })
}

pub spec fn Ranking.are_all_known(self, keys: [K]) -> Bool {
  every a in keys {
    every b in keys { @verdict(a, b) is not none }
  }
}

// A question that's listed both ways round was asked one of those ways.
pub spec fn Ranking.has_asked_just(self, asked: [Question<K>]) -> Bool {
  (every first: K, second: K {
    if @was_asked(first, second) { asked.has(Question { first, second }) }
  })
    and every question in asked {
      @was_asked(question.first, question.second) or @was_asked(question.second, question.first)
    }
}

// Whether a ranking has just the items, places, answers and questions that a snapshot lists.
pub spec fn Ranking.matches(self, snapshot: Snapshot<K>) -> Bool {
  @keys == snapshot.items
    and @places() == snapshot.places
    and (every key: K {
      @has(key) == (snapshot.settled.has(key) or snapshot.pending.has(key))
    })
    and (every a: K, said: Verdict, b: K {
      @was_answered(a, said, b) == says(snapshot.answers, a, said, b)
    })
    and @has_asked_just(snapshot.questions())
}

pub spec fn Snapshot.questions(self) -> [Question<K>] { @asked + @unanswered }

// It has no item twice, it only names its own items, it pairs none with itself, and some outcome
// fits all of its answers.
pub spec fn Snapshot.makes_sense<K: Key + Copy + Owned>(self) -> Bool {
  @items.all_distinct(key => key)
    and @settled.all_distinct(key => key)
    and @pending.all_distinct(key => key)
    and (every key in @settled { @items.has(key) })
    and (every key in @pending { @items.has(key) and not @settled.has(key) })
    and (every question in @questions() {
      @items.has(question.first)
        and @items.has(question.second)
        and question.first != question.second
    })
    and any outcome: List<Int> { @allows(outcome) }
}

pub spec fn Snapshot.allows<K: Key + Copy + Owned>(self, outcome: [Int]) -> Bool {
  outcome.size >= @items.size and every answer in @answers {
    any a in 0..@items.size {
      any b in 0..@items.size {
        a != b
          and @items[a] == answer.first
          and @items[b] == answer.second
          and knowledge.verdict_in(outcome, a, b) == answer.verdict
      }
    }
  }
}
