// Compares the package with a model that does no reasoning. The model lists every way in which five
// items could be ranked, and keeps those that fit the accepted answers.
import askrank { Answer, Bounds, Question, Ranking, Ranks, Refusal, Snapshot, Verdict }
import random

const item_count = 5

// An outcome gives each item a score. The lower score wins, and equal scores tie.
type Outcome = [Int; item_count]

const all_outcomes: List<Outcome> = list_outcomes()

// Keeps only the outcomes that skip no score, since the others repeat them.
fn list_outcomes() -> List<Outcome> {
  List
    .filled_by(3125, n => [n % 5, n / 5 % 5, n / 25 % 5, n / 125 % 5, n / 625])
    .filter(outcome => outcome.all(score => score == 0 or outcome.has(score - 1)))
}

expect all_outcomes.size == 541

fn verdict_in(outcome: Outcome, first: Int, second: Int) -> Verdict {
  if outcome[first] < outcome[second] { return :beats }
  if outcome[first] == outcome[second] { :ties } else { :loses_to }
}

type Model {
  outcomes: List<Outcome> = all_outcomes,
  added: List<Int> = [],
  present: List<Int> = [],
  accepted: List<Answer<Int>> = [],
  asked: List<Question<Int>> = [],
  places: Size? = none,
}

// The verdict that every outcome agrees on, if there is one.
fn Model.follows(self, first: Int, second: Int) -> Verdict? {
  verdict = verdict_in(@outcomes[0], first, second)
  if @outcomes.all(outcome => verdict_in(outcome, first, second) == verdict) {
    verdict
  } else {
    none
  }
}

fn Model.ranks(self, item: Int) -> Ranks? {
  if not @present.has(item) { return none }
  ranks = @outcomes.map(outcome => 1 + @present.count(other => outcome[other] < outcome[item]))
  Ranks { best: try ranks.min(), worst: try ranks.max() }
}

fn Model.is_in_running(self, item: Int) -> Bool {
  ranks = @ranks(item) else return false
  places = @places else return true
  ranks.best <= places
}

fn Model.winners(self) -> List<List<Int>> {
  var winners = List<List<Int>>(), rank = 1
  loop {
    tier = @added.filter(
      item => @is_in_running(item) and @ranks(item) == Ranks { best: rank, worst: rank }
    )
    if tier.is_empty() { return winners }
    rank += tier.size
    winners.push(tier)
  }
}

// The items that rank within the places in one outcome, grouped by their rank.
fn Model.prizes_in(self, outcome: Outcome) -> List<List<Int>> {
  items = @added.filter(item => @present.has(item))
  List
    .filled_by(@places else item_count, ahead => {
      items.filter(item => items.count(other => outcome[other] < outcome[item]) == ahead)
    })
    .filter(tier => not tier.is_empty())
}

fn Model.open_questions(self) -> List<Question<Int>> {
  @asked.filter(question => {
    Question { first, second } = question
    @is_in_running(first) and @is_in_running(second) and @follows(first, second) is none
  })
}

// The size of the largest group of these items that are all known against each other.
fn Model.most_in_order(self, items: [Int]) -> Int {
  [first, ..] = items else return 0
  rest = items[1..]
  known = rest.filter(other => @follows(first, other) is not none)
  max(@most_in_order(rest), 1 + @most_in_order(known))
}

fn Model.was_accepted(self, answer: Answer<Int>) -> Bool {
  @accepted.has(answer) or @accepted.has(turned(answer))
}

fn Model.other_answers(self, first: Int, second: Int) -> List<Answer<Int>> {
  @accepted.filter(other => [other.first, other.second].sorted() != [first, second].sorted())
}

// Why no answer can be about these two keys, whatever it says.
fn Model.refusal_of_keys(self, first: Int, second: Int) -> Refusal<Int>? {
  if not @added.has(first) { return :never_added(first) }
  if not @added.has(second) { return :never_added(second) }
  if first == second { :compared_with_itself(first) } else { none }
}

// Why there's no answer about these two keys to correct or retract.
fn Model.refusal_to_change(self, first: Int, second: Int) -> Refusal<Int>? {
  if @refusal_of_keys(first, second) is some(refusal) { return refusal }
  if @other_answers(first, second) == @accepted { :never_answered(first, second) } else { none }
}

fn turned(answer: Answer<Int>) -> Answer<Int> {
  verdict: Verdict = match answer.verdict {
    :beats => :loses_to
    :ties => :ties
    :loses_to => :beats
  }

  Answer { first: answer.second, verdict, second: answer.first }
}

type Item = Int where 0 <= it < item_count

type Places = Int where 0 <= it <= item_count + 1

type Step =
  | add(Item)
  | remove(Item)
  | put_back(Item)
  | ask(Item, Item)  // Its limit and its crowding.
  | set_places(Places?)
  | restart
  | retract_in_snapshot(u8)  // Restores a snapshot that leaves one answer out.
  | volunteer(Item, Verdict, Item)
  | reply(u8, Verdict)  // To any question that was ever asked, so it may be late or a repeat.
  | correct(Item, Verdict, Item)
  | correct_accepted(u8, Verdict)  // Corrects one of the accepted answers.
  | retract(Item, Item)

type Trial { ranking: Ranking<Int> = Ranking<Int>.new(), model: Model = Model {} }

fn Trial.run(edit self, step: Step) {
  settled_before = @ranking.order().flat_map(tier => tier)
  match step {
    :add(item) => if @model.added.has(item) {
      expect @ranking.add(item) fails :already_added(_)
    } else {
      @ranking.add(item)
      @model.added.push(item)
      @model.present.push(item)
    }
    :remove(item) => {
      expect @ranking.remove(item) == @model.present.has(item)
      @model.present.retain(other => other != item)
    }
    :put_back(item) => {
      is_out = @model.added.has(item) and not @model.present.has(item)
      expect @ranking.put_back(item) == is_out
      if is_out { @model.present.push(item) }
    }
    :ask(limit, crowding) => @ask(limit, crowding)
    :set_places(places) => {
      @ranking.set_places(places)
      @model.places = places
    }
    :restart => {
      snapshot = @ranking.snapshot()
      @ranking = Ranking.restore(snapshot)
      expect @ranking.snapshot() == snapshot
    }
    :retract_in_snapshot(pick) => @retract_in_snapshot(pick)
    :volunteer(first, verdict, second) => @answer(first, verdict, second)
    :reply(pick, verdict) => if not @model.asked.is_empty() {
      Question { first, second } =
        @model.asked[@model.asked.size - 1 - Int(pick) % @model.asked.size]
      @answer(first, verdict, second)
    }
    :correct(first, verdict, second) => @correct(first, verdict, second)
    :correct_accepted(pick, verdict) => if not @model.accepted.is_empty() {
      Answer { first, second, .. } = @model.accepted[Int(pick) % @model.accepted.size]
      @correct(first, verdict, second)
    }
    :retract(first, second) => @retract(first, second)
  }

  // No step unsettles more items than it has to.
  unsettled = settled_before.count(item => @ranking.pending().has(item))
  if step is :retract_in_snapshot(_)
      | :correct(_, _, _)
      | :correct_accepted(_, _)
      | :retract(_, _) {
    expect settled_before.size - unsettled == @model.most_in_order(settled_before)
  } else {
    expect unsettled == 0
  }

  @check_order()
  @check_items()
  @check_places()
  @check_history()
  expect @ranking.open_questions() == @model.open_questions()
}

fn Trial.retract_in_snapshot(edit self, pick: u8) {
  var snapshot = @ranking.snapshot()
  if snapshot.answers.is_empty() { return }
  retracted = snapshot.answers.remove(Int(pick) % snapshot.answers.size)
  @ranking = Ranking.restore(snapshot)
  @model.accepted.retain(answer => answer != retracted and answer != turned(retracted))
  @model.outcomes = outcomes_that_fit(all_outcomes, @model.accepted)
}

// The call has to give just this refusal, and change nothing.
fn Trial.expect_refusal(
  self,
  expected: Refusal<Int>,
  call: fn(edit Ranking<Int>) fails Refusal<Int>,
) {
  var ranking = copy @ranking, refused: Refusal<Int>? = none
  call(edit ranking) catch refusal { refused = refusal }
  expect refused == expected and ranking == @ranking
}

fn Trial.retract(edit self, first: Int, second: Int) {
  if @model.refusal_to_change(first, second) is some(refusal) {
    @expect_refusal(refusal, ranking => ranking.retract(first, second))
    return
  }

  var edited = @ranking.snapshot()
  @ranking.retract(first, second)
  @model.accepted = @model.other_answers(first, second)
  @model.outcomes = outcomes_that_fit(all_outcomes, @model.accepted)

  edited.answers.retain(answer => @model.was_accepted(answer))
  expect @ranking.snapshot() == Ranking.restore(edited).snapshot()
}

fn Trial.correct(edit self, first: Int, verdict: Verdict, second: Int) {
  if @model.refusal_to_change(first, second) is some(refusal) {
    @expect_refusal(refusal, ranking => ranking.correct(first, verdict, second))
    return
  }

  before = @ranking
  answer = Answer { first, verdict, second }
  if @model.was_accepted(answer) {
    @ranking.correct(first, verdict, second)
    expect @ranking == before
    return
  }

  others = @model.other_answers(first, second)
  outcomes = outcomes_that_fit(all_outcomes, others + [answer])
  @ranking.correct(first, verdict, second) catch :contradicts(chain) {
    expect outcomes.is_empty() and @ranking == before
    expect chain.all(link => others.has(link) or others.has(turned(link)))
    expect outcomes_that_fit(all_outcomes, chain + [answer]).is_empty()
    return
  }

  expect not outcomes.is_empty()
  @model.outcomes = outcomes
  @model.accepted = others + [answer]
}

fn Trial.ask(edit self, limit: Size, crowding: Size) {
  questions = @ranking.ask(limit, crowding)
  expect questions.size <= limit
  for question in questions {
    Question { first, second } = question
    expect @model.is_in_running(first) and @model.is_in_running(second)
    expect @model.follows(first, second) is none
    expect not @model.asked.has(question)
    expect not @model.asked.has(Question { first: second, second: first })

    // A pending item has one question out at a time, and items that tie don't get the same one.
    pending = [first, second].filter(item => @ranking.pending().has(item))
    expect pending == [first] or (pending == [first, second] and @model.places is not none)
    for open in @model.open_questions() {
      expect not pending.has(open.first) and not pending.has(open.second)
      for (a, b) in [(open.first, open.second), (open.second, open.first)] {
        expect @model.follows(first, a) != :ties or @model.follows(second, b) != :ties
      }
    }

    @model.asked.push(question)
  }

  // It's never stuck with nothing to wait for.
  expect limit == 0 or @ranking.is_complete() or not @model.open_questions().is_empty()
}

fn Trial.answer(edit self, first: Int, verdict: Verdict, second: Int) {
  if @model.refusal_of_keys(first, second) is some(refusal) {
    @expect_refusal(refusal, ranking => ranking.answer(first, verdict, second))
    return
  }

  answer = Answer { first, verdict, second }
  left = outcomes_that_fit(@model.outcomes, [answer])
  @ranking.answer(first, verdict, second) catch :contradicts(chain) {
    expect left.is_empty()
    expect chain.all(link => @model.was_accepted(link))
    expect chain.all(link => link.verdict != :loses_to)
    expect every at in 1..chain.size { chain[at - 1].second == chain[at].first }

    // The chain rules the answer out with no help from other answers.
    expect outcomes_that_fit(all_outcomes, chain + [answer]).is_empty()
    return
  }

  expect not left.is_empty()
  @model.outcomes = left
  @model.accepted.push(answer)
}

fn outcomes_that_fit(outcomes: [Outcome], answers: [Answer<Int>]) -> List<Outcome> {
  outcomes.filter(outcome => {
    answers.all(answer => verdict_in(outcome, answer.first, answer.second) == answer.verdict)
  })
}

fn Trial.check_order(self) {
  order = @ranking.order()
  settled = order.flat_map(tier => tier)
  expect (settled + @ranking.pending()).sorted() == @model.present.sorted()
  expect @ranking.is_complete()
    == @model.present.all(item => settled.has(item) or not @model.is_in_running(item))
  for items in order + [@ranking.pending()] {
    expect items == @model.added.filter(item => items.has(item))
  }

  for at, tier in order {
    expect tier.all(item => @model.follows(item, tier[0]) == :ties)
    expect at == 0 or @model.follows(order[at - 1][0], tier[0]) == :beats
  }

  for item in @ranking.pending() {
    expect settled.any(other => @model.follows(item, other) is none)
  }
}

fn Trial.check_items(self) {
  tiers = @ranking.order()
  for item in @model.added {
    expect @ranking.has(item) == @model.present.has(item)
    expect @ranking.ranks(item) == @model.ranks(item)
    for other in @model.added {
      expect @ranking.verdict(item, other) == @model.follows(item, other)
    }

    if @ranking.bounds(item) is some(Bounds { after, before }) {
      above = tiers.last_where(tier => @model.follows(tier[0], item) == :beats)
      below = tiers.first_where(tier => @model.follows(item, tier[0]) == :beats)
      expect is_from(after, above else []) and is_from(before, below else [])
    } else {
      expect not @model.present.has(item)
    }
  }
}

fn Trial.check_places(self) {
  expect @ranking.places() == @model.places
  expect @ranking.in_running() == @model.added.filter(item => @model.is_in_running(item))
  winners = @ranking.winners()
  expect winners == @model.winners()
  if @ranking.is_complete() {
    expect @model.outcomes.all(outcome => @model.prizes_in(outcome) == winners)
  }
}

// It has each accepted answer once, each question that was asked, and no others.
fn Trial.check_history(self) {
  Snapshot { answers, asked, unanswered, .. } = @ranking.snapshot()
  expect answers.all(answer => @model.was_accepted(answer)) and asked == @model.asked
  expect unanswered == asked.filter(pair => @model.follows(pair.first, pair.second) is none)
  for given in @model.accepted {
    expect answers.count(answer => answer == given or answer == turned(given)) == 1
  }
}

fn is_from(bound: Int?, tier: [Int]) -> Bool {
  if bound is some(item) { tier.has(item) } else { tier.is_empty() }
}

// Gives each open question an answer that fits, until there are none.
fn Trial.finish(edit self) {
  for _ in 0..item_count * item_count {
    @run(:ask(1, 0))
    Question { first, second } = @ranking.open_questions().first() else break
    outcome = @model.outcomes[@model.outcomes.size / 2]
    @run(:volunteer(Item(first), verdict_in(outcome, first, second), Item(second)))
  }

  expect @ranking.is_complete()
}

test "any steps give the model's results" (steps: List<Step>) {
  var trial = Trial {}
  for step in steps { trial.run(step) }
  trial.finish()
}

type Kind =
  | add
  | remove
  | put_back
  | ask
  | set_places
  | restart
  | retract_in_snapshot
  | volunteer
  | reply
  | correct
  | correct_accepted
  | retract

// Kinds of step, each with how many chances it has of being drawn.
type Mix = List<(Kind, Size)>

fn draw_step(edit rng: random.Rng, mix: Mix) -> Step {
  (item, other) = (Item(rng.below(item_count)), Item(rng.below(item_count)))
  verdict = Verdict.all[rng.below(3)]
  kinds = mix.flat_map(((kind, chances)) => List.filled(chances, kind))
  match kinds[rng.below(kinds.size)] {
    :add => :add(item)
    :remove => :remove(item)
    :put_back => :put_back(item)
    :ask => :ask(item, other)
    :set_places => :set_places(Places.of(rng.below(6) - 1))
    :restart => :restart
    :retract_in_snapshot => :retract_in_snapshot(u8(item))
    :volunteer => :volunteer(item, verdict, other)
    :reply => :reply(u8(item), verdict)
    :correct => :correct(item, verdict, other)
    :correct_accepted => :correct_accepted(u8(rng.below(256)), verdict)
    :retract => :retract(item, other)
  }
}

// Each session takes the opening steps, and then 40 that are drawn from the mix.
fn run_sessions(opening: [Step], mix: Mix) {
  for seed in 0..300 {
    var rng = random.new(u64(seed)), trial = Trial {}
    for step in opening { trial.run(step) }
    for _ in 0..40 { trial.run(draw_step(edit rng, mix)) }
    trial.finish()
  }
}

// Generated lists are mostly short, and seldom leave a question out while items come and go.
test "long sessions give the model's results" {
  set_time_limit(120s)
  mix: Mix = [
    (:add, 3),
    (:remove, 1),
    (:put_back, 2),
    (:ask, 3),
    (:volunteer, 1),
    (:restart, 1),
    (:retract_in_snapshot, 1),
    (:reply, 2),
    (:set_places, each(0, 2)),
  ]
  run_sessions([], mix)
}

// The sessions above seldom have enough answers for a correction to contradict the others.
test "sessions with many corrections give the model's results" {
  set_time_limit(120s)
  mix: Mix = [
    (:remove, 1),
    (:put_back, 2),
    (:ask, 2),
    (:volunteer, 1),
    (:reply, 2),
    (:restart, 1),
    (:set_places, 1),
    (:correct, 2),
    (:correct_accepted, 4),
    (:retract, each(0, 3)),
  ]
  run_sessions(List.filled_by(item_count, item => Step.add(item)), mix)
}
