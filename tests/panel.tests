// A panel of slow judges, who sometimes err, ranks more items than tests/model.tests can, while
// items arrive, leave and come back. What follows is found by searching the accepted answers each
// time.
import askrank { Answer, Question, Ranking, Verdict }
import random

const item_count = 150

type Panel {
  ranking: Ranking<Int> = Ranking<Int>.new(),
  merits: List<Int> = [],
  below: Map<Int, List<Int>> = Map(),  // Those that an item beat or tied in an accepted answer.
  asked: Set<(Int, Int)> = Set(),
  with_judges: List<Question<Int>> = [],
  refusals: Int = 0,
}

// The fewest accepted answers that lead from one item down to another.
fn Panel.distance(self, upper: Int, lower: Int) -> Int? {
  var distances = Map.of_pairs([(upper, 0)]), queue: List<Int> = [upper], at = 0
  while at < queue.size {
    item = queue[at]
    for next in @below.get(item) else [] {
      if distances.has(next) { continue }
      distances[next] = distances[item] + 1
      queue.push(next)
    }

    at += 1
  }

  distances.get(lower)
}

fn Panel.follows(self, first: Int, second: Int) -> Verdict? {
  is_above = @distance(first, second) is not none
  if @distance(second, first) is none {
    return if is_above { :beats } else { none }
  }

  if is_above { :ties } else { :loses_to }
}

fn Panel.is_in_running(self, item: Int) -> Bool {
  @ranking.ranks(item) is some(ranks) and ranks.best <= (@ranking.places() else item_count)
}

fn Panel.hand_out(edit self) {
  for question in @ranking.ask() {
    Question { first, second } = question
    expect @follows(first, second) is none
    expect @is_in_running(first) and @is_in_running(second)
    expect @asked.add((min(first, second), max(first, second)))
    @with_judges.push(question)
  }
}

// Any judge may be the next to answer, even if the question has closed.
fn Panel.hear_one(edit self, edit rng: random.Rng) {
  Question { first, second } = @with_judges.swap_remove(rng.below(@with_judges.size))
  lead = if rng.below(10) == 0 { rng.below(3) - 1 } else { @merits[first] - @merits[second] }
  verdict: Verdict = if lead > 0 { :beats } else if lead == 0 { :ties } else { :loses_to }
  known = @follows(first, second)
  @ranking.answer(first, verdict, second) catch :contradicts(chain) {
    expect known is not none and known != verdict
    expect chain.size == (@distance(first, second) else @distance(second, first))
    expect chain.all(link => @below[link.first].has(link.second))
    @refusals += 1
    return
  }

  expect known is none or known == verdict
  if lead >= 0 { @below.get_or_insert(first, []).push(second) }
  if lead <= 0 { @below.get_or_insert(second, []).push(first) }
}

test "a fallible panel's late answers give an order that agrees with all that were accepted" {
  set_time_limit(120s)
  var rng = random.new(u64(each(0..4))), panel = Panel {}
  while panel.merits.size < item_count or not panel.with_judges.is_empty() {
    if panel.merits.size < item_count and rng.below(3) == 0 {
      panel.ranking.add(panel.merits.size)
      panel.merits.push(rng.below(200))
      panel.ranking.remove(rng.below(item_count))
      _ = panel.ranking.put_back(rng.below(item_count))
    }

    if not panel.with_judges.is_empty() { panel.hear_one(edit rng) }
    panel.hand_out()
  }

  expect panel.ranking.is_complete()
  order = panel.ranking.order()
  expect order.flat_map(tier => tier).sorted()
    == List.filled_by(item_count, i => i).filter(item => panel.ranking.has(item))

  for at, tier in order {
    expect tier.all(item => panel.follows(item, tier[0]) == :ties)
    expect at == 0 or panel.follows(order[at - 1][0], tier[0]) == :beats
  }

  expect panel.refusals > 0
}

test "the winners are those that the panel put first, though the number of places keeps changing" {
  set_time_limit(120s)
  var rng = random.new(u64(each(0..4))), panel = Panel {}
  while panel.merits.size < item_count or not panel.with_judges.is_empty() {
    if panel.merits.size < item_count and rng.below(3) == 0 {
      panel.ranking.add(panel.merits.size)
      panel.merits.push(rng.below(60))
      panel.ranking.remove(rng.below(item_count))
      _ = panel.ranking.put_back(rng.below(item_count))
      if panel.merits.size % 30 == 1 { panel.ranking.set_places(Size(1 + rng.below(20))) }
    }

    if not panel.with_judges.is_empty() { panel.hear_one(edit rng) }
    panel.hand_out()
    expect panel.ranking.in_running()
      == List.filled_by(item_count, i => i).filter(item => panel.is_in_running(item))
  }

  expect panel.ranking.is_complete()
  places = panel.ranking.places() else panic("it was set")
  winners = panel.ranking.winners()
  var left = List.filled_by(item_count, i => i).filter(item => panel.ranking.has(item)), rank = 1
  for tier in winners {
    expect rank <= places and tier.all(item => panel.follows(item, tier[0]) == :ties)
    left.retain(item => not tier.has(item))
    expect left.all(item => panel.follows(tier[0], item) == :beats)
    rank += tier.size
  }

  expect rank > places
}
