// An organizer finds the winners one after another. The smaller number is the better item.
import askrank { Ranking }
import ../support/numbers { Arrival, entries, ranking_of, top }

// How the organizer moves on to the next winners.
type Advance = raise_places | remove_winners

type Contest {
  ranking: Ranking<Int>,
  at_once: Size,
  removed: List<List<Int>> = [],
  questions: Int = 0,
}

fn Contest.new(items: [Int], places: Size, at_once: Size) -> Contest {
  Contest { ranking: ranking_of(items, places), at_once }
}

// Returns all the winners so far.
fn Contest.complete(edit self) -> List<List<Int>> {
  @questions += numbers.complete(edit @ranking, @at_once).questions
  @removed + @ranking.winners()
}

fn Contest.advance(edit self, how: Advance, count: Size) {
  match how {
    :raise_places => @ranking.set_places(@ranking.places().map(places => Size(places + count)))
    :remove_winners => for tier in @ranking.winners().first_items(count) {
      @ranking.remove(tier[0])
      @removed.push(tier)
    }
  }
}

fn Contest.restart(edit self) { @ranking = Ranking.restore(@ranking.snapshot()) }

test "1,000 places, one after another, take few questions" {
  set_time_limit(120s)
  var contest = Contest.new(entries(1000, each(Arrival.all)), 1, each(1, Size.largest()))
  how = each(Advance.all)
  for place in 1..=1000 {
    expect contest.complete() == top(place)
    expect contest.questions <= if place <= 10 { 3000 } else if place <= 50 { 5000 } else { 15_000 }
    contest.advance(how, 1)
  }
}

test "50 places take few questions with a restart after each" {
  set_time_limit(120s)
  var contest = Contest.new(entries(1000, each(Arrival.all)), 1, each(1, Size.largest()))
  how = each(Advance.all)
  for place in 1..=50 {
    expect contest.complete() == top(place)
    expect contest.questions <= if place <= 10 { 3000 } else { 5000 }
    contest.restart()
    contest.advance(how, 1)
  }
}

test "50 places take few questions in larger steps" {
  set_time_limit(120s)
  step: Size = each(2, 5, 10)
  var contest = Contest.new(entries(1000, each(Arrival.all)), step, each(1, Size.largest()))
  for steps in 1..=50 / step {
    expect contest.complete() == top(steps * step) and contest.questions <= 9000
    contest.advance(:raise_places, step)
  }
}

type Field = Int where 100 <= it <= 256

type Count = Int where 1 <= it <= 4

type Judges = Int where 1 <= it <= 10

// With no number of judges, the questions are asked in whole rounds.
data Stage { how: Advance, count: Count, judges: Judges?, restarts: Bool }

// A knockout takes a question for each item, and then at most 8 for each winner among 256. Three
// times that leaves room to keep several judges busy.
test "however the winners are reached, each adds few questions" (
  field: Field,
  arrival: Arrival,
  seed: u64,
  stages: [Stage; 8],
) {
  var contest = Contest.new(entries(field, arrival, seed), 1, 1)
  for stage in stages {
    contest.at_once = stage.judges else field
    contest.advance(stage.how, stage.count)
    if stage.restarts { contest.restart() }
    winners = contest.complete()
    expect winners == top(contest.removed.size + (contest.ranking.places() else 0))
    expect contest.questions <= field + 3 * 8 * winners.size
  }
}
