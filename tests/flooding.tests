// An organizer asks with no limit after every answer. The smaller number is the better item.
import ../support/desk { Choice, Desk }
import ../support/numbers { Arrival, entries, top }

test "the top 10 of 1,000 take few questions, in whatever order they're answered" {
  set_time_limit(120s)
  var desk = Desk.new(10, each(Choice.all), each(false, true))
  for item in entries(1000, :worst_first) { desk.ranking.add(item) }
  while not desk.ranking.is_complete() {
    desk.ask_and_answer_one()
    expect desk.handed_out <= 10_000
  }

  expect desk.ranking.winners() == top(10)
}

const entry_count = 512

type Places = Int where 1 <= it <= entry_count / 2

// How many answers come in between one entry and the next.
type Pace = Int where 0 <= it <= 8

// A full order takes up to 9 questions for each of 512 items.
test "however entries and answers arrive, places never cost twice what a full order may" (
  places: Places,
  arrival: Arrival,
  pace: Pace,
  cancels: Bool,
) {
  set_time_limit(120s)
  var desk = Desk.new(places, each(Choice.all), cancels)
  desk.judge_all(entries(entry_count, arrival), pace)
  expect desk.handed_out <= 2 * 9 * entry_count and desk.ranking.winners() == top(places)
}

test "weak entries whose answers come late don't each lose to all the strong ones in turn" {
  set_time_limit(120s)
  var desk = Desk.new(245, :newest, false)
  desk.judge_all(entries(1024, :worst_first), 4)
  expect desk.handed_out <= 12_000 and desk.ranking.winners() == top(245)
}
