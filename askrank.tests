// Each letter is an item.
fn ranking_of(letters: Str) -> Ranking<Char> {
  var ranking = Ranking<Char>.new()
  for letter in letters.chars { ranking.add(letter) }
  ranking
}

// Reads answers that are written like "a>b b=c d<c", where a>b means that a beats b.
fn answers(text: Str) -> List<Answer<Char>> {
  text.words().map(word => {
    [first, sign, second] = word.char_list() else panic("an answer has three characters")
    verdict: Verdict = match sign {
      '>' => :beats
      '=' => :ties
      else => :loses_to
    }

    Answer { first, verdict, second }
  })
}

fn tell(edit ranking: Ranking<Char>, text: Str) {
  for answer in answers(text) { ranking.answer(answer.first, answer.verdict, answer.second) }
}

// Returns the chain that an answer is refused with, or none if it's accepted.
fn conflict(edit ranking: Ranking<Char>, text: Str) -> List<Answer<Char>>? {
  tell(edit ranking, text) catch :contradicts(chain) { return chain }
  none
}

test "a contradiction is refused with the chain that it conflicts with" {
  var ranking = ranking_of("abcde")
  tell(edit ranking, "d<c c=b a>e a>b")
  before = ranking
  expect conflict(edit ranking, each("d>a", "a<d", "a=d", "d=a")) == answers("a>b b=c c>d")
  expect ranking == before
}

test "items that are known to tie can't be told apart later" {
  var ranking = ranking_of("abc")
  tell(edit ranking, "a=b c=b")
  expect conflict(edit ranking, "c>a") == answers("c=b b=a")
}

test "an answer that was already known is accepted, and can shorten a chain" {
  var ranking = ranking_of("abc")
  tell(edit ranking, "a>b b>c a>c a>c")
  expect conflict(edit ranking, "c>a") == answers("a>c")
}

test "a key is added once, and an answer needs two different keys that were added" {
  var ranking = ranking_of("ab")
  expect ranking.add('a') fails :already_added('a')
  expect ranking.answer('a', :beats, 'z') fails :never_added('z')
  expect ranking.answer('a', each(Verdict.all), 'a') fails :compared_with_itself('a')
  expect ranking.verdict('a', 'z') is none and ranking.verdict('z', 'a') is none
}

test "a refusal reads as a sentence" {
  refusal: Refusal<Char> = :contradicts(answers("a>b b=c"))
  expect "{refusal}" == "it contradicts earlier answers: a beats b, b ties c"
  others: List<Refusal<Char>> = [:already_added('a'), :never_added('b'), :compared_with_itself('c')]
  expect others.map(other => "{other}")
    == ["a has been added before", "b was never added", "c can't be compared with itself"]
  expect "{Refusal<Char>.never_answered('a', 'b')}" == "there's no answer about a and b to correct"
}

// Writes the order like "a bc d", where b and c tie.
fn spelled(ranking: Ranking<Char>) -> Text {
  ranking.order().map(tier => tier.map(letter => "{letter}").join("")).join(" ")
}

test "an empty ranking is complete, and the first item settles at once" {
  expect ranking_of("").is_complete() and spelled(ranking_of("")) == ""
  expect ranking_of("a").is_complete() and spelled(ranking_of("a")) == "a"
  expect ranking_of("abcd").pending() == ['b', 'c', 'd']
}

test "each answer narrows an item's place until it settles or ties" {
  var ranking = ranking_of("abcxy")
  tell(edit ranking, "a>b b>c")
  expect ranking.bounds('x') == Bounds { after: none, before: none }
  tell(edit ranking, "x<a")
  expect ranking.bounds('x') == Bounds { after: 'a', before: none }
  tell(edit ranking, "x>c")
  expect ranking.bounds('x') == Bounds { after: 'a', before: 'c' }
  expect spelled(ranking) == "a b c"
  tell(edit ranking, "x>b y=b")
  expect spelled(ranking) == "a x by c" and ranking.is_complete()
  expect ranking.bounds('y') == Bounds { after: 'x', before: 'c' }
}

test "an item stays pending if another settles in its gap first" {
  var ranking = ranking_of("abxy")
  tell(edit ranking, "a>b x<a y<a y>b x>b")
  expect spelled(ranking) == "a y b" and ranking.pending() == ['x']
  expect ranking.bounds('x') == Bounds { after: 'a', before: 'b' }
}

test "one answer can settle several items" {
  var ranking = ranking_of("axyz")
  tell(edit ranking, "x>y y=z")
  expect spelled(ranking) == "a"
  tell(edit ranking, "a>x")
  expect spelled(ranking) == "a x yz"
}

// Reads questions that are written like "xa yb".
fn questions_in(text: Str) -> List<Question<Char>> {
  text.words().map(word => {
    [first, second] = word.char_list() else panic("a question has two characters")
    Question { first, second }
  })
}

test "an item is found by binary search, and each question is handed out once" {
  var ranking = ranking_of("abcdefgx")
  tell(edit ranking, "a>b b>c c>d d>e e>f f>g")
  for (question, answer) in [("xd", "x>d"), ("xb", "x<b"), ("xc", "x>c")] {
    expect ranking.ask() == questions_in(question)
    expect ranking.ask() == [] and ranking.open_questions() == questions_in(question)
    tell(edit ranking, answer)
  }

  expect spelled(ranking) == "a b x c d e f g"
  expect ranking.ask() == [] and ranking.open_questions() == []
}

test "a question closes when its answer follows from others" {
  var ranking = ranking_of("abcx")
  tell(edit ranking, "a>b b>c")
  expect ranking.ask() == questions_in("xb")
  tell(edit ranking, "x>a")
  expect ranking.open_questions() == [] and ranking.is_complete()

  // Its judge may still answer, and can't move the item.
  expect conflict(edit ranking, "x<b") == answers("x>a a>b")
  expect conflict(edit ranking, "x>b") is none
  expect spelled(ranking) == "x a b c"
}

test "two items that tie aren't both asked about" {
  var ranking = ranking_of("axy")
  tell(edit ranking, "x=y")
  expect ranking.ask().size == 1 and ranking.ask() == []
}

test "an item may be asked about one that ties with a pivot that has left" {
  var ranking = ranking_of("abx")
  tell(edit ranking, "a=b")
  expect ranking.ask() == questions_in("xb")
  ranking.remove('b')
  expect ranking.ask() == questions_in("xa")
  expect ranking.put_back('b') and ranking.open_questions() == questions_in("xb xa")
  tell(edit ranking, "x>a")
  expect ranking.open_questions() == [] and spelled(ranking) == "x ab"
}

test "the caller sets how many questions are out at once" {
  var ranking = ranking_of("abcdefghijkl")
  expect ranking.ask(0) == [] and ranking.ask(2).size == 2
  expect ranking.ask().size == 3 and ranking.ask() == []
  expect ranking.ask(crowding: Size.largest()).size == 6
}

test "a bound outlives the item that set it" {
  var ranking = ranking_of("abcdx")
  tell(edit ranking, "a>b b>c c>d x<b")
  expect ranking.remove('b') and not ranking.has('b') and not ranking.remove('b')
  expect ranking.bounds('x') == Bounds { after: 'a', before: none }
  expect ranking.bounds('b') is none
  expect conflict(edit ranking, "x>a") == answers("a>b b>x")
}

test "two pending items stay in order after the item between them leaves" {
  var ranking = ranking_of("abcxy")
  tell(edit ranking, "a>b b>c x>b y<b")
  ranking.remove('b')
  ranking.remove('a')
  ranking.remove('c')
  expect spelled(ranking) == "x y" and ranking.ask() == []
}

test "an item whose pivot leaves gets a new question, and the late answer still counts" {
  var ranking = ranking_of("abcx")
  tell(edit ranking, "a>b b>c")
  expect ranking.ask() == questions_in("xb")
  ranking.remove('b')
  expect ranking.open_questions() == [] and ranking.ask() == questions_in("xc")
  tell(edit ranking, "x>b")
  expect ranking.open_questions() == [] and ranking.ask() == questions_in("xa")
}

test "a late answer about an item that has left can't overturn a placement" {
  var ranking = ranking_of("abcx")
  tell(edit ranking, "a>b b>c")
  expect ranking.ask() == questions_in("xb")
  ranking.remove('b')
  tell(edit ranking, "x<c")
  expect conflict(edit ranking, "x>b") == answers("b>c c>x")
  expect spelled(ranking) == "a c x"
}

test "an item that's put back returns to its place, and its key can't be added again" {
  var ranking = ranking_of("abc")
  tell(edit ranking, "a>b b>c")
  ranking.remove('b')
  expect ranking.add('b') fails :already_added('b')
  expect ranking.put_back('b') and not ranking.put_back('b') and not ranking.put_back('z')
  expect spelled(ranking) == "a b c"
}

test "a question isn't asked again the other way round when its item comes back" {
  var ranking = ranking_of("ax")
  expect ranking.ask() == questions_in("xa")
  ranking.remove('a')
  expect spelled(ranking) == "x" and ranking.put_back('a')
  expect ranking.ask() == [] and ranking.open_questions() == questions_in("xa")
}

test "ranks allow for where pending items may go" {
  var ranking = ranking_of("abcxy")
  tell(edit ranking, "a>b b>c x>b y<b")
  expect ranking.ranks('x') == Ranks { best: 1, worst: 2 }
  expect ranking.ranks('b') == Ranks { best: 3, worst: 3 }
  expect ranking.ranks('c') == Ranks { best: 4, worst: 5 }
  ranking.remove('b')
  expect ranking.ranks('y') == Ranks { best: 3, worst: 4 } and ranking.ranks('b') is none
}

test "items that tie share a rank" {
  var ranking = ranking_of("abcd")
  tell(edit ranking, "a>b b=c c>d")
  expect "abcd".char_list().map(letter => ranking.ranks(letter)?.worst else 0) == [1, 2, 2, 4]
}

fn letters(items: [Char]) -> Text { items.map(letter => "{letter}").join("") }

test "an item is in the running unless its best rank is beyond the places" {
  var ranking = ranking_of("dcbax")
  tell(edit ranking, "a>b b=c c>d")
  expect ranking.places() is none and letters(ranking.in_running()) == "dcbax"
  for (places, running) in [(0, ""), (1, "ax"), (2, "cbax"), (3, "cbax"), (4, "dcbax")] {
    ranking.set_places(places)
    expect ranking.places() == places and letters(ranking.in_running()) == running
  }
}

test "an item is back in the running while a better one is removed" {
  var ranking = ranking_of("abcd")
  ranking.set_places(2)
  tell(edit ranking, "c>d a>b b>c")
  ranking.remove('b')
  expect letters(ranking.in_running()) == "ac"
  expect ranking.put_back('b') and letters(ranking.in_running()) == "ab"
}

test "a tie puts each item ahead of those that the other beat" {
  var ranking = ranking_of("abxy")
  ranking.set_places(2)
  tell(edit ranking, "a>x b>y")
  expect letters(ranking.in_running()) == "abxy"
  tell(edit ranking, "a=b")
  expect letters(ranking.in_running()) == "ab"
}

test "a question is only open while both its items are in the running, and isn't asked again" {
  var ranking = ranking_of("abcx")
  tell(edit ranking, "a>b b>c")
  expect ranking.ask() == questions_in("xb")
  ranking.set_places(1)
  expect ranking.open_questions() == [] and ranking.ask() == questions_in("xa")
  ranking.set_places(each(some(Size(2)), none))
  expect ranking.ask() == [] and ranking.open_questions() == questions_in("xb xa")
}

test "an item that could only be asked about those out of the running waits for another" {
  var ranking = ranking_of("abxy")
  ranking.set_places(2)
  tell(edit ranking, "a>b y>b a>x")
  expect spelled(ranking) == "a b" and letters(ranking.in_running()) == "axy"
  expect ranking.ask() == questions_in("ya")
  tell(edit ranking, "a>y")
  expect ranking.ask() == questions_in("xy")
  tell(edit ranking, "y>x")
  expect ranking.is_complete() and ranking.pending() == ['x']
}

// Answers each round in favor of the earlier letter, and returns how many questions each had.
fn round_sizes(edit ranking: Ranking<Char>) -> List<Int> {
  var sizes = List<Int>()
  loop {
    round = ranking.ask()
    if round.is_empty() { return sizes }
    for Question { first, second } in round {
      ranking.answer(min(first, second), :beats, max(first, second))
    }

    sizes.push(round.size)
  }
}

test "a large field plays a knockout, and the next place is among those that the winner beat" {
  var ranking = ranking_of("abcdefghijklmnop")
  ranking.set_places(1)
  expect round_sizes(edit ranking) == [8, 4, 2, 1]
  ranking.set_places(2)
  expect round_sizes(edit ranking) == [2, 1] and ranking.winners() == [['a'], ['b']]
}

test "few questions are out at once about an item that one defeat would put out" {
  var ranking = ranking_of("abcdefghijklmnopqr")
  ranking.set_places(4)
  _ = round_sizes(edit ranking)
  for letter in "stuvwxyz".chars { ranking.add(letter) }
  expect letters(ranking.ask().map(question => question.second)) == "dddddd"
  expect ranking.ask() == [] and ranking.ask(crowding: 5).size == 1
}
