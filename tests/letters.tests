// Helpers for rankings whose items are letters.
import askrank { Answer, Question, Ranking }

// Each letter is an item, and each word is an answer, so "AB" says that A beats B.
pub fn judged(letters: Str, wins: Str) -> Ranking<Text> {
  var ranking = Ranking<Text>.new()
  for letter in letters.chars { ranking.add("{letter}") }
  for word in wins.words() { ranking.answer(word[..1], :beats, word[1..]) }
  ranking
}

pub fn question(first: Text, second: Text) -> Question<Text> { Question { first, second } }

pub fn win(first: Text, second: Text) -> Answer<Text> { Answer { first, verdict: :beats, second } }

pub fn tie(first: Text, second: Text) -> Answer<Text> { Answer { first, verdict: :ties, second } }

// Writes tiers like "A BC D", where B and C tie.
pub fn spelled(tiers: [List<Text>]) -> Text { tiers.map(tier => tier.join("")).join(" ") }
