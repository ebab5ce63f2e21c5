// How two known verdicts give a third.
part of knowledge

pub proof fn verdicts_join(knowledge: Knowledge, a: Id, b: Id, c: Id) {
  require knowledge.is_at_least(a, b), knowledge.is_at_least(b, c)
  claim knowledge.is_at_least(a, c)
  claim knowledge.ties(a, c) == (knowledge.ties(a, b) and knowledge.ties(b, c))
}
