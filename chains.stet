// Explains how one item is known to beat or tie another.
import graph { Graph }
import ./knowledge { Id, Knowledge, Link }

// Returns the fewest answers that lead from `upper` down to `lower`. Each link's lower item is the
// next link's upper one, so a tie may be turned around.
pub fn shortest_chain(knowledge: Knowledge, upper: Id, lower: Id) -> List<Link> {
  require upper != lower, knowledge.is_at_least(upper, lower)

  var successors = List.filled(knowledge.size(), List<Int>())
  for link in knowledge.links {
    successors[link.upper].push(link.lower)
    if link.is_tie { successors[link.lower].push(link.upper) }
  }

  path = Graph.of_lists(successors).shortest_path(upper, id => id == lower)
    else panic("all that's known follows from a chain of answers")

  List.filled_by(path.size - 1, at => {
    (from, to) = (Id(path[at]), Id(path[at + 1]))
    Link { upper: from, lower: to, is_tie: knowledge.is_at_least(to, from) }
  })
}
