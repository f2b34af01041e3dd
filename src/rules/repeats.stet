// A course that's taken again, under the same number or an equivalent one, still counts only once.
import graph
import ./requirement { Completion }

// Groups the positions of the completions that are attempts at one course. Two are, if they count
// as the same course, and that's one which the student took or the program lists. Sharing any other
// name means nothing: two courses stay apart in the catalogs from before they were merged.
pub fn group_attempts(
  completions: [Completion],
  listed: Set<Text>,
  repeatable: Set<Text>,
) -> List<List<Int>> {
  taken = Set.of(completions.map(completion => copy completion.course))
  var same = graph.UnionFind.new(), first_with_name = Map<Text, Int>()
  for at, completion in completions {
    for name in completion.names {
      if repeatable.has(name) or not (taken.has(name) or listed.has(name)) { continue }
      _ = same.union(at, first_with_name.get_or_insert(name, at))
    }
  }

  var groups = Map<Int, List<Int>>()
  for at in 0..completions.size { groups.get_or_insert(same.find(at), []).push(at) }

  groups.values()
}
