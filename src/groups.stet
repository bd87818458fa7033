// Joins sets of paths that overlap.
import graph
import ./source { Source }

// Returns the smallest groups that hold each set whole, with their paths in the order first seen.
pub fn join(sets: [List<Source>]) -> List<List<Source>> {
  var numbers = Map<Source, Size>()
  for path in sets.flat_map(set => copy set) { _ = numbers.get_or_insert(path, numbers.size) }
  var joined = graph.UnionFind.new()
  for set in sets {
    for path in set { _ = joined.union(numbers[set[0]], numbers[path]) }
  }

  var groups = Map<Int, List<Source>>()
  for path, number in numbers { groups.get_or_insert(joined.find(number), []).push(path) }
  groups.values()
}
