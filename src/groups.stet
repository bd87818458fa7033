// Joins sets that overlap.
import ./source { Source }

// The numbers from 0 up, each of which starts in a group of its own.
pub type Groups { group_of: List<Size>, members: List<List<Size>> }

pub fn Groups.new(count: Size) -> Groups {
  Groups { group_of: List.filled_by(count, at => at), members: List.filled_by(count, at => [at]) }
}

pub fn Groups.containing(self, number: Size) -> [Size] { @members[@group_of[number]] }

pub fn Groups.join(edit self, first: Size, second: Size) {
  (kept, emptied) = (@group_of[first], @group_of[second])
  if kept == emptied { return }
  moved = replace(edit @members[emptied], [])
  for number in moved { @group_of[number] = kept }
  @members[kept].append(moved)
}

// Returns the smallest groups that hold each set whole, with their paths in the order first seen.
pub fn join(sets: [List<Source>]) -> List<List<Source>> {
  var numbers = Map<Source, Size>()
  for path in sets.flat_map(set => copy set) { _ = numbers.get_or_insert(path, numbers.size) }
  var joined = Groups.new(numbers.size)
  for set in sets {
    for path in set { joined.join(numbers[set[0]], numbers[path]) }
  }

  var groups = Map<Size, List<Source>>()
  for path, number in numbers { groups.get_or_insert(joined.group_of[number], []).push(path) }
  groups.values()
}
