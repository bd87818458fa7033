// What the decision `integer` changes. The survey records it in each slot that it covers, and all
// that comes later asks the slot.
import ./column_type { Kind, integer_cell_for }
import ./database { Column, Slot }
import ./decisions { Decision }
import ./source { Source }
import ./value { Value }

// Any path of a merge stands for the merged field.
pub fn covered_paths(decisions: [Decision]) -> Set<Source> {
  var covered = Set<Source>()
  for decision in decisions {
    if decision.action is :integer(field) { covered.add(field) }
  }

  for decision in decisions {
    :merge(paths, _) = decision.action else continue
    if paths.any(path => covered.has(path)) { covered.extend(paths) }
  }

  covered
}

// Takes the kinds that would have homes. A field's strings, numbers and booleans share one column,
// where the first of them would have had its own, or last if they're all too rare.
pub fn with_one_column(kinds: [Kind]) -> List<Kind> {
  var shared = List<Kind>()
  for kind in kinds {
    shared.push_unique(if kind.is_scalar() { :number } else { kind })
  }

  shared.push_unique(:number)
  shared
}

// Returns the cell for a slot's value in one of its columns, or none if it doesn't fit there.
pub fn cell_for(slot: Slot, column: Column, held: Value) -> Text? {
  if slot.is_integer() { integer_cell_for(held) } else { column.column_type.cell_for(held) }
}

// An INTEGER cell can't show that the value which it stores was a string.
pub fn loses_quotes(slot: Slot, stored: Value) -> Bool { slot.is_integer() and stored is :text(_) }

// In a field of integers, a string that goes in counts as its number.
pub fn are_same(slot: Slot, first: Value, second: Value) -> Bool {
  if first == second { return true }
  slot.is_integer() and integer_cell_for(first) is some(cell) and integer_cell_for(second) == cell
}

// As it would "007" and "-0", or more digits than 64 bits hold.
pub fn would_alter(slot: Slot, held: Value) -> Bool {
  :text(text) = held else return false
  digits = text.trim_prefix("-")
  slot.is_integer()
    and not digits.is_empty()
    and digits.bytes.all(byte => byte.is_digit())
    and integer_cell_for(held) is none
}
