// A key that's data, such as "7", may stand for a string or a number, and the survey takes it for a
// number. A foreign key joins columns of one type, so the references have the last word.
import ./column_type { ColumnType }
import ./database { Column, ColumnId, Database }
import ./decisions { Decision }
import ./documents { Collection }
import ./references { Proposal }
import ./rulings

// Makes a column of keys TEXT if a reference ties it to strings, unless that would undo one that's
// declared with numbers. No cell changes.
pub fn suit_references(
  edit database: Database,
  collections: [Collection],
  decisions: [Decision] = [],
) {
  if not database.tables.any(table => table.columns.any(holds_integer_keys)) { return }
  likely = rulings.propose(database, rulings.find(database, decisions)).likely
  strings = keys_tied_to(database, likely, :text)
  if strings.is_empty() { return }
  declared = references.decide(database, collections, likely).declared
  for id in strings.difference(keys_tied_to(database, declared, :integer)) {
    database.tables[id.table].columns[id.column].column_type = :text
  }
}

fn holds_integer_keys(column: Column) -> Bool {
  column.column_type is :integer and column.source.ends_in_key()
}

// Returns the columns of integer keys that are tied to any other column of this type, whether
// directly or through each other.
fn keys_tied_to(database: Database, ties: [Proposal], column_type: ColumnType) -> Set<ColumnId> {
  var tied = Set<ColumnId>()
  loop {
    size_before = tied.size
    for tie in ties {
      ends = tie.columns + [tie.key]
      keys = ends.filter(id => holds_integer_keys(database.column(id)))
      has_type = ends.any(id => not keys.has(id) and database.column(id).column_type == column_type)
      if has_type or keys.any(id => tied.has(id)) { tied.extend(keys) }
    }

    if tied.size == size_before { return tied }
  }
}
