// Finds a table's merges, and the values that a row offers them.
import ./database { Database, Merge, Slot, Table }
import ./source { Source }
import ./value { Value }

// A string, a number or a boolean, and the position of its path in the merge.
pub data Offer { path: Size, value: read Value }

// A merge with its places in a finished layout: a slot for each of its paths, and a column for each
// kind of value that it takes.
pub data PlacedMerge { merge: Merge, slots: List<read Slot>, columns: List<Size> = [] }

// They're in the order of the paths, so the row takes the first.
pub fn offers(row_value: read Value, paths: [Source]) -> List<Offer> {
  from row_value

  var found = List<Offer>()
  for at, path in paths {
    value = value_at(row_value, path) else continue
    if value.is_scalar() { found.push(Offer { path: at, value }) }
  }

  found
}

fn value_at(row_value: read Value, path: Source) -> read Value? {
  from row_value

  var held: read Value = row_value
  for step in path.steps_in_row() {
    :member(name) = step else panic("only a member stays in its row")
    :object(members) = held else return none
    held = try members.get(name)
  }

  held
}

pub fn find(database: Database, table: Table) -> List<PlacedMerge> {
  from database

  var by_source = Map<Source, PlacedMerge>()
  for index, column in table.columns {
    merge = column.merge else continue
    var slots = List<read Slot>()
    for path in merge.paths {
      slots.push(database.slot_at(path) else panic("a merge's paths were checked"))
    }

    by_source.get_or_insert(column.source, PlacedMerge { merge, slots }).columns.push(index)
  }

  by_source.values()
}

// Returns how many cells were taken from each path.
pub fn PlacedMerge.cells_filled(self, table: Table) -> Map<Text, Int> {
  var counts = Map.of(@slots, slot => (slot.path, 0))
  for index in @columns {
    column = table.columns[index]
    for cell in column.cells {
      counts.increment(table.holders_of(column, cell.row).first() else @merge.usual[..])
    }
  }

  counts
}
