// Says which of a table's rows have a field, and compares two fields row by row.
import ./database { Cell, Column, Table }

// The rows are in order. A child table has its parents' rows here, and no column.
pub data Presence { rows: List<Size> = [], column: read Column? = none }

pub fn of_column(column: read Column) -> Presence {
  Presence { rows: column.cells.map(cell => cell.row), column }
}

pub fn of_child(child: Table) -> Presence {
  var rows = copy child.parent_rows
  rows.dedup()
  Presence { rows }
}

pub fn Presence.cells(self) -> [Cell] {
  column = @column else return []
  column.cells
}

// An export is usually in the order that its documents were made, so a newer field's is higher. One
// that no row has counts as the oldest.
pub fn Presence.middle_row(self) -> Int { @rows.get(@rows.size / 2) else -1 }

// Returns how many rows have both fields, or none if one has them with different values. An app may
// write both for a while. A child table has no cell to agree with.
pub fn Presence.agreeing_overlap(self, other: Presence) -> Int? {
  (cells, other_cells) = (@cells(), other.cells())
  var overlap = 0, at = 0
  for index, row in @rows {
    while at < other.rows.size and other.rows[at] < row { at += 1 }
    if at == other.rows.size { break }
    if other.rows[at] != row { continue }
    if (try cells.get(index)).text != (try other_cells.get(at)).text { return none }
    overlap += 1
  }

  overlap
}
