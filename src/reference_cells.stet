// Compares a field's cells with a key's, for the reference search. Names play no part in it.
import ./database { ColumnId, Database }
import ./reference_keys { Key, can_hold_ids }

// The cells in all of one field's columns.
pub data FieldCells { database: read Database, columns: [ColumnId] }

// A guess is first tried on about this many values.
const sample_size = 200

pub fn FieldCells.can_be_ids(self) -> Bool {
  @columns.any(id => can_hold_ids(@database.column(id)))
}

// Returns whether the field has values that wouldn't match by chance, as small numbers would.
pub fn FieldCells.are_distinctive(self) -> Bool {
  @database.column(@columns[0]).cells.first_items(sample_size).any(cell => {
    cell.text.size >= 7 or cell.text.bytes.any(byte => byte.is_letter() or byte >= 128)
  })
}

// As when legacy_id repeats its own row's id.
pub fn FieldCells.are_copy_of(self, key: Key) -> Bool {
  target = @database.column(key.id)
  @columns.any(id => {
    id.table == key.id.table
      and @database.column(id).cells.all(cell => target.cell_at(cell.row) == cell.text[..])
  })
}

pub fn FieldCells.have_as_many_values_as(self, key: Key) -> Bool {
  column = @database.column(@columns[0])
  column.cells.size >= key.values.size and column.distinct_cells().size >= key.values.size
}

pub fn FieldCells.have_type_of(self, key: Key) -> Bool {
  @columns.all(id => @database.column(id).column_type == @database.column(key.id).column_type)
}

// A string isn't a number's id, but a key that's data may stand for either.
pub fn FieldCells.have_any_in(self, key: Key) -> Bool {
  target = @database.column(key.id)
  @columns.any(id => {
    column = @database.column(id)
    is_alike = column.column_type.kind == target.column_type.kind
      or column.source.ends_in_key()
      or target.source.ends_in_key()
    is_alike and column.cells.any(cell => key.values.has(cell.text))
  })
}

// Returns whether at least half of a sample are in the key.
pub fn FieldCells.are_mostly_in(self, key: Key) -> Bool {
  (hits, tried) = @count_hits(key, sample_size)
  hits * 2 >= tried
}

pub fn FieldCells.count_in(self, key: Key) -> Int { @count_hits(key, Size.largest()).0 }

// Returns how many of up to about `limit` values in each column are in the key, and how many it
// tried.
fn FieldCells.count_hits(self, key: Key, limit: Int) -> (Int, Int) {
  var hits = 0, tried = 0
  for id in @columns {
    cells = @database.column(id).cells
    for at in 0..cells.size by cells.size.ceil_div(limit) {
      tried += 1
      if key.values.has(cells[at].text) { hits += 1 }
    }
  }

  (hits, tried)
}
