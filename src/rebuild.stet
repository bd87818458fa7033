// Puts documents back together from their rows and overflow. split.stet is the inverse.
import ./database { Column, Database, Home, Record, Slot, Table }
import ./value { Members, Value }

// The tables or the overflow aren't as `split` left them.
pub data Damaged { reason: Text }

// `used` counts the rows, cells and lines of overflow that have gone into documents.
type Rebuilder { database: read Database, used: Int = 0 }

// `pieces` counts the rows, cells and lines of overflow that went into it.
pub data Document { value: Value, pieces: Int }

// Documents take far more memory than tables do, so they're rebuilt one at a time.
pub fn document(database: Database, table: Size, row: Size) -> Document {
  var rebuilder = Rebuilder { database }
  value = rebuilder.row_value(table, row)
  Document { value, pieces: rebuilder.used }
}

// Takes the pieces of all the documents.
pub fn check_nothing_is_left(database: Database, pieces: Int) {
  if pieces != database.tables.sum(piece_count) {
    fail Damaged { reason: "some rows, cells or lines of overflow belong to no document" }
  }
}

// Returns each collection's documents as JSON Lines, by the collection's name.
pub fn json_lines(database: Database) -> Map<Text, Text> {
  var by_name = Map<Text, Text>(), pieces = 0
  for index, table in database.tables {
    if table.role is not :collection { continue }
    edit lines = by_name.get_or_insert(table.source.collection, "")
    for row in 0..table.row_count {
      rebuilt = document(database, index, row)
      lines.add("{rebuilt.value.json()}\n")
      pieces += rebuilt.pieces
    }
  }

  check_nothing_is_left(database, pieces)
  by_name
}

fn piece_count(table: Table) -> Int {
  table.row_count + table.overflow.size + table.columns.sum(column => column.cells.size)
}

fn Rebuilder.row_value(edit self, table: Size, row: Size) -> Value {
  database = @database
  @used += 1
  @slot_value(table, row, database.slots[table])
    else fail Damaged { reason: "row {row + 1} of {database.tables[table].name} has no value" }
}

// Returns none if the value is missing.
fn Rebuilder.slot_value(edit self, table: Size, row: Size, slot: Slot) -> Value? {
  database = @database
  overflow = database.tables[table].overflow
  var is_quoted = false
  for entry in overflow[overflow.partition_point(entry => entry.row < row)..] {
    if entry.row != row { break }
    if entry.path != slot.path { continue }
    match entry.note {
      :misfit(held, _) => {
        @used += 1
        return held
      }
      :blank(held) => {
        @used += 1
        return held
      }
      :merged(_) => {}  // `merged_value` reads these.
      :quoted => is_quoted = slot.is_integer()
    }
  }

  if is_quoted { @used += 1 }

  // A home holds the value if reading it uses something up.
  var blank_object: Value? = none
  for home in slot.homes {
    used_before = @used
    found = @home_value(table, row, slot.path, home)
    if is_quoted and found is some(:number(digits)) { return Value.text(digits) }
    if @used > used_before { return found }
    if home is :object(_) { blank_object = found }
  }

  match slot.blank {
    :missing => none
    :null => Value.null
    :list => Value.list([])
    :object => blank_object
  }
}

fn Rebuilder.home_value(edit self, table: Size, row: Size, path: Str, home: Home) -> Value? {
  database = @database
  match home {
    :column(index) => {
      column = database.tables[table].columns[index]
      if column.merge is some(merge) {
        return @merged_value(database.tables[table], row, column, path, merge.usual)
      }

      cell = try column.cell_at(row)
      @used += 1
      column.column_type.value_of(cell)
    }
    :list(child) => {
      var items = List<Value>()
      child_table = database.tables[child]
      for child_row in child_table.first_row_under(row)..child_table.first_row_under(row + 1) {
        items.push(@row_value(child, child_row))
      }

      Value.list(items)
    }
    :object(record) => Value.object(Box.of(@members(table, row, record)))
  }
}

fn Rebuilder.merged_value(
  edit self,
  table: Table,
  row: Size,
  column: Column,
  path: Str,
  usual: Str,
) -> Value? {
  holders = table.holders_of(column, row)
  if holders.has(path) {
    @used += 1
  } else if not holders.is_empty() or path != usual {
    return none
  }

  cell = try column.cell_at(row)

  // Several paths may have held the cell, which is still one piece.
  if (holders.first() else usual) == path { @used += 1 }
  column.column_type.value_of(cell)
}

fn Rebuilder.members(edit self, table: Size, row: Size, record: Record) -> Members {
  var members = Members()
  for name, slot in record.fields {
    if @slot_value(table, row, slot) is some(member) { members[name] = member }
  }

  child = record.entries else return members
  database = @database
  entries = database.tables[child]
  for entry in entries.first_row_under(row)..entries.first_row_under(row + 1) {
    key = entries.columns[0].cell_at(entry)
      else fail Damaged { reason: "row {entry + 1} of {entries.name} has no _key" }
    if members.has(key) {
      fail Damaged { reason: "row {entry + 1} of {entries.name} repeats a key" }
    }

    @used += 1
    members[key] = @row_value(child, entry)
  }

  members
}
