// The files that documents are rebuilt from: a CSV file for each table, and the overflow file.
import csv
import json { Json }
import ./database { Cell, Column, Database, Note, Overflow, Slot, Table }
import ./rebuild { Damaged }
import ./source { Source }
import ./value { Members }

// Each file's path in the output folder, and its contents.
pub type Files = Map<Text, Text>

const overflow_file = "overflow.jsonl"

// One row of the layout table. Its counts show when a file has lost lines. Folders from earlier
// versions have no `table_count`.
data Definition { table: Table, slot: Slot, overflow_count: Size, table_count: Size? = none }

Definition is Json { is_saved = true }

fn file_of(table: Table) -> Text { "tables/{table.name}.csv" }

fn empty_layout_table() -> Table {
  source = Source { collection: "_layout" }
  var columns = List<Column>()
  for name in ["name", "definition"] { columns.push(Column { name, column_type: :text, source }) }
  Table { name: "_layout", source, role: :collection, columns }
}

// The layout is itself a table, so that it goes wherever the other tables go.
pub fn layout_table(database: Database) -> Table {
  var layout = empty_layout_table()
  layout.row_count = database.tables.size
  for row, table in database.tables {
    definition = Definition {
      table,
      slot: database.slots[row],
      overflow_count: table.overflow.size,
      table_count: database.tables.size,
    }

    text = json.encode_deep(definition) catch TooDeep {} {
      panic("the survey limits a row's depth")
    }

    layout.columns[0].cells.push(Cell { row, text: table.name })
    layout.columns[1].cells.push(Cell { row, text })
  }

  layout
}

pub fn encode(database: Database) -> Files {
  var files = Files(), overflow = ""
  layout = layout_table(database)
  files[file_of(layout)] = encode_rows(layout)
  for table in database.tables {
    files[file_of(table)] = encode_rows(table)
    for entry in table.overflow { overflow.add(overflow_line(table, entry)) }
  }

  files[overflow_file] = overflow
  files
}

// NULL is an empty cell, and the empty string is "".
fn encode_rows(table: Table) -> Text {
  var out = ""
  header = table.header()
  csv.add_row_with_nulls(edit out, header, List.filled(header.size, false), ',')
  for row in 0..table.row_count {
    var cells: List<Text> = table.link_values(row).map(number => "{number}")
    var nulls = List.filled(cells.size, false)
    for column in table.columns {
      cell = column.cell_at(row)
      cells.push(cell else "")
      nulls.push(cell is none)
    }

    csv.add_row_with_nulls(edit out, cells, nulls, ',')
  }

  out
}

fn overflow_line(table: Table, entry: Overflow) -> Text {
  var line = `{"table":` + json.quote(table.name) + `,"row":` + "{entry.row + 1}"
  line.add(`,"path":` + json.quote(entry.path))
  line.add(match entry.note {
    :misfit(held, _) | :blank(some(held)) => `,"value":` + held.json()
    :blank(none) => `,"missing":true`
    :merged(column) => `,"column":` + json.quote(column)
    :quoted => `,"quoted":true`
  })

  if entry.note is :misfit(_, reason) { line.add(`,"misfit":` + json.quote(reason)) }
  line + "}\n"
}

fn damaged(file: Str, problem: Str) -> Damaged { Damaged { reason: "{file}: {problem}" } }

// Reads back what `encode` wrote, and checks all that `rebuild` relies on.
pub fn decode<E>(read_file: fn(Str) -> Text fails E) -> Database {
  claim if succeeds {
    every table in result.tables { table.has_valid_cells() }
  }

  var layout = empty_layout_table(), database = Database {}
  layout_file = file_of(layout)
  decode_rows(edit layout, read_file(layout_file))
  if layout.row_count == 0 { fail damaged(layout_file, "has no rows") }
  var overflow = decode_overflow(read_file(overflow_file))
  for row in 0..layout.row_count {
    definition = json.try_decode<Definition>(layout.columns[1].cell_at(row) else "")
      else fail damaged(layout_file, "row {row + 1} isn't a table's definition")
    Definition { table: defined, slot, overflow_count, table_count } = take definition
    if table_count is some(count) and count != layout.row_count {
      fail damaged(layout_file, "has {layout.row_count} rows, and had {count}")
    }

    var table = copy defined
    decode_rows(edit table, read_file(file_of(table)))
    if table.row_count != defined.row_count {
      fail damaged(file_of(table), "has {table.row_count} rows, and had {defined.row_count}")
    }

    table.overflow = overflow.swap_remove(table.name) else []
    table.overflow.sort_by_int(entry => entry.row)
    if table.overflow.size != overflow_count {
      counts = "has {table.overflow.size} lines for {table.name}, and had {overflow_count}"
      fail damaged(overflow_file, counts)
    }

    database.tables.push(table)
    database.slots.push(slot)
  }

  if not overflow.is_empty() {
    fail damaged(overflow_file, "names a table that isn't defined")
  }

  for index, slot in database.slots {
    if not has_valid_homes(slot, index, database.tables) {
      fail damaged(layout_file, "row {index + 1} names a column or a child table that it lacks")
    }
  }

  database
}

// Decodes files that haven't been saved yet.
pub fn read_back(files: Files) -> Database {
  decode(name => copy (files.get(name) else fail damaged(name, "is missing")))
}

fn has_valid_homes(slot: Slot, table: Size, tables: [Table]) -> Bool {
  slot.homes.all(home => match home {
    :column(index) => index < tables[table].columns.size
    :list(child) => child < tables.size and tables[child].role == :items(table)
    :object(record) => {
      record.fields.all((_, field) => has_valid_homes(field, table, tables))
        and (record.entries.map(child => is_entries_of(child, table, tables)) else true)
    }
  })
}

fn is_entries_of(child: Size, parent: Size, tables: [Table]) -> Bool {
  entries = tables.get(child) else return false
  entries.role == :entries(parent) and not entries.columns.is_empty()
}

// Replaces the table's rows with the file's.
fn decode_rows(edit table: Table, contents: Str) {
  claim table.has_valid_cells()

  table.row_count = 0
  for edit column in table.columns { column.cells.clear() }
  file = file_of(table)
  if not contents.ends_with("\n") {
    fail damaged(file, "doesn't end with a line break, so it may have been cut short")
  }

  header = table.header()
  var reader = csv.reader(contents, ','), nulls = List<Bool>()
  {
    if not reader.next() or reader.row != header {
      fail damaged(file, "its first line should be {header.join(",")}")
    }

    while reader.next_with_nulls(edit nulls) {
      problem = if reader.row.size == header.size {
        add_row(edit table, reader.row, nulls)
      } else {
        "doesn't have {header.size} cells"
      }

      if problem is some(reason) { fail damaged(file, "line {reader.line} {reason}") }
    }
  } catch csv.ParseError(e) {
    fail damaged(file, "{e}")
  }
}

// Returns what's wrong with the row, if anything is.
fn add_row(edit table: Table, cells: [Text], nulls: [Bool]) -> Text? {
  claim if (old table).has_valid_cells() { table.has_valid_cells() }

  row = table.row_count
  if table.parent() is not none {
    parent = cells[1].to_int() else return "has no _parent"
    if parent <= (table.parent_rows.last() else 0) { return "is out of order" }
    table.parent_rows.push(Size.of(parent - 1) else return "has no such _parent")
  }

  links = table.link_values(row)
  for at, link in links {
    if cells[at].to_int() != link { return "is out of order, or follows a gap" }
  }

  for index in 0..table.columns.size {
    if nulls[links.size + index] { continue }
    edit column = table.columns[index]
    text = cells[links.size + index]
    if not column.column_type.is_valid_cell(text) {
      return "has a value in {column.name} that isn't {column.column_type.phrase}"
    }

    column.cells.push(Cell { row, text })
  }

  table.row_count += 1
  none
}

// Returns the entries by their table's name.
fn decode_overflow(contents: Str) -> Map<Text, List<Overflow>> {
  var by_table = Map<Text, List<Overflow>>()
  for index, line in contents.lines() {
    (table, entry) = parse_overflow_line(line)
      else fail damaged(overflow_file, "line {index + 1} isn't a line of overflow")
    by_table.get_or_insert(table, []).push(entry)
  }

  by_table
}

fn parse_overflow_line(line: Str) -> (Text, Overflow)? {
  :object(members) = (value.parse(line) catch _ { return none }) else return none
  :text(table) = try members.get("table") else return none
  :text(path) = try members.get("path") else return none
  :number(digits) = try members.get("row") else return none
  number = try digits.to_int()
  if number < 1 { return none }
  (table, Overflow { row: try Size.of(number - 1), path, note: try parse_note(members) })
}

// A line has to be of just one kind.
fn parse_note(members: Members) -> Note? {
  var notes = List<Note>()
  if members.get("value") is some(held) {
    if members.get("misfit") is some(:text(reason)) {
      notes.push(:misfit(held, reason))
    } else {
      notes.push(:blank(held))
    }
  }

  if members.has("missing") { notes.push(:blank(none)) }
  if members.get("column") is some(:text(name)) { notes.push(:merged(name)) }
  if members.get("quoted") is some(:boolean(true)) { notes.push(:quoted) }
  if notes.size == 1 { notes.pop() } else { none }
}
