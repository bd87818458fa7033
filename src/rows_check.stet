// Reads rows.sql as SQLite would, and checks that it fills the tables with just their cells. It
// knows only the statements that sql.stet should write, and shares no code with that.
import codec
import decimal
import scan { Scanner }
import ./column_type { ColumnType }
import ./database { Database, Table }
import ./files
import ./schema { TableDefinition }
import ./sqlite { Affinity }

// A value as SQLite holds it.
type Stored = null | integer(Int) | real(F64) | text(Text)

const number_bytes = ascii_set("0123456789+-.eE")

// `defined` has a definition for each table, and then one for the layout table.
pub fn loads_as(script: Str, defined: [TableDefinition], database: Database) -> Bool {
  var input = scan.new(script)
  if defined.size != database.tables.size + 1 or not input.eat("BEGIN;\n") { return false }
  for index, table in database.tables {
    if not eat_inserts(edit input, defined[index], table) { return false }
  }

  eat_inserts(edit input, defined[database.tables.size], files.layout_table(database))
    and input.eat("COMMIT;\n")
    and input.is_at_end()
}

fn eat_inserts(edit input: Scanner, definition: TableDefinition, table: Table) -> Bool {
  if definition.name != table.name or definition.columns.size != table.columns.size { return false }
  start = "INSERT INTO \"{definition.name}\" VALUES ("
  affinities = definition.columns.map(column => sqlite.affinity_of(column.declared_type))
  var position = 0
  for row in 0..table.row_count {
    parent = table.parent_rows.get(row)
    position = if row > 0 and table.parent_rows.get(row - 1) == parent { position + 1 } else { 1 }
    if not input.eat(start) { return false }
    for at, link in definition.links {
      expected = match link.name {
        "_row" => row + 1
        "_parent" => (parent else return false) + 1
        "_position" => position
        else => return false
      }

      if at > 0 and not input.eat(",") { return false }
      if read_value(edit input, :integer) != Stored.integer(expected) { return false }
    }

    for at, column in table.columns {
      if not input.eat(",") { return false }
      stored = read_value(edit input, affinities[at] else return false) else return false
      if stored is :null and definition.columns[at].is_not_null { return false }
      if not stands_for(stored, column.column_type, column.cell_at(row)) { return false }
    }

    if not input.eat(");\n") { return false }
  }

  true
}

// A number's column type is proved to take only cells that its integer or double gives back.
fn stands_for(stored: Stored, column_type: ColumnType, found: Str?) -> Bool {
  cell = found else return stored is :null
  match (column_type, stored) {
    (:boolean, :integer(number)) => (number, cell) is (1, "true") | (0, "false")
    (:integer, :integer(number)) => cell.to_int() == number
    (:real, :real(number)) => cell.to_float()?.bits() == number.bits()
    (:numeral | :date | :timestamp | :text, :text(text)) => text == cell
    else => false
  }
}

// Returns what a column would hold for the next literal, or none if SQLite would turn a string into
// a number, or a number into a string.
fn read_value(edit input: Scanner, affinity: Affinity) -> Stored? {
  digits = input.eat_while(number_bytes)
  if not digits.is_empty() {
    return match affinity {
      :integer | :numeric => :integer(try digits.to_int())
      :real => :real(try digits.to_float())
      :text => none
    }
  }

  if input.eat("NULL") { return :null }
  text = try (if input.eat("CAST(X'") { read_hex(edit input) } else { read_quoted(edit input) })
  if affinity is not :text and decimal.split(text.trim()) is not none { return none }
  :text(text)
}

fn read_hex(edit input: Scanner) -> Text? {
  bytes = try codec.from_hex(input.eat_until('\''))
  if input.eat("' AS TEXT)") { bytes.into_text() } else { none }
}

fn read_quoted(edit input: Scanner) -> Text? {
  if not input.eat("'") { return none }
  var text = ""
  loop {
    text.add(input.eat_until('\''))
    if not input.eat("'") { return none }
    if not input.eat("'") { break }
    text.add("'")
  }

  // The sqlite3 command may drop a carriage return, and stops reading a line at a NUL.
  if text.has('\r') or text.has(0) { none } else { text }
}
