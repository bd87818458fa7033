// The table definitions and the rows, as SQL for SQLite.
import codec
import printf
import ./column_type { ColumnType }
import ./database { Database, Table }
import ./files
import ./schema { ColumnDefinition, TableDefinition }

// A name holds no quotes, but may be a keyword.
pub fn quote_name(name: Str) -> Text { "\"{name}\"" }

// `defined` is what `schema.define` returned for this database.
pub fn create_tables(database: Database, defined: [TableDefinition]) -> Text {
  var out = "-- Table definitions for SQLite. Load rows.sql after this file.\n"
  for index, definition in defined {
    if database.tables.get(index) is some(table) {
      out.add("\n-- Each row is one of {table.source.path()}\n")
    } else {
      out.add("\n-- Where each field went. With overflow.jsonl, this rebuilds the documents.\n")
    }

    out.add(create_table(definition))
  }

  out
}

fn create_table(table: TableDefinition) -> Text {
  var lines = (table.links + table.columns).map(column => column_line(column))
  if not table.unique.is_empty() {
    lines.push("UNIQUE ({table.unique.map(name => quote_name(name)).join(", ")})")
  }

  var out = "CREATE TABLE {quote_name(table.name)} (\n  {lines.join(",\n  ")}\n);\n"
  for column in table.columns {
    if column.foreign_key is not none { out.add(create_index(table.name, column.name)) }
  }

  out
}

fn column_line(column: ColumnDefinition) -> Text {
  var line = "{quote_name(column.name)} {column.declared_type}"
  if column.is_primary_key { line.add(" PRIMARY KEY") }
  if column.is_not_null { line.add(" NOT NULL") }
  if column.is_unique { line.add(" UNIQUE") }
  if column.foreign_key is some(key) {
    line.add(" REFERENCES {quote_name(key.table)} ({quote_name(key.column)})")
    if key.is_deferred { line.add(" DEFERRABLE INITIALLY DEFERRED") }
  }

  line
}

// The dot keeps an index's name apart from every table's.
fn create_index(table: Str, column: Str) -> Text {
  name = quote_name("{table}.{column}")
  "CREATE INDEX {name} ON {quote_name(table)} ({quote_name(column)});\n"
}

pub fn rows(database: Database) -> Text {
  var out = "BEGIN;\n"
  for table in database.tables { add_inserts(edit out, table) }
  add_inserts(edit out, files.layout_table(database))
  out + "COMMIT;\n"
}

fn add_inserts(edit out: Text, table: Table) {
  start = "INSERT INTO {quote_name(table.name)} VALUES ("
  for row in 0..table.row_count {
    out.add(start)
    for at, link in table.link_values(row) {
      if at > 0 { out.add(",") }
      out.add_int(link)
    }

    for column in table.columns {
      out.add(",")
      if column.cell_at(row) is some(cell) {
        add_literal(edit out, column.column_type, cell)
      } else {
        out.add("NULL")
      }
    }

    out.add(");\n")
  }
}

fn add_literal(edit out: Text, column_type: ColumnType, cell: Str) {
  match column_type {
    // TRUE and FALSE aren't keywords in SQLite, and a column could have either name.
    :boolean => out.add(if cell == "true" { "1" } else { "0" })
    :integer => out.add(cell)

    // SQLite rounds some short decimals, such as 27.849634, to the wrong double. Given 17 digits,
    // it finds the right one.
    :real => {
      nearest = cell.to_float() else panic("a REAL cell is a number")
      out.add(printf.format_double(nearest, 'g', 17))
    }
    :numeral | :date | :timestamp | :text => add_text_literal(edit out, cell)
  }
}

fn add_text_literal(edit out: Text, text: Str) {
  // The sqlite3 command drops a carriage return at the end of a line, even inside quotes.
  if text.has('\r') { return out.add("CAST(X'{codec.hex(text)}' AS TEXT)") }
  out.add("'")
  if text.has('\'') { out.add(text.replace("'", "''")) } else { out.add(text) }
  out.add("'")
}
