// The table definitions and the rows, as SQL for SQLite.
import codec
import printf
import ./column_type { ColumnType }
import ./database { ColumnId, Database, Table }
import ./files
import ./references { Proposal }

// A name holds no quotes, but may be a keyword.
pub fn quote_name(name: Str) -> Text { "\"{name}\"" }

// The key that each column refers to.
type ForeignKeys = Map<ColumnId, ColumnId>

pub fn schema(database: Database, declared: [Proposal]) -> Text {
  var foreign_keys = ForeignKeys()
  for reference in declared {
    for id in reference.columns { foreign_keys[id] = reference.key }
  }

  var out = "-- Table definitions for SQLite. Load rows.sql after this file.\n"
  for index, table in database.tables {
    out.add("\n-- Each row is one of {table.source.path()}\n")
    out.add(create_table(database, index, foreign_keys))
  }

  out.add("\n-- Where each field went. With overflow.jsonl, this rebuilds the documents.\n")
  out + create_table(Database { tables: [files.layout_table(database)] }, 0, ForeignKeys())
}

fn create_table(database: Database, index: Size, foreign_keys: ForeignKeys) -> Text {
  table = database.tables[index]
  var lines: List<Text> = [`"_row" INTEGER PRIMARY KEY`], constraints = List<Text>()
  if table.parent() is some(parent) {
    parent_name = quote_name(database.tables[parent].name)
    lines.push(`"_parent" INTEGER NOT NULL REFERENCES ` + parent_name + ` ("_row")`)
  }

  match table.role {
    :collection => {}
    :items(_) => {
      lines.push(`"_position" INTEGER NOT NULL`)
      constraints.push(`UNIQUE ("_parent", "_position")`)
    }
    :entries(_) => constraints.push(`UNIQUE ("_parent", "_key")`)
  }

  var indexes = ""
  for column_index, column in table.columns {
    id = ColumnId { table: index, column: column_index }
    var line = "{quote_name(column.name)} {column.column_type.sql}"
    if column.cells.size == table.row_count { line.add(" NOT NULL") }
    if foreign_keys.any((_, key) => key == id) { line.add(" UNIQUE") }
    if foreign_keys.get(id) is some(key) {
      line.add(" {references_clause(database, key)}")
      indexes.add(create_index(table, column.name))
    }

    lines.push(line)
  }

  "CREATE TABLE {quote_name(table.name)} (\n  {(lines + constraints).join(",\n  ")}\n);\n{indexes}"
}

// It's deferred, since a row may refer to one that's inserted later.
fn references_clause(database: Database, key: ColumnId) -> Text {
  table = quote_name(database.tables[key.table].name)
  "REFERENCES {table} ({quote_name(database.column(key).name)}) DEFERRABLE INITIALLY DEFERRED"
}

// The dot keeps an index's name apart from every table's.
fn create_index(table: Table, column: Str) -> Text {
  name = quote_name("{table.name}.{column}")
  "CREATE INDEX {name} ON {quote_name(table.name)} ({quote_name(column)});\n"
}

pub fn rows(database: Database) -> Text {
  var out = "BEGIN;\n"
  for table in database.tables { add_inserts(edit out, table) }
  add_inserts(edit out, files.layout_table(database))
  out + "COMMIT;\n"
}

fn add_inserts(edit out: Text, table: Table) {
  start = "INSERT INTO {quote_name(table.name)} VALUES ("
  for row in 0..table.row_count {
    out.add(start)
    out.add(table.link_values(row).map(number => "{number}").join(","))
    for column in table.columns {
      out.add(",")
      if column.cell_at(row) is some(cell) {
        out.add(literal(column.column_type, cell))
      } else {
        out.add("NULL")
      }
    }

    out.add(");\n")
  }
}

fn literal(column_type: ColumnType, cell: Str) -> Text {
  match column_type {
    // TRUE and FALSE aren't keywords in SQLite, and a column could have either name.
    :boolean => if cell == "true" { "1" } else { "0" }
    :integer => cell

    // SQLite rounds some short decimals, such as 27.849634, to the wrong double. Given 17 digits,
    // it finds the right one.
    :real => printf.format_double(cell.to_float() else panic("a REAL cell is a number"), 'g', 17)
    :numeral | :date | :timestamp | :text => text_literal(cell)
  }
}

fn text_literal(text: Str) -> Text {
  // The sqlite3 command drops a carriage return at the end of a line, even inside quotes.
  if text.has('\r') { "CAST(X'{codec.hex(text)}' AS TEXT)" } else { "'{text.replace("'", "''")}'" }
}
