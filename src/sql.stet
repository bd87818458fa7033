// The table definitions and the rows, as SQL for SQLite.
import codec
import printf
import ./column_type { ColumnType }
import ./database { Column, Database, Table }
import ./files

// A name holds only letters, digits and underscores, but may be a keyword.
pub fn quote_name(name: Str) -> Text { "\"{name}\"" }

pub fn schema(database: Database) -> Text {
  var out = "-- Table definitions for SQLite. Load rows.sql after this file.\n"
  for table in database.tables {
    out.add("\n-- Each row is one of {table.source.path()}\n{create_table(database, table)}")
  }

  out.add("\n-- Where each field went. With overflow.jsonl, this rebuilds the documents.\n")
  out + create_table(database, files.layout_table(database))
}

fn create_table(database: Database, table: Table) -> Text {
  var lines: List<Text> = [`"_row" INTEGER PRIMARY KEY`], constraints = List<Text>()
  if table.parent() is some(parent) {
    parent_name = quote_name(database.tables[parent].name)
    lines.push(`"_parent" INTEGER NOT NULL REFERENCES ` + parent_name + ` ("_row")`)
  }

  match table.role {
    :collection => {}
    :items(_) => {
      lines.push(`"_position" INTEGER NOT NULL`)
      constraints.push(`UNIQUE ("_parent", "_position")`)
    }
    :entries(_) => constraints.push(`UNIQUE ("_parent", "_key")`)
  }

  for column in table.columns { lines.push(column_definition(table, column)) }
  "CREATE TABLE {quote_name(table.name)} (\n  {(lines + constraints).join(",\n  ")}\n);\n"
}

fn column_definition(table: Table, column: Column) -> Text {
  not_null = if column.cells.size == table.row_count { " NOT NULL" } else { "" }
  "{quote_name(column.name)} {column.column_type.sql}{not_null}"
}

pub fn rows(database: Database) -> Text {
  var out = "BEGIN;\n"
  for table in database.tables { add_inserts(edit out, table) }
  add_inserts(edit out, files.layout_table(database))
  out + "COMMIT;\n"
}

fn add_inserts(edit out: Text, table: Table) {
  start = "INSERT INTO {quote_name(table.name)} VALUES ("
  for row in 0..table.row_count {
    out.add(start)
    out.add(table.link_values(row).map(number => "{number}").join(","))
    for column in table.columns {
      out.add(",")
      if column.cell_at(row) is some(cell) {
        out.add(literal(column.column_type, cell))
      } else {
        out.add("NULL")
      }
    }

    out.add(");\n")
  }
}

fn literal(column_type: ColumnType, cell: Str) -> Text {
  match column_type {
    // TRUE and FALSE aren't keywords in SQLite, and a column could have either name.
    :boolean => if cell == "true" { "1" } else { "0" }
    :integer => cell

    // SQLite rounds some short decimals, such as 27.849634, to the wrong double. Given 17 digits,
    // it finds the right one.
    :real => printf.format_double(cell.to_float() else panic("a REAL cell is a number"), 'g', 17)
    :numeral | :date | :timestamp | :text => text_literal(cell)
  }
}

fn text_literal(text: Str) -> Text {
  // The sqlite3 command drops a carriage return at the end of a line, even inside quotes.
  if text.has('\r') { "CAST(X'{codec.hex(text)}' AS TEXT)" } else { "'{text.replace("'", "''")}'" }
}
