// Reads schema.sql back, so that it can be checked before it's saved. It knows only the statements
// that sql.stet should write, and shares no code with that.
import scan { Scanner }
import ./schema { ColumnDefinition, ForeignKey, TableDefinition }

const capitals = ascii_set_where(c => c is 'A'..='Z')

pub fn read_tables(script: Str) -> List<TableDefinition> {
  var input = scan.new(script, scan.Comments { line: "--" }), tables = List<TableDefinition>()
  while eat_keywords(edit input, "CREATE") {
    if eat_keywords(edit input, "INDEX") {
      _ = read_name(edit input)
      expect_keywords(edit input, "ON")
      _ = read_name(edit input)
      _ = read_names(edit input)
    } else {
      expect_keywords(edit input, "TABLE")
      tables.push(read_table(edit input))
    }

    input.expect_token(";")
  }

  input.expect_end()
  tables
}

fn read_table(edit input: Scanner) -> TableDefinition {
  var table = TableDefinition { name: read_name(edit input), links: [], columns: [], unique: [] }
  input.expect_token("(")
  loop {
    if eat_keywords(edit input, "UNIQUE") {
      table.unique = read_names(edit input)
      break
    }

    column = read_column(edit input)
    if table.columns.is_empty() and column.name is "_row" | "_parent" | "_position" {
      table.links.push(column)
    } else {
      table.columns.push(column)
    }

    if not input.eat_token(",") { break }
  }

  input.expect_token(")")
  table
}

fn read_column(edit input: Scanner) -> ColumnDefinition {
  name = read_name(edit input)
  var column = ColumnDefinition { name, declared_type: input.eat_word(capitals) }
  column.is_primary_key = eat_keywords(edit input, "PRIMARY KEY")
  column.is_not_null = eat_keywords(edit input, "NOT NULL")
  column.is_unique = eat_keywords(edit input, "UNIQUE")
  if eat_keywords(edit input, "REFERENCES") {
    table = read_name(edit input)
    [key] = read_names(edit input) else fail input.error("expected one column as the key")
    is_deferred = eat_keywords(edit input, "DEFERRABLE INITIALLY DEFERRED")
    column.foreign_key = ForeignKey { table, column: key, is_deferred }
  }

  column
}

fn read_names(edit input: Scanner) -> List<Text> {
  input.expect_token("(")
  var names: List<Text> = [read_name(edit input)]
  while input.eat_token(",") { names.push(read_name(edit input)) }
  input.expect_token(")")
  names
}

fn read_name(edit input: Scanner) -> Text {
  input.expect_token("\"")
  name = input.eat_until('"')
  input.expect_token("\"")
  name
}

fn eat_keywords(edit input: Scanner, keywords: Str) -> Bool {
  input.eat_keyword(keywords, capitals)
}

fn expect_keywords(edit input: Scanner, keywords: Str) {
  if not eat_keywords(edit input, keywords) { fail input.error("expected {keywords}") }
}
