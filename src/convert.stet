// Turns collections into the files of the output folder.
import ./database { ColumnId, Database }
import ./decisions { Decision }
import ./documents { Collection }
import ./files { Files }
import ./key_types
import ./references
import ./renames
import ./report { Findings }
import ./resolving { field_resolves, is_column_of, is_path_of }
import ./round_trip { gives_back }
import ./rows_check
import ./rulings { Ruling }
import ./schema { TableDefinition }
import ./schema_reader
import ./source { Source }
import ./split
import ./sql
import ./sqlite

// `tables` has the CSV files and the overflow file.
pub data Conversion { tables: Files, schema: Text, rows: Text, report: Text, summary: Text }

// Each foreign key, other than a child table's link to its parent, leads to a column that has every
// cell of its own column, and every value that the documents hold in the field of any of that
// column's paths.
spec fn has_sound_foreign_keys(
  defined: [TableDefinition],
  database: Database,
  collections: [Collection],
) -> Bool {
  every table, definition in defined {
    every column, column_definition in definition.columns {
      if column_definition.foreign_key is some(foreign_key) {
        any key: ColumnId {
          schema.leads_to(foreign_key, database, key)
            and may_refer(database, collections, ColumnId { table, column }, key)
        }
      }
    }
  }
}

spec fn may_refer(
  database: Database,
  collections: [Collection],
  id: ColumnId,
  key: ColumnId,
) -> Bool {
  if not references.is_in(database, id) or not references.is_in(database, key) { return false }
  column = database.tables[id.table].columns[id.column]
  target = database.tables[key.table].columns[key.column]
  references.resolves(column, target) and every path: Source {
    if is_path_of(path, column) {
      any field: Source {
        is_column_of(path, field) and field_resolves(database, collections, field, target)
      }
    }
  }
}

// The user may delete the export afterward, so every run reads back the very text to be saved. It
// panics sooner than return anything less.
pub fn convert(collections: [Collection], decisions: [Decision] = []) -> Conversion {
  require not collections.is_empty()

  // Every document comes back from the tables and the overflow file.
  claim if succeeds {
    files.read_back(result.tables) returns database and gives_back(database, collections)
  }

  // SQLite keeps every cell's value unchanged, in a column of the type that it was given.
  claim if succeeds {
    files.read_back(result.tables) returns database and every table in database.tables {
      every column in table.columns {
        every cell in column.cells {
          sqlite.keeps(column.column_type.sql, column.column_type.value_of(cell.text))
        }
      }
    }
  }

  // schema.sql and rows.sql load as those same tables.
  claim if succeeds {
    files.read_back(result.tables) returns database
      and schema_reader.read_tables(result.schema) returns defined
      and rows_check.loads_as(result.rows, defined, database)
  }

  // schema.sql declares no reference that a value fails to resolve.
  claim if succeeds {
    files.read_back(result.tables) returns database
      and schema_reader.read_tables(result.schema) returns defined
      and has_sound_foreign_keys(defined, database, collections)
  }

  // Only a decision is ever refused.
  claim if decisions.is_empty() { succeeds }

  tables = table_files(collections, decisions)
  database = files.read_back(tables) catch e { panic("the tables can't be read back: {e.reason}") }
  if not round_trip.has_every_document(database, collections) {
    panic("the tables don't give the documents back")
  }

  findings = examine(database, collections, rulings.find(database, decisions))
  defined = schema.define(database, findings.verdicts.declared)
  definitions = sql.create_tables(database, defined)
  read_back = schema_reader.read_tables(definitions) catch e {
    panic("schema.sql can't be read back: {e}")
  }

  if read_back != defined { panic("schema.sql doesn't define the tables") }

  rows = sql.rows(database)
  if not rows_check.loads_as(rows, read_back, database) {
    panic("rows.sql doesn't load as the tables")
  }

  Conversion {
    tables,
    schema: definitions,
    rows,
    report: report.write(database, findings, decisions),
    summary: report.summary(database, findings),
  }
}

fn table_files(collections: [Collection], decisions: [Decision]) -> Files {
  var database = split.split(collections, decisions)
  key_types.suit_references(edit database, collections, decisions)
  files.encode(database)
}

fn examine(database: Database, collections: [Collection], ruled: [Ruling]) -> Findings {
  claim every reference in result.verdicts.declared {
    every id in reference.columns { may_refer(database, collections, id, reference.key) }
  }

  proposals = rulings.propose(database, ruled)
  var verdicts = references.decide(database, collections, proposals.likely)
  possible = references.decide(database, collections, proposals.possible)

  // A weak guess that's refused isn't worth a line, unless only objects stand in its way.
  verdicts.refused.append(possible.refused.filter(refusal => refusal.obstacle is :objects(_)))
  Findings {
    verdicts,
    possible: possible.declared,
    rulings: ruled,
    renames: renames.find(database),
  }
}

pub spec fn Conversion.is_saved_as(self, output: Files) -> Bool {
  output.get("schema.sql") == @schema
    and output.get("rows.sql") == @rows
    and output.get("report.txt") == @report
    and every name: Text {
      name is "schema.sql" | "rows.sql" | "report.txt" or output.get(name) == @tables.get(name)
    }
}

pub fn Conversion.into_files(take self) -> Files {
  claim (old self).is_saved_as(result)

  var output = take @tables
  output["schema.sql"] = take @schema
  output["rows.sql"] = take @rows
  output["report.txt"] = take @report
  output
}
