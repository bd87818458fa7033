// Turns collections into the files of the output folder.
import ./database { Database }
import ./documents { Collection }
import ./files { Files }
import ./rebuild
import ./reference_search
import ./references
import ./split
import ./sql

pub data Conversion { files: Files, summary: Text }

pub fn convert(collections: [Collection]) -> Conversion {
  database = split.split(collections)
  var output = files.encode(database)
  check_rebuilds(output, collections)

  proposals = reference_search.propose(database)
  verdicts = references.decide(database, proposals.likely)
  output["schema.sql"] = sql.schema(database, verdicts.declared)
  output["rows.sql"] = sql.rows(database)
  Conversion { files: output, summary: summary(collections, database) }
}

// The user may delete the export afterward, so every run rebuilds it from the very text to be
// saved.
fn check_rebuilds(output: Files, collections: [Collection]) {
  rebuilt = rebuild.rebuild(files.decode(name => copy output[name])) catch e {
    panic("the tables can't be read back: {e.reason}")
  }

  if rebuilt[..] != collections { panic("the tables don't rebuild the documents") }
}

fn summary(collections: [Collection], database: Database) -> Text {
  document_count = collections.sum(collection => collection.documents.size)
  row_count = database.tables.sum(table => table.row_count)
  misfit_count =
    database.tables.sum(table => table.overflow.count(entry => entry.misfit is not none))
  "{document_count.with_noun("document", "documents")} became {row_count.with_noun("row", "rows")}"
    + " in {database.tables.size.with_noun("table", "tables")}."
    + " {misfit_count.with_noun("value", "values")} did not fit."
}
