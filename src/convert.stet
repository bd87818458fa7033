// Turns collections into the files of the output folder.
import ./database { Database }
import ./documents { Collection }
import ./files { Files }
import ./reference_search
import ./references
import ./renames
import ./report { Findings }
import ./round_trip { gives_back }
import ./schema
import ./split
import ./sql

// `tables` has the CSV files and the overflow file.
pub data Conversion { tables: Files, schema: Text, rows: Text, report: Text, summary: Text }

// The user may delete the export afterward, so every run rebuilds it from the very text to be
// saved. It panics sooner than return anything less.
pub fn convert(collections: [Collection]) -> Conversion {
  // Every document comes back from the tables and the overflow file.
  claim files.read_back(result.tables) returns database and gives_back(database, collections)

  tables = files.encode(split.split(collections))
  database = files.read_back(tables) catch e { panic("the tables can't be read back: {e.reason}") }
  if not round_trip.has_every_document(database, collections) {
    panic("the tables don't give the documents back")
  }

  findings = examine(database, collections)
  Conversion {
    tables,
    schema: sql.create_tables(database, schema.define(database, findings.verdicts.declared)),
    rows: sql.rows(database),
    report: report.write(database, findings),
    summary: report.summary(database, findings),
  }
}

fn examine(database: Database, collections: [Collection]) -> Findings {
  proposals = reference_search.propose(database)
  var verdicts = references.decide(database, collections, proposals.likely)
  possible = references.decide(database, collections, proposals.possible)

  // A weak guess that's refused isn't worth a line, unless only objects stand in its way.
  verdicts.refused.append(possible.refused.filter(refusal => refusal.obstacle is :objects(_)))
  Findings { verdicts, possible: possible.declared, renames: renames.find(database) }
}

pub fn Conversion.into_files(take self) -> Files {
  var output = take @tables
  output["schema.sql"] = take @schema
  output["rows.sql"] = take @rows
  output["report.txt"] = take @report
  output
}
