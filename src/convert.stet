// Turns collections into the files of the output folder.
import ./documents { Collection }
import ./files { Files }
import ./rebuild
import ./reference_search
import ./references
import ./renames
import ./report { Findings }
import ./split
import ./sql

pub data Conversion { files: Files, summary: Text }

pub fn convert(collections: [Collection]) -> Conversion {
  database = split.split(collections)
  var output = files.encode(database)
  check_rebuilds(output, collections)

  proposals = reference_search.propose(database)
  findings = Findings {
    verdicts: references.decide(database, proposals.likely),
    possible: references.decide(database, proposals.possible).declared,
    renames: renames.find(database),
  }

  output["schema.sql"] = sql.schema(database, findings.verdicts.declared)
  output["rows.sql"] = sql.rows(database)
  output["report.txt"] = report.write(database, findings)
  Conversion { files: output, summary: report.summary(database, findings) }
}

// The user may delete the export afterward, so every run rebuilds it from the very text to be
// saved.
fn check_rebuilds(output: Files, collections: [Collection]) {
  rebuilt = rebuild.rebuild(files.decode(name => copy output[name])) catch e {
    panic("the tables can't be read back: {e.reason}")
  }

  if rebuilt[..] != collections { panic("the tables don't rebuild the documents") }
}
