// Turns collections into the files of the output folder.
import ./documents { Collection }
import ./files { Files }
import ./rebuild
import ./reference_search
import ./references
import ./renames
import ./report { Findings }
import ./schema
import ./split
import ./sql

pub data Conversion { files: Files, summary: Text }

pub fn convert(collections: [Collection]) -> Conversion {
  database = split.split(collections)
  var output = files.encode(database)
  check_rebuilds(output, collections)

  proposals = reference_search.propose(database)
  var verdicts = references.decide(database, collections, proposals.likely)
  possible = references.decide(database, collections, proposals.possible)

  // A weak guess that's refused isn't worth a line, unless only objects stand in its way.
  verdicts.refused.append(possible.refused.filter(refusal => refusal.obstacle is :objects(_)))
  findings = Findings { verdicts, possible: possible.declared, renames: renames.find(database) }

  output["schema.sql"] =
    sql.create_tables(database, schema.define(database, findings.verdicts.declared))
  output["rows.sql"] = sql.rows(database)
  output["report.txt"] = report.write(database, findings)
  Conversion { files: output, summary: report.summary(database, findings) }
}

// The user may delete the export afterward, so every run rebuilds it from the very text to be
// saved.
fn check_rebuilds(output: Files, collections: [Collection]) {
  var matched = List.filled(collections.size, 0)
  {
    rebuild.each_document(files.decode(name => copy output[name]), (table, document) => {
      if document != collections[table].documents[matched[table]] {
        panic("the tables rebuild a document wrongly")
      }

      matched[table] += 1
    })
  } catch e {
    panic("the tables can't be read back: {e.reason}")
  }

  if matched != collections.map(collection => Int(collection.documents.size)) {
    panic("the tables leave out a document")
  }
}
