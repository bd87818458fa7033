import ./documents { Collection }
import ./samples { collection }
import ./schema
import ./schema_reader
import ./split { split }
import ./sql

const orders =
  `{"n":9007199254740993,"price":0.1,"zip":"007","on":"2024-01-01","paid":true,"big":1e400}`
    + `{"n":2,"zip":"it's","note":"a\r\n","tags":["b","a"]} {"n":3,"zip":"","tags":["c"]}`

// Changes the text of either SQL file, and checks the rows.
fn loads_after(before: Str, after: Str) -> Bool {
  database = split([collection("c", orders)])
  tables = sql.create_tables(database, schema.define(database, []))
  rows = sql.rows(database)
  expect (tables + rows).contains(before)
  defined = schema_reader.read_tables(tables.replace(before, after))
  loads_as(rows.replace(before, after), defined, database)
}

test "any spelling of the same values passes" {
  (before, after) = each(("0.10000000000000001", "1e-1"), ("'007'", "CAST(X'303037' AS TEXT)"))
  expect loads_after(before, after)
}

test "a value that SQLite would hold differently is noticed" {
  (before, after) = each(
    ("9007199254740993", "9007199254740992"),
    ("0.10000000000000001", "0.10000000000000002"),
    ("'007'", "007"),
    ("'007'", "'7'"),
    ("'1e400'", "1e400"),
    ("'2024-01-01'", "2024-01-01"),
    ("'2024-01-01',1", "'2024-01-01',0"),
    ("'it''s'", "'it's'"),
    (",'',", ",NULL,"),
    ("NULL,NULL);", "NULL,'');"),
    ("CAST(X'610d0a' AS TEXT)", "'a\r\n'"),
    ("CAST(X'610d0a' AS TEXT)", "X'610d0a'"),
  )
  expect not loads_after(before, after)
}

test "a column whose definition would alter or refuse a value is noticed" {
  (before, after) = each(
    (`"n" INTEGER`, `"n" REAL`),
    (`"zip" TEXT`, `"zip" INTEGER`),
    (`"zip" TEXT`, `"zip" STRING`),
    (`"big" TEXT`, `"big" DATE`),
    (`"note" TEXT`, `"note" TEXT NOT NULL`),
  )
  expect not loads_after(before, after)
}

test "a row that's lost, added or out of place is noticed" {
  last = `INSERT INTO "c_tags" VALUES (3,3,1,'c');` + "\n"
  (before, after) = each(
    (last, ""),
    (last, last + last),
    ("(3,3,1,'c')", "(3,2,1,'c')"),
    ("(3,3,1,'c')", "(3,3,3,'c')"),
    ("(3,3,1,'c')", "(4,3,1,'c')"),
    ("(3,3,1,'c')", "(3,3,1,'c',NULL)"),
    (`INTO "c_tags"`, `INTO "c"`),
    (`"blank":"missing"`, `"blank":"null"`),
    ("COMMIT;\n", ""),
    ("COMMIT;\n", "COMMIT;\nDELETE FROM c;\n"),
  )
  expect not loads_after(before, after)
}

test "any string passes, as it's written" (text: Text) {
  database = split([Collection { name: "c", documents: [:text(text.replace("\0", ""))] }])
  expect loads_as(sql.rows(database), schema.define(database, []), database)
}
