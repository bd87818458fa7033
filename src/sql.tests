import ./database { ColumnId }
import ./references { Proposal }
import ./samples { collection }
import ./split { split }

const orders = `{"order":1,"zip":"02134","paid":true,"tags":["it's"]} {"order":2,"tags":[]}`

fn schema_for(database: Database, declared: [Proposal]) -> Text {
  create_tables(database, schema.define(database, declared))
}

test "the schema has a table for each collection and list" {
  expect schema_for(split([collection("orders", orders)]), []).contains("""
    -- Each row is one of orders
    CREATE TABLE "orders" (
      "_row" INTEGER PRIMARY KEY,
      "order" INTEGER NOT NULL,
      "zip" TEXT,
      "paid" BOOLEAN
    );

    -- Each row is one of orders.tags[]
    CREATE TABLE "orders_tags" (
      "_row" INTEGER PRIMARY KEY,
      "_parent" INTEGER NOT NULL REFERENCES "orders" ("_row"),
      "_position" INTEGER NOT NULL,
      "value" TEXT NOT NULL,
      UNIQUE ("_parent", "_position")
    );
    """)
}

test "a reference is a foreign key, to a unique column" {
  database = split([collection("c", `{"id":1} {"id":2,"up":1}`)])
  id = ColumnId { table: 0, column: 1 }
  key = ColumnId { table: 0, column: 0 }
  reference = Proposal { fields: [database.column(id).source], columns: [id], key }
  expect schema_for(database, [reference]).lines()[5..9] == [
    `  "id" INTEGER NOT NULL UNIQUE,`,
    `  "up" INTEGER REFERENCES "c" ("id") DEFERRABLE INITIALLY DEFERRED`,
    ");",
    `CREATE INDEX "c.up" ON "c" ("up");`,
  ]
}

test "each row is an INSERT" {
  expect rows(split([collection("orders", orders)])).lines()[..4] == [
    "BEGIN;",
    `INSERT INTO "orders" VALUES (1,1,'02134',1);`,
    `INSERT INTO "orders" VALUES (2,2,NULL,NULL);`,
    `INSERT INTO "orders_tags" VALUES (1,1,1,'it''s');`,
  ]
}

fn literal(column_type: ColumnType, cell: Str) -> Text {
  var out = ""
  add_literal(edit out, column_type, cell)
  out
}

test "what SQLite would misread is spelled another way" {
  expect literal(:real, "27.849634") == "27.849633999999998"
  expect literal(:real, "1.50") == "1.5"
  expect literal(:numeral, "1e400") == "'1e400'"
  expect literal(:text, "a\r\n") == "CAST(X'610d0a' AS TEXT)"
}
