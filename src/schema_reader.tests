const script = """
  -- CREATE TABLE "commented_out" ("_row" INTEGER);
  CREATE TABLE "a_b" (
    "_row" INTEGER PRIMARY KEY,
    "_parent" INTEGER NOT NULL REFERENCES "a" ("_row"),
    "_key" DATE NOT NULL UNIQUE,
    "by" TEXT REFERENCES "users" ("id") DEFERRABLE INITIALLY DEFERRED,
    UNIQUE ("_parent", "_key")
  );
  CREATE INDEX "a_b.by" ON "a_b" ("by");
  """

test "a table is read with all of its constraints" {
  [table] = read_tables(script) else panic("there's one table")
  expect table.name == "a_b" and table.unique == ["_parent", "_key"]
  expect table.links.map(link => (link.is_primary_key, link.foreign_key))
    == [(true, none), (false, ForeignKey { table: "a", column: "_row", is_deferred: false })]
  expect table.columns == [
    ColumnDefinition { name: "_key", declared_type: "DATE", is_not_null: true, is_unique: true },
    ColumnDefinition {
      name: "by",
      declared_type: "TEXT",
      foreign_key: ForeignKey { table: "users", column: "id", is_deferred: true },
    },
  ]
}

test "anything that the reader doesn't know is refused, and never passed over" {
  (before, after) = each(
    (`"by" TEXT`, `"b"y" TEXT`),
    (`"by" TEXT`, `"by" TEXT COLLATE NOCASE`),
    (`UNIQUE ("_parent", "_key")`, `FOREIGN KEY ("_key") REFERENCES "days" ("day")`),
    (`("id")`, `("id", "name")`),
    ("-- CREATE", "-- a path with a\nnewline"),
    ("CREATE INDEX", "CREATE UNIQUE INDEX"),
    (`("by");`, `("by")`),
  )
  expect read_tables(script.replace(before, after)) fails scan.ParseError { .. }
}
