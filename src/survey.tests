import ./samples { collection, numbered }

fn outline_of(collections: [Collection], decided: Str = "") -> List<Text> {
  survey(collections, decisions.parse(decided)).tables.map(table => {
    columns = table.columns.map(column => "{column.name} {column.column_type.name}")
    "{table.name}({columns.join(", ")})"
  })
}

fn outline(source: Str, decided: Str = "") -> List<Text> {
  outline_of([collection("c", source)], decided)
}

test "objects are flattened, and fields from every document are found" {
  expect outline(`{"_id":{"$oid":"a1"},"home":{"zipCode":"02134"}} {"age":3,"gone":null}`)
    == ["c(id text, home_zip_code text, age integer, gone text)"]
}

test "lists become child tables, at any depth" {
  expect outline(`{"tags":["a"],"orders":[{"lines":[{"qty":1}]}],"grid":[[1.5]]}`) == [
    "c()",
    "c_tags(value text)",
    "c_orders()",
    "c_orders_lines(qty integer)",
    "c_grid()",
    "c_grid_items(value real)",
  ]
}

test "an object whose keys are data becomes a table, with a typed key" {
  expect outline(`{"km":{"2024-01-01":1,"2024-01-02":2.5,"unit":"km"}}`)
    == ["c(km_unit text)", "c_km(_key date, value real)"]
  expect outline(`{"by":{"7":{"key":"a"}}}`) == ["c()", "c_by(_key integer, key text)"]
  expect outline(`{"7":1,"07":2}`) == ["c()", "c_entries(_key text, value integer)"]
}

test "a rare kind of value gets no column, and a common one does" {
  strings = `{"zip":"02134"}`.repeat(90)
  expect outline(strings + `{"zip":1}`.repeat(9)) == ["c(zip text)"]
  expect outline(strings + `{"zip":1}`.repeat(10)) == ["c(zip text, zip_integer integer)"]
  expect outline(strings.repeat(2) + `{"zip":1}`.repeat(10)) == ["c(zip text)"]
  expect outline(strings + `{"zip":["a"]}`.repeat(10)) == ["c(zip text)", "c_zip(value text)"]
}

test "a child table doesn't take a collection's name" {
  expect outline_of([collection("a", `{"b":[1]}`), collection("a_b", `{"x":1}`)])
    == ["a()", "a_b(x integer)", "a_b_2(value integer)"]
}

test "a blank means what it most often means" {
  slot = survey([
    collection("c", `{"a":null,"b":[],"c":{},"d":1} {"a":null,"b":[],"c":{}} {"a":1}`),
  ]).slots[0]
  [:object(record)] = slot.homes else panic("documents are objects")
  expect record.fields.map((_, field) => field.blank) == [:null, :list, :object, :missing]
}

test "no table is wider than SQLite allows" {
  group = numbered(30, number => `"f` + "x".repeat(number) + `":1,`) + `"z":"z"`
  document =
    "\{" + numbered(70, number => `"g` + "x".repeat(number) + `":{` + group + "},") + `"id":1}`
  expect survey([collection("c", document.repeat(2))]).tables[0].columns.size == 1900
}

test "keys makes every name data, and fields makes every name a field" {
  source = `{"km":{"2024-01-01":1,"2024-01-02":2,"unit":"km"}}`.repeat(2)
  expect outline(source, "keys c.km") == ["c()", "c_km(_key text, value integer)"]
  expect outline(source, "fields c.km")
    == ["c(km_2024_01_01 integer, km_2024_01_02 integer, km_unit text)"]
}

test "fields overrules the rule about 500 names, and not the limit on columns" {
  document = "\{" + numbered(2000, number => "\"{number}\":1,") + `"id":1}`
  tables = survey([collection("c", document)], decisions.parse("fields c")).tables
  expect tables.map(table => table.columns.size) == [1900]
}

test "the shapes on a decision's path have homes however rare, and others don't" {
  source = `{"a":1}`.repeat(20) + `{"a":[2,3,{"b":true}]} {"a":{"b":1}} {"a":"b"}`
  expect outline(source, "keys c.a[]")
    == ["c(a integer)", "c_a(value integer)", "c_a_entries(_key text, value boolean)"]
}
