import ./decisions
import ./effects
import ./files
import ./rebuild
import ./samples { Leaf, collection, numbered, rebuilt, rebuilt_from }
import ./split { split }

// Whatever is merged, the files alone give the documents back.
fn merged(source: Str, decided: Str) -> Database {
  original = [collection("c", source)]
  database = files.read_back(files.encode(split(original, decisions.parse(decided))))
  expect rebuilt(database) == original
  database
}

fn csv_of(database: Database, table: Str = "c") -> List<Text> {
  files.encode(database)["tables/{table}.csv"].lines().map(line => copy line)
}

fn misfits_of(database: Database) -> List<Text> {
  database.tables.flat_map(table => {
    table.overflow.filter_map(entry => {
      :misfit(_, reason) = entry.note else return none
      "{entry.row + 1} {entry.path} {reason}"
    })
  })
}

const zips = `{"zip":"02134"} {"address":{"zip":"10001"}} {"zip":"00501","address":{"zip":"00501"}}`
  + `{"zip":"94110","address":{"zip":"60614"}} {"zip":"02139","address":{"zip":null}}`
  + `{"zip":2134} {}`

test "a row takes its first value, and any other that differs is a misfit" {
  database = merged(zips, "merge c.address.zip c.zip as zip")
  expect csv_of(database)
    == ["_row,zip", "1,02134", "2,10001", "3,00501", "4,60614", "5,02139", "6,", "7,"]
  expect misfits_of(database) == [
    "4 c.zip differs from the value at c.address.zip, which comes first",
    "6 c.zip is a number, where the tables take a string",
  ]

  table = database.tables[0]
  expect find(database, table)[0].cells_filled(table)
    == Map.of_pairs([("c.address.zip", 3), ("c.zip", 2)])
}

test "the overflow file says where a cell came from, unless that's the usual path alone" {
  database = merged(`{"a":1} {"b":2} {"b":3} {"b":4} {"a":5,"b":5}`, "merge c.a c.b as n")
  expect files.encode(database)["overflow.jsonl"].lines() == [
    `{"table":"c","row":1,"path":"c.a","column":"n"}`,
    `{"table":"c","row":5,"path":"c.a","column":"n"}`,
    `{"table":"c","row":5,"path":"c.b","column":"n"}`,
  ]
}

test "a first value that doesn't fit leaves the cell empty, and the others are misfits too" {
  row = each(`{"a":"x","b":1}`, `{"a":"x","b":"x"}`, `{"a":"\u0000","b":1}`)
  database = merged(row + `{"a":1} {"b":2}`, "merge c.a c.b as n")
  expect csv_of(database) == ["_row,n", "1,", "2,1", "3,2"]
  expect misfits_of(database).size == 2
}

test "values are identical only if they're spelled alike" {
  other = each("1.0", `"1"`)
  expect misfits_of(merged(`{"a":1,"b":` + other + "}", "merge c.a c.b as n")).size == 1
}

test "kinds and types go by the values that were taken" {
  source = `{"a":"x","b":1}`.repeat(20) + `{"b":2}`.repeat(5) + `{"a":3}`.repeat(each(4, 5))
  database = merged(source, "merge c.a c.b as n")
  table = database.tables[0]
  expect csv_of(database)[0] == if table.row_count == 30 { "_row,n,n_integer" } else { "_row,n" }
  expect merged(`{"a":1} {"b":1.5}`, "merge c.a c.b as n").tables[0].columns[0].column_type == :real
}

test "lists and objects at a merged path are treated as they are without the merge" {
  source = `{"a":"x"}`.repeat(20) + `{"a":["y"]} {"b":["y"]} {"b":["y"]} {"b":"z"} {"b":{"n":1}}`
  database = merged(source, "merge c.a c.b as n")
  expect database.tables.map(table => (copy table.name, table.row_count)) == [("c", 25), ("c_b", 2)]
  expect misfits_of(database) == [
    "21 c.a is a list, where the tables take a string",
    "25 c.b is an object, where the tables take a string or a list",
  ]
}

test "a rare shape that a merge needs is no misfit" {
  (common, rare) = each((`"u"`, `{"$oid":"u"}`), (`{"$oid":"u"}`, `"u"`))
  source = `{"_id":ID}`.replace("ID", common).repeat(30) + `{"_id":ID}`.replace("ID", rare)
  database = merged(source, "merge c._id.$oid c._id as id")
  expect csv_of(database)[0] == "_row,id" and database.tables[0].columns[0].cells.size == 31
  expect database.tables[0].overflow.size == 1 and misfits_of(database).is_empty()
}

test "a value and a field of the object that replaced it share a column" {
  source = `{"plan":{"mon":true,"tue":false}} {"plan":{"mon":{"on":false,"at":"07:30"}}}`
  expect csv_of(merged(source, "merge c.plan.*.on c.plan.* as is_on\nkeys c.plan"), "c_plan") == [
    "_row,_parent,_key,is_on,at",
    "1,1,mon,true,",
    "2,1,tue,false,",
    "3,2,mon,false,07:30",
  ]
}

test "one path names its column, and a guessed name gives way" {
  database = merged(`{"name":"a","nick":"b"}`, "merge c.nick as name")
  expect csv_of(database) == ["_row,name_2,name", "1,a,b"]
  expect database.tables[0].overflow.is_empty()
}

test "an edited cell goes back to each path that held it, and a new one to the usual path" {
  database = merged(`{"a":1} {"b":2} {"b":3} {"b":4} {"a":5,"b":5} {}`, "merge c.a c.b as n")
  var saved = files.encode(database)
  saved["tables/c.csv"] = "_row,n\n1,7\n2,2\n3,3\n4,4\n5,8\n6,9\n"
  expect rebuilt_from(saved)
    == [collection("c", `{"a":7} {"b":2} {"b":3} {"b":4} {"a":8,"b":8} {"b":9}`)]
}

test "a line that names the wrong column or path is refused" {
  var saved = files.encode(merged(`{"a":1,"z":0} {"b":2} {"b":3}`, "merge c.a c.b as n"))
  (before, after) = each((`"n"`, `"z"`), (`"n"`, "1"), ("c.a", "c.z"), (`"n"`, `"n","value":1`))
  saved["overflow.jsonl"] = saved["overflow.jsonl"].replace(before, after)
  expect rebuilt_from(saved) fails rebuild.Damaged { .. }
}

test "the report says what each path filled, or that the table had no room" {
  decided = decisions.parse("merge c.address.zip c.zip as zip")
  expect effects.of_merge(merged(zips, decided[0].text), decided[0].paths()) == [
    "c.address.zip filled 3 cells of c.zip",
    "c.zip filled 2 cells of c.zip, and 2 values did not fit",
  ]

  wide = "\{" + numbered(1900, number => "\"{number}\":1,") + `"zip":1,"address":{"zip":1}}`
  expect effects.of_merge(merged(wide, "fields c\n{decided[0].text}"), decided[0].paths())
    == ["not carried out, since c has too many columns"]
}

// What a drawn document has at one path. Only a leaf that isn't null can be merged.
type MergeSample = missing | leaf(Leaf) | list(Leaf) | object(Leaf)

data Row { a: MergeSample, b: MergeSample, is_common: Bool }

fn MergeSample.member(self, name: Str) -> List<Text> {
  match self {
    :missing => []
    :leaf(leaf) => ["\"{name}\":{leaf.source}"]
    :list(leaf) => ["\"{name}\":[{leaf.source}]"]
    :object(leaf) => ["\"{name}\":\{\"in\":{leaf.source}}"]
  }
}

fn Row.offer(self, path: Str) -> Leaf? {
  leaf = match (path, @a, @b) {
    ("c.a", :leaf(leaf), _) | ("c.a.in", :object(leaf), _) | ("c.b", _, :leaf(leaf)) => leaf
    else => return none
  }

  if leaf is :null { none } else { leaf }
}

test "a merged column is the one that a field of each row's first value would get" (
  drawn: List<Row>,
  order: [u8; 3],
) {
  rows = drawn.flat_map(row => List.filled(if row.is_common { 10 } else { 1 }, row))
  all: List<Text> = ["c.a", "c.a.in", "c.b"]
  paths = all
    .filter(path => rows.any(row => row.offer(path) is not none))
    .sorted_by(path => order[all.find(path) else panic("it's one of them")])
  if paths.is_empty() { return }
  source = rows.map(row => "\{{(row.a.member("a") + row.b.member("b")).join(",")}}").join("")
  table = merged(source, "merge {paths.join(" ")} as n").tables[0]

  offered = rows.map(row => paths.filter_map(path => row.offer(path)))
  firsts = offered.map(leaves => "\{\"n\":{leaves.first()?.source else "null"}}")
  model = split([collection("c", firsts.join(""))]).tables[0]
  columns = table.columns.filter(column => column.merge is not none)
  expect columns.map(column => (copy column.name, column.column_type, copy column.cells))
    == model.columns.map(column => (copy column.name, column.column_type, copy column.cells))

  for row, leaves in offered {
    has_cell = model.columns.any(column => column.cell_at(row) is not none)
    misfits = table.overflow.count(entry => {
      entry.row == row
        and entry.note is :misfit(misfit, _)
        and paths.has(entry.path)
        and misfit.is_scalar()
    })

    expect misfits == leaves.count(leaf => not has_cell or leaf != leaves[0])
  }
}
