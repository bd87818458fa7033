// Tests of the decision `integer`, from the documents to the files and back.
import ./column_type { ColumnType }
import ./convert { Conversion }
import ./conversions { converted }
import ./files
import ./rebuild { Damaged }
import ./samples { collection, numbered, rebuilt_from }

fn decide(source: Str, decided: Str) -> Conversion { converted(["c {source}"], decided) }

fn Conversion.csv(self, table: Str = "c") -> List<Text> {
  @tables["tables/{table}.csv"].lines().map(line => copy line)
}

fn Conversion.columns(self) -> List<(Text, ColumnType)> {
  files.read_back(@tables).tables[0].columns.map(column => (copy column.name, column.column_type))
}

fn goals(values: Str) -> Text { values.split('|').map(goal => "\{\"goal\":{goal}}").join("") }

test "quoted and plain integers share one column" {
  conversion = decide(goals(`"7"|3|"12"|-2|"-5"|"0"|null`) + `{}`, "integer c.goal")
  expect conversion.summary
    == "8 documents became 8 rows in 1 table. 0 values did not fit.\n"
      + "0 references declared, 0 not declared, 0 likely renames."
  expect conversion.csv() == ["_row,goal", "1,7", "2,3", "3,12", "4,-2", "5,-5", "6,0", "7,", "8,"]
  expect conversion.schema.contains(`"goal" INTEGER`) and conversion.rows.contains("VALUES (1,7);")
  expect conversion.tables["overflow.jsonl"].lines()[0]
    == `{"table":"c","row":1,"path":"c.goal","quoted":true}`
  expect conversion.report.contains(
    "line 1: integer c.goal\n  4 strings became numbers in c.goal\n"
  )
}

test "any other string, number or boolean is a misfit" {
  conversion = decide(goals(`7|"8"|"lots"|" 7"|""|"2.5"|2.5|7.0|true`), "integer c.goal")
  expect conversion.summary
    == "9 documents became 9 rows in 1 table. 7 values did not fit.\n"
      + "0 references declared, 0 not declared, 0 likely renames."
  expect conversion.report.contains(
    "  1 string became a number in c.goal, and 7 values did not fit\n"
  )
}

test "the column is INTEGER even if nothing goes in" {
  odd = each(`"+7"`, `"-"`, `"--7"`, `"7\n"`, `"1e3"`, `"٧"`, `"7\u0000"`, "1e3", "-0", "false")
  conversion = decide(goals(odd).repeat(20), "integer c.goal")
  expect conversion.columns() == [("goal", :integer)]
  expect conversion.summary.contains(" 20 values did not fit")
  expect not conversion.report.contains("would alter")
}

test "digits that INTEGER would alter are misfits, and the report says why" {
  digits = each("007", "02134", "00", "-0", "-07", "9223372036854775808", "-9223372036854775809")
  conversion = decide(goals("\"{digits}\"|1"), "integer c.goal")
  expect conversion.csv() == ["_row,goal", "1,", "2,1"]
  expect conversion.report.contains(
    "c.goal: 1 value is a string of digits that a 64-bit integer would alter\n"
  )
}

test "any integer of 64 bits goes in, quoted or not" (drawn: Int) {
  for number in [drawn, Int.min_value(), Int.max_value()] {
    expect decide(goals("{number}|\"{number}\""), "integer c.goal").csv()
      == ["_row,goal", "1,{number}", "2,{number}"]
  }
}

test "a field with ten values of each kind still has one column, and other fields are left alone" {
  source = `{"goal":"7","zip":"7"}`.repeat(30) + goals("8|true").repeat(10)
  expect decide(source, "").columns().size == 4
  expect decide(source, "integer c.goal").columns() == [("goal", :integer), ("zip", :text)]
}

test "a path may lead into lists, wrappers and entries, however rare, or be the document" {
  (source, path, table, last_line) = each(
    (`{"a":[{"n":"2"},{"n":1}]}`, "c.a[].n", "c_a", "2,1,2,1"),
    (`{"a":1} {"a":1} {"a":[1,"2"]}`, "c.a[]", "c_a", "2,3,2,2"),
    (`{"a":1} {"a":1} {"a":{"$numberLong":"5000000000"}}`, "c.a.$numberLong", "c", "3,,5000000000"),
    (`{"a":{"2023":4,"2024":"5"}}`, "c.a.*", "c_a", "2,1,2024,5"),
    (`1 "2"`, "c", "c", "2,2"),
  )
  conversion = decide(source, "integer {path}")
  expect conversion.csv(table).last() == last_line
  expect conversion.summary.contains(" 0 values did not fit")
}

test "lists and objects keep their homes, and their columns keep their names" {
  wrapped = `{"$numberLong":"1"}`
  (source, expected) = each(
    (goals(`"1"`).repeat(20) + goals(wrapped).repeat(10), [ColumnType.integer, :text]),
    (goals(`"1"`).repeat(10) + goals(wrapped).repeat(20), [ColumnType.text, :integer]),
    (goals(`"1"`) + goals(wrapped).repeat(20), [ColumnType.text, :integer]),
  )
  conversion = decide(source + goals(`["1"]`), "integer c.goal")
  expect conversion.columns() == [("goal", expected[0]), ("goal_2", expected[1])]
  expect conversion.summary.contains("in 1 table. 1 value did not fit")
}

test "repeating the line changes nothing" {
  source = goals(`"7"|3|"x"`)
  (once, twice) = (decide(source, "integer c.goal"), decide(source, "integer c.goal\n".repeat(2)))
  expect Conversion { ..twice, report: once.report } == once
  expect twice.report.count("  1 string became a number in c.goal, and 1 value did not fit\n") == 2
}

test "a full table makes room for integers, as far as SQLite allows" {
  source = "\{" + numbered(1998, number => "\"n{number}\":\"1\",") + `"last":null}`
  lists = `{"n1998":[]}`.repeat(2)
  report =
    decide(source + lists, "fields c\n" + numbered(98, at => "integer c.n{1900 + at}")).report
  expect report.contains("integer c.n1997\n  1 string became a number in c.n1997\n")
  expect report.contains("integer c.n1998\n  not carried out, since c has too many columns\n")
  expect report.contains("c.n1998: 1 value is a string, where the tables take a list\n")

  merges = "merge c.n1950 c.n1998 as a\ninteger c.n1998\nmerge c.n1951 as b"
  merged = decide(source, "fields c\n{merges}").report
  expect merged.contains("  2 strings became numbers in c.a\n")
  expect merged.contains("as b\n  not carried out")
}

test "an edited cell comes back in quotes just if it had them, and an emptied one is blank" {
  var saved = decide(goals(`"7"|3|null|"4"`), "integer c.goal").tables
  saved["tables/c.csv"] = "_row,goal\n1,8\n2,9\n3,10\n4,\n"
  expect rebuilt_from(saved) == [collection("c", goals(`"8"|9|10|null`))]
}

test "a line of quotes that's lost, or names another field, is refused" {
  var saved = decide(`{"goal":"7","n":1}`, "integer c.goal").tables
  line = copy saved["overflow.jsonl"]
  saved["overflow.jsonl"] = each(
    "",
    line.replace("c.goal", "c.n"),
    line.replace("true", "false"),
    line.replace("true", `true,"value":1`),
  )
  expect rebuilt_from(saved) fails Damaged { .. }
}

test "without the line, the layout doesn't mention it" {
  expect not decide(goals(`"7"|3`), "").tables["tables/_layout.csv"].contains("decided_type")
}

test "any path of a merge stands for it, and a string agrees with its number" {
  source =
    `{"goal":"7"} {"target":3} {"target":"8"} {"goal":"5","target":5} {"goal":"4","target":6}`
  line = "integer {each("c.goal", "c.target")}"
  conversion = decide(source, "{line}\nmerge c.target c.goal as target")
  expect conversion.summary
    == "5 documents became 5 rows in 1 table. 1 value did not fit.\n"
      + "0 references declared, 0 not declared, 0 likely renames."
  expect conversion.csv() == ["_row,target", "1,7", "2,3", "3,8", "4,5", "5,6"]
  expect conversion.report.contains("""
    line 1: {line}
      3 strings became numbers in c.target, and 1 value did not fit
    line 2: merge c.target c.goal as target
      c.target filled 4 cells of c.target
      c.goal filled 1 cell of c.target, and 1 value did not fit
    """)
}

test "a wrapped number is merged with a plain one" {
  conversion = decide(
    `{"total":{"$numberLong":"5000000000"},"items":[{"qty":"2"},{"qty":1}]}`
      + `{"total":300,"items":[{"qty":4}]}`,
    "merge c.total.$numberLong c.total as total\ninteger c.total.$numberLong\n"
      + "integer c.items[].qty\ninteger c.items[].qty\n",
  )
  expect conversion.summary
    == "2 documents became 5 rows in 2 tables. 0 values did not fit.\n"
      + "0 references declared, 0 not declared, 0 likely renames."
  expect conversion.csv() == ["_row,total", "1,5000000000", "2,300"]
}

test "an edited cell of a merge goes back to each path as that had it" {
  var saved = decide(`{"a":"5","b":5} {"b":"6"}`, "merge c.a c.b as n\ninteger c.a").tables
  saved["tables/c.csv"] = "_row,n\n1,8\n2,9\n"
  expect rebuilt_from(saved) == [collection("c", `{"a":"8","b":8} {"b":"9"}`)]
}

// What a drawn document has at one path, and the number that the decision should make of it.
table IntegerSample | source: Str | number: Int? | is_scalar: Bool {
  null              | "null"      | none         | false
  list              | `["7"]`     | none         | false
  object            | `{"n":"7"}` | none         | false
  seven             | "7"         | 7            | true
  quoted_seven      | `"7"`       | 7            | true
  minus             | "-2"        | -2           | true
  quoted_minus      | `"-2"`      | -2           | true
  padded            | `"07"`      | none         | true
  word              | `"lots"`    | none         | true
  fraction          | "7.0"       | none         | true
  yes               | "true"      | none         | true
  broken            | `"\ud83d"`  | none         | true
}

data Row { a: IntegerSample?, b: IntegerSample?, is_common: Bool }

fn Row.json(self) -> Text {
  members = [("a", @a), ("b", @b)].filter_map(((name, held)) => "\"{name}\":{(try held).source}")
  "\{{members.join(",")}}"
}

test "the column, the misfits and the report's count are those of a plain model" (
  drawn: List<Row>,
  is_merged: Bool,
) {
  rows = [Row { a: :word, b: :word, is_common: false }].list()
    + drawn.flat_map(row => List.filled(if row.is_common { 10 } else { 1 }, row))
  (decided, paths): (Str, List<Text>) = if is_merged {
    ("merge c.a c.b as a\ninteger c.b", ["c.a", "c.b"])
  } else {
    ("integer c.a", ["c.a"])
  }

  conversion = decide(rows.map(row => row.json()).join(""), decided)
  table = files.read_back(conversion.tables).tables[0]
  [column] = table.columns.filter(column => column.source.path() == "c.a")
    else panic("the field has one column")
  expect column.name == "a" and column.column_type == :integer

  var strings = 0
  for at, row in rows {
    offered = [row.a, row.b][..paths.size].filter_map(held => held).filter(held => held.is_scalar)
    number = offered.first()?.number
    expect column.cell_at(at).map(cell => copy cell) == number.map(found => "{found}")

    stored = offered.filter(held => number is not none and held.number == number)
    strings += stored.count(held => held.source.starts_with("\""))
    expect offered.size - stored.size == table.overflow.count(entry => {
      entry.row == at
        and entry.note is :misfit(misfit, _)
        and paths.has(entry.path)
        and misfit.is_scalar()
    })
  }

  expect conversion.report.contains("\n  {strings.with_commas()} string")
}

test "a string that goes in refers as its number" {
  conversion = converted(
    [`users {"id":1} {"id":2}`, `posts {"user_id":1} {"user_id":"2"} {"user_id":"1"}`],
    "integer posts.user_id",
  )
  expect conversion.summary
    == "5 documents became 5 rows in 2 tables. 0 values did not fit.\n"
      + "1 reference declared, 0 not declared, 0 likely renames."
  expect conversion.schema.contains(`"user_id" INTEGER NOT NULL REFERENCES "users" ("id")`)
}

test "a string that goes in is a key as its number" {
  conversion = converted(
    [
      `users {"id":"1"} {"id":"2"} {"id":3}`,
      `posts {"user_id":1} {"user_id":2} {"user_id":3}`,
      `reviews {"user_id":"1"} {"user_id":2} {"user_id":"9"}`,
    ],
    "integer users.id\ninteger reviews.user_id",
  )
  expect conversion.summary
    == "9 documents became 9 rows in 3 tables. 0 values did not fit.\n"
      + "1 reference declared, 1 not declared, 0 likely renames."
  expect conversion.report.contains(
    "reviews.user_id -> users.id\n  1 value does not resolve, such as 9\n"
  )
}

// These names are wrappers, and are also taken for keys that are data.
const keyed_wrappers = `{"$number1":"1","$number2":null,"$number3":null}`

test "a string counts as a number just at the paths that are integer, in any shape" {
  (shape, path) = each(
    (`["1"]`, "c.user_id[]"),
    (`{"$numberLong":"1"}`, "c.user_id.$numberLong"),
    (`[{"$numberLong":"1"}]`, "c.user_id[].$numberLong"),
    (keyed_wrappers, "c.user_id.*"),
  )
  sources = [`users {"id":1}`, "c " + "\{\"user_id\":\"1\"}\{\"user_id\":{shape}}".repeat(10)]
  names = sources.map(source => source[..])
  declared = "\nReferences\n----------\nc.user_id -> users.id\n"
  expect converted(names, "integer c.user_id\ninteger {path}").report.contains(declared)
  expect converted(names, "integer {each("c.user_id", path)}").report
    .contains("c.user_id -> users.id\n  the field has values of another type than the key's\n")
}

test "a quoted number that's in none of the field's columns still has to resolve" {
  posts = `{"user_id":1}`.repeat(10) + "\{\"user_id\":{keyed_wrappers.replace(`"1"`, `"9"`)}}"
  expect converted([`users {"id":1}`, "c {posts}"], "integer c.user_id.*").report
    .contains("c.user_id -> users.id\n  1 value does not resolve, such as 9\n")
}

test "a reference is refused for what didn't go in, for a key in both forms, and between types" {
  (users, posts, integers, reason) = each(
    (`{"id":7}`, `{"by":"7"} {"by":"007"}`, "c.by", "it has 1 value that did not fit"),
    (`{"id":"007"} {"id":1}`, `{"by":7}`, "u.id", "1 value does not resolve, such as 7"),
    (`{"id":7} {"id":"7"}`, `{"by":7}`, "u.id", "the key isn't unique: 7 is in more than one row"),
    (`{"id":"7"}`, `{"by":"7"}`, "u.id", "the field has values of another type than the key's"),
    (`{"id":"7"}`, `{"by":"7"}`, "c.by", "the field has values of another type than the key's"),
  )
  conversion = converted(["u {users}", "c {posts}"], "integer {integers}\nrefer c.by to u.id")
  expect conversion.report.contains("\n  not declared: {reason}\n")
  expect not conversion.schema.contains("REFERENCES")
}

test "merged fields, merged keys and keys that are data resolve as numbers" {
  (users, posts, decided) = each(
    (`{"id":7}`, `{"user_id":"7","x":7} {"x":"7"}`, "merge c.user_id c.x as by\ninteger c.x"),
    (`{"id":"7"} {"n":"8"}`, `{"user_id":8}`, "merge users.id users.n as id\ninteger users.n"),
    (`{"7":{"n":1},"8":{"n":1}}`, `{"user_id":"7"} {"user_id":8}`, "integer c.user_id"),
    (`{"id":"7"} {"id":8}`, `{"by_user":{"7":true,"8":true}}`, "integer users.id"),
  )
  expect converted(["users {users}", "c {posts}"], decided).summary
    .contains(" 0 values did not fit.\n1 reference declared, 0 not declared")
}
