import ./conversions { converted, section_of }
import ./convert { convert }
import ./documents { Collection }
import ./files
import ./samples { Sample, collection, collections_of, numbered }

const example = embed "../example/"
const example_report: [u8] = embed "../test/example_report.txt"

fn report_for(collections: [Collection]) -> Text { convert(collections).report }

test "the example's report" {
  collections = example.map(((name, contents)) => documents.parse_collection(name, contents))
  expect report_for(collections) == example_report.utf8_lossy()
}

test "the report counts every misfit, and shows the first ten" {
  source = `{"n":1}`.repeat(200) + numbered(12, number => `{"n":"` + "é".repeat(number * 5) + `"}`)
  lines = report_for([collection("c", source)]).lines().map(line => copy line)
  expect lines[0] == "212 documents became 212 rows in 1 table. 12 values did not fit."
  expect lines[5]
    == "c.n: 12 values, each of which is a string, where the tables take a 64-bit integer"
  expect lines[6] == `  document 201: "ééééé"`
  expect lines[15] == "  document 210: \"{"é".repeat(39)}..."
  expect lines[16] == "  and 2 more in overflow.jsonl"
}

test "a string with a NUL is one misfit, and so is an object that repeats a name" {
  notes = `notes {"text":"a","meta":{"x":1}} {"text":"a\u0000b","meta":{"x":1,"x":2}}`
  expect converted([notes]).summary
    == "2 documents became 2 rows in 1 table. 2 values did not fit.\n"
      + "0 references declared, 0 not declared, 0 likely renames."
}

test "the report says why a reference wasn't declared" {
  (users, posts, reason) = each(
    (`{"id":1} {"id":1}`, `{"user_id":1}`, "the key isn't unique: 1 is in more than one row"),
    (`{"id":1}`, `{"user_id":"1"}`, "the field has values of another type than the key's"),
    (`{"id":1}`, `{"user_id":1} {"user_id":true}`, "it has 1 value that did not fit"),
    (`{"id":1}`, `{"plan_id":1}`, "every value resolves, but that may be chance"),
    (`{"id":"a"}`, `{"user_id":"\u001b\n"}`, "1 value does not resolve, such as \u{fffd}\u{fffd}"),
  )
  output = convert([collection("users", users), collection("posts", posts)])
  expect output.report.contains("_id -> users.id\n  {reason}\n")
  expect not output.schema.contains("REFERENCES")
}

test "any documents are converted, and the report counts the overflow file's misfits" (
  samples: List<(Sample, Bool)>,
) {
  output = convert(collections_of(samples))
  count = output.tables["overflow.jsonl"].count(`,"misfit":`)
  expect output.report.contains(" {count.with_noun("value", "values")} did not fit.\n")
}

// Counts the strings, numbers and booleans in a value. What no table can hold counts as one.
fn leaf_count(held: Value) -> Int {
  match held {
    :null => 0
    :list(items) => items.sum(leaf_count)
    :object(members) => members.values().sum(leaf_count)
    :boolean(_) | :number(_) | :text(_) | :irregular(_) => 1
  }
}

test "each value is in a cell or a misfit, and the report lists each field's misfits" (
  samples: List<(Sample, Bool)>,
) {
  collections = collections_of(samples)
  conversion = convert(collections)
  var placed = 0, misfits = Map<Text, Int>()
  for table in files.read_back(conversion.tables).tables {
    placed += table.columns.sum(column => if column.name == "_key" { 0 } else { column.cells.size })
    for entry in table.overflow {
      :misfit(held, _) = entry.note else continue
      placed += leaf_count(held)
      misfits.increment(entry.path)
    }
  }

  expect placed == collections.sum(one => one.documents.sum(leaf_count))
  var listed = Map<Text, Int>()
  for line in section_of(conversion, "Values that did not fit") {
    if line.starts_with(" ") { continue }
    (path, some(rest)) = line.cut_text(": ") else panic("a path comes first")
    count = rest.cut(' ').0.replace(",", "").to_int() else panic("a count follows it")
    listed.get_or_insert(path, 0) += count
  }

  expect listed == misfits
}
