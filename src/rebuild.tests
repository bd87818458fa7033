import json
import ./database { Cell }
import ./samples { Sample, collection, collections_of, rebuilt }
import ./split { split }

table NearBlank | member: Str {
  missing       | ""
  null          | `"a":null`
  text          | `"a":""`
  number        | `"a":0`
  no_items      | `"a":[]`
  null_item     | `"a":[null]`
  blanks        | `"a":[[],{},null,{"b":null}]`
  no_fields     | `"a":{}`
  null_in       | `"a":{"b":null}`
  empty_in      | `"a":{"b":{}}`
  filled        | `"a":{"b":1}`
}

test "any three blank or nearly blank documents come back apart" {
  for first in NearBlank.all {
    for second in NearBlank.all {
      for third in NearBlank.all {
        source = [first, second, third].map(shape => "\{{shape.member}}").join("\n")
        original = [collection("c", source)]
        expect rebuilt(split(original)) == original
      }
    }
  }
}

test "documents of conflicting shapes come back" (samples: List<(Sample, Bool)>) {
  original = collections_of(samples)
  expect rebuilt(split(original)) == original
}

test "any JSON comes back" (samples: List<json.Sample>) {
  original = [collection("c", samples.map(sample => sample.tree().json()).join("\n"))]
  expect rebuilt(split(original)) == original
}

test "what's too deep for the tables comes back from the overflow" {
  (open, close) = each(("[", "]"), (`{"a":`, "}"), (`{"a":[`, "]}"))
  original = [collection("c", open.repeat(200) + "1" + close.repeat(200))]
  database = split(original)
  expect database.tables.sum(table => table.overflow.size) == 1
  expect rebuilt(database) == original
}

test "a cell that the overflow contradicts isn't passed over" {
  var database = split([collection("c", `{"a":1} {"a":2} {"a":"3"}`)])
  database.tables[0].columns[0].cells.push(Cell { row: 2, text: "3" })
  expect rebuilt(database) fails Damaged { .. }
}
