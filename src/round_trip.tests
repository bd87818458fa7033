import ./database { Cell }
import ./samples { collection }
import ./split { split }

const original = `{"n":1.50,"zip":"007","tags":["b","a"],"note":null} {"n":2,"tags":[]}`

test "tables give back their own documents, whatever the order of the members" {
  source = each(original, original.replace(`"n":2,"tags":[]`, `"tags":[],"n":2`))
  expect has_every_document(split([collection("c", original)]), [collection("c", source)])
}

test "the least change to a document is noticed" {
  (before, after) = each(
    ("1.50", "1.5"),
    (`"007"`, `"7"`),
    (`"n":2`, `"n":"2"`),
    (`"b","a"`, `"a","b"`),
    (`,"note":null`, ""),
    ("[]", "null"),
    ("[]", `{}`),
    ("[]}", `[]} {}`),
    (` {"n":2,"tags":[]}`, ""),
  )
  changed = [collection("c", original.replace(before, after))]
  expect not has_every_document(split(changed), [collection("c", original)])
}

test "a collection that's lost, added or renamed is noticed" {
  one = [collection("c", original)]
  two = [collection("c", original), collection("d", "")]
  expect not has_every_document(split(one), two)
  expect not has_every_document(split(two), one)
  expect not has_every_document(split([collection("d", original)]), one)
}

test "a cell that belongs to no document is noticed" {
  collections = [collection("c", `{"a":1} {"a":2} {"a":"3"}`)]
  var database = split(collections)
  database.tables[0].columns[0].cells.push(Cell { row: 2, text: "3" })
  expect not has_every_document(database, collections)
}
