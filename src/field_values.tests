import ./samples { collection }
import ./split { split }

fn found_in(source: Str, steps: [Step]) -> List<Text> {
  collections = [collection("other", `{"a":0}`), collection("c", source)]
  found = find(split(collections), collections, Source { collection: "c", steps })
  found.values.map(held => held.json()) + found.keys.map(key => "key {key}")
}

test "a field's values are found in any lists and wrappers, and among the misfits" {
  source = `{"a":1} {"a":null} {} {"a":[2,[3]]} {"a":{"$oid":4}} {"a":{"b":5}} {"a":6} "a"`
  expect found_in(source, [:member("a")]) == ["1", "2", "3", "4", `{"b":5}`, "6"]
}

test "a field in a list's items isn't the same field in an object" {
  source = `{"a":[{"by":1},{"by":2},3]}`.repeat(10) + `{"a":{"by":4}}`.repeat(10)
  expect found_in(source, [:member("a"), :item, :member("by")]).join("") == "12".repeat(10)
  expect found_in(source, [:member("a"), :member("by")]).join("") == "4".repeat(10)
}

test "keys that are data and the values beside them leave out the named fields" {
  source = `{"2024-01-01":1,"unit":"km"} {"2024-01-02":[2],"unit":"km"}`
  expect found_in(source, [:entry]) == ["1", "2"]
  expect found_in(source, [:key]) == ["key 2024-01-01", "key 2024-01-02"]
}
