fn documents_in(file_name: Str, contents: Str) -> List<Text> {
  parse_collection(file_name, contents).documents.map(document => document.json())
}

test "a collection is named after its file" {
  expect parse_collection(each("users.json", "users.JSONL", "users"), "").name == "users"
  expect parse_collection("app.users.ndjson", "").name == "app.users"
}

test "a list, JSON Lines and indented documents all give the same documents" {
  contents = each(
    `[{"a":"}\""}, {"b":[1]}]`,
    "\u{feff}" + `{"a":"}\""}` + "\r\n\r\n" + `{"b":[1]}` + "\r\n",
    `{` + "\n" + `  "a": "}\""` + "\n" + `}{"b": [` + "\n1\n]}",
  )
  expect documents_in("x.json", contents) == [`{"a":"}\""}`, `{"b":[1]}`]
}

test "a document needn't be an object" {
  expect documents_in("x.json", "1\n\"a b\"\nnull\n[2]") == ["1", `"a b"`, "null", "[2]"]
  expect documents_in("x.jsonl", "[1,2]\n") == ["[1,2]"]
  expect documents_in("x.json", each("", " \n", "[]")).is_empty()
}

test "invalid JSON is refused, with its line" {
  bad = each("[1,]", "[1", "]", "nope", "\"a\\", "[1],")
  expect documents_in("x.json", "[1]\n[2]\n{bad}") fails InvalidJson {
    line: 3,
    reason: "isn't valid JSON",
  }
}

test "any bytes are read or refused" (contents: List<u8>) {
  _ = parse_collection("x.json", contents) catch InvalidJson { .. } { return }
}
