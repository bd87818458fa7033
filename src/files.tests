import ./samples { Sample, collection, collections_of, rebuilt_from }
import ./split { split }

fn small_files() -> Files {
  source =
    `{"zip":"02134","n":1,"tags":["b","a"]} {"zip":"","n":"x","tags":[]} {"n":3,"tags":["c,d"]}`
  encode(split([collection("c", source + `{"zip":null,"n":4,"tags":[]}`)]))
}

test "the files are plain CSV and JSON Lines" {
  files = small_files()
  expect files["tables/c.csv"] == "_row,zip,n\n1,02134,1\n2,\"\",\n3,,3\n4,,4\n"
  expect files["tables/c_tags.csv"]
    == "_row,_parent,_position,value\n1,1,1,b\n2,1,2,a\n3,3,1,\"c,d\"\n"
  expect files["overflow.jsonl"].lines() == [
    `{"table":"c","row":2,"path":"c.n","value":"x","misfit":"is a string, where the tables take a 64-bit integer"}`,
    `{"table":"c","row":4,"path":"c.zip","value":null}`,
  ]
}

fn keyed_files() -> Files {
  encode(split([collection("c", `{"2024-01-02":5,"2024-01-01":null} [1]`)]))
}

test "an entry's row has its key" {
  expect keyed_files()["tables/c_entries.csv"]
    == "_row,_parent,_key,value\n1,1,2024-01-02,5\n2,1,2024-01-01,\n"
}

test "a key that's lost or repeated is refused" {
  var files = keyed_files()
  (key, problem) = each(("", "has no _key"), ("2024-01-02", "repeats a key"))
  files["tables/c_entries.csv"] = files["tables/c_entries.csv"].replace("2024-01-01", key)
  expect rebuilt_from(files) fails Damaged { reason: "row 2 of c_entries {problem}" }
}

test "the files alone rebuild every document" (samples: List<(Sample, Bool)>) {
  original = collections_of(samples)
  expect rebuilt_from(encode(split(original))) == original
}

test "the deepest layout can be read back" {
  original = [collection("c", `{"a":`.repeat(40) + "1" + "}".repeat(40))]
  expect rebuilt_from(encode(split(original))) == original
}

test "a file that has lost its last line is refused" {
  var files = small_files()
  name = each("tables/c.csv", "tables/c_tags.csv", "tables/_layout.csv", "overflow.jsonl")
  lines = files[name].lines()
  files[name] = lines[..lines.size - 1].join("\n") + "\n"
  expect rebuilt_from(files) fails Damaged { .. }
}

test "a layout that has lost or gained a collection is refused" {
  var files = encode(split([collection("a", `{"n":1}`), collection("b", `{"n":2}`)]))
  lines = files["tables/_layout.csv"].lines().map(line => "{line}\n")
  (layout, problem) = each(
    (lines[0] + lines[1], "has 1 rows, and had 2"),
    (copy lines[0], "has no rows"),
    (lines.join("") + "3" + lines[2].trim_prefix("2"), "has 3 rows, and had 2"),
  )
  files["tables/_layout.csv"] = layout
  expect rebuilt_from(files) fails Damaged { reason: "tables/_layout.csv: {problem}" }
}

test "a layout from before its tables were counted is still read" {
  var files = small_files()
  files["tables/_layout.csv"] = files["tables/_layout.csv"].replace(`,""table_count"":2`, "")
  expect not files["tables/_layout.csv"].contains("table_count")
  expect rebuilt_from(files) == rebuilt_from(small_files())
}

test "a file that's cut short in its last cell is refused" {
  var files = encode(split([collection("c", `{"cents":123456}`)]))
  files["tables/c.csv"] = "_row,cents\n1,123"
  expect rebuilt_from(files) fails Damaged {
    reason: "tables/c.csv: doesn't end with a line break, so it may have been cut short",
  }
}

type FewSamples = List<Sample> where it.size <= 3

test "no file that's cut short gives other documents" (samples: FewSamples, lost: u8) {
  original = collections_of(samples.map(sample => (sample, false)))
  whole = encode(split(original))
  for name, text in whole {
    for count in [1, 2, 3, Int(lost)] {
      var files = copy whole
      files[name] = text.first_bytes(max(text.size - count, 0))
      expect (rebuilt_from(files) catch Damaged { .. } { continue }) == original
    }
  }
}

test "a row that's out of place or mistyped is refused, with its line" {
  var files = small_files()
  (name, before, after, reason) = each(
    ("tables/c.csv", "3,,3", "3,,03", "line 4 has a value in n that isn't a 64-bit integer"),
    ("tables/c.csv", "3,,3", "3,3", "line 4 doesn't have 3 cells"),
    ("tables/c_tags.csv", "2,1,2", "2,1,1", "line 3 is out of order, or follows a gap"),
  )
  files[name] = files[name].replace(before, after)
  expect rebuilt_from(files) fails Damaged { reason: "{name}: {reason}" }
}

test "no damage to one byte causes a panic" (
  is_keyed: Bool,
  file: u8,
  position: u16,
  new_byte: Ascii?,
) {
  var files = if is_keyed { keyed_files() } else { small_files() }
  name = files.keys()[Int(file) % files.size]
  var contents = copy files[name].bytes
  at = Int(position) % contents.size
  if new_byte is some(byte) { contents[at] = byte } else { contents.truncate(at) }
  files[name] = contents.utf8_lossy()
  _ = rebuilt_from(files) catch _ { return }
}
