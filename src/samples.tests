// Helpers that the tests of several modules share.
import ./database { Database }
import ./documents { Collection }
import ./files { Files }
import ./rebuild

// Makes a collection from JSON documents that are written one after another.
pub fn collection(name: Str, source: Str) -> Collection {
  documents.parse_collection("{name}.jsonl", source)
}

// Each source is a collection's name, a space and its documents.
pub fn export(sources: [Str]) -> List<Collection> {
  sources.map(source => collection(source.cut(' ').0, source.cut(' ').1 else ""))
}

// Rebuilds the documents as the rebuild command does, and reads them again.
pub fn rebuilt(database: Database) -> List<Collection> {
  rebuild.json_lines(database).map((name, lines) => collection(name, lines))
}

pub fn rebuilt_from(saved: Files) -> List<Collection> { rebuilt(files.read_back(saved)) }

// Writes `count` documents, numbered from 1.
pub fn numbered(count: Int, document: fn(Int) -> Text) -> Text {
  var out = ""
  for number in 1..=count { out.add("{document(number)}\n") }
  out
}

// Generated documents draw on few names and values, so that their shapes overlap and conflict.
pub type Sample = leaf(Leaf) | list(List<Sample>) | object(List<(Name, Sample)>)

pub table Name | source: Str {
  a            | `"a"`
  upper_a      | `"A"`
  a_b          | `"a_b"`
  b            | `"b"`
  id           | `"id"`
  row          | `"_row"`
  empty        | `""`
  first_day    | `"2024-01-01"`
  second_day   | `"2024-01-02"`
  seven        | `"7"`
  zero_seven   | `"07"`
}

pub table Leaf | source: Str {
  null         | "null"
  yes          | "true"
  no           | "false"
  one          | "1"
  two          | "2"
  fraction     | "1.50"
  huge         | "1e400"
  minus_zero   | "-0"
  empty        | `""`
  digits       | `"007"`
  quoted_one   | `"1"`
  date         | `"2024-01-01"`
  awkward      | `" a,\"b\"\r\n'c'\r\ufeff"`
  broken       | `"\ud83d"`
}

// A name that was drawn twice is kept, so some objects are irregular.
pub fn Sample.json(self) -> Text {
  match self {
    :leaf(leaf) => leaf.source
    :list(items) => "[" + items.map(item => item.json()).join(",") + "]"
    :object(members) => {
      "\{" + members.map(((name, member)) => "{name.source}:{member.json()}").join(",") + "}"
    }
  }
}

// Each sample is the field "x" of a document, and then a document itself. Some come ten times,
// which is enough for a second kind of value to get a home.
pub fn collections_of(samples: [(Sample, Bool)]) -> List<Collection> {
  var fields = "", wholes = ""
  for (sample, is_common) in samples {
    copies = if is_common { 10 } else { 1 }
    fields.add((`{"x":` + sample.json() + "}\n").repeat(copies))
    wholes.add("{sample.json()}\n".repeat(copies))
  }

  [collection("fields", fields), collection("wholes", wholes)]
}
