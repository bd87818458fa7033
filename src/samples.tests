// Helpers that the tests of several modules share.
import ./documents { Collection }

// Makes a collection from JSON documents that are written one after another.
pub fn collection(name: Str, source: Str) -> Collection {
  documents.parse_collection("{name}.jsonl", source)
}

// Writes `count` documents, numbered from 1.
pub fn numbered(count: Int, document: fn(Int) -> Text) -> Text {
  var out = ""
  for number in 1..=count { out.add("{document(number)}\n") }
  out
}
