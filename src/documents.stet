// Reads the documents of a collection from a file's bytes.
import ./value { Value }

pub data Collection { name: Text, documents: List<Value> }

pub data InvalidJson { line: Int, reason: Text }

pub table Extension | is_line_based: Bool {
  json              | false
  jsonl             | true
  ndjson            | true
}

// The overflow file wraps a value in one more level, and has to be readable too.
const max_document_depth = value.max_depth - 1

const whitespace = ascii_set(" \t\r\n")

// Splits "users.json" into the collection's name and the extension, if it has a JSON extension.
pub fn split_file_name(file_name: Str) -> (Str, Extension?) {
  (stem, some(ending)) = file_name.cut_last('.') else return (file_name, none)
  extension = Extension.from_name(ending.lower_ascii()) else return (file_name, none)
  (stem, extension)
}

// A file holds JSON values one after another, on one line each or on many. If its only value is a
// list, the items are the documents, unless its extension says that each line is one.
pub fn parse_collection(file_name: Str, contents: [u8]) -> Collection {
  (name, extension) = split_file_name(file_name)
  var documents = parse_values(contents.strip_prefix("\u{feff}") else contents)
  if not (extension?.is_line_based else false) and documents is [:list(_)] {
    if documents.pop() is some(:list(items)) { documents = items }
  }

  Collection { name, documents }
}

fn parse_values(source: [u8]) -> List<Value> {
  var values = List<Value>(), start = source.skip(0, whitespace)
  while start < source.size {
    end = value_end(source, start)
    parsed = value.parse(source[start..end], max_document_depth) catch e {
      line = source[..start + (e.offset else 0)].count(byte => byte == '\n') + 1

      // A syntax error's own message counts bytes from the start of the document.
      fail InvalidJson {
        line,
        reason: if e.cause is :not_json { "isn't valid JSON" } else { "{e}" },
      }
    }

    values.push(parsed)
    start = source.skip(end, whitespace)
  }

  values
}

// Finds where the value at `start` ends, by its brackets and quotes. The parser checks the rest.
fn value_end(source: [u8], start: Size) -> Size {
  var depth = 0, is_in_string = false, at = start
  while at < source.size {
    byte = source[at]
    at += 1
    if is_in_string {
      if byte == '\\' { at += 1 } else if byte == '"' { is_in_string = false }
    } else if byte == '"' {
      is_in_string = true
    } else if byte is '[' | '{' {
      depth += 1
    } else if byte is ']' | '}' {
      depth -= 1
      if depth <= 0 { return at }
    } else if depth == 0 and whitespace.has(byte) {
      return at - 1
    }
  }

  source.size
}
