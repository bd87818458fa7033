// JSON values, held so that nothing in them is rounded or replaced.
import json

// Two objects are equal whatever the order of their members.
pub type Value =
  | null
  | boolean(Bool)
  | number(Text)  // As it was written.
  | text(Text)
  | list(List<Value>)
  | object(Box<Members>)
  // The JSON of something that no table can hold: a string with a NUL or half a surrogate pair, or
  // an object that has such a name or repeats a name.
  | irregular(Text)

pub type Members = Map<Text, Value>

// This is the most that the JSON parser can read.
pub const max_depth = 10_000

pub fn parse(source: [u8], depth_limit: Int = max_depth) -> Value {
  from_node(parse_json(source, depth_limit).root())
}

pub fn parse_json(source: [u8], depth_limit: Int = max_depth) -> json.Doc {
  json.parse_with(source, json.Options { max_depth: depth_limit, allow_duplicates: true })
}

fn from_node(node: json.Node) -> Value {
  match node.value() {
    :null => :null
    :bool(flag) => :boolean(flag)
    :number(digits) => :number(digits)
    :text(text) => if is_irregular(text, node) { :irregular(node.json()) } else { :text(text) }
    :list(items) => :list(items.map(from_node))
    :object(entries) => {
      var members = Members()
      for entry in entries {
        if members.has(entry.name) or entry.name.has(0) { return :irregular(node.json()) }
        members[entry.name] = from_node(entry.value)
      }

      if members.any((name, _) => name.contains(replacement)) and has_half_pair_in_a_name(node) {
        return :irregular(node.json())
      }

      :object(Box.of(members))
    }
    :missing | :raw => panic("the whole text was parsed, and this node is in it")
  }
}

// The parser decodes half a surrogate pair as this, so only a node's JSON tells the two apart.
const replacement = "\u{fffd}"

fn is_irregular(decoded: Str, node: json.Node) -> Bool {
  decoded.has(0) or (decoded.contains(replacement) and json.has_lone_surrogate(node.json()))
}

// A name has no node. But half a pair stays an escape in the object's JSON, which then has fewer
// replacement characters than its decoded names and its values' JSON do.
fn has_half_pair_in_a_name(object: json.Node) -> Bool {
  var count = 0
  for entry in object.as_object() else panic("the node is an object") {
    count += entry.name.count(replacement) + entry.value.json().count(replacement)
  }

  object.json().count(replacement) < count
}

// Returns whether this is a string, a number or a boolean, even one that no table can hold.
pub fn Value.is_scalar(self) -> Bool {
  match self {
    :text(_) | :number(_) | :boolean(_) => true
    :irregular(source) => source.starts_with("\"")
    :null | :list(_) | :object(_) => false
  }
}

pub fn Value.json(self) -> Text {
  var out = ""
  @write_json(edit out)
  out
}

fn Value.write_json(self, edit out: Text) {
  match self {
    :null => out.add("null")
    :boolean(flag) => out.add("{flag}")
    :number(source) | :irregular(source) => out.add(source)
    :text(text) => json.quote_into(edit out, text)
    :list(items) => {
      out.add("[")
      for index, item in items {
        if index > 0 { out.add(",") }
        item.write_json(edit out)
      }

      out.add("]")
    }
    :object(members) => {
      out.add("\{")
      var is_first = true
      for name, member in members {
        if not is_first { out.add(",") }
        is_first = false
        json.quote_into(edit out, name)
        out.add(":")
        member.write_json(edit out)
      }

      out.add("}")
    }
  }
}
