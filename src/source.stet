// Paths into documents, such as users.orders[].price, which say where a column comes from.
import json { Json }
import scan { Scanner }

// An item is any item of a list. In an object whose keys are data, a key is any of those, and an
// entry is the value beside it.
pub type Step = member(Text) | item | key | entry

pub data Source { collection: Text, steps: List<Step> = [] }

pub Source is Json

const plain_bytes = ascii_set_where(c => c is 'a'..='z' | 'A'..='Z' | '0'..='9' | '_' | '-' | '$')

pub fn Source.then(self, take step: Step) -> Source {
  Source { collection: @collection, steps: @steps + [step] }
}

pub fn Source.cut_to(self, depth: Int) -> Source {
  Source { collection: @collection, steps: copy @steps[..depth] }
}

// Returns whether this is the path of an object's keys, as users.visits.(key) is.
pub fn Source.ends_in_key(self) -> Bool { @steps is [.., :key] }

// Returns the last field's name. With no field, that's the collection's name.
pub fn Source.last_name(self) -> Str {
  for step in reverse @steps {
    if step.field_name() is some(name) { return name }
  }

  @collection
}

// Odd names are quoted, so that no two paths have the same text.
pub fn Source.path(self) -> Text {
  var path = quote_if_odd(@collection)
  for step in @steps {
    match step {
      :member(name) => path.add(".{quote_if_odd(name)}")
      :item => path.add("[]")
      :key => path.add(".(key)")
      :entry => path.add(".*")
    }
  }

  path
}

fn quote_if_odd(name: Str) -> Text {
  if not name.is_empty() and name.bytes.all(byte => plain_bytes.has(byte)) {
    name
  } else {
    json.quote(name)
  }
}

// Reads what `path` wrote, and stops at the first thing that can't be part of it.
pub fn read_path(edit input: Scanner) -> Source? {
  var source = Source { collection: try read_name(edit input) }
  loop {
    if input.eat("[]") {
      source.steps.push(:item)
    } else if input.eat(".(key)") {
      source.steps.push(:key)
    } else if input.eat(".*") {
      source.steps.push(:entry)
    } else if input.eat(".") {
      source.steps.push(:member(try read_name(edit input)))
    } else {
      return source
    }
  }
}

const quote_or_escape = ascii_set(`"\`)

fn read_name(edit input: Scanner) -> Text? {
  start = input.offset()
  if not input.eat("\"") {
    name = input.eat_while(plain_bytes)
    return if name.is_empty() { none } else { name }
  }

  loop {
    _ = input.eat_until_one_of(quote_or_escape)
    if not input.eat("\\") { break }
    _ = input.next()
  }

  if not input.eat("\"") { return none }
  json.try_decode<Text>(input.text_since(start))
}

// The steps after the last list or keyed object, which are those that stay in one table's row.
pub fn Source.steps_in_row(self) -> [Step] {
  last_fork = @steps.find_last_where(step => step is not :member(_)) else return @steps
  @steps[last_fork + 1..]
}

// Returns the path of the table's row that this one lies in.
pub fn Source.row(self) -> Source { @cut_to(@steps.size - @steps_in_row().size) }

// MongoDB's exports wrap some values in an object, as in {"$oid": "..."}. That's not a field.
pub fn is_wrapper(name: Str) -> Bool {
  name is "$oid" | "$date" | "$uuid" or name.starts_with("$number")
}

pub fn Step.field_name(self) -> Str? {
  :member(name) = self else return none
  if is_wrapper(name) { none } else { name }
}

// A step into a list or a wrapper stays in the same field.
pub fn Step.enters_field(self) -> Bool { self is :key | :entry or @field_name() is not none }
