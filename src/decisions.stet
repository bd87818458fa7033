// Reads the decisions file, in which the user overrules the guesses.
import scan
import ./names
import ./source { Source }

pub type Action =
  | merge(paths: List<Source>, name: Text)
  | keys(object: Source)
  | fields(object: Source)
  | refer(field: Source, key: Source)
  | norefer(field: Source)
  | integer(field: Source)

// `text` is the line as it was written.
pub data Decision { line: Int, text: Text, action: Action }

pub data BadDecision { line: Int, reason: Text }

table Verb | form: Str {
  merge    | "merge PATH... as NAME"
  keys     | "keys PATH"
  fields   | "fields PATH"
  refer    | "refer PATH to PATH"
  norefer  | "norefer PATH"
  integer  | "integer PATH"
}

const spaces = ascii_set(" \t")

// Refuses what would be wrong with any export. decision_paths.stet and rulings.stet check the rest.
pub fn parse(contents: [u8]) -> List<Decision> {
  var decisions = List<Decision>(), line = 0
  for bytes in (contents.strip_prefix("\u{feff}") else contents).split('\n') {
    line += 1
    trimmed = bytes.trim()
    if trimmed.is_empty() or trimmed.starts_with("#") { continue }
    text = trimmed.utf8() else fail BadDecision { line, reason: "isn't UTF-8" }
    decisions.push(Decision { line, text, action: parse_action(line, split_words(text)) })
  }

  check_merges(decisions)
  check_objects(decisions)
  decisions
}

// A path is one word, even if it has a space in quotes.
fn split_words(text: Str) -> List<Str> {
  var input = scan.new(text), words = List<Str>()
  while not input.is_at_end() {
    start = input.offset()
    _ = source.read_path(edit input)
    _ = input.eat_until_one_of(spaces)
    words.push(input.text_since(start))
    input.skip_while(spaces)
  }

  words
}

fn parse_action(line: Int, words: [Str]) -> Action {
  verb = Verb.from_name(words[0]) else {
    verbs = Verb.all.map(known => known.name).join(", ")
    fail BadDecision { line, reason: "{words[0]} isn't one of {verbs}" }
  }

  match (verb, words[1..]) {
    (:merge, [_, .., "as", name]) => parse_merge(line, words[1..words.size - 2], name)
    (:keys, [object]) => :keys(parse_path(line, object))
    (:fields, [object]) => :fields(parse_path(line, object))
    (:refer, [field, "to", key]) => :refer(parse_path(line, field), parse_path(line, key))
    (:norefer, [field]) => :norefer(parse_path(line, field))
    (:integer, [field]) => parse_integer(line, field)
    else => fail BadDecision { line, reason: "should have the form: {verb.form}" }
  }
}

fn parse_merge(line: Int, words: [Str], name: Str) -> Action {
  paths = words.map(word => parse_path(line, word))
  for path in paths {
    if path.steps.has(:key) {
      fail BadDecision {
        line,
        reason: "{path.path()} can't be merged, since it's an object's keys",
      }
    }

    if path.row() != paths[0].row() {
      fail BadDecision {
        line,
        reason: "{paths[0].path()} and {path.path()} are in different tables",
      }
    }
  }

  normal = names.normalize(name)
  if normal != name {
    fail BadDecision { line, reason: "{name} can't name a column, since it would become {normal}" }
  }

  :merge(paths, name)
}

fn parse_integer(line: Int, word: Str) -> Action {
  path = parse_path(line, word)
  if path.steps.has(:key) {
    fail BadDecision {
      line,
      reason: "{path.path()} can't be made integer, since it's an object's keys",
    }
  }

  :integer(path)
}

fn parse_path(line: Int, word: Str) -> Source {
  var input = scan.new(word)
  if source.read_path(edit input) is some(path) and input.is_at_end() { return path }
  fail BadDecision { line, reason: "{word} isn't a path as the report prints them" }
}

fn check_merges(decisions: [Decision]) {
  var merged = Set<Source>(), given = Set<(Source, Text)>()
  for decision in decisions {
    :merge(paths, name) = decision.action else continue
    line = decision.line
    for path in paths {
      if merged.has(path) {
        fail BadDecision { line, reason: "{path.path()} is merged twice" }
      }

      merged.add(path)
    }

    column = (paths[0].row(), copy name)
    if given.has(column) {
      fail BadDecision { line, reason: "the name {name} is given twice in one table" }
    }

    given.add(column)
  }
}

fn check_objects(decisions: [Decision]) {
  var first_about = Map<Source, read Decision>()
  for decision in decisions {
    object = match decision.action {
      :keys(path) | :fields(path) => path
      :merge(_, _) | :refer(_, _) | :norefer(_) | :integer(_) => continue
    }

    earlier = first_about.get_or_insert(object, decision)
    if earlier.action != decision.action { fail decision.contradicting(earlier) }
  }
}

pub fn Decision.contradicting(self, earlier: Decision) -> BadDecision {
  BadDecision { line: @line, reason: "contradicts an earlier decision: {earlier.text}" }
}

pub fn Decision.paths(self) -> List<Source> {
  match @action {
    :merge(paths, _) => copy paths
    :keys(path) | :fields(path) | :norefer(path) | :integer(path) => [path]
    :refer(field, key) => [field, key]
  }
}
