// Reads the decisions file, in which the user overrules the guesses.
import scan { Scanner }
import ./source { Source }

pub type Action = keys(object: Source) | fields(object: Source)

// `text` is the line as it was written.
pub data Decision { line: Int, text: Text, action: Action }

pub data BadDecision { line: Int, reason: Text }

table Verb | form: Str {
  keys     | "keys PATH"
  fields   | "fields PATH"
}

const spaces = ascii_set(" \t")

// Refuses whatever is wrong with any export. decision_paths.stet checks the paths against this one.
pub fn parse(contents: [u8]) -> List<Decision> {
  var decisions = List<Decision>(), line = 0
  for bytes in (contents.strip_prefix("\u{feff}") else contents).split('\n') {
    line += 1
    trimmed = bytes.trim()
    if trimmed.is_empty() or trimmed.starts_with("#") { continue }
    text = trimmed.utf8() else fail BadDecision { line, reason: "isn't UTF-8" }
    decisions.push(Decision { line, text, action: parse_action(line, split_words(text)) })
  }

  check_objects(decisions)
  decisions
}

// A path is one word, even if it has a space in quotes.
fn split_words(text: Str) -> List<Str> {
  var input = scan.new(text), words = List<Str>()
  while not input.is_at_end() {
    start = input.offset()
    _ = source.read_path(edit input)
    _ = input.eat_until_one_of(spaces)
    words.push(input.text_since(start))
    input.skip_while(spaces)
  }

  words
}

fn parse_action(line: Int, words: [Str]) -> Action {
  verb = Verb.from_name(words[0]) else {
    verbs = Verb.all.map(known => known.name).join(", ")
    fail BadDecision { line, reason: "{words[0]} isn't one of {verbs}" }
  }

  match (verb, words[1..]) {
    (:keys, [object]) => :keys(parse_path(line, object))
    (:fields, [object]) => :fields(parse_path(line, object))
    else => fail BadDecision { line, reason: "should have the form: {verb.form}" }
  }
}

fn parse_path(line: Int, word: Str) -> Source {
  var input = scan.new(word)
  if source.read_path(edit input) is some(path) and input.is_at_end() { return path }
  fail BadDecision { line, reason: "{word} isn't a path as the report prints them" }
}

fn check_objects(decisions: [Decision]) {
  var first_about = Map<Source, read Decision>()
  for decision in decisions {
    object = match decision.action {
      :keys(path) | :fields(path) => path
    }

    earlier = first_about.get_or_insert(object, decision)
    if earlier.action != decision.action { fail decision.contradicting(earlier) }
  }
}

pub fn Decision.contradicting(self, earlier: Decision) -> BadDecision {
  BadDecision { line: @line, reason: "contradicts an earlier decision: {earlier.text}" }
}

pub fn Decision.paths(self) -> List<Source> {
  match @action {
    :keys(path) | :fields(path) => [path]
  }
}
