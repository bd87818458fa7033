// Turns the names in documents into names for tables and columns.
import unicode
import ./source { Step }

// Tables become files, so a name has to stay well below a file name's 255 bytes.
const max_name_bytes = 120

// Splits a name such as "avatarURLPath" or "avatar-url_path" into lower-case words.
pub fn words(name: Str) -> List<Text> {
  characters = unicode.nfc(name).char_list()
  var found = List<Text>(), word = ""
  for at, character in characters {
    is_in_word = unicode.is_letter(character)
      or unicode.is_digit(character)
      or (not word.is_empty() and is_mark(character))
    if not word.is_empty() and (not is_in_word or starts_camel_word(characters, at)) {
      found.push(unicode.lower(word))
      word.clear()
    }

    if is_in_word { word.push_char(character) }
  }

  if not word.is_empty() { found.push(unicode.lower(word)) }
  found
}

// Many scripts write their vowels as marks.
fn is_mark(character: Char) -> Bool {
  unicode.category(character) is :nonspacing_mark | :spacing_mark
}

fn starts_camel_word(characters: [Char], at: Int) -> Bool {
  if not unicode.is_upper(characters[at]) { return false }
  if not unicode.is_upper(characters[at - 1]) { return true }

  // A capital ends a run of capitals if a word goes on from it. The s of "userIDs" isn't a word.
  match characters[at + 1..] {
    ['s'] => false
    [next, ..] => unicode.is_lower(next)
    else => false
  }
}

pub fn step_words(steps: [Step]) -> List<Text> {
  steps.flat_map(step => words(step.field_name() else ""))
}

// Returns a form that an English noun shares with its plural. It needn't be a word itself.
pub fn stem(word: Str) -> Text {
  if word == "people" { return "person" }
  bare = without_plural_s(without_plural_s(word).trim_suffix("e"))
  if bare.strip_suffix("i") is some(start) { "{start}y" } else { bare }
}

fn without_plural_s(word: Str) -> Str {
  if word.ends_with("ss") { word } else { word.trim_suffix("s") }
}

// Different nouns may share a stem, as state and stats do.
pub fn is_same_noun(first: Str, second: Str) -> Bool {
  first == second or is_plural_of(first, second) or is_plural_of(second, first)
}

fn is_plural_of(one: Str, many: Str) -> Bool {
  takes_es = ["s", "x", "z", "ch", "sh", "o"].any(ending => one.ends_with(ending))
  many == "{one}s"
    or (takes_es and many == "{one}es")
    or (one.strip_suffix("y") is some(start) and many == "{start}ies")
    or (one == "person" and many == "people")
}

pub fn is_plural(word: Str) -> Bool {
  word == "people"
    or (word.ends_with("s") and not word.ends_with("ss") and not word.ends_with("us"))
}

// Returns what the naming rules make of a name, if it clashes with no other.
pub fn normalize(name: Str) -> Text { base_name(words(name)) }

// The names that are in use among the tables, or among the columns of one table.
pub type Names { taken: Set<Text> = Set() }

pub fn Names.new() -> Names { Names {} }

// Joins the words into a name that isn't in use. It never starts with an underscore, which is left
// for the tool's own tables and columns.
pub fn Names.add(edit self, name_words: [Text]) -> Text {
  // No name is given out twice.
  claim not (old @taken).has(result) and @taken.has(result)
  claim every name in old @taken { @taken.has(name) }

  base = base_name(name_words)
  var name = copy base, number = 1
  while @taken.has(name) {
    number += 1
    name = "{base}_{number}"
  }

  @taken.add(name)
  name
}

fn base_name(name_words: [Text]) -> Text {
  if name_words.is_empty() { return "value" }

  // SQLite keeps names that start with "sqlite_" for itself.
  prefix = if name_words[0] == "sqlite" { "my_" } else { "" }
  prefix + name_words.join("_").first_bytes(max_name_bytes)
}
