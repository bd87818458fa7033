// Tells the keys that are really data, such as dates and ids, from the names of fields. A wrong
// guess makes an awkward table, and loses nothing.
import ./column_type { Kind, kind_of }
import ./names
import ./value { Value }

// The values that each key has, among all the objects at one path.
pub type ByKey = Map<Text, List<read Value>>

// The names in all the objects at one path. The `ids` are those that look like data, even if
// they're dates or addresses, and the `words` are the rest.
data Keys { by_key: read ByKey, object_count: Int, ids: List<Text> = [], words: List<Text> = [] }

// Ids may outnumber the words by their names. Or a few that repeat may have half of the entries.
type Majority = of_names | of_entries

type KindCounts = Map<Kind, Int>

// An object with more names than this is used as a dictionary, whatever they look like.
const max_fields = 500

const min_id_size = 16

const months: List<Text> = [
  "january", "february", "march", "april", "may", "june",
  "july", "august", "september", "october", "november", "december",
]

// An object may have both sorts of key, as {"2024-01-01": 3, "unit": "km"} does.
pub fn find(by_key: ByKey, object_count: Int) -> Set<Text> {
  keys = sort_by_looks(by_key, object_count)
  var found = Set.of(keys.ids)
  if keys.ids_have(:of_names) {
    found.extend(keys.stray_words(:of_names))
  } else if is_vocabulary(by_key, keys.words, object_count) {
    found.extend(keys.words)
  }

  words = keys.words.filter(word => not found.has(word))
  if words.size > max_fields {
    rare = words.filter(word => not is_common(by_key[word].size, object_count))
    found.extend(if words.size - rare.size > max_fields { words } else { rare })
  }

  // This comes last so that it only ever adds keys. Any earlier, it could bring the other words
  // under the limit above, and make fields of them.
  if keys.ids_have(:of_entries) { found.extend(keys.stray_words(:of_entries)) }
  found
}

fn sort_by_looks(by_key: read ByKey, object_count: Int) -> Keys {
  var keys = Keys { by_key, object_count }
  id_sizes = random_id_sizes(by_key)
  for key, _ in by_key {
    if looks_like_data(key) or id_sizes.has(key.size) {
      keys.ids.push(key)
    } else {
      keys.words.push(key)
    }
  }

  keys
}

fn Keys.ids_have(self, majority: Majority) -> Bool {
  match majority {
    :of_names => @ids.size > @words.size
    :of_entries => {
      var entry_count = 0
      for _, values in @by_key { entry_count += values.size }
      not @ids.is_empty() and @words.sum(word => @by_key[word].size) * 2 <= entry_count
    }
  }
}

// Where ids have a majority, a word is an id too if it's rare and its values are like theirs.
fn Keys.stray_words(self, majority: Majority) -> List<Text> {
  rare = @words.filter(word => majority.is_rare(@by_key[word].size, @object_count))
  if rare.is_empty() { return [] }
  id_kinds = count_kinds(@by_key, @ids)
  rare.filter(word => majority.are_alike(count_kinds(@by_key, [word]), id_kinds))
}

// Among one or two objects, only a majority of names makes a word that comes once rare.
fn Majority.is_rare(self, count: Int, object_count: Int) -> Bool {
  match self {
    :of_names => not is_common(count, object_count)
    :of_entries => count * 2 < object_count
  }
}

// A majority of names asks for the same main kind, or for none on either side. One of entries only
// asks that half of the word's values have the ids' main kind, or if there's none, any of theirs.
fn Majority.are_alike(self, word: KindCounts, ids: KindCounts) -> Bool {
  id_kind = main_kind(ids)
  match self {
    :of_names => main_kind(word) == id_kind
    :of_entries => {
      var alike = 0, unlike = 0
      for kind, count in word {
        is_theirs = if id_kind is none { ids.has(kind) } else { id_kind == kind }
        if is_theirs { alike += count } else { unlike += count }
      }

      alike >= unlike
    }
  }
}

fn is_common(count: Int, object_count: Int) -> Bool { count >= 2 and count * 2 >= object_count }

// Dates, numbers, addresses and generated ids are data, even one at a time.
pub fn looks_like_data(key: Str) -> Bool {
  has_digit = key.bytes.any(byte => byte.is_digit())
  has_letter = key.bytes.any(byte => byte.is_letter() or byte >= 128)
  is_address = key.starts_with("/") or key.contains("://") or (key.find('@') else 0) > 0
  (has_digit and (not has_letter or is_year(key.first_bytes(4)) or names_a_month(key)))
    or is_address
    or has_id_format(key)
    or is_jumble(key)
}

fn is_year(word: Str) -> Bool { word.size == 4 and word.bytes.all(byte => byte.is_digit()) }

// As in "Mon Jan 01 2024".
fn names_a_month(key: Str) -> Bool {
  words = names.words(key)
  words.any(word => is_year(word))
    and words.any(word => word.size >= 3 and months.any(month => month.starts_with(word)))
}

// One of Firebase's push ids, or a long run of hex digits.
fn has_id_format(key: Str) -> Bool {
  if key.size == 20 and key.starts_with("-") { return true }
  key.size >= min_id_size and key.bytes.all(byte => byte == '-' or byte.to_digit(16) is not none)
}

// It changes case more often than camelCase does.
fn is_jumble(key: Str) -> Bool {
  if key.size < min_id_size { return false }
  var changes = 0
  for at in 1..key.size {
    is_new_word = key[at - 1] is 'a'..='z' and key[at] is 'A'..='Z'
    if is_new_word or key[at - 1].is_digit() != key[at].is_digit() { changes += 1 }
  }

  changes * 3 >= key.size
}

// Some ids of random letters come out looking like words, but they're as long as the rest. Returns
// each size at which a third of the keys are jumbles.
fn random_id_sizes(by_key: ByKey) -> Set<Int> {
  var counts = Map<Int, Int>(), jumbles = Map<Int, Int>()
  for key, _ in by_key {
    if has_id_format(key) { continue }
    counts.increment(key.size)
    if is_jumble(key) { jumbles.increment(key.size) }
  }

  Set.of(jumbles.keys().filter(size => jumbles[size] * 3 >= counts[size]))
}

fn count_kinds(by_key: ByKey, keys: [Text]) -> KindCounts {
  var counts = KindCounts()
  for key in keys {
    for member in by_key[key] {
      if kind_of(member) is some(kind) { counts.increment(kind) }
    }
  }

  counts
}

// Returns the kind that nine in ten of the values have, nulls aside, if there is one.
fn main_kind(counts: KindCounts) -> Kind? {
  total = counts.values().sum()
  for kind, count in counts {
    if count * 10 >= total * 9 { return kind }
  }

  none
}

// Words, such as tags and user names, are data if their values are alike and the words are too
// many or too changeable to be a record's fields.
fn is_vocabulary(by_key: ByKey, words: [Text], object_count: Int) -> Bool {
  if words.size < 3 { return false }
  kind = main_kind(count_kinds(by_key, words)) else return false
  if words.all(word => without_digits(word) == without_digits(words[0])) { return true }

  // A record has some field, such as its id, that it nearly always carries. Records of optional
  // strings, such as profiles, are so usual that half of the time is enough for them.
  tenths = if kind is :text { 5 } else { 9 }
  if words.any(word => by_key[word].size >= 2 and by_key[word].size * 10 >= object_count * tenths) {
    return false
  }

  member_count = words.sum(word => by_key[word].size)
  is_sparse = member_count * 3 <= words.size * object_count
  seldom_repeats = member_count * 2 <= words.size * 3
  if is_sparse and words.size >= 8 { return true }
  if kind is :object {
    return (is_sparse or seldom_repeats) and are_alike_records(by_key, words)
  }

  seldom_repeats and words.size >= 20
}

fn without_digits(word: Str) -> List<u8> { word.bytes.filter(byte => not byte.is_digit()) }

// Returns whether most members of these objects are fields that most of the objects have.
fn are_alike_records(by_key: ByKey, keys: [Text]) -> Bool {
  var counts = Map<Text, Int>(), object_count = 0
  for key in keys {
    for member in by_key[key] {
      :object(members) = member else continue
      object_count += 1
      for name, _ in members { counts.increment(name) }
    }
  }

  shared =
    counts.filter((name, count) => is_common(count, object_count) and not looks_like_data(name))
  shared.values().sum() * 3 > counts.values().sum() * 2
}
