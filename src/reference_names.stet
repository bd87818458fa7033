// Judges what a field's name says about each key, for the reference search. Values play no part in
// it.
import ./database { ColumnId, Database }
import ./field_columns { field_of }
import ./name_fit { Fit, Word }
import ./names
import ./reference_keys { Key, Targets, Title, id_words, is_among }
import ./source { Source }

// All that a field's name says about a key that it may mean.
pub data Match {
  key: read Key,
  fit: Fit,            // It decides between collections.
  id_rank: Int,        // It decides between one collection's keys, and the greater is the better.
  is_same_name: Bool,  // The name ends in the collection's, and isn't just related to it.
  has_suffix: Bool,
}

pub type FieldName {
  words: List<Word>,
  place_size: Size,  // How many of the first words only name the collection that it's in.
  ends_in_id: Bool,
  home: Size,         // That collection's table.
  first_table: Size,  // The table of its first column.
  is_single: Bool,    // A row has the field once, as it doesn't a list's items.
  list: NearestList,
}

// The last list or keyed object on a field's path. If there's none, it has no stems.
data NearestList {
  stems: List<Text>,
  file: Text,
  inner_word_count: Size,  // How many of the field's words come after the list's.
  is_collection: Bool,
  is_in_database: Bool,  // The field is a named one, in one of a document's several collections.
}

// The last word of user_id is an `id`, and that of user_email may be a key's `name`.
type Suffix = id | name

// A field's words without any suffix. `own` leaves out those that only say where it is.
data Subject { words: [Word], own: [Word], suffix: Suffix? }

const people_stems = "user person account member"
const role_words = "author owner creator by assignee sender recipient follower following friend"

// `columns` are those of the field, and of any that it's merged with.
pub fn FieldName.new(
  database: Database,
  targets: Targets,
  field: Source,
  columns: [ColumnId],
) -> FieldName {
  (table, path) = first_column_of(database, field, columns)
  home = reference_keys.collection_of(database, table)
  standing = targets.standings[home]
  is_named = field.steps.count(step => step.field_name() is not none) > 1

  // The `roles` of db.roles[].id is no more a part of the field's name than a file's name is. But
  // db.user_ids[] has no other name.
  (collection, own) = split_words(field, database.tables[home].source)
  place: List<Text> = if is_named and standing.is_top_level() { [] } else { collection }
  words = place + own
  FieldName {
    words: name_fit.with_stems(words),
    place_size: place.size,
    ends_in_id: words.last() is some(last) and is_among(last, id_words),
    home,
    first_table: columns[0].table,
    is_single: not path.steps_in_row().is_empty(),
    list: NearestList {
      stems: reference_keys.list_stems(database.tables[table]),
      file: field.collection,
      inner_word_count: names.step_words(path.steps_in_row()).size,
      is_collection: table == home,
      is_in_database: is_named and standing is :list_among_keyed | :one_of_several,
    },
  }
}

// Returns the column's table, and the path by which it holds the field.
fn first_column_of(database: Database, field: Source, columns: [ColumnId]) -> (Size, Source) {
  for id in columns {
    for path in database.column(id).paths() {
      if field_of(path) == field { return (id.table, path) }
    }
  }

  panic("a field has a column")
}

// Returns the words of the steps that lead to the field's collection, and those of the rest.
fn split_words(field: Source, collection: Source) -> (List<Text>, List<Text>) {
  // The name of an object whose keys are data describes those keys, and not their values.
  if field.steps is [.., :entry] { return ([], []) }
  outer = field.steps.first_items(collection.steps.size)
  (names.step_words(outer), names.step_words(field.steps[outer.size..]))
}

pub fn FieldName.has_suffix_for(self, key: Key) -> Bool { @suffix(key.word) is not none }

fn FieldName.suffix(self, key_word: Str) -> Suffix? {
  if @ends_in_id { return :id }
  if (try @words.last()).text == key_word { :name } else { none }
}

fn FieldName.subject(self, key_word: Str) -> Subject {
  from self

  suffix = @suffix(key_word)
  words = if suffix is none { @words[..] } else { @words[..@words.size - 1] }
  Subject { words, own: words[min(@place_size, words.size)..], suffix }
}

// The words of blog.data.posts[].tag_id don't name post_tags, since `posts` only says where it is.
fn Subject.fit(self, collection: [Word]) -> Fit? {
  name_fit.between(if @own.is_empty() { @words } else { @own }, collection)
}

fn Subject.ends_in_role(self) -> Bool {
  @words.last() is some(last) and role_words.words().any(word => names.stem(word) == last.stem)
}

// Of a collection's titles, the one that the name fits best counts.
pub fn FieldName.match_to(self, key: read Key) -> Match? {
  from key

  subject = @subject(key.word)
  last = try subject.words.last()
  has_suffix = subject.suffix is not none

  // `category` may refer to a category by name, but `author.name` is just a copy of one.
  if has_suffix and key.word == "name" { return none }

  // A lone number called `posts` is a count of them.
  if @is_single and not has_suffix and names.is_plural(last.text) { return none }
  var best: Fit? = none, is_same_name = false
  for title in key.titles {
    if not @list.lets_field_mean(key, title, has_suffix) { continue }
    fit = @fit_to(key, title, subject) else continue
    best = max(best else fit, fit)
    is_same_name = is_same_name or name_fit.ends_in(subject.words, title.words)
  }

  if not key.is_credible and not is_same_name { return none }
  Match { key, fit: try best, id_rank: @id_rank(key), is_same_name, has_suffix }
}

fn FieldName.fit_to(self, key: Key, title: Title, subject: Subject) -> Fit? {
  fit = if subject.fit(title.words) is some(named) {
    if @is_link_to(key, subject, named) { name_fit.hint } else { named }
  } else if @hints_at(key, title, subject) {
    name_fit.hint
  } else {
    return none
  }

  if subject.suffix is some(:name) { fit.with_key_name() } else { fit }
}

// A table of links is named for what it refers to. So neither friends.friend nor
// db.user_posts.*.(key) names its own collection, and nor does `author` name post_authors.
fn FieldName.is_link_to(self, key: Key, subject: Subject, fit: Fit) -> Bool {
  if key.id.table == @home { return subject.own.is_empty() or subject.ends_in_role() }
  key.is_in_links and not fit.is_whole and subject.ends_in_role()
}

// A role hints at a collection of people, and `parent` at the field's own table.
fn FieldName.hints_at(self, key: Key, title: Title, subject: Subject) -> Bool {
  ([.., last], [.., noun]) = (subject.words, title.words[..]) else return false
  if last.stem == "parent" { return @first_table == key.id.table }
  is_among(noun.stem, people_stems) and subject.ends_in_role()
}

// Among one collection's keys, product_id means `id` before `uuid`, and that before `code`.
fn FieldName.id_rank(self, key: Key) -> Int {
  last = @words.last() else return 0
  is_glued = key.titles.any(title => name_fit.has_glued_id(@words, title.words))
  suffix = if is_glued { "id" } else { last.stem[..] }
  if not is_among(suffix, id_words) or not is_among(key.word, id_words) { return 0 }
  if key.is_data or names.stem(key.word) == suffix { 2 } else { 1 }
}

// Returns the best fit to a collection that the field names whole, though it has no key to offer.
// That's one that's empty, or whose key is among the field's own columns.
pub fn FieldName.keyless_fit(self, targets: Targets, columns: [ColumnId]) -> Fit? {
  subject = @subject("id")
  var fits = targets.empty.filter_map(title => subject.fit(title.words))

  // friends.friend_id is still a user's id.
  if not subject.own.is_empty() and not subject.ends_in_role() {
    for key in targets.keys {
      if not columns.has(key.id) { continue }
      fits.append(key.titles.filter_map(title => subject.fit(title.words)))
    }
  }

  fits.filter(fit => fit.is_whole).max()
}

// Many files call their lists `data` or `items`. So a field that has no name but its list's can
// seldom mean another list of that name, unless both are in one database.
fn NearestList.lets_field_mean(self, key: Key, title: Title, has_suffix: Bool) -> Bool {
  if @stems.is_empty() or @stems != key.list_stems { return true }
  has_other_name = @inner_word_count != (if has_suffix { 1 } else { 0 })
  are_in_one_database = @file == key.file and (@is_in_database or not key.standing.is_wrapped())
  has_other_name
    or are_in_one_database
    or shared_name_counts(@is_collection, has_suffix, title.is_file)
}

table shared_name_counts(
  is_list_a_collection: Bool,
  has_suffix: Bool,
  is_file_title: Bool,
) -> Bool {
  false | false | _    => true   // teams.users[] may mean any list of users.
  false | true  | true => true   // orders.items[].id may mean items.json.
  true  | false | true => true   // So may the items[] of a lone order.
  _     | _     | _    => false  // posts.data[].id says nothing of users.data[].id.
}
