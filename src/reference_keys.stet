// Finds the collections, and the columns in them that a reference may lead to.
import ./database { Column, ColumnId, Database, Table }
import ./names
import ./source { Source }

// A column that may identify the documents of a collection. One that's called "id" or has no
// repeats is credible. Any other, such as the email of an order, is more likely a reference itself.
// A table of links, such as post_authors, is named for what it refers to.
pub data Key {
  id: ColumnId,
  word: Text,
  collection_words: List<Text>,
  collection_stems: List<Text>,
  values: Set<Text>,
  is_credible: Bool,
  is_in_links: Bool = false,
}

// What a field's name may mean: the keys, and the words of each collection that has no documents.
pub data Targets { keys: List<Key> = [], empty: List<List<Text>> = [] }

pub const id_words = "id ids uid uids uuid guid key keys ref refs"
const natural_key_words = "slug code sku isbn email username handle name"

pub fn is_among(word: Str, list: Str) -> Bool { list.words().has(word) }

// A whole database in one document has its collections one level down.
pub fn is_collection(database: Database, table: Table) -> Bool {
  parent = table.parent() else return true
  database.tables[parent].role is :collection and database.tables[parent].row_count == 1
}

// Returns the collection that a table is, or lies in.
pub fn collection_of(database: Database, table: Size) -> Size {
  if is_collection(database, database.tables[table]) { return table }
  collection_of(database, database.tables[table].parent() else return table)
}

pub fn can_hold_ids(column: Column) -> Bool {
  column.column_type is :integer | :numeral | :text and not column.cells.is_empty()
}

// Ids come before natural keys, so that they win a tie.
pub fn find(database: Database) -> Targets {
  var targets = Targets {}
  for index, table in database.tables {
    if not is_collection(database, table) { continue }
    words = names.words(table.source.last_name())
    if table.row_count == 0 { targets.empty.push(words) }
    targets.keys.append(keys_in(table, index, words))
  }

  targets.keys.sort_by(key => not is_among(key.word, id_words))
  targets
}

fn keys_in(table: Table, index: Size, collection_words: [Text]) -> List<Key> {
  var keys = List<Key>()
  collection_stems = collection_words.map(word => names.stem(word))
  for column_index, column in table.columns {
    if not can_hold_ids(column) { continue }
    words = Set.of(column.paths().filter_map(path => key_word(path, collection_stems)))
    if words.is_empty() { continue }
    var values = Set<Text>()
    for cell in column.cells { values.add(cell.text) }
    id = ColumnId { table: index, column: column_index }
    is_credible = words.has("id") or values.size == column.cells.size
    for word in words {
      keys.push(Key { id, word, collection_words, collection_stems, values, is_credible })
    }
  }

  is_links = is_table_of_links(table, keys)
  for edit key in keys { key.is_in_links = is_links }
  keys
}

// An index such as db.posts_by_author has no fields. In post_authors, author_id looks like the id,
// but it repeats or there's another.
fn is_table_of_links(table: Table, keys: [Key]) -> Bool {
  if table.columns.all(column => column.source.steps_in_row().is_empty()) { return true }
  ids = keys.count(key => key.word == "id")
  keys.any(key => {
    column = table.columns[key.id.column]
    key.word == "id"
      and names.step_words(column.source.steps_in_row()).size > 1
      and (ids > 1 or key.values.size < column.cells.size)
  })
}

// Returns the word that makes a column a key, such as the "id" of `_id`, or of `userId` in users.
fn key_word(path: Source, collection_stems: [Text]) -> Text? {
  if path.steps is [.., :key] { return "key" }
  words = names.step_words(path.steps_in_row())
  last = try words.last()
  is_key = is_among(last, id_words) or is_among(last, natural_key_words)
  is_own = collection_stems.ends_with(words[..words.size - 1].map(word => names.stem(word)))
  if is_key and is_own { last } else { none }
}
