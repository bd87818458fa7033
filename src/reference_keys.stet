// Finds the collections, and the columns in them that a reference may lead to.
import ./database { Column, ColumnId, Database, Slot, Table }
import ./name_fit { Word }
import ./names
import ./source { Source, is_wrapper }

// Where a collection is in its file, which decides the names that it goes by.
//
// Keyed objects beside a document's only list of objects may be mere counts, so the list keeps the
// file's name. But they may also be the rest of a database, so a list of its name elsewhere in the
// document may refer to it. Inside a lone list, such as `data`, that's the same wrapping again.
pub type Standing =
  | file              // The file's own documents.
  | lone_list         // All that holds objects at the top of a document with no id.
  | list_among_keyed  // The only list of objects there, but keyed collections hold objects too.
  | one_of_several    // Any other list there, or object whose keys are data.
  | nested            // One that's further down, or in a document that has an id.

pub fn Standing.is_top_level(self) -> Bool { self is :one_of_several or @is_wrapped() }

// The document counts as just a wrapper for the list, as in {"data": [...]}.
pub fn Standing.is_wrapped(self) -> Bool { self is :lone_list | :list_among_keyed }

// A name that references know a collection by: its file's, or else its list's.
pub data Title { words: List<Word>, is_file: Bool }

// A column that may identify the documents of a collection. One that's called "id" or has no
// repeats is credible. Any other, such as the email of an order, is more likely a reference itself.
// A table of links, such as post_authors, is named for what it refers to.
pub data Key {
  id: ColumnId,
  word: Text,
  collection: Size,  // Its table, or the document's if that only wraps the table's list.
  file: Str,
  standing: Standing,
  titles: List<Title>,
  list_stems: List<Text>,
  values: Set<Str>,
  is_data: Bool,  // It's the keys of an object.
  is_credible: Bool,
  is_in_links: Bool = false,
}

// What a field's name may mean: the keys, and the titles of each collection that has no documents.
// `standings` has every collection, by its table.
pub data Targets { keys: List<Key> = [], empty: List<Title> = [], standings: Map<Size, Standing> }

pub const id_words = "id ids uid uids uuid guid key keys ref refs"
const natural_key_words = "slug code sku isbn email username handle name"

pub fn is_among(word: Str, list: Str) -> Bool { list.words().has(word) }

// A whole database in one document has its collections one level down.
pub fn is_collection(database: Database, table: Table) -> Bool {
  parent = table.parent() else return true
  database.tables[parent].role is :collection and database.tables[parent].row_count == 1
}

// Returns the collection that a table is, or lies in.
pub fn collection_of(database: Database, table: Size) -> Size {
  if is_collection(database, database.tables[table]) { return table }
  collection_of(database, database.tables[table].parent() else return table)
}

pub fn can_hold_ids(column: Column) -> Bool {
  column.column_type is :integer | :numeral | :text and not column.cells.is_empty()
}

// Ids come before natural keys, so that they win a tie.
pub fn find(database: Database) -> Targets {
  standings = find_standings(database)

  // If every file's list is called `items`, that word means the one in items.json.
  var claimed = Set<List<Text>>()
  for index, standing in standings {
    if not standing.is_wrapped() { continue }
    table = database.tables[index]
    stems = list_stems(table)
    if stems == file_title(table).stems() { claimed.add(stems) }
  }

  var targets = Targets { standings }
  for index, standing in standings {
    table = database.tables[index]
    var titles = List<Title>()
    if standing is :file or standing.is_wrapped() { titles.push(file_title(table)) }
    if standing is not :file and not (standing.is_wrapped() and claimed.has(list_stems(table))) {
      titles.push(title_of(table.source.last_name(), is_file: false))
    }

    titles.retain(title => not title.words.is_empty())
    if table.row_count == 0 { targets.empty.extend(titles) }
    targets.keys.append(keys_in(table, index, standing, titles))
  }

  targets.keys.sort_by(key => not is_among(key.word, id_words))
  targets
}

fn title_of(name: Str, is_file: Bool) -> Title {
  Title { words: name_fit.with_stems(names.words(name)), is_file }
}

fn Title.stems(self) -> List<Text> { @words.map(word => copy word.stem) }

fn file_title(table: Table) -> Title { title_of(table.source.collection, is_file: true) }

// Returns the name of the list, or of the object whose keys are data, that a child table holds.
pub fn list_stems(table: Table) -> List<Text> {
  if table.role is :collection { return [] }
  title_of(table.source.last_name(), is_file: false).stems()
}

fn find_standings(database: Database) -> Map<Size, Standing> {
  var standings = Map<Size, Standing>(), by_document = Map<Size, List<Size>>()
  for index, table in database.tables {
    if not is_collection(database, table) { continue }
    standings[index] = if table.role is :collection { :file } else { :nested }
    if table.parent() is some(document) and table.source.steps is [:member(_), _] {
      by_document.get_or_insert(document, []).push(index)
    }
  }

  for document, tables in by_document {
    if has_id(database.tables[document]) { continue }
    for table in tables { standings[table] = :one_of_several }
    holders = tables.filter(table => holds_objects(database.slots[table]))
    if holders.filter(table => database.tables[table].role is :items(_)) is [list] {
      standings[list] = if holders.size == 1 { :lone_list } else { :list_among_keyed }
    }
  }

  standings
}

// A list of MongoDB's wrappers holds ids or dates.
fn holds_objects(items: Slot) -> Bool {
  record = items.record() else return false
  record.fields.is_empty() or record.fields.any((name, _) => not is_wrapper(name))
}

fn has_id(document: Table) -> Bool {
  titles: List<Title> = [file_title(document)]
  document.columns.any(column => {
    not column.cells.is_empty()
      and column.paths()
        .any(path => key_word(path, titles) is some(word) and is_among(word, id_words))
  })
}

fn keys_in(table: Table, index: Size, standing: Standing, titles: [Title]) -> List<Key> {
  from table

  collection = if standing.is_wrapped() and table.parent() is some(parent) { parent } else { index }
  var keys = List<Key>()
  for column_index, column in table.columns {
    if not can_hold_ids(column) { continue }
    words = Set.of(column.paths().filter_map(path => key_word(path, titles)))
    if words.is_empty() { continue }
    values = column.distinct_cells()
    id = ColumnId { table: index, column: column_index }
    is_credible = words.has("id") or values.size == column.cells.size
    for word in words {
      keys.push(Key {
        id,
        word,
        collection,
        file: table.source.collection,
        standing,
        titles,
        list_stems: list_stems(table),
        values,
        is_data: column.source.ends_in_key(),
        is_credible,
      })
    }
  }

  is_links = is_table_of_links(table, keys)
  for edit key in keys { key.is_in_links = is_links }
  keys
}

// An index such as db.posts_by_author has no fields. In post_authors, author_id looks like the id,
// but it repeats or there's another.
fn is_table_of_links(table: Table, keys: [Key]) -> Bool {
  if table.columns.all(column => column.source.steps_in_row().is_empty()) { return true }
  ids = keys.count(key => key.word is "id" | "key")
  keys.any(key => {
    column = table.columns[key.id.column]
    key.word == "id"
      and names.step_words(column.source.steps_in_row()).size > 1
      and (ids > 1 or key.values.size < column.cells.size)
  })
}

// Returns the word that makes a column a key, such as the "id" of `_id`, or of `userId` in users.
fn key_word(path: Source, titles: [Title]) -> Text? {
  if path.ends_in_key() { return "key" }
  words = names.step_words(path.steps_in_row())
  last = try words.last()
  is_key = is_among(last, id_words) or is_among(last, natural_key_words)
  owner = name_fit.with_stems(words[..words.size - 1])
  is_own = owner.is_empty() or titles.any(title => name_fit.ends_in(title.words, owner))
  if is_key and is_own { last } else { none }
}
