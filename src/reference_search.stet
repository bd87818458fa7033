// Guesses which fields refer to which collections. references.stet checks each guess.
import ./database { Column, ColumnId, Database, Table }
import ./groups
import ./names
import ./references { Proposal, is_in }
import ./resolving { is_column_of, is_path_of }
import ./source { Source }

// A possible reference has too little evidence to be declared, even if it resolves.
pub data Proposals { likely: List<Proposal> = [], possible: List<Proposal> = [] }

// A column that may identify the documents of a collection. One that's called "id" or has no
// repeats is credible. Any other, such as the email of an order, is more likely a reference itself.
data Key {
  id: ColumnId,
  word: Text,
  collection_stems: List<Text>,
  values: Set<Text>,
  is_credible: Bool,
}

// Why a field may refer to a key, from the weakest reason to the strongest. Small numbers match by
// chance all the time, so `id_suffix` is never enough.
type Evidence = id_suffix | distinctive_values | related_name | same_name

data Candidate { key: ColumnId, evidence: Evidence, hits: Int, has_type: Bool }

const id_words = "id ids uid uids uuid guid key keys ref refs"
const natural_key_words = "slug code sku isbn email username handle name"
const people_stems = "user person account member"
const role_words = "author owner creator by assignee sender recipient follower following friend"

// A field that its name doesn't explain is first tried on about this many values.
const sample_size = 200

pub spec fn are_columns_of(database: Database, columns: [ColumnId], fields: [Source]) -> Bool {
  every id in columns {
    is_in(database, id) and every path: Source {
      if is_path_of(path, database.tables[id.table].columns[id.column]) {
        any field in fields { is_column_of(path, field) }
      }
    }
  }
}

pub fn propose(database: Database) -> Proposals {
  // A column is judged by the whole of each field that it came from.
  claim every proposal in result.likely {
    are_columns_of(database, proposal.columns, proposal.fields)
  }

  keys = find_keys(database)
  var proposals = Proposals {}
  for columns in group_by_field(database) {
    fields = fields_of(database, columns)
    candidates = rank_candidates(database, keys, fields, columns)
    best = candidates.first() else continue
    var ties = List<ColumnId>()
    for other in candidates {
      if other.evidence == best.evidence and other.hits == best.hits { ties.push_unique(other.key) }
    }

    if best.evidence is :id_suffix or ties.any(key => key.table != best.key.table) {
      proposals.possible.append(ties.map(key => Proposal { fields, columns, key }))
    } else {
      proposals.likely.push(Proposal { fields, columns, key: best.key })
    }
  }

  proposals
}

// Any of the fields that are merged may be the evidence. The best candidate comes first.
fn rank_candidates(
  database: Database,
  keys: [Key],
  fields: [Source],
  columns: [ColumnId],
) -> List<Candidate> {
  is_key = keys.any(key => key.is_credible and columns.has(key.id))
  paths = columns.flat_map(id => database.column(id).paths())
  named = fields.map(source => {
    path = paths.first_where(other => field_of(other) == source) else panic("a field has a column")
    Field { database, source, columns, is_key, is_single: path.steps_in_row().size > 0 }
  })

  var candidates = List<Candidate>()
  for key in keys {
    for field in named {
      if field.candidate(key) is some(candidate) { candidates.push(candidate) }
    }
  }

  candidates.sort_by(
    candidate => (-Int(candidate.evidence), -candidate.hits, not candidate.has_type)
  )
  candidates
}

fn is_among(word: Str, list: Str) -> Bool { list.words().has(word) }

// A whole database in one document has its collections one level down.
pub fn is_collection(database: Database, table: Table) -> Bool {
  parent = table.parent() else return true
  database.tables[parent].role is :collection and database.tables[parent].row_count == 1
}

pub fn can_hold_ids(column: Column) -> Bool {
  column.column_type is :integer | :numeral | :text and not column.cells.is_empty()
}

// Ids come before natural keys, so that they win a tie.
fn find_keys(database: Database) -> List<Key> {
  var keys = List<Key>()
  for index, table in database.tables {
    if not is_collection(database, table) { continue }
    collection_stems = names.words(table.source.last_name()).map(word => names.stem(word))
    for column_index, column in table.columns {
      if not can_hold_ids(column) { continue }
      words = Set.of(column.paths().filter_map(path => key_word(path, collection_stems)))
      if words.is_empty() { continue }
      var values = Set<Text>()
      for cell in column.cells { values.add(cell.text) }
      id = ColumnId { table: index, column: column_index }
      is_credible = words.has("id") or values.size == column.cells.size
      for word in words {
        keys.push(Key { id, word, collection_stems, values, is_credible })
      }
    }
  }

  keys.sort_by(key => not is_among(key.word, id_words))
  keys
}

// Returns the word that makes a column a key, such as the "id" of `_id`, or of `userId` in users.
fn key_word(path: Source, collection_stems: [Text]) -> Text? {
  if path.steps is [.., :key] { return "key" }
  words = names.step_words(path.steps_in_row())
  last = try words.last()
  is_key = is_among(last, id_words) or is_among(last, natural_key_words)
  is_own = collection_stems.ends_with(words[..words.size - 1].map(word => names.stem(word)))
  if is_key and is_own { last } else { none }
}

// A field's values may be bare, wrapped as MongoDB wraps them, or in a list.
pub fn field_of(path: Source) -> Source {
  claim is_column_of(path, result)

  last = path.steps.find_last_where(step => step.enters_field())
  path.cut_to(last.map(at => at + 1) else 0)
}

pub fn fields_of(database: Database, columns: [ColumnId]) -> List<Source> {
  claim are_columns_of(database, columns, result)

  var fields = List<Source>()
  for id in columns {
    paths = database.column(id).paths()
    for done, path in paths {
      invariant every earlier in paths[..done] {
        any field in fields { is_column_of(earlier, field) }
      }

      fields.push_unique(field_of(path))
    }
  }

  fields
}

// Returns the columns of each field. A merge makes one field of all that it takes values from.
pub fn group_by_field(database: Database) -> List<List<ColumnId>> {
  merged = database.tables.flat_map(table => {
    table.columns.filter_map(column => (try column.merge).paths.map(field_of))
  })

  var leaders = Map<Source, Source>()
  for group in groups.join(merged) {
    for field in group { leaders[field] = group[0] }
  }

  var fields = Map<Source, List<ColumnId>>()
  for table_index, table in database.tables {
    for index, column in table.columns {
      if column.cells.is_empty() { continue }
      field = field_of(column.source)
      fields.get_or_insert(leaders.get(field) else field, [])
        .push(ColumnId { table: table_index, column: index })
    }
  }

  fields.values()
}

// `is_single` says that a row has the field once, as it doesn't a list's items.
data Field {
  database: read Database,
  source: Source,
  columns: [ColumnId],
  is_key: Bool,
  is_single: Bool,
}

fn Field.candidate(self, key: Key) -> Candidate? {
  if not @columns.any(id => can_hold_ids(@database.column(id))) or @is_copy_of(key) { return none }
  if @is_key and @columns[0].table == key.id.table { return none }
  (subject, has_suffix) = @subject(key)

  // `category` may refer to a category by name, but `author.name` is just a copy of one.
  if key.word == "name" and has_suffix { return none }
  evidence = try @evidence(key, subject, has_suffix)
  if not key.is_credible and evidence is not :same_name { return none }

  // A name like user_id is worth a line in the report even if nothing resolves.
  if not (evidence is :same_name and has_suffix) {
    (sample_hits, tried) = @count_hits(key, sample_size)
    if sample_hits * 2 < tried { return none }
  }

  key_type = @database.column(key.id).column_type
  Candidate {
    key: key.id,
    evidence,
    hits: @count_hits(key, Size.largest()).0,
    has_type: @columns.all(id => @database.column(id).column_type == key_type),
  }
}

// As when legacy_id repeats its own row's id.
fn Field.is_copy_of(self, key: Key) -> Bool {
  target = @database.column(key.id)
  @columns.any(id => {
    id.table == key.id.table
      and @database.column(id).cells.all(cell => target.cell_at(cell.row) == cell.text[..])
  })
}

// Returns the field's words without the suffix of `user_id` or `user_email`, and whether it had
// one.
fn Field.subject(self, key: Key) -> (List<Text>, Bool) {
  // The name of an object whose keys are data describes those keys, and not their values.
  if @source.steps is [.., :entry] { return ([], false) }
  var words = names.step_words(@source.steps)
  has_suffix = words.last() is some(last) and (is_among(last, id_words) or last == key.word)
  if has_suffix { _ = words.pop() }
  (words, has_suffix)
}

fn Field.evidence(self, key: Key, subject: [Text], has_suffix: Bool) -> Evidence? {
  column = @database.column(@columns[0])
  stems = subject.map(word => names.stem(word))
  last = stems.last() else ""
  collection = key.collection_stems.last() else return none

  // A lone number called `posts` is a count of them.
  is_count = @is_single and not has_suffix and names.is_plural(subject.last() else "")
  if not is_count {
    if stems.ends_with(key.collection_stems) { return :same_name }
    if last == collection or last == "{collection}id" { return :related_name }
    is_role = role_words.words().any(word => names.stem(word) == last)
    if is_role and is_among(collection, people_stems) { return :related_name }
    if last == "parent" and @columns[0].table == key.id.table { return :related_name }
  }

  // Names repeat across collections by chance. And one collection's key only refers to another's
  // if the other has more, or two with the same ids would each refer to the other.
  if key.word == "name" or (@is_key and has_as_many_values(column, key)) { return none }
  if column.cells.first_items(sample_size).any(cell => is_distinctive(cell.text)) {
    return :distinctive_values
  }

  if has_suffix and not @is_key { :id_suffix } else { none }
}

fn has_as_many_values(column: Column, key: Key) -> Bool {
  column.cells.size >= key.values.size
    and Set.of(column.cells.map(cell => cell.text[..])).size >= key.values.size
}

fn is_distinctive(cell: Str) -> Bool {
  cell.size >= 7 or cell.bytes.any(byte => byte.is_letter() or byte >= 128)
}

// Returns how many of up to about `limit` values in each column are in the key, and how many it
// tried.
fn Field.count_hits(self, key: Key, limit: Int) -> (Int, Int) {
  var hits = 0, tried = 0
  for id in @columns {
    cells = @database.column(id).cells
    for at in 0..cells.size by cells.size.ceil_div(limit) {
      tried += 1
      if key.values.has(cells[at].text) { hits += 1 }
    }
  }

  (hits, tried)
}
