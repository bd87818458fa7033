// Guesses which fields refer to which collections. references.stet checks each guess.
import ./database { Column, ColumnId, Database, Table }
import ./names
import ./references { Proposal, is_in }
import ./resolving { is_column_of }
import ./source { Source }

// A possible reference has too little evidence to be declared, even if it resolves.
pub data Proposals { likely: List<Proposal> = [], possible: List<Proposal> = [] }

// A column that may identify the documents of a collection. One that's called "id" or has no
// repeats is credible. Any other, such as the email of an order, is more likely a reference itself.
data Key {
  id: ColumnId,
  word: Text,
  collection_stems: List<Text>,
  values: Set<Text>,
  is_credible: Bool,
}

// Why a field may refer to a key, from the weakest reason to the strongest. Small numbers match by
// chance all the time, so `id_suffix` is never enough.
type Evidence = id_suffix | distinctive_values | related_name | same_name

data Candidate { key: ColumnId, evidence: Evidence, hits: Int, has_type: Bool }

const id_words = "id ids uid uids uuid guid key keys ref refs"
const natural_key_words = "slug code sku isbn email username handle name"
const people_stems = "user person account member"
const role_words = "author owner creator by assignee sender recipient follower following friend"

// A field that its name doesn't explain is first tried on about this many values.
const sample_size = 200

pub spec fn are_columns_of(database: Database, columns: [ColumnId], field: Source) -> Bool {
  every id in columns {
    is_in(database, id) and is_column_of(database.tables[id.table].columns[id.column].source, field)
  }
}

pub fn propose(database: Database) -> Proposals {
  // A column is judged by the whole field that it came from.
  claim every proposal in result.likely {
    are_columns_of(database, proposal.columns, proposal.field)
  }

  keys = find_keys(database)
  var proposals = Proposals {}
  for source, columns in group_by_field(database) {
    field = Field {
      database,
      source,
      columns,
      is_key: keys.any(key => key.is_credible and columns.has(key.id)),
    }

    var candidates = keys.filter_map(key => field.candidate(key))
    candidates.sort_by(
      candidate => (-Int(candidate.evidence), -candidate.hits, not candidate.has_type)
    )
    best = candidates.first() else continue
    ties = candidates.filter(other => other.evidence == best.evidence and other.hits == best.hits)
    if best.evidence is :id_suffix or ties.any(other => other.key.table != best.key.table) {
      proposals.possible.append(ties.map(tie => Proposal { field: source, columns, key: tie.key }))
    } else {
      proposals.likely.push(Proposal { field: source, columns, key: best.key })
    }
  }

  proposals
}

fn is_among(word: Str, list: Str) -> Bool { list.words().has(word) }

// A whole database in one document has its collections one level down.
fn is_collection(database: Database, table: Table) -> Bool {
  parent = table.parent() else return true
  database.tables[parent].role is :collection and database.tables[parent].row_count == 1
}

fn can_hold_ids(column: Column) -> Bool {
  column.column_type is :integer | :numeral | :text and not column.cells.is_empty()
}

// Ids come before natural keys, so that they win a tie.
fn find_keys(database: Database) -> List<Key> {
  var keys = List<Key>()
  for index, table in database.tables {
    if not is_collection(database, table) { continue }
    collection_stems = names.words(table.source.last_name()).map(word => names.stem(word))
    for column_index, column in table.columns {
      if not can_hold_ids(column) { continue }
      word = key_word(column, collection_stems) else continue
      var values = Set<Text>()
      for cell in column.cells { values.add(cell.text) }
      id = ColumnId { table: index, column: column_index }
      is_credible = word == "id" or values.size == column.cells.size
      keys.push(Key { id, word, collection_stems, values, is_credible })
    }
  }

  keys.sort_by(key => not is_among(key.word, id_words))
  keys
}

// Returns the word that makes a column a key, such as the "id" of `_id`, or of `userId` in users.
fn key_word(column: Column, collection_stems: [Text]) -> Text? {
  if column.source.steps is [.., :key] { return "key" }
  words = names.step_words(column.source.steps_in_row())
  last = try words.last()
  is_key = is_among(last, id_words) or is_among(last, natural_key_words)
  is_own = collection_stems.ends_with(words[..words.size - 1].map(word => names.stem(word)))
  if is_key and is_own { last } else { none }
}

// A field's values may be bare, wrapped as MongoDB wraps them, or in a list.
fn field_of(column: Column) -> Source {
  claim is_column_of(column.source, result)

  steps = column.source.steps
  last = steps.find_last_where(step => step.enters_field())
  column.source.cut_to(last.map(at => at + 1) else 0)
}

fn group_by_field(database: Database) -> Map<Source, List<ColumnId>> {
  claim every field, columns in result { are_columns_of(database, columns, field) }

  var fields = Map<Source, List<ColumnId>>()
  for table_index, table in database.tables {
    for index, column in table.columns {
      if column.cells.is_empty() { continue }
      fields.get_or_insert(field_of(column), [])
        .push(ColumnId { table: table_index, column: index })
    }
  }

  fields
}

data Field { database: read Database, source: read Source, columns: [ColumnId], is_key: Bool }

fn Field.candidate(self, key: Key) -> Candidate? {
  if not @columns.any(id => can_hold_ids(@database.column(id))) or @is_copy_of(key) { return none }
  if @is_key and @columns[0].table == key.id.table { return none }
  (subject, has_suffix) = @subject(key)

  // `category` may refer to a category by name, but `author.name` is just a copy of one.
  if key.word == "name" and has_suffix { return none }
  evidence = try @evidence(key, subject, has_suffix)
  if not key.is_credible and evidence is not :same_name { return none }

  // A name like user_id is worth a line in the report even if nothing resolves.
  if not (evidence is :same_name and has_suffix) {
    (sample_hits, tried) = @count_hits(key, sample_size)
    if sample_hits * 2 < tried { return none }
  }

  key_type = @database.column(key.id).column_type
  Candidate {
    key: key.id,
    evidence,
    hits: @count_hits(key, Size.largest()).0,
    has_type: @columns.all(id => @database.column(id).column_type == key_type),
  }
}

// As when legacy_id repeats its own row's id.
fn Field.is_copy_of(self, key: Key) -> Bool {
  target = @database.column(key.id)
  @columns.any(id => {
    id.table == key.id.table
      and @database.column(id).cells.all(cell => target.cell_at(cell.row) == cell.text[..])
  })
}

// Returns the field's words without the suffix of `user_id` or `user_email`, and whether it had
// one.
fn Field.subject(self, key: Key) -> (List<Text>, Bool) {
  // The name of an object whose keys are data describes those keys, and not their values.
  if @source.steps is [.., :entry] { return ([], false) }
  var words = names.step_words(@source.steps)
  has_suffix = words.last() is some(last) and (is_among(last, id_words) or last == key.word)
  if has_suffix { _ = words.pop() }
  (words, has_suffix)
}

fn Field.evidence(self, key: Key, subject: [Text], has_suffix: Bool) -> Evidence? {
  column = @database.column(@columns[0])
  stems = subject.map(word => names.stem(word))
  last = stems.last() else ""
  collection = key.collection_stems.last() else return none

  // A lone number called `posts` is a count of them.
  is_single = column.source.steps_in_row().size > 0
  is_count = is_single and not has_suffix and names.is_plural(subject.last() else "")
  if not is_count {
    if stems.ends_with(key.collection_stems) { return :same_name }
    if last == collection or last == "{collection}id" { return :related_name }
    is_role = role_words.words().any(word => names.stem(word) == last)
    if is_role and is_among(collection, people_stems) { return :related_name }
    if last == "parent" and @columns[0].table == key.id.table { return :related_name }
  }

  // Names repeat across collections by chance. And one collection's key only refers to another's
  // if the other has more, or two with the same ids would each refer to the other.
  if key.word == "name" or (@is_key and has_as_many_values(column, key)) { return none }
  if column.cells.first_items(sample_size).any(cell => is_distinctive(cell.text)) {
    return :distinctive_values
  }

  if has_suffix and not @is_key { :id_suffix } else { none }
}

fn has_as_many_values(column: Column, key: Key) -> Bool {
  column.cells.size >= key.values.size
    and Set.of(column.cells.map(cell => cell.text[..])).size >= key.values.size
}

fn is_distinctive(cell: Str) -> Bool {
  cell.size >= 7 or cell.bytes.any(byte => byte.is_letter() or byte >= 128)
}

// Returns how many of up to about `limit` values in each column are in the key, and how many it
// tried.
fn Field.count_hits(self, key: Key, limit: Int) -> (Int, Int) {
  var hits = 0, tried = 0
  for id in @columns {
    cells = @database.column(id).cells
    for at in 0..cells.size by cells.size.ceil_div(limit) {
      tried += 1
      if key.values.has(cells[at].text) { hits += 1 }
    }
  }

  (hits, tried)
}
