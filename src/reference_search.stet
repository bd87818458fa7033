// Guesses which fields refer to which collections. references.stet checks each guess.
import ./database { ColumnId, Database }
import ./field_columns { are_columns_of, field_of, fields_of }
import ./name_fit { Fit }
import ./names
import ./reference_cells { FieldCells }
import ./reference_keys { Key, Targets, Title, collection_of, id_words, is_among }
import ./references { Proposal }
import ./source { Source }

// A possible reference has too little evidence to be declared, even if it resolves.
pub data Proposals { likely: List<Proposal> = [], possible: List<Proposal> = [] }

// Why a field may refer to a key, from the weakest reason to the strongest. Small numbers match by
// chance all the time, so `id_suffix` is never enough.
type Evidence = id_suffix | distinctive_values | related_name | same_name

// A key that a field may refer to, before its values are counted. It has a fit if the evidence is
// the name.
data Guess { field: read Field, key: read Key, evidence: Evidence, fit: Fit? }

data Candidate { key: ColumnId, collection: Size, evidence: Evidence, hits: Int, has_type: Bool }

const people_stems = "user person account member"
const role_words = "author owner creator by assignee sender recipient follower following friend"

pub fn propose(database: Database) -> Proposals {
  // A column is judged by the whole of each field that it came from.
  claim every proposal in result.likely {
    are_columns_of(database, proposal.columns, proposal.fields)
  }

  targets = reference_keys.find(database)
  var proposals = Proposals {}
  for columns in field_columns.group_by_field(database) {
    fields = fields_of(database, columns)
    candidates = rank_candidates(database, targets, fields, columns)
    best = candidates.first() else continue
    var ties = List<ColumnId>(), has_rival = false
    for other in candidates {
      if other.evidence != best.evidence or other.hits != best.hits { continue }
      ties.push_unique(other.key)
      if other.collection != best.collection { has_rival = true }
    }

    if best.evidence is :id_suffix or has_rival {
      proposals.possible.append(ties.map(key => Proposal { fields, columns, key }))
    } else {
      proposals.likely.push(Proposal { fields, columns, key: best.key })
    }
  }

  proposals
}

// Any of the fields that are merged may be the evidence. The best candidate comes first.
fn rank_candidates(
  database: Database,
  targets: Targets,
  fields: [Source],
  columns: [ColumnId],
) -> List<Candidate> {
  is_key = targets.keys.any(key => key.is_credible and columns.has(key.id))
  named = fields.map(source => Field.new(database, targets, source, columns, is_key))
  var guesses = List<Guess>()
  for key in targets.keys {
    for field in named {
      if field.guess(key) is some(guess) { guesses.push(guess) }
    }
  }

  // The names are settled before the values are counted, or a missing id would move the reference.
  fits = guesses.filter_map(guess => guess.fit) + named.flat_map(field => field.idle_fits(targets))
  best_fit = fits.max() else name_fit.hint
  best_ranks = find_best_ranks(guesses, best_fit)

  // What displaces a plausible guess is worth a line in the report, however little resolves.
  displaces = guesses.any(guess => guess.is_beaten(best_fit, best_ranks) and guess.is_plausible())
  var candidates = List<Candidate>()
  for guess in guesses {
    if guess.is_beaten(best_fit, best_ranks) { continue }
    if (displaces and guess.fit is not none) or guess.is_plausible() {
      candidates.push(guess.candidate())
    }
  }

  candidates.sort_by(
    candidate => (-Int(candidate.evidence), -candidate.hits, not candidate.has_type)
  )
  candidates
}

// For each collection in which the field fits several keys, returns the best rank of one that holds
// any of its values.
fn find_best_ranks(guesses: [Guess], best_fit: Fit) -> Map<Size, Int> {
  var counts = Map<Size, Int>(), ranks = Map<Size, Int>()
  for guess in guesses {
    if guess.fit == best_fit { counts.increment(guess.key.collection) }
  }

  for guess in guesses {
    collection = guess.key.collection
    if guess.fit != best_fit or counts[collection] == 1 { continue }
    rank = guess.id_rank()
    if rank > (ranks.get(collection) else 0) and guess.field.cells.have_any_in(guess.key) {
      ranks[collection] = rank
    }
  }

  ranks
}

fn is_role(stem: Str) -> Bool { role_words.words().any(word => names.stem(word) == stem) }

data Field {
  database: read Database,
  columns: [ColumnId],
  cells: FieldCells,
  words: List<Text>,
  stems: List<Text>,
  table: Size,
  list_stems: List<Text>,
  row_word_count: Size,        // How many of its words come after the last list.
  home: Size,                  // The collection that it's in.
  outer_count: Size,           // How many of its words only name that collection.
  is_among_collections: Bool,  // It's a named field in one of a document's several collections.
  is_key: Bool,
  is_single: Bool,  // A row has the field once, as it doesn't a list's items.
}

fn Field.new(
  database: Database,
  targets: Targets,
  source: Source,
  columns: [ColumnId],
  is_key: Bool,
) -> Field {
  from database, columns

  for id in columns {
    paths = database.column(id).paths()
    path = paths.first_where(other => field_of(other) == source) else continue
    home = collection_of(database, id.table)
    outer = database.tables[home].source.steps

    // The `roles` of db.roles[].id is no more a part of the field's name than a file's name is. But
    // db.user_ids[] has no other name.
    is_named = source.steps.count(step => step.field_name() is not none) > 1
    standing = targets.standings[home]
    start = if is_named and standing.is_top_level() { outer.size } else { 0 }

    // The name of an object whose keys are data describes those keys, and not their values.
    steps = if source.steps is [.., :entry] { source.steps[..0] } else { source.steps[start..] }
    words = names.step_words(steps)
    return Field {
      database,
      columns,
      cells: FieldCells { database, columns },
      stems: words.map(word => names.stem(word)),
      words,
      table: id.table,
      list_stems: reference_keys.list_stems(database.tables[id.table]),
      row_word_count: names.step_words(path.steps_in_row()).size,
      home,
      outer_count: names.step_words(outer[start..]).size,
      is_among_collections: is_named and standing is :list_among_keyed | :one_of_several,
      is_key,
      is_single: path.steps_in_row().size > 0,
    }
  }

  panic("a field has a column")
}

fn Field.guess(self, key: Key) -> Guess? {
  if not @cells.can_be_ids() or @cells.are_copy_of(key) { return none }
  if key.titles.is_empty() or (@is_key and @columns[0].table == key.id.table) { return none }
  (subject, has_suffix) = @subject(key.word)

  // `category` may refer to a category by name, but `author.name` is just a copy of one.
  if key.word == "name" and has_suffix { return none }
  var named: Evidence? = none, fit = name_fit.hint
  for title in key.titles {
    if @is_namesake(key, title, has_suffix) { continue }
    evidence = @name_evidence(key, title, subject, has_suffix) else continue
    if named is not some(:same_name) { named = evidence }
    fit = max(fit, @fit_to(key, title))
  }

  if not key.is_credible and named is not some(:same_name) { return none }
  if named is some(evidence) { return Guess { field: self, key, evidence, fit } }
  Guess { field: self, key, evidence: try @value_evidence(key, has_suffix), fit: none }
}

// All that posts.data[].id says of users.data[].id is that their lists have one name. But
// orders.items[].id may mean the file items.json, and teams.users[] any list of users.
fn Field.is_namesake(self, key: Key, title: Title, has_suffix: Bool) -> Bool {
  if @list_stems.is_empty() or @list_stems != key.list_stems { return false }
  if @row_word_count != (if has_suffix { 1 } else { 0 }) { return false }
  (file, key_file) =
    (@database.tables[@table].source.collection, @database.tables[key.id.table].source.collection)
  if file == key_file and (@is_among_collections or not key.standing.is_wrapped()) { return false }
  is_collection = @table == @home
  if title.is_file { is_collection and has_suffix } else { is_collection or has_suffix }
}

// Returns the field's words without the suffix of `user_id` or `user_email`, and whether it had
// one.
fn Field.subject(self, key_word: Str) -> ([Text], Bool) {
  from self

  has_suffix = @words.last() is some(last) and (is_among(last, id_words) or last == key_word)
  (if has_suffix { @words[..@words.size - 1] } else { @words[..] }, has_suffix)
}

// The words of blog.data.posts[].tag_id don't name post_tags, since `posts` only says where it is.
fn Field.fit(self, subject: [Text], collection: [Text]) -> Fit {
  own = if @outer_count < subject.size { subject[@outer_count..] } else { subject }
  name_fit.between(own, collection)
}

fn Field.fit_to(self, key: Key, title: Title) -> Fit {
  (subject, has_suffix) = @subject(key.word)
  var fit = @fit(subject, title.words)

  // Neither friends.friend nor db.user_posts.*.(key) names its own collection, and nor does
  // `author` name post_authors.
  is_home = key.id.table == @home
  is_link = is_home or (key.is_in_links and not fit.is_whole)
  if (is_link and ends_in_role(subject)) or (is_home and subject.size <= @outer_count) {
    fit = name_fit.hint
  }

  names_key = has_suffix and not is_among(@words[subject.size], id_words)
  if names_key { fit.with_key_name() } else { fit }
}

fn ends_in_role(words: [Text]) -> Bool { is_role(names.stem(words.last() else "")) }

// A collection that the field names whole counts though it has no key to offer, because it's empty
// or the field is its key. But friends.friend_id is still a user's id.
fn Field.idle_fits(self, targets: Targets) -> List<Fit> {
  (subject, _) = @subject("id")
  var fits = targets.empty.map(words => @fit(subject, words))
  if @outer_count < subject.size and not ends_in_role(subject) {
    for key in targets.keys {
      if @columns.has(key.id) {
        fits.append(key.titles.map(title => @fit(subject, title.words)))
      }
    }
  }

  fits.filter(fit => fit.is_whole)
}

fn Field.name_evidence(
  self,
  key: Key,
  title: Title,
  subject: [Text],
  has_suffix: Bool,
) -> Evidence? {
  stems = @stems[..subject.size]
  last = try stems.last()
  collection = try title.stems.last()

  // A lone number called `posts` is a count of them.
  if @is_single and not has_suffix and names.is_plural(subject.last() else "") { return none }
  if stems.ends_with(title.stems) { return :same_name }
  if last == collection or last.strip_suffix("id") == collection { return :related_name }
  if is_among(collection, people_stems) and is_role(last) { return :related_name }
  if last == "parent" and @columns[0].table == key.id.table { :related_name } else { none }
}

fn Field.value_evidence(self, key: Key, has_suffix: Bool) -> Evidence? {
  // Names repeat across collections by chance. And one collection's key only refers to another's
  // if the other has more, or two with the same ids would each refer to the other.
  if key.word == "name" or (@is_key and @cells.have_as_many_values_as(key)) { return none }
  if @cells.are_distinctive() { return :distinctive_values }
  if has_suffix and not @is_key { :id_suffix } else { none }
}

// Among one collection's keys, product_id means `id` before `uuid`, and that before `code`.
fn Guess.id_rank(self) -> Int {
  last = @field.stems.last() else ""
  is_glued = @key.titles.any(title => last.strip_suffix("id") == title.stems.last())
  suffix = if is_glued { "id" } else { last }
  if not is_among(suffix, id_words) or not is_among(@key.word, id_words) { return 0 }
  is_data = @field.database.column(@key.id).source.ends_in_key()
  if is_data or names.stem(@key.word) == suffix { 2 } else { 1 }
}

fn Guess.is_beaten(self, best_fit: Fit, best_ranks: Map<Size, Int>) -> Bool {
  fit = @fit else return false
  fit < best_fit or (best_ranks.get(@key.collection) is some(best) and @id_rank() < best)
}

fn Guess.is_plausible(self) -> Bool {
  // A name like user_id is worth a line in the report even if nothing resolves.
  if @evidence is :same_name and @field.subject(@key.word).1 { return true }
  @field.cells.are_mostly_in(@key)
}

fn Guess.candidate(self) -> Candidate {
  Candidate {
    key: @key.id,
    collection: @key.collection,
    evidence: @evidence,
    hits: @field.cells.count_in(@key),
    has_type: @field.cells.have_type_of(@key),
  }
}
