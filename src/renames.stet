// Notices fields that were probably renamed: documents have one or the other, and something ties
// the two together. This is only a guess, so merging them is left to the user.
import ./column_type { Kind }
import ./database { Database, Record, Slot }
import ./field_columns { field_of }
import ./groups { Groups }
import ./names
import ./presence { Presence }
import ./source { Source, Step }

// One name for a field. It's a column of the table, or else a child table. A merged column has
// several paths.
pub data Spelling { paths: List<Source>, name: Text, is_column: Bool, row_count: Int }

pub table Clue | weight: Int | phrase: Str {
  same_words   | 8           | "the names have the same words"
  similar_name | 4           | "the names are similar"
  same_values  | 2           | "they hold the same values"
  succession   | 1           | "one starts where the other stops"
}

pub data Rename { table: Size, older: Spelling, newer: Spelling, clues: List<Clue> }

// One step of a path, from a nested object to its field.
data Level { object_path: Str, object: read Record, field: Text }

data Name { steps: List<Step>, words: List<Text>, levels: List<Level> }

// Where one name occurs in a table. `merged` has all the paths of any merge that this one is in.
data Trail {
  spelling: Spelling,
  names: List<Name>,
  merged: List<Source>,
  kind: Kind,
  presence: Presence,
}

data Pair { older: Size, newer: Size, clues: List<Clue> }

// With fewer rows than this under either name, only the names themselves count as a clue.
const min_rows = 3

pub fn find(database: Database) -> List<Rename> {
  var renames = List<Rename>()
  for index, table in database.tables {
    trails = trails_in(database, index).sorted_by(trail => trail.presence.middle_row())
    for pair in best_pairs(trails, table.row_count) {
      (older, newer) = (trails[pair.older].spelling, trails[pair.newer].spelling)
      renames.push(Rename { table: index, older, newer, clues: pair.clues })
    }
  }

  renames
}

fn trails_in(database: Database, table: Size) -> List<Trail> {
  var trails = List<Trail>()
  for column in database.tables[table].columns {
    paths = column.paths()
    trails.push(Trail {
      spelling: Spelling {
        paths,
        name: column.name,
        is_column: true,
        row_count: column.cells.size,
      },
      names: names_of(database, table, paths),
      merged: column.merge?.paths else [],
      kind: column.column_type.kind,
      presence: presence.of_column(column),
    })
  }

  for child in database.tables {
    if child.parent() != table { continue }
    parents = presence.of_child(child)
    source = child.source.cut_to(child.source.steps.size - 1)
    spelling = Spelling {
      paths: [source],
      name: child.name,
      is_column: false,
      row_count: parents.rows.size,
    }

    kind: Kind = if child.role is :items(_) { :list } else { :object }
    merged = trails.first_where(trail => trail.merged.has(source))?.merged else []
    spelled = names_of(database, table, [source])
    trails.push(Trail { spelling, names: spelled, merged, kind, presence: parents })
  }

  trails.retain(trail => not trail.presence.rows.is_empty() and not trail.names.is_empty())
  trails
}

fn names_of(database: Database, table: Size, paths: [Source]) -> List<Name> {
  from database

  paths
    .map(path => Name {
      steps: path.steps,
      words: names.step_words(path.steps_in_row()),
      levels: levels_of(database.slots[table], path.steps_in_row()),
    })
    .filter(name => not name.words.is_empty())
}

// The row itself isn't a nested object, and nor is one of MongoDB's wrappers.
fn levels_of(row: Slot, steps: [Step]) -> List<Level> {
  from row

  var levels = List<Level>()
  var slot: read Slot = row
  for depth, step in steps {
    :member(field) = step else break
    object = slot.record() else break
    if depth > 0 and step.enters_field() {
      levels.push(Level { object_path: slot.path, object, field })
    }

    slot = object.fields.get(field) else break
  }

  levels
}

fn average_size(field: Presence) -> Int {
  field.cells().sum(cell => cell.text.size) / field.rows.size
}

// A name has at most one successor and one predecessor, so the best-supported pairs go first.
fn best_pairs(trails: [Trail], row_count: Int) -> List<Pair> {
  var pairs = List<Pair>()
  for newer in 0..trails.size {
    for older in 0..newer {
      clues = clues_for(trails[older], trails[newer], row_count)
      if not clues.is_empty() { pairs.push(Pair { older, newer, clues }) }
    }
  }

  pairs.sort_by(pair => {
    older = trails[pair.older].presence
    newer = trails[pair.newer].presence
    size_gap = (average_size(newer) - average_size(older)).abs()
    (-pair.clues.sum(clue => clue.weight), size_gap, newer.middle_row() - older.middle_row())
  })

  var chosen = List<Pair>(), families = families_by_field(trails)
  for pair in pairs {
    if chosen.any(other => other.older == pair.older or other.newer == pair.newer) { continue }
    would_cross = families.containing(pair.older).any(older => {
      families.containing(pair.newer).any(newer => are_crossed(trails[older], trails[newer]))
    })

    if would_cross { continue }
    chosen.push(pair)
    families.join(pair.older, pair.newer)
  }

  chosen
}

// A family is the trails that one suggested merge would hold. It starts as one field's shapes, and
// each rename joins two families.
fn families_by_field(trails: [Trail]) -> Groups {
  var families = Groups.new(trails.size)
  var first_trails = Map<Source, Size>()
  for at, trail in trails {
    for path in trail.spelling.paths {
      families.join(first_trails.get_or_insert(field_of(path), at), at)
    }
  }

  families
}

fn are_crossed(older: Trail, newer: Trail) -> Bool {
  older.names.any(
    first => newer.names.any(second => cross_at_any_level(first.levels, second.levels))
  )
}

// Paths of different depths are lined up from where they part, and also from their ends.
fn cross_at_any_level(first: [Level], second: [Level]) -> Bool {
  ([one, ..], [other, ..]) = (first, second) else return false
  if one.object_path == other.object_path and one.field == other.field {
    return cross_at_any_level(first[1..], second[1..])
  }

  for at in 0..min(first.size, second.size) {
    if first[at].crosses(second[at]) { return true }
    if first[first.size - 1 - at].crosses(second[second.size - 1 - at]) { return true }
  }

  false
}

// If coords and location both have a lat, then neither one's lat is the other's lng.
fn Level.crosses(self, other: Level) -> Bool {
  @object_path != other.object_path
    and @field != other.field
    and (other.object.fields.has(@field) or @object.fields.has(other.field))
}

fn clues_for(older: Trail, newer: Trail, row_count: Int) -> List<Clue> {
  var clues = List<Clue>()

  if not older.merged.is_empty() and older.merged == newer.merged { return clues }
  if not any_two_names(older, newer, (_, _) => true) { return clues }
  overlap = older.presence.agreeing_overlap(newer.presence) else return clues
  (old_only, new_only) = (older.presence.rows.size - overlap, newer.presence.rows.size - overlap)
  if old_only == 0 or new_only == 0 { return clues }

  has_same_words = any_two_names(older, newer, (a, b) => a.join("") == b.join(""))
  if has_same_words { clues.push(:same_words) }
  if older.kind != newer.kind { return clues }

  // Two rare fields would seldom meet anyway, so it shows nothing that they don't.
  covered = old_only + new_only + overlap
  are_kept_apart = covered * 2 >= row_count or old_only * new_only >= 3 * row_count
  if not has_same_words
      and are_kept_apart
      and any_two_names(older, newer, (a, b) => are_similar(a, b)) {
    clues.push(:similar_name)
  }

  if min(old_only, new_only) < min_rows { return clues }
  if covered * 20 >= row_count * 19 and share_values(older, newer) { clues.push(:same_values) }
  if is_succession(older.presence.rows, newer.presence.rows, overlap) { clues.push(:succession) }
  clues
}

// A field that kept its name and changed its shape wasn't renamed, so a path inside another is
// never compared with it.
fn any_two_names(older: Trail, newer: Trail, is_match: fn([Text], [Text]) -> Bool) -> Bool {
  older.names.any(first => newer.names.any(second => {
    not first.steps.starts_with(second.steps)
      and not second.steps.starts_with(first.steps)
      and is_match(first.words, second.words)
  }))
}

// One name has a word more, as with name and full_name, or they differ in a word that's misspelled
// or shortened, as with qty and quantity.
fn are_similar(first: [Text], second: [Text]) -> Bool {
  only_first = words_not_in(second, first)
  only_second = words_not_in(first, second)
  (short, long) = if only_first.size <= only_second.size {
    (only_first, only_second)
  } else {
    (only_second, only_first)
  }

  if short.is_empty() { return true }
  short.size >= 3
    and is_subsequence(short, long)
    and (short[0] == long[0] or long.size == short.size + 1)
}

fn words_not_in(others: [Text], words: [Text]) -> Text {
  words.filter(word => not others.any(other => names.stem(other) == names.stem(word))).join("")
}

fn is_subsequence(short: [u8], long: [u8]) -> Bool {
  var matched = 0
  for byte in long {
    if short.get(matched) == byte { matched += 1 }
  }

  matched == short.size
}

fn share_values(older: Trail, newer: Trail) -> Bool {
  if older.kind is :boolean { return false }
  old_values = older.presence.column?.distinct_cells() else return false
  new_values = newer.presence.column?.distinct_cells() else return false
  shared = old_values.count(text => new_values.has(text))
  shared >= 2 and shared * 2 >= min(old_values.size, new_values.size)
}

// The newer name picks up about where the older one ends, and is about as frequent.
fn is_succession(old_rows: [Size], new_rows: [Size], overlap: Int) -> Bool {
  old_end = old_rows[old_rows.size - 1]
  (old_spacing, new_spacing) = (spacing(old_rows), spacing(new_rows))
  (dense, sparse) = (min(old_spacing, new_spacing), max(old_spacing, new_spacing))
  old_rows[old_rows.size - 1 - overlap] < new_rows[0]
    and old_end < new_rows[overlap]
    and new_rows[0] - old_end <= 4 * sparse
    and sparse <= 2 * dense
}

// The average distance from one row to the next, rounded up.
fn spacing(rows: [Size]) -> Int { (rows[rows.size - 1] - rows[0] + 1).ceil_div(rows.size) }
