// Suggests merges, for likely renames and for fields that are held both plain and wrapped.
import ./data_keys
import ./database { Column, Database, Slot, Table }
import ./decisions { Decision }
import ./field_columns { field_of }
import ./groups
import ./names { Names }
import ./presence { Presence }
import ./renames { Rename }
import ./rulings { Ruling }
import ./source { Source, is_wrapper }
import ./survey
import ./value { Value }

// The values that did not fit in one table, by their paths.
type Misfits = Map<Text, List<read Value>>

// The lines can all be added to these decisions at once.
pub fn lines(
  database: Database,
  renames: [Rename],
  decisions: [Decision],
  ruled: [Ruling],
) -> List<Text> {
  var suggested = List<Text>()
  for index, table in database.tables {
    var wrapped = List<List<Source>>()
    add_wrapped_fields(edit wrapped, database.slots[index], table.source, table, misfits_of(table))
    renamed = renames
      .filter(rename => rename.table == index and can_merge(table, rename, wrapped))
      .map(rename => rename.newer.paths + rename.older.paths)
    wanted = renamed + wrapped
    if not wanted.is_empty() {
      suggested.append(table_lines(table, wanted, decisions, ruled))
    }
  }

  suggested.map(escape_unprintable)
}

// If two fields were wrapped on the same day, each one's old shape seems to have been renamed to
// the other's new one. Taken in all of their shapes, they disagree.
fn can_merge(table: Table, rename: Rename, wrapped: [List<Source>]) -> Bool {
  if not rename.older.is_column or not rename.newer.is_column { return false }
  older = with_shapes(rename.older.paths, wrapped)
  newer = with_shapes(rename.newer.paths, wrapped)
  if older.size == rename.older.paths.size and newer.size == rename.newer.paths.size { return true }
  not table.columns.any(
    first => older.has(first.source)
      and table.columns.any(second => { newer.has(second.source) and disagree(first, second) })
  )
}

fn with_shapes(paths: [Source], wrapped: [List<Source>]) -> Set<Source> {
  var shapes = Set.of(paths)
  for field in wrapped {
    if field.any(path => paths.has(path)) { shapes.extend(field) }
  }

  shapes
}

fn disagree(first: Column, second: Column) -> Bool {
  presence.of_column(first).agreeing_overlap(presence.of_column(second)) is none
}

// A path can be merged only once, so merges that overlap become one line.
fn table_lines(
  table: Table,
  wanted: [List<Source>],
  decisions: [Decision],
  ruled: [Ruling],
) -> List<Text> {
  made = decisions.filter(decision => {
    decision.action is :merge(paths, _) and paths[0].row() == table.source
  })

  var first_columns = Map<Source, read Column>()
  for column in table.columns {
    for path in column.paths() { _ = first_columns.get_or_insert(path, column) }
  }

  joined = groups.join(made.map(decision => decision.paths()) + wanted)
  var taken = names_in_use(table, made, Set.of(joined.flat_map(group => copy group)))
  joined.filter_map(group => {
    paths = newest_first(group, first_columns)
    listed = paths.map(path => path.path()).join(" ")
    replaced = made.filter(decision => group.has(decision.paths()[0]))
    if replaced is [only] and only.paths().size == group.size { return none }
    name = if replaced.first()?.action is some(:merge(_, given)) {
      copy given
    } else {
      new_name(edit taken, paths[0])
    }

    numbers = (replaced.map(decision => decision.line) + contradicted_lines(group, ruled)).map(
      number => "line {number}"
    )
    comment = if numbers.is_empty() { "" } else { "# in place of {numbers.join(" and ")}: " }
    "{comment}merge {listed} as {name}"
  })
}

// Returns the lines of `refer` and `norefer` that would contradict an earlier one, if these paths
// were one field.
fn contradicted_lines(paths: [Source], ruled: [Ruling]) -> List<Int> {
  about = ruled.filter(ruling => paths.any(path => ruling.fields.has(field_of(path))))
  about.filter(ruling => ruling.target != about[0].target).map(ruling => ruling.decision.line)
}

fn newest_first(paths: [Source], columns: Map<Source, read Column>) -> List<Source> {
  middle_rows = Map.of(paths, path => {
    field = if columns.get(path) is some(column) { presence.of_column(column) } else { Presence {} }
    (path, field.middle_row())
  })

  paths.sorted_by(path => -middle_rows[path])
}

// A suggestion takes no name that was given, nor that of a column which it leaves alone.
fn names_in_use(table: Table, made: [Decision], merged: Set<Source>) -> Names {
  var taken = Names.new()
  for decision in made {
    if decision.action is :merge(_, name) { _ = taken.add([name]) }
  }

  for column in table.columns {
    if not merged.has(column.source) { _ = taken.add([column.name]) }
  }

  taken
}

// A guessed name may be one that can't be given, as when it's cut short and then gets `_2`.
fn new_name(edit taken: Names, path: Source) -> Text {
  name = taken.add(names.step_words(path.steps_in_row()))
  if names.normalize(name) == name { name } else { taken.add(["merged"]) }
}

fn misfits_of(table: Table) -> Misfits {
  var misfits = Misfits()
  for entry in table.overflow {
    if entry.note is :misfit(held, _) { misfits.get_or_insert(entry.path, []).push(held) }
  }

  misfits
}

// Adds the paths of each field at or below this slot that's held both plain and wrapped.
fn add_wrapped_fields(
  edit wanted: List<List<Source>>,
  slot: Slot,
  path: Source,
  table: Table,
  misfits: Misfits,
) {
  if has_scalar(slot, table, misfits) {
    wrapped = wrapped_paths(slot, path, table, misfits)
    if not wrapped.is_empty() { wanted.push(wrapped + [path]) }
  }

  record = slot.record() else return
  for name, inner in record.fields {
    if is_wrapper(name) { continue }
    add_wrapped_fields(edit wanted, inner, path.then(:member(name)), table, misfits)
  }
}

fn has_scalar(slot: Slot, table: Table, misfits: Misfits) -> Bool {
  slot.homes.any(home => home is :column(index) and not table.columns[index].cells.is_empty())
    or (misfits.get(slot.path) is some(values) and values.any(held => held.is_scalar()))
}

fn wrapped_paths(slot: Slot, path: Source, table: Table, misfits: Misfits) -> List<Source> {
  record = slot.record() else return wrapped_in_misfits(misfits.get(slot.path) else return [], path)
  var paths = List<Source>()
  for name, inner in record.fields {
    if not is_wrapper(name) { continue }
    inner_path = path.then(:member(name))
    if has_scalar(inner, table, misfits) { paths.push(inner_path) }
    paths.append(wrapped_paths(inner, inner_path, table, misfits))
  }

  paths
}

// Wrappers that are too rare for a home have no slots yet. This finds the paths that the survey
// will give them once a merge needs them.
fn wrapped_in_misfits(values: [read Value], path: Source) -> List<Source> {
  var paths = List<Source>(), objects = List<read Value>()
  if not survey.can_flatten(path) { return paths }
  for held in values {
    if held is :object(_) { objects.push(held) }
  }

  by_name = survey.group_by_name(objects)
  keys = data_keys.find(by_name, objects.size)
  for name, inner in by_name {
    if not is_wrapper(name) or keys.has(name) { continue }
    inner_path = path.then(:member(name))
    if inner.any(held => held.is_scalar()) { paths.push(inner_path) }
    paths.append(wrapped_in_misfits(inner, inner_path))
  }

  paths
}

// The report would replace these characters. They're only ever in a name that's in quotes.
fn escape_unprintable(line: Str) -> Text {
  var out = ""
  for character in line.chars {
    if character.is_unsafe_to_print() {
      out.add(escape(character))
    } else {
      out.push_char(character)
    }
  }

  out
}

fn escape(character: Char) -> Text {
  code = Int(character)
  if code < 0x10000 { return "\\u{code.hex(4)}" }
  high = 0xd800 + ((code - 0x10000) >> 10)
  low = 0xdc00 + (code & 0x3ff)
  "\\u{high.hex(4)}\\u{low.hex(4)}"
}
