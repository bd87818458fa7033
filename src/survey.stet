// Lays out the tables, from all the values that the export has at each path.
import ./column_type { ColumnType, Kind, choose_key_type, choose_type, kind_of }
import ./data_keys { ByKey }
import ./database { Blank, Column, Database, Home, Merge, Record, Role, Slot, Table }
import ./decisions { Decision }
import ./documents { Collection }
import ./integers
import ./merges
import ./names { Names }
import ./source { Source }
import ./value { Value }

// Anything beyond these goes to the overflow file. SQLite allows 2,000 columns in a table.
const max_columns = 1900
const max_steps = 64
const max_steps_in_row = 16

// A field that the user calls `integer` may have any column that the tool's own three leave.
const max_columns_with_integers = 1997

// What the user has decided about one path's shape. The kinds that are `needed` have homes however
// rare, and with `needs_column` so has the commonest that a column takes.
// `merges` are those in the rows at this path.
data Decided {
  needed: List<Kind> = [],
  needs_column: Bool = false,
  are_names_data: Bool? = none,
  merges: List<(List<Source>, Text)> = [],
}

// A merge whose columns are chosen, but wait for the survey to reach one of its paths. From then
// on, they're its `homes`.
data PlannedMerge {
  merge: Merge,
  name: Text,
  column_types: List<ColumnType>,
  homes: List<Home>? = none,
}

type ByKind = Map<Kind, List<read Value>>

type Surveyor {
  decided: Map<Source, Decided>,
  integer_paths: Set<Source>,
  database: Database = Database {},
  table_names: Names = Names.new(),
  column_names: List<Names> = [],  // One for each table.
  planned_merges: List<PlannedMerge> = [],
  planned_merge_at: Map<Source, Size> = Map(),
}

// Returns empty tables. The first ones are the collections', in the same order.
pub fn survey(collections: [Collection], decisions: [Decision] = []) -> Database {
  var surveyor = Surveyor {
    decided: by_path(decisions),
    integer_paths: integers.covered_paths(decisions),
  }

  // Collections are named first, so that a child table never takes the name of one.
  for collection in collections {
    source = Source { collection: collection.name }
    _ = surveyor.add_table(names.words(collection.name), source, :collection)
  }

  for index, collection in collections {
    var values = List<read Value>()
    for document in collection.documents { values.push(document) }
    surveyor.plan_rows(index, values)
  }

  surveyor.database
}

fn by_path(decisions: [Decision]) -> Map<Source, Decided> {
  var decided = Map<Source, Decided>()
  for decision in decisions {
    for path in decision.paths() {
      for depth, step in path.steps {
        kind: Kind = if step is :item { :list } else { :object }
        decided.get_or_insert(path.cut_to(depth), Decided {}).needed.push_unique(kind)
      }
    }

    match decision.action {
      :merge(paths, name) =>
        decided.get_or_insert(paths[0].row(), Decided {}).merges.push((paths, name))
      :refer(field, key) => for path in [field, key] {
        decided.get_or_insert(path, Decided {}).needs_column = true
      }
      :norefer(_) | :integer(_) => {}
      :keys(object) | :fields(object) => {
        edit here = decided.get_or_insert(object, Decided {})
        here.needed.push_unique(:object)
        here.are_names_data = decision.action is :keys(_)
      }
    }
  }

  decided
}

fn Surveyor.add_table(edit self, name_words: [Text], take source: Source, role: Role) -> Size {
  @database.tables.push(Table { name: @table_names.add(name_words), source, role })
  @database.slots.push(Slot { path: "", homes: [], blank: :missing })  // Until `plan_rows`.
  @column_names.push(Names.new())
  @database.tables.size - 1
}

fn Surveyor.plan_rows(edit self, table: Size, values: [read Value]) {
  source = copy @database.tables[table].source
  decided = copy (@decided.get(source) else Decided {})
  for (paths, name) in decided.merges { @plan_merge(table, paths, name, values) }
  slot = @plan_slot(table, source, values, 0)
  @database.slots[table] = slot
}

// This comes before the table's columns, so that no guessed name takes the one that was given.
fn Surveyor.plan_merge(edit self, table: Size, paths: [Source], name: Str, rows: [read Value]) {
  var taken = List<read Value>(), counts = List.filled(paths.size, 0)
  for row in rows {
    first = merges.offers(row, paths).first() else continue
    taken.push(first.value)
    counts[first.path] += 1
  }

  by_kind = group_by_kind(taken)
  var column_types: List<ColumnType> = if @integer_paths.has(paths[0]) {
    [:integer]
  } else {
    kinds_with_homes(by_kind, Decided {}).map(kind => choose_type(kind, by_kind[kind]))
  }

  if column_types.is_empty() { column_types.push(:text) }

  // Every other path needs a line in the overflow file, so the commonest keeps that file short.
  usual = counts.find_min_by(count => -count) else panic("a merge has a path")
  merge = Merge { paths, usual: paths[usual].path() }
  for path in paths { @planned_merge_at[path] = @planned_merges.size }
  @planned_merges.push(PlannedMerge {
    merge,
    name: @column_names[table].add(names.words(name)),
    column_types,
  })
}

fn Surveyor.merged_homes(edit self, table: Size, index: Size) -> List<Home> {
  planned = copy @planned_merges[index]
  if planned.homes is some(homes) { return homes }
  var homes = List<Home>()
  for column_type in planned.column_types {
    if not @has_room(table, planned.merge.paths[0]) { break }
    name = if homes.is_empty() {
      copy planned.name
    } else {
      @column_names[table].add([planned.name, column_type.name])
    }

    edit columns = @database.tables[table].columns
    homes.push(:column(columns.size))
    columns.push(Column { name, column_type, source: planned.merge.paths[0], merge: planned.merge })
  }

  @planned_merges[index].homes = homes
  homes
}

fn Surveyor.plan_slot(
  edit self,
  table: Size,
  source: Source,
  values: [read Value],
  missing_count: Int,
) -> Slot {
  by_kind = group_by_kind(values)
  var kinds = kinds_with_homes(by_kind, @decided.get(source) else Decided {})
  if @integer_paths.has(source) { kinds = integers.with_one_column(kinds) }
  var homes = List<Home>()
  if @planned_merge_at.get(source) is some(index) {
    homes = @merged_homes(table, index)
    kinds.retain(kind => not kind.is_scalar())
  }

  for kind in kinds {
    home = @plan_home(table, source, kind, by_kind) else continue
    homes.push(home)
  }

  // A field that's always null still gets a column, since the app will expect one.
  is_always_null = by_kind.is_empty() and not values.is_empty()
  if is_always_null and homes.is_empty() and @has_room(table, source) {
    homes.push(:column(@add_column(table, source, :text)))
  }

  blank = commonest_blank(values, missing_count, homes)
  Slot { path: source.path(), homes, blank, decided_type: @decided_type(source) }
}

fn Surveyor.decided_type(self, source: Source) -> ColumnType? {
  if @integer_paths.has(source) { :integer } else { none }
}

fn group_by_kind(values: [read Value]) -> ByKind {
  var by_kind = ByKind()
  for candidate in values {
    if kind_of(candidate) is some(kind) { by_kind.get_or_insert(kind, []).push(candidate) }
  }

  by_kind
}

// The commonest kind has a home. So has any other with ten values and a tenth of the total, which
// is how a field looks when its type was changed along the way. The rest are misfits, unless a
// decision needs them.
fn kinds_with_homes(by_kind: ByKind, decided: Decided) -> List<Kind> {
  counts = Kind.all.filter_map(kind => (kind, (try by_kind.get(kind)).size))
  total = counts.sum(((_, count)) => count)
  var kinds = List<Kind>()
  for (kind, count) in counts.sorted_by(((_, count)) => -count) {
    is_needed = decided.needed.has(kind)
      or (decided.needs_column and kind.is_scalar() and not kinds.any(other => other.is_scalar()))
    if kinds.is_empty() or (count >= 10 and count * 10 >= total) or is_needed { kinds.push(kind) }
  }

  kinds
}

fn Surveyor.plan_home(
  edit self,
  table: Size,
  source: Source,
  kind: Kind,
  by_kind: ByKind,
) -> Home? {
  match kind {
    :text | :number | :boolean => {
      if not @has_room(table, source) { return none }
      column_type = @decided_type(source) else choose_type(kind, by_kind[kind])
      :column(@add_column(table, source, column_type))
    }
    :list => {
      if source.steps.size >= max_steps { return none }
      :list(@plan_list(table, source, by_kind[kind]))
    }
    :object => {
      if not can_flatten(source) { return none }
      :object(@plan_record(table, source, by_kind[kind]))
    }
  }
}

// Returns whether an object at this path is shallow enough to have a home.
pub fn can_flatten(source: Source) -> Bool {
  source.steps.size < max_steps and source.steps_in_row().size < max_steps_in_row
}

fn Surveyor.has_room(self, table: Size, source: Source) -> Bool {
  limit = if @integer_paths.has(source) { max_columns_with_integers } else { max_columns }
  @database.tables[table].columns.size < limit
}

fn Surveyor.add_column(edit self, table: Size, source: Source, column_type: ColumnType) -> Size {
  edit columns = @database.tables[table].columns
  var name_words = names.step_words(source.steps_in_row())

  // A field's second column is named for its type, as in zip and zip_integer.
  if columns.any(column => column.source == source) { name_words.push(column_type.name) }
  columns.push(Column { name: @column_names[table].add(name_words), column_type, source })
  columns.size - 1
}

// A child table is named for its parent and its field, or else for what its rows are.
fn Surveyor.child_words(self, parent: Size, source: Source, fallback: Str) -> List<Text> {
  field_words = names.step_words(source.steps_in_row())
  var name_words = names.words(@database.tables[parent].name)
  if field_words.is_empty() { name_words.push(fallback) } else { name_words.append(field_words) }
  name_words
}

fn Surveyor.plan_list(edit self, parent: Size, source: Source, lists: [read Value]) -> Size {
  var values = List<read Value>()
  for list in lists {
    :list(items) = list else panic("the values were grouped by kind")
    for item in items { values.push(item) }
  }

  child = @add_table(@child_words(parent, source, "items"), source.then(:item), :items(parent))
  @plan_rows(child, values)
  child
}

pub fn group_by_name(objects: [read Value]) -> ByKey {
  var by_name = ByKey()
  for object in objects {
    :object(members) = object else panic("the values were grouped by kind")
    for name, member in members { by_name.get_or_insert(name, []).push(member) }
  }

  by_name
}

fn Surveyor.plan_record(edit self, table: Size, source: Source, objects: [read Value]) -> Record {
  by_name = group_by_name(objects)
  keys = match @decided.get(source)?.are_names_data {
    some(true) => Set.of(by_name.keys())
    some(false) => Set<Text>()
    none => data_keys.find(by_name, objects.size)
  }

  var fields = Map<Text, Slot>()
  for name, values in by_name {
    if keys.has(name) { continue }
    fields[name] = @plan_slot(table, source.then(:member(name)), values, objects.size - values.size)
  }

  if keys.is_empty() { return Record { fields, entries: none } }
  Record { fields, entries: @plan_entries(table, source, keys.keys(), by_name) }
}

fn Surveyor.plan_entries(
  edit self,
  parent: Size,
  source: Source,
  keys: [Text],
  by_key: ByKey,
) -> Size {
  var values = List<read Value>()
  for key in keys { values.extend(by_key[key]) }
  child = @add_table(@child_words(parent, source, "entries"), source.then(:entry), :entries(parent))
  key_column = Column {
    name: "_key",
    column_type: choose_key_type(keys),
    source: source.then(:key),
  }

  @database.tables[child].columns.push(key_column)
  @plan_rows(child, values)
  child
}

// Every other blank needs a line in the overflow file, so the commonest keeps that file short.
fn commonest_blank(values: [read Value], missing_count: Int, homes: [Home]) -> Blank {
  var counts = List<(Blank, Int)>()
  counts.push((:missing, missing_count))
  counts.push((:null, values.count(candidate => candidate is :null)))
  if homes.any(home => home is :list(_)) {
    counts.push((:list, values.count(candidate => candidate is :list([]))))
  }

  if homes.any(home => home is :object(_)) {
    counts.push(
      (:object, values.count(candidate => candidate is :object(_) and is_hollow(candidate)))
    )
  }

  counts.sort_by(((_, count)) => -count)
  counts[0].0
}

fn is_hollow(candidate: Value) -> Bool {
  match candidate {
    :null | :list([]) => true
    :object(members) => members.all((_, member) => is_hollow(member))
    else => false
  }
}
