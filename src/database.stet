// The tables, and the layout that says where in them each part of a document goes.
import json { Json }
import ./column_type { ColumnType }
import ./source { Source, Step }
import ./value { Value }

// `slots[i]` lays out the value that one row of `tables[i]` stands for. A table comes after its
// parent. Rows are counted from 0 here, and from 1 in everything that's written.
pub data Database { tables: List<Table> = [], slots: List<Slot> = [] }

pub data Table {
  name: Text,
  source: Source,
  role: Role,
  columns: List<Column> = [],
  row_count: Size = 0,
  parent_rows: List<Size> = [],   // One for each row of a child table. They never go down.
  overflow: List<Overflow> = [],  // In the order of their rows.
}

// What a row is: a document, an item of a list in the parent table, or a member of an object there
// whose keys are data. The first column of a table of entries holds the key.
pub type Role = collection | items(parent: Size) | entries(parent: Size)

// A merged column's `source` is the first of its paths.
pub data Column {
  name: Text,
  column_type: ColumnType,
  source: Source,
  merge: Merge? = none,
  cells: List<Cell> = [],
}

// What the layout saves of a merge: the paths whose values share a column, in the order that a row
// tries them. Each one's slot has the column as a home. A cell is the value of the slot whose path
// is `usual`, unless the row's overflow names the slots that held it.
pub data Merge { paths: List<Source>, usual: Text }

pub data ColumnId { table: Size, column: Size }

// A column lists just the cells that aren't NULL, in the order of their rows.
pub data Cell { row: Size, text: Text }

// A line of the overflow file: what a row has at a slot's path, where the tables can't show it.
pub data Overflow { row: Size, path: Text, note: Note }

pub type Note =
  | misfit(value: Value, reason: Text)  // A value that has no home.
  | blank(value: Value?)                // A blank of the less usual sort. None means missing.
  | merged(column: Text)                // The value is this merged column's cell.
  | quoted                              // The number in the slot's cell was a string.

// One place in a row's value, such as a field. It has a home for each kind of value that it takes.
// `decided_type` is the type that the user gave its column, which can only be integer.
pub data Slot { path: Text, homes: List<Home>, blank: Blank, decided_type: ColumnType? = none }

// An object is flattened into its row, and a list has a table of its own.
pub type Home = column(Size) | object(Record) | list(child: Size)

// Any member that isn't one of the fields is a row of the table `entries`.
pub data Record { fields: Map<Text, Slot>, entries: Size? }

// What a slot holds when its homes have nothing and the overflow file doesn't mention it. A blank
// object is one whose fields are all blank.
pub type Blank = missing | null | list | object

pub Slot is Json

pub Table is Json {
  skip parent_rows
  skip overflow
}

pub Column is Json { skip cells }

pub fn Database.column(self, id: ColumnId) -> read Column { @tables[id.table].columns[id.column] }

pub fn Database.document_count(self) -> Int {
  @tables.sum(table => if table.role is :collection { table.row_count } else { 0 })
}

pub fn Database.misfit_count(self, is_counted: fn(Str, Value) -> Bool) -> Int {
  @tables.sum(table => table.misfit_count(is_counted))
}

pub fn Database.slot_at(self, path: Source) -> read Slot? {
  from self

  table = try @tables.find_where(table => table.source.collection == path.collection)
  var slot: read Slot = @slots[table]
  for step in path.steps { slot = try @slot_after(slot, step) }
  slot
}

pub fn Database.slot_after(self, slot: read Slot, step: Step) -> read Slot? {
  from self, slot

  match step {
    :member(name) => (try slot.record()).fields.get(name)
    :entry => @slots[try (try slot.record()).entries]
    :item => {
      :list(child) = try slot.homes.first_where(home => home is :list(_)) else return none
      @slots[child]
    }
    :key => none
  }
}

pub fn Slot.is_integer(self) -> Bool { @decided_type is some(:integer) }

pub fn Slot.record(self) -> read Record? {
  :object(record) = try @homes.first_where(home => home is :object(_)) else return none
  record
}

pub fn Table.parent(self) -> Size? {
  match @role {
    :collection => none
    :items(parent) | :entries(parent) => parent
  }
}

pub spec fn Column.has_valid_cells(self) -> Bool {
  every cell in @cells { @column_type.allows(cell.text) }
}

pub spec fn Table.has_valid_cells(self) -> Bool {
  every column in @columns { column.has_valid_cells() }
}

pub fn Column.paths(self) -> List<Source> {
  claim result.has(@source)
  claim if @merge is some(merge) {
    every path in merge.paths { result.has(path) }
  }

  var paths: List<Source> = [@source]
  if @merge is some(merge) { paths.append(merge.paths.filter(path => path != @source)) }
  paths
}

pub fn Column.distinct_cells(self) -> Set<Str> { Set.of(@cells.map(cell => cell.text[..])) }

pub fn Column.cell_at(self, row: Size) -> Str? {
  // In a column with no NULLs, a row's cell is at its own index.
  if @cells.get(row) is some(cell) and cell.row == row { return cell.text }
  cell = try @cells.get(@cells.partition_point(cell => cell.row < row))
  if cell.row == row { cell.text } else { none }
}

// `is_counted` is given each misfit's path and value.
pub fn Table.misfit_count(self, is_counted: fn(Str, Value) -> Bool) -> Int {
  @overflow.count(entry => entry.note is :misfit(held, _) and is_counted(entry.path, held))
}

// Returns the paths that the overflow names as having held a merged column's cell.
pub fn Table.holders_of(self, column: Column, row: Size) -> List<Str> {
  from self

  var paths = List<Str>()
  for entry in @overflow[@overflow.partition_point(entry => entry.row < row)..] {
    if entry.row != row { break }
    if entry.note is :merged(name) and name == column.name { paths.push(entry.path) }
  }

  paths
}

// The rows of a child table that belong to one row of its parent are always side by side.
pub fn Table.first_row_under(self, parent_row: Int) -> Size {
  @parent_rows.partition_point(other => other < parent_row)
}

// The tool's own columns, which come before a table's others. They all hold integers.
pub fn Table.link_names(self) -> List<Text> {
  match @role {
    :collection => ["_row"]
    :items(_) => ["_row", "_parent", "_position"]
    :entries(_) => ["_row", "_parent"]
  }
}

pub fn Table.link_values(self, row: Size) -> List<Int> {
  match @role {
    :collection => [row + 1]
    :entries(_) => [row + 1, @parent_rows[row] + 1]
    :items(_) => [row + 1, @parent_rows[row] + 1, row - @first_row_under(@parent_rows[row]) + 1]
  }
}

pub fn Table.header(self) -> List<Text> { @link_names() + @columns.map(column => column.name) }
