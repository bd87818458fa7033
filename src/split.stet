// Splits documents into rows. rebuild.stet is the inverse.
import ./column_type { kind_of }
import ./database { Blank, Cell, Database, Home, Note, Overflow, Record, Slot, Table }
import ./decision_paths
import ./decisions { Decision }
import ./documents { Collection }
import ./integers
import ./merges { PlacedMerge }
import ./survey
import ./value { Members, Value }

// `placed_merges` has each table's merges.
type Splitter { slots: [Slot], placed_merges: [List<PlacedMerge>], tables: List<Table> }

// A row that's being filled.
data Place { table: Size, row: Size }

// What became of a value. A blank one leaves no trace in its home.
type Outcome = stored | blank(Blank) | homeless

pub fn split(collections: [Collection], decisions: [Decision] = []) -> Database {
  empty = survey.survey(collections, decisions)
  decision_paths.check(empty, collections, decisions)
  placed_merges = empty.tables.map(table => merges.find(empty, table))
  var splitter = Splitter { slots: empty.slots, placed_merges, tables: empty.tables }
  for table, collection in collections {
    for document in collection.documents { splitter.add_row(table, document) }
  }

  filled = take splitter.tables
  Database { tables: filled, slots: take empty.slots }
}

fn Splitter.add_row(edit self, table: Size, row_value: Value) {
  place = Place { table, row: @tables[table].row_count }
  @tables[table].row_count += 1
  (slots, placed_merges) = (@slots, @placed_merges)
  for placed in placed_merges[table] { @put_merged(place, placed, row_value) }
  _ = @put(place, slots[table], row_value)
}

// Each string, number and boolean at the merge's paths leaves a trace. The path that the cell was
// taken from has the first of its lines of overflow.
fn Splitter.put_merged(edit self, place: Place, placed: PlacedMerge, row_value: Value) {
  offers = merges.offers(row_value, placed.merge.paths)
  taken = offers.first() else return
  taken_slot = placed.slots[taken.path]
  column = @fill_merged_cell(place, taken_slot, placed.columns, taken.value)
  holder_count = offers.count(offer => integers.are_same(taken_slot, offer.value, taken.value))
  for offer in offers {
    slot = placed.slots[offer.path]
    if not integers.are_same(slot, offer.value, taken.value) {
      reason = "differs from the value at {taken_slot.path}, which comes first"
      @add_note(place, slot, :misfit(offer.value, reason))
    } else if column is some(name) {
      if integers.loses_quotes(slot, offer.value) { @add_note(place, slot, :quoted) }
      is_implied = holder_count == 1 and slot.path == placed.merge.usual
      if not is_implied { @add_note(place, slot, :merged(name)) }
    } else {
      homes = placed.columns.map(index => Home.column(index))
      reason = @misfit_reason(place, slot, homes, offer.value)
      @add_note(place, slot, :misfit(offer.value, reason))
    }
  }
}

// Returns the name of the column that took the value.
fn Splitter.fill_merged_cell(
  edit self,
  place: Place,
  slot: Slot,
  columns: [Size],
  taken: Value,
) -> Text? {
  for index in columns {
    edit column = @tables[place.table].columns[index]
    text = integers.cell_for(slot, column, taken) else continue
    column.cells.push(Cell { row: place.row, text })
    return copy column.name
  }

  none
}

fn Splitter.add_note(edit self, place: Place, slot: Slot, take note: Note) {
  @tables[place.table].overflow.push(Overflow { row: place.row, path: slot.path, note })
}

fn Splitter.add_child_row(edit self, parent: Place, child: Size, row_value: Value) {
  @tables[child].parent_rows.push(parent.row)
  @add_row(child, row_value)
}

// Returns whether this left a trace: a cell, a child row or a line of overflow. If it didn't, the
// value is the slot's blank.
fn Splitter.put(edit self, place: Place, slot: Slot, found: read Value?) -> Bool {
  outcome = if found is some(present) {
    @put_in_homes(place, slot, present)
  } else {
    :blank(:missing)
  }

  note: Note = match outcome {
    :stored => return true
    :blank(blank) if blank == slot.blank => return false
    :blank(_) => :blank(found)
    :homeless => {
      present = found else panic("a missing value is blank")
      :misfit(present, @misfit_reason(place, slot, slot.homes, present))
    }
  }

  @add_note(place, slot, note)
  true
}

fn Splitter.put_in_homes(edit self, place: Place, slot: Slot, present: Value) -> Outcome {
  if present is :null { return :blank(:null) }
  for home in slot.homes {
    match home {
      :column(index) => {
        edit column = @tables[place.table].columns[index]

        // `put_merged` has seen to it.
        if column.merge is not none and present.is_scalar() { return :stored }
        text = integers.cell_for(slot, column, present) else continue
        column.cells.push(Cell { row: place.row, text })
        if integers.loses_quotes(slot, present) { @add_note(place, slot, :quoted) }
        return :stored
      }
      :list(child) => {
        :list(items) = present else continue
        for item in items { @add_child_row(place, child, item) }
        return if items.is_empty() { :blank(:list) } else { :stored }
      }
      :object(record) => {
        :object(members) = present else continue
        return if @put_members(place, record, members) { :stored } else { :blank(:object) }
      }
    }
  }

  :homeless
}

fn Splitter.put_members(edit self, place: Place, record: Record, members: Members) -> Bool {
  var has_trace = false
  for name, slot in record.fields {
    if @put(place, slot, members.get(name)) { has_trace = true }
  }

  child = record.entries else return has_trace
  for key, member in members {
    if record.fields.has(key) { continue }
    edit entries = @tables[child]
    entries.columns[0].cells.push(Cell { row: entries.row_count, text: key })
    @add_child_row(place, child, member)
    has_trace = true
  }

  has_trace
}

fn Splitter.misfit_reason(self, place: Place, slot: Slot, homes: [Home], present: Value) -> Text {
  kind = kind_of(present) else return "has a NUL, half a surrogate pair or a repeated name"
  if homes.is_empty() { return "is too deep, or its table has too many columns" }
  if integers.would_alter(slot, present) {
    return "is a string of digits that a 64-bit integer would alter"
  }

  expected = homes.map(home => match home {
    :column(index) => @tables[place.table].columns[index].column_type.phrase
    :list(_) => "a list"
    :object(_) => "an object"
  })

  "is {kind.phrase}, where the tables take {expected.join(" or ")}"
}
