// Splits documents into rows. rebuild.stet is the inverse.
import ./column_type { integer_cell_for, kind_of }
import ./database { Blank, Cell, Column, Database, Home, Note, Overflow, Record, Slot, Table }
import ./decision_paths
import ./decisions { Decision }
import ./documents { Collection }
import ./merges { Pooled }
import ./survey
import ./value { Members, Value }

// `pools` has each table's merges.
type Splitter { slots: [Slot], pools: [List<Pooled>], tables: List<Table> }

// A row that's being filled.
data Place { table: Size, row: Size }

// What became of a value. A blank one leaves no trace in its home.
type Outcome = stored | blank(Blank) | homeless

pub fn split(collections: [Collection], decisions: [Decision] = []) -> Database {
  empty = survey.survey(collections, decisions)
  decision_paths.check(empty, collections, decisions)
  pools = empty.tables.map(table => merges.find(empty, table))
  Database { tables, slots } = take empty
  var splitter = Splitter { slots, pools, tables }
  for table, collection in collections {
    for document in collection.documents { splitter.add_row(table, document) }
  }

  filled = take splitter.tables
  Database { tables: filled, slots }
}

fn Splitter.add_row(edit self, table: Size, row_value: Value) {
  place = Place { table, row: @tables[table].row_count }
  @tables[table].row_count += 1
  (slots, pools) = (@slots, @pools)
  for pool in pools[table] { @put_merged(place, pool, row_value) }
  _ = @put(place, slots[table], row_value)
}

// Each string, number and boolean at the merge's paths leaves a trace. The path that the cell was
// taken from has the first of its lines of overflow.
fn Splitter.put_merged(edit self, place: Place, pool: Pooled, row_value: Value) {
  offers = merges.offers(row_value, pool.merge.paths)
  taken = offers.first() else return
  column = @fill_merged_cell(place, pool, taken.value)
  holder_count = offers.count(offer => pool.are_same(offer.value, taken.value))
  for offer in offers {
    path = pool.slot_paths[offer.path]
    if not pool.are_same(offer.value, taken.value) {
      reason = "differs from the value at {pool.slot_paths[taken.path]}, which comes first"
      @add_note(place, path, :misfit(offer.value, reason))
    } else if column is some(name) {
      if pool.is_integer { @note_quotes(place, path, offer.value) }
      if holder_count > 1 or path != pool.merge.usual { @add_note(place, path, :merged(name)) }
    } else {
      homes = pool.columns.map(index => Home.column(index))
      reason = @misfit_reason(place, homes, offer.value, pool.is_integer)
      @add_note(place, path, :misfit(offer.value, reason))
    }
  }
}

fn Splitter.add_note(edit self, place: Place, path: Str, take note: Note) {
  @tables[place.table].overflow.push(Overflow { row: place.row, path, note })
}

// Returns the name of the column that took the value.
fn Splitter.fill_merged_cell(edit self, place: Place, pool: Pooled, taken: Value) -> Text? {
  for index in pool.columns {
    edit column = @tables[place.table].columns[index]
    text = cell_for(column, taken, pool.is_integer) else continue
    column.cells.push(Cell { row: place.row, text })
    return copy column.name
  }

  none
}

fn Splitter.add_child_row(edit self, parent: Place, child: Size, row_value: Value) {
  @tables[child].parent_rows.push(parent.row)
  @add_row(child, row_value)
}

// Returns whether this left a trace: a cell, a child row or a line of overflow. If it didn't, the
// value is the slot's blank.
fn Splitter.put(edit self, place: Place, slot: Slot, found: read Value?) -> Bool {
  outcome = if found is some(present) {
    @put_in_homes(place, slot, present)
  } else {
    :blank(:missing)
  }

  note: Note = match outcome {
    :stored => return true
    :blank(blank) if blank == slot.blank => return false
    :blank(_) => :blank(found)
    :homeless => {
      present = found else panic("a missing value is blank")
      :misfit(present, @misfit_reason(place, slot.homes, present, slot.is_integer()))
    }
  }

  @add_note(place, slot.path, note)
  true
}

fn Splitter.put_in_homes(edit self, place: Place, slot: Slot, present: Value) -> Outcome {
  if present is :null { return :blank(:null) }
  for home in slot.homes {
    match home {
      :column(index) => {
        edit column = @tables[place.table].columns[index]

        // `put_merged` has seen to it.
        if column.merge is not none and present.is_scalar() { return :stored }
        text = cell_for(column, present, slot.is_integer()) else continue
        column.cells.push(Cell { row: place.row, text })
        if slot.is_integer() { @note_quotes(place, slot.path, present) }
        return :stored
      }
      :list(child) => {
        :list(items) = present else continue
        for item in items { @add_child_row(place, child, item) }
        return if items.is_empty() { :blank(:list) } else { :stored }
      }
      :object(record) => {
        :object(members) = present else continue
        return if @put_members(place, record, members) { :stored } else { :blank(:object) }
      }
    }
  }

  :homeless
}

fn cell_for(column: Column, present: Value, is_integer: Bool) -> Text? {
  if is_integer { integer_cell_for(present) } else { column.column_type.cell_for(present) }
}

// An INTEGER cell can't show that its value was a string.
fn Splitter.note_quotes(edit self, place: Place, path: Str, stored: Value) {
  if stored is :text(_) { @add_note(place, path, :quoted) }
}

fn Splitter.put_members(edit self, place: Place, record: Record, members: Members) -> Bool {
  var has_trace = false
  for name, slot in record.fields {
    if @put(place, slot, members.get(name)) { has_trace = true }
  }

  child = record.entries else return has_trace
  for key, member in members {
    if record.fields.has(key) { continue }
    edit entries = @tables[child]
    entries.columns[0].cells.push(Cell { row: entries.row_count, text: key })
    @add_child_row(place, child, member)
    has_trace = true
  }

  has_trace
}

fn Splitter.misfit_reason(
  self,
  place: Place,
  homes: [Home],
  present: Value,
  is_integer: Bool,
) -> Text {
  kind = kind_of(present) else return "has a NUL, half a surrogate pair or a repeated name"
  if homes.is_empty() { return "is too deep, or its table has too many columns" }
  if is_integer and would_be_altered(present) {
    return "is a string of digits that a 64-bit integer would alter"
  }

  expected = homes.map(home => match home {
    :column(index) => @tables[place.table].columns[index].column_type.phrase
    :list(_) => "a list"
    :object(_) => "an object"
  })

  "is {kind.phrase}, where the tables take {expected.join(" or ")}"
}

// As "007" and "-0" would be, or more digits than 64 bits hold.
fn would_be_altered(present: Value) -> Bool {
  :text(text) = present else return false
  digits = text.trim_prefix("-")
  not digits.is_empty()
    and digits.bytes.all(byte => byte.is_digit())
    and integer_cell_for(present) is none
}
