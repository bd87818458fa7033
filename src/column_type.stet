// The types that a column can have, and which values each one holds unchanged.
import json
import time
import ./numbers
import ./sqlite
import ./value { Value }

// What sort of JSON value something is. Null has no kind, since any field may be null.
pub table Kind | phrase: Str {
  object       | "an object"
  list         | "a list"
  text         | "a string"
  number       | "a number"
  boolean      | "a boolean"
}

pub fn Kind.is_scalar(self) -> Bool { self is :text | :number | :boolean }

pub fn kind_of(candidate: Value) -> Kind? {
  match candidate {
    :object(_) => :object
    :list(_) => :list
    :text(_) => :text
    :number(_) => :number
    :boolean(_) => :boolean
    :null | :irregular(_) => none
  }
}

// A numeral is a number that's kept as text, because INTEGER and REAL would both alter it.
pub table ColumnType | kind: Kind | sql: Str    | phrase: Str {
  boolean            | :boolean   | "BOOLEAN"   | "a boolean"
  integer            | :number    | "INTEGER"   | "a 64-bit integer"
  real               | :number    | "REAL"      | "a number that REAL holds unchanged"
  numeral            | :number    | "TEXT"      | "a number"
  date               | :text      | "DATE"      | "a date"
  timestamp          | :text      | "TIMESTAMP" | "a timestamp"
  text               | :text      | "TEXT"      | "a string"
}

// Returns the cell that stands for a value, or none if this type can't hold the value unchanged.
pub fn ColumnType.cell_for(self, original: Value) -> Text? {
  // A cell reads back as the very value that it was made from.
  claim if result is some(cell) { @value_of(cell) == original }

  // A string goes into a column as it is, and never into one that would read it as a number.
  claim if original is :text(text) and result is some(cell) {
    cell == text and self is :text | :date | :timestamp
  }

  // SQLite rounds no number that's let in, and takes no string for a number.
  claim if result is not none { sqlite.keeps(@sql, original) }

  // An integer column refuses no integer of 64 bits.
  claim every number: Int {
    if self is :integer and original is :number(digits) and digits == signed_decimal(number) {
      result is not none
    }
  }

  // A text column refuses no string, and a numeral column no number.
  claim if self is :text and original is :text(_) { result is not none }
  claim if self is :numeral and original is :number(_) { result is not none }

  match original {
    :boolean(flag) if self is :boolean => if flag { "true" } else { "false" }
    :number(digits) if @kind is :number and @allows(digits) => digits
    :text(text) if @kind is :text and @allows(text) => text
    else => none
  }
}

// Returns the cell for a value in a field that the user calls `integer`, which may be in quotes.
pub fn integer_cell_for(original: Value) -> Text? {
  // Only the quotes come off, so no zero or sign is lost, and SQLite rounds nothing.
  claim if result is some(cell) {
    original is :number(digits) | :text(digits) and cell == digits and sqlite.fits_integer(cell)
  }

  // Every integer of 64 bits goes in, quoted or not.
  claim if original is :number(digits) | :text(digits) and sqlite.fits_integer(digits) {
    result is not none
  }

  (:number(digits) | :text(digits)) = original else return none
  if ColumnType.integer.allows(digits) { digits } else { none }
}

// Returns the value that a cell stands for. The cell has to be one that `is_valid_cell` accepts.
pub fn ColumnType.value_of(self, cell: Str) -> Value {
  match self {
    :boolean => :boolean(cell == "true")
    :integer | :real | :numeral => :number(cell)
    :date | :timestamp | :text => :text(cell)
  }
}

// Checks a cell that was read from a file.
pub fn ColumnType.is_valid_cell(self, cell: Str) -> Bool {
  @allows(cell) and (@kind is not :number or json.Number.of(cell) is not none)
}

pub fn ColumnType.allows(self, cell: Str) -> Bool {
  claim if result { sqlite.keeps(@sql, @value_of(cell)) }

  match self {
    :boolean => cell is "true" | "false"
    :integer => cell.to_int() is some(number) and "{number}" == cell
    :real => is_exact_as_real(cell)
    :date => time.Date.parse(cell) is not none
    :timestamp => time.parse(cell) is not none
    :numeral | :text => true
  }
}

// Beyond this, a double skips some integers.
const max_real = 9_007_199_254_740_992.0

// SQLite misreads the last digit of some numbers that are smaller than about 1e-290.
const min_real = 1e-250

// Returns whether the nearest double prints as this same number.
fn is_exact_as_real(digits: Str) -> Bool {
  claim if result { sqlite.fits_real(digits) }

  nearest = digits.to_float() else return false

  // SQLite drops the sign of a negative zero.
  if nearest == 0.0 and digits.starts_with("-") { return false }
  if nearest != 0.0 and not min_real <= nearest.abs() <= max_real { return false }
  numbers.are_equal(digits, "{nearest}")
}

// Two different numbers never become one in a REAL column.
pub proof fn real_keeps_numbers_apart(first: Str, second: Str) {
  require ColumnType.real.allows(first), ColumnType.real.allows(second)
  require identical(first.to_float(), second.to_float())
  claim numbers.is_same_number(first, second)

  if first.to_float() is some(nearest) { numbers.same_as_a_third(first, second, "{nearest}") }
}

// Chooses the type for the keys of an object. It has to hold every one.
pub fn choose_key_type(keys: [Text]) -> ColumnType {
  claim every key in keys { result.allows(key) }

  // A key is a string, and REAL wouldn't keep its spelling.
  claim result is :integer | :date | :timestamp | :text

  if keys.all(key => ColumnType.integer.allows(key)) { return :integer }
  if keys.all(key => ColumnType.date.allows(key)) { return :date }
  if keys.all(key => ColumnType.timestamp.allows(key)) { return :timestamp }
  :text
}

// Chooses the type for a column's values, which are all of one scalar kind. A narrow type is
// chosen if it holds 19 in 20 of them, so that one "n/a" doesn't turn a column of dates into text.
pub fn choose_type(kind: Kind, values: [read Value]) -> ColumnType {
  require kind is :text | :number | :boolean
  claim result.kind == kind

  if kind is :boolean { return :boolean }
  (first, second, widest) = if kind is :number {
    (ColumnType.integer, ColumnType.real, ColumnType.numeral)
  } else {
    (ColumnType.date, ColumnType.timestamp, ColumnType.text)
  }

  first_misfits = values.count(candidate => first.cell_for(candidate) is none)
  if first_misfits == 0 { return first }
  second_misfits = values.count(candidate => second.cell_for(candidate) is none)
  if min(first_misfits, second_misfits) > values.size / 20 { return widest }
  if first_misfits <= second_misfits { first } else { second }
}
