import ./samples { collection }

fn split_one(source: Str) -> Database { split([collection("c", source)]) }

fn cells_of(table: Table, column: Int) -> List<Text> {
  List.filled_by(table.row_count, row => copy (table.columns[column].cell_at(row) else "NULL"))
}

fn overflow_of(table: Table) -> List<Text> {
  table.overflow.map(entry => match entry.note {
    :misfit(held, reason) => "{entry.row} {entry.path} {held.json()}: {reason}"
    :blank(held) => "{entry.row} {entry.path} {held?.json() else "missing"}: blank"
    :merged(_) | :quoted => panic("nothing was decided")
  })
}

test "cells keep their values as they were written" {
  table = split_one(`{"zip":"00501","n":1.50} {"zip":""} {"n":2}`).tables[0]
  expect cells_of(table, 0) == ["00501", "", "NULL"]
  expect cells_of(table, 1) == ["1.50", "NULL", "2"]
  expect table.overflow.is_empty()
}

test "a list's items are rows, in order, under their parent's row" {
  tags = split_one(`{"tags":["b","a","b"]} {} {"tags":[null,"c"]}`).tables[1]
  expect cells_of(tags, 0) == ["b", "a", "b", "NULL", "c"]
  expect tags.parent_rows == [0, 0, 0, 2, 2]
}

test "only the less usual blanks are in the overflow" {
  table = split_one(`{"a":1,"b":[1]} {"a":null} {"a":null} {"b":[]}`).tables[0]
  expect overflow_of(table) == ["3 c.a missing: blank", "3 c.b []: blank"]
}

test "a value that doesn't fit is in the overflow, with the reason" {
  table = split_one(`{"a":1} {"a":2} {"a":"3"} {"a":"\u0000"} [4]`).tables[0]
  expect cells_of(table, 0) == ["1", "2", "NULL", "NULL", "NULL"]
  expect overflow_of(table) == [
    `2 c.a "3": is a string, where the tables take a 64-bit integer`,
    `3 c.a "\u0000": has a NUL, half a surrogate pair or a repeated name`,
    `4 c [4]: is a list, where the tables take an object`,
  ]
}
