// Says what `merge`, `integer`, `keys` and `fields` did, going by the finished tables.
import ./database { Database, Record, Table }
import ./merges
import ./source { Source }

pub fn of_merge(database: Database, paths: [Source]) -> List<Text> {
  table = table_of(database, paths[0])
  placed = merges.find(database, table).first_where(placed => placed.merge.paths == paths)
    else return [no_room_in(table)]
  columns = placed.columns.map(index => "{table.name}.{table.columns[index].name}").join(" and ")
  placed.cells_filled(table).map((path, filled) => {
    misfits = table.misfit_count((other, _) => other == path)
    "{path} filled {filled.with_noun("cell", "cells")} of {columns}" + and_misfits(misfits)
  })
}

pub fn of_integer(database: Database, field: Source) -> Text {
  table = table_of(database, field)
  column =
    table.columns.first_where(column => column.paths().has(field)) else return no_room_in(table)
  paths = column.paths().map(path => path.path())
  strings = table.overflow.count(entry => entry.note is :quoted and paths.has(entry.path))
  misfits = table.misfit_count((path, _) => paths.has(path))
  became = strings.with_noun("string became a number", "strings became numbers")
  "{became} in {table.name}.{column.name}" + and_misfits(misfits)
}

fn table_of(database: Database, path: Source) -> read Table {
  from database

  row = path.row()
  database.tables.first_where(table => table.source == row)
    else panic("the decision's paths were checked")
}

fn no_room_in(table: Table) -> Text { "not carried out, since {table.name} has too many columns" }

fn and_misfits(count: Int) -> Text {
  if count > 0 { ", and {count.with_noun("value", "values")} did not fit" } else { "" }
}

fn record_at(database: Database, object: Source) -> read Record {
  database.slot_at(object)?.record() else panic("the decision's path was checked")
}

pub fn of_keys(database: Database, object: Source) -> Text {
  table = database.tables[record_at(database, object).entries else panic("its names are data")]
  "its names are the keys of {table.row_count.with_noun("row", "rows")} in {table.name}"
}

pub fn of_fields(database: Database, object: Source) -> Text {
  fields = record_at(database, object).fields.size.with_noun("field", "fields")
  prefix = "{object.path()}."
  misfits = database.misfit_count((path, _) => path.starts_with(prefix))
  "its names are {fields}, and {misfits.with_noun("value", "values")} in them did not fit"
}
