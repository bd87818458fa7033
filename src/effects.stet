// Says what `merge`, `keys` and `fields` did, going by the finished tables.
import ./database { Database, Record }
import ./merges
import ./source { Source }

pub fn of_merge(database: Database, paths: [Source]) -> List<Text> {
  row = paths[0].row()
  table = database.tables.first_where(table => table.source == row)
    else panic("the decision's paths were checked")
  pool = merges.find(table).first_where(pool => pool.merge.paths == paths)
    else return ["not carried out, since {table.name} has too many columns"]
  columns = pool.columns.map(index => "{table.name}.{table.columns[index].name}").join(" and ")
  filled = pool.cells_filled(table)
  pool.slot_paths.map(path => {
    misfits = table.overflow.count(entry => entry.misfit is not none and entry.path == path)
    "{path} filled {filled[path].with_noun("cell", "cells")} of {columns}"
      + if misfits > 0 { ", and {misfits.with_noun("value", "values")} did not fit" } else { "" }
  })
}

fn record_at(database: Database, object: Source) -> read Record {
  database.slot_at(object)?.record() else panic("the decision's path was checked")
}

pub fn of_keys(database: Database, object: Source) -> Text {
  table = database.tables[record_at(database, object).entries else panic("its names are data")]
  "its names are the keys of {table.row_count.with_noun("row", "rows")} in {table.name}"
}

pub fn of_fields(database: Database, object: Source) -> Text {
  fields = record_at(database, object).fields.size.with_noun("field", "fields")
  prefix = "{object.path()}."
  misfits = database.misfit_count(entry => entry.path.starts_with(prefix))
  "its names are {fields}, and {misfits.with_noun("value", "values")} in them did not fit"
}
