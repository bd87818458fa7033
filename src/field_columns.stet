// Groups columns into fields. A field has a column for each shape and kind of value.
import ./database { ColumnId, Database }
import ./groups
import ./references { is_in }
import ./resolving { is_column_of, is_path_of }
import ./source { Source }

pub spec fn are_columns_of(database: Database, columns: [ColumnId], fields: [Source]) -> Bool {
  every id in columns {
    is_in(database, id) and every path: Source {
      if is_path_of(path, database.tables[id.table].columns[id.column]) {
        any field in fields { is_column_of(path, field) }
      }
    }
  }
}

// A field's values may be bare, wrapped as MongoDB wraps them, or in a list.
pub fn field_of(path: Source) -> Source {
  claim is_column_of(path, result)

  last = path.steps.find_last_where(step => step.enters_field())
  path.cut_to(last.map(at => at + 1) else 0)
}

pub fn fields_of(database: Database, columns: [ColumnId]) -> List<Source> {
  claim are_columns_of(database, columns, result)

  var fields = List<Source>()
  for id in columns {
    paths = database.column(id).paths()
    for done, path in paths {
      invariant every earlier in paths[..done] {
        any field in fields { is_column_of(earlier, field) }
      }

      fields.push_unique(field_of(path))
    }
  }

  fields
}

// Returns the columns of each field. A merge makes one field of all that it takes values from.
pub fn group_by_field(database: Database) -> List<List<ColumnId>> {
  merged = database.tables.flat_map(table => {
    table.columns.filter_map(column => (try column.merge).paths.map(field_of))
  })

  var leaders = Map<Source, Source>()
  for group in groups.join(merged) {
    for field in group { leaders[field] = group[0] }
  }

  var fields = Map<Source, List<ColumnId>>()
  for table_index, table in database.tables {
    for index, column in table.columns {
      if column.cells.is_empty() { continue }
      field = field_of(column.source)
      fields.get_or_insert(leaders.get(field) else field, [])
        .push(ColumnId { table: table_index, column: index })
    }
  }

  fields.values()
}
