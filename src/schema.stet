// What schema.sql declares. sql.stet writes it out.
import ./database { ColumnId, Database, Table }
import ./files
import ./references { Proposal }

// `links` are the tool's own columns, which come first. `unique` names two columns that are unique
// together, or none.
pub data TableDefinition {
  name: Text,
  links: List<ColumnDefinition>,
  columns: List<ColumnDefinition>,
  unique: List<Text>,
}

pub data ColumnDefinition {
  name: Text,
  declared_type: Text,
  is_primary_key: Bool = false,
  is_not_null: Bool = false,
  is_unique: Bool = false,
  foreign_key: ForeignKey? = none,
}

pub data ForeignKey { table: Text, column: Text, is_deferred: Bool }

// The column has a foreign key just if a declared reference covers it, and then to that one's key.
pub spec fn follows_references(
  defined: ColumnDefinition,
  id: ColumnId,
  database: Database,
  declared: [Proposal],
) -> Bool {
  foreign_key = defined.foreign_key
    else return every reference in declared { not reference.columns.has(id) }
  any reference in declared {
    reference.columns.has(id) and leads_to(foreign_key, database, reference.key)
  }
}

pub spec fn leads_to(foreign_key: ForeignKey, database: Database, key: ColumnId) -> Bool {
  table = database.tables.get(key.table) else return false
  column = table.columns.get(key.column) else return false
  foreign_key.table == table.name and foreign_key.column == column.name
}

pub spec fn defines(
  defined: TableDefinition,
  index: Size,
  database: Database,
  declared: [Proposal],
) -> Bool {
  table = database.tables.get(index) else return false
  defined.name == table.name
    and defined.columns.size == table.columns.size
    and every at, column in defined.columns {
      column.name == table.columns[at].name
        and column.declared_type == table.columns[at].column_type.sql
        and follows_references(column, ColumnId { table: index, column: at }, database, declared)
        // SQLite takes a foreign key only to a unique column.
        and column.is_unique
          == any reference in declared { reference.key == ColumnId { table: index, column: at } }
    }
}

// Returns a definition for each table, and then one for the layout table.
pub fn define(database: Database, declared: [Proposal]) -> List<TableDefinition> {
  claim result.size == database.tables.size + 1
  claim every index in 0..database.tables.size { defines(result[index], index, database, declared) }
  claim every column in result[database.tables.size].columns { column.foreign_key is none }

  var defined = List<TableDefinition>()
  for index in 0..database.tables.size { defined.push(define_table(database, index, declared)) }
  defined.push(define_table(Database { tables: [files.layout_table(database)] }, 0, []))
  defined
}

fn define_table(database: Database, index: Size, declared: [Proposal]) -> TableDefinition {
  claim defines(result, index, database, declared)

  table = database.tables[index]
  var columns = List<ColumnDefinition>()
  for at, column in table.columns {
    id = ColumnId { table: index, column: at }
    reference = declared.first_where(reference => reference.columns.has(id))
    columns.push(ColumnDefinition {
      name: column.name,
      declared_type: column.column_type.sql,
      is_not_null: column.cells.size == table.row_count,
      is_unique: declared.any(other => other.key == id),
      foreign_key: reference.map(found => foreign_key_to(database, found.key)),
    })
  }

  unique: List<Text> = match table.role {
    :collection => []
    :items(_) => ["_parent", "_position"]
    :entries(_) => ["_parent", "_key"]
  }

  TableDefinition { name: table.name, links: define_links(database, table), columns, unique }
}

// It's deferred, since a row may refer to one that's inserted later.
fn foreign_key_to(database: Database, key: ColumnId) -> ForeignKey {
  ForeignKey {
    table: database.tables[key.table].name,
    column: database.column(key).name,
    is_deferred: true,
  }
}

fn define_links(database: Database, table: Table) -> List<ColumnDefinition> {
  table.link_names().map(name => {
    var link = ColumnDefinition { name, declared_type: "INTEGER" }
    if name == "_row" { link.is_primary_key = true } else { link.is_not_null = true }
    if name == "_parent" and table.parent() is some(parent) {
      link.foreign_key = ForeignKey {
        table: database.tables[parent].name,
        column: "_row",
        is_deferred: false,
      }
    }

    link
  })
}
