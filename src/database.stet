// The tables, and the layout that says where in them each part of a document goes.
import json { Json }
import ./column_type { ColumnType }
import ./source { Source }

// `slots[i]` lays out the value that one row of `tables[i]` stands for. A table comes after its
// parent. Rows are counted from 0 here, and from 1 in everything that's written.
pub data Database { tables: List<Table> = [], slots: List<Slot> = [] }

pub data Table { name: Text, source: Source, role: Role, columns: List<Column> = [] }

// What a row is: a document, or an item of a list in the parent table.
pub type Role = collection | items(parent: Size)

pub data Column { name: Text, column_type: ColumnType, source: Source }

// One place in a row's value, such as a field. It has a home for each kind of value that it takes.
pub data Slot { path: Text, homes: List<Home>, blank: Blank }

// An object is flattened into its row, and a list has a table of its own.
pub type Home = column(Size) | object(Record) | list(child: Size)

pub data Record { fields: Map<Text, Slot> }

// What a slot holds when its homes have nothing and the overflow file doesn't mention it. A blank
// object is one whose fields are all blank.
pub table Blank | phrase: Str {
  missing       | "missing"
  null          | "null"
  list          | "an empty list"
  object        | "an empty object"
}

pub Slot is Json

pub fn Table.parent(self) -> Size? {
  match @role {
    :collection => none
    :items(parent) => parent
  }
}
