// Checks that the tables give back the documents that they were made from.
import ./database { Database }
import ./documents { Collection }
import ./rebuild

// The first tables are the collections', and no later one is a collection.
pub spec fn gives_back(database: Database, collections: [Collection]) -> Bool {
  collections.size <= database.tables.size
    and (every index, collection in collections { gives_back_one(database, index, collection) })
    and every index in collections.size..database.tables.size {
      database.tables[index].role is not :collection
    }
}

// Row by row, `rebuild` finds just the collection's documents. Values are equal only if their lists
// are in the same order, their numbers are spelled alike, and they have the same members.
spec fn gives_back_one(database: Database, index: Size, collection: Collection) -> Bool {
  table = database.tables.get(index) else return false
  table.role is :collection
    and table.source.collection == collection.name
    and table.row_count == collection.documents.size
    and every row, original in collection.documents {
      rebuild.document(database, index, row) returns rebuilt and rebuilt.value == original
    }
}

pub fn has_every_document(database: Database, collections: [Collection]) -> Bool {
  claim if result { gives_back(database, collections) }

  if collections.size > database.tables.size { return false }
  if database.tables[collections.size..].any(table => table.role is :collection) { return false }
  var pieces = 0
  for index, collection in collections {
    pieces += pieces_of(database, index, collection) else return false
  }

  // The rebuild command would refuse tables that hold more.
  rebuild.check_nothing_is_left(database, pieces) catch _ { return false }
  true
}

// Returns how many pieces the collection's documents are rebuilt from, or none if any differs.
fn pieces_of(database: Database, index: Size, collection: Collection) -> Int? {
  claim if result is not none { gives_back_one(database, index, collection) }

  table = database.tables[index]
  if table.role is not :collection or table.source.collection != collection.name { return none }
  if table.row_count != collection.documents.size { return none }
  var pieces = 0
  for row, original in collection.documents {
    rebuilt = rebuild.document(database, index, row) catch _ { return none }
    if rebuilt.value != original { return none }
    pieces += rebuilt.pieces
  }

  pieces
}
