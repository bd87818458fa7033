import ./samples { collection }
import ./split { split }

// Returns the types of the keys of the users, and of the profiles, which refer to them.
fn key_types_with(post: Str) -> List<ColumnType> {
  (users, profiles) = (`{"7":{"n":1},"8":{"n":1}}`, `{"by_user":{"7":true}}`)
  collections = [
    collection("users", users),
    collection("profiles", profiles),
    collection("posts", post),
  ]
  var database = split(collections)
  suit_references(edit database, collections)
  database.tables[3..].map(table => table.columns[0].column_type)
}

test "keys that strings refer to are text, and so are the keys that refer to them" {
  expect key_types_with(each(`{"user_id":"7"}`, `{"user_id":"9"}`)) == [:text, :text]
}

test "other keys stay integers" {
  expect key_types_with(each(`{"zip":"7"}`, `{"user_id":7}`)) == [:integer, :integer]
}

test "numbers win over strings, but only if they resolve" {
  expect key_types_with(`{"user_id":"7","author":8}`) == [:integer, :integer]
  expect key_types_with(`{"user_id":"7","author_id":8} {"author_id":9}`) == [:text, :text]
}
