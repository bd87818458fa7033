import ./conversions { declared_in }
import ./reference_samples { convert_posts }
import ./samples { collection, numbered }
import ./split { split }

// Returns the types of the keys of the users, and of the profiles, which refer to them.
fn key_types_with(post: Str) -> List<ColumnType> {
  (users, profiles) = (`{"7":{"n":1},"8":{"n":1}}`, `{"by_user":{"7":true}}`)
  collections = [
    collection("users", users),
    collection("profiles", profiles),
    collection("posts", post),
  ]
  var database = split(collections)
  suit_references(edit database, collections)
  database.tables[3..].map(table => table.columns[0].column_type)
}

test "keys that strings refer to are text, and so are the keys that refer to them" {
  expect key_types_with(each(`{"user_id":"7"}`, `{"user_id":"9"}`)) == [:text, :text]
}

test "other keys stay integers" {
  expect key_types_with(each(`{"zip":"7"}`, `{"user_id":7}`)) == [:integer, :integer]
}

test "numbers win over strings, but only if they resolve" {
  expect key_types_with(`{"user_id":"7","author":8}`) == [:integer, :integer]
  expect key_types_with(`{"user_id":"7","author_id":8} {"author_id":9}`) == [:text, :text]
}

test "a string of digits resolves to the same digits as a key" {
  (users, posts, arrow) = each(
    (`{"7":{"n":1},"8":{"n":1}}`, `{"user_id":"7"}`, "posts.user_id -> users.(key)"),
    (`{"id":"7"} {"id":"8"}`, `{"by_user":{"7":1}}`, "posts.by_user.(key) -> users.id"),
  )
  expect declared_in(convert_posts(posts, users)) == [arrow]
}

test "a number resolves to an id that's a number, beside one that's a string" {
  users = `{"_id":"7","id":7} {"_id":"8","id":8}`
  expect declared_in(convert_posts(`{"user_id":7}`, users)) == ["posts.user_id -> users.id"]
}

// One export spells all of its ids alike, though a key is a string whatever the others are.
table IdSpelling | key: Str | value: Str {
  word           | `"u#"`   | `"u#"`
  digits         | `"#"`    | `"#"`
  number         | `"#"`    | "#"
}

table Owner | document: Str {
  in_field  | `{"id":VALUE}`
  in_two    | `{"_id":"#","id":VALUE}`
  as_key    | `{KEY:{"n":1}}`
}

table Mention | document: Str            | field: Str {
  bare        | `{"user_id":VALUE}`      | "posts.user_id"
  in_list     | `{"user_ids":[VALUE]}`   | "posts.user_ids"
  as_key      | `{"by_user":{KEY:true}}` | "posts.by_user.(key)"
}

// Writes the document once for each of the ids from 1 to `count`.
fn IdSpelling.fill(self, document: Str, count: Int) -> Text {
  numbered(count, id => {
    document.replace("KEY", @key).replace("VALUE", @value).replace("#", "{id}")
  })
}

test "a reference is declared just when its ids resolve, however they're spelled and held" (
  spelling: IdSpelling,
  owner: Owner,
  dangles: Map<Mention, Bool>,
) {
  var users = spelling.fill(owner.document, 9)

  // Keys are a collection's ids only if they're all in one document.
  if owner is :as_key { users = users.replace("}\n\{", ",") }
  var posts = ""
  for mention, has_gone in dangles {
    posts.add(spelling.fill(mention.document, if has_gone { 10 } else { 9 }))
  }

  conversion = convert_posts(posts, users)
  for mention, has_gone in dangles {
    is_declared = declared_in(conversion).any(line => line.starts_with("{mention.field} -> users."))
    expect is_declared == not has_gone
  }

  expect not conversion.report.contains("another type")
}
