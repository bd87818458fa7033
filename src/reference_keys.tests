// A reference is the same however its collections are filed: first in files that each wrap a list,
// and then in one document.
import ./conversions { converted, declared_in, not_declared_in }
import ./reference_samples { proposed, three_users }

test "files that each wrap a list refer to each other as bare lists do" {
  conversion = converted([
    `users {"data":[{"id":1},{"id":2},{"id":3}]}`,
    `posts {"data":[{"id":1,"user_id":3},{"id":2,"user_id":3}]}`,
  ])
  expect declared_in(conversion) == ["posts.data[].user_id -> users.data[].id"]
  expect not_declared_in(conversion).is_empty()
  expect conversion.summary.starts_with("2 documents became 7 rows in 4 tables.")
}

test "a document that has an id isn't just a wrapper for its list" {
  conversion = converted([
    `users {"count":2,"results":[{"id":1},{"id":2}]}`,
    `posts {"count":2,"results":[{"id":1,"user_id":2,"order_id":1},`
      + `{"id":2,"user_id":2,"order_id":1}]}`,
    `orders {"id":1,"lines":[{"id":1},{"id":2}]}`,
  ])
  expect declared_in(conversion)
    == ["posts.results[].user_id -> users.results[].id", "posts.results[].order_id -> orders.id"]
  expect not_declared_in(conversion).is_empty()
}

test "only the one list of objects, in one document with no id, is known by its file's name" {
  posts = `posts {"user_id":1} {"user_id":1}`
  beside = each(`"request_id":7`, `"code":1`, `"id":null`, `"ids":[{"$oid":"a"}]`, `"a":{"b":[{}]}`)
  expect proposed([`users {"data":[{"id":1}],` + beside + "}", posts])
    == ["posts.user_id > users.data[].id"]
  users_file = each(
    `{"data":[{"id":1}],"_id":{"$oid":"a"}}`,
    `{"data":[{"id":1}],"errors":[{"text":"x"}]}`,
    `{"data":[{"id":1}]} {"data":[{"id":2}]}`,
    `{"all":{"data":[{"id":1}]}}`,
  )
  expect not proposed(["users {users_file}", posts]).has("posts.user_id > users.data[].id")
}

test "a wrapped list is still known by its own name" {
  expect proposed([`export {"users":[{"id":1}]}`, `posts {"user_id":1}`])
    == ["posts.user_id > export.users[].id"]
}

// What a document may have beside its id.
table Link | member: Str {
  user     | `"user_id":2`
  author   | `"author":1`
  item     | `"itemId":3`
  items    | `"item_ids":[1,2]`
  parent   | `"parent_id":1`
  owner    | `"owner":{"id":1}`
  plan     | `"plan_id":1`
  stars    | `"stars":2`
  contact  | `"contact":"u2@x"`
  ref      | `"ref":1`
}

type DocumentCount = Int where 2 <= it <= 4
type Contents = (DocumentCount, Set<Link>)

test "wrapping each file's list changes no reference, whatever the lists are called" (
  contents: [Contents; 3],
  has_own_ids: Bool,
) {
  list = each("data", "results", "items", "users", "friends")
  beside = each("", `"count":2,"tags":["a"],`)
  var bare = List<Text>(), wrapped = List<Text>()
  for at, (file, own_id) in [("users", "user_id"), ("posts", "post_id"), ("items", "itemId")] {
    (count, links) = contents[at]
    id = if has_own_ids { own_id } else { "id" }
    others = links.keys().filter(link => not link.member.starts_with("\"{id}\""))
    documents = List.filled_by(count, number => {
      own: List<Text> = ["\"{id}\":{number + 1}", "\"email\":\"{file.first_bytes(1)}{number}@x\""]
      "\{{(own + others.map(link => copy link.member)).join(",")}}"
    })

    bare.push("{file} {documents.join("")}")
    wrapped.push("{file} \{{beside}\"{list}\":[{documents.join(",")}]}")
  }

  unwrapped = proposed(wrapped).map(line => line.replace(".{list}[].", "."))
  expect unwrapped.sorted() == proposed(bare).sorted()
}

test "the collections of a database in one document refer to each other" {
  expect proposed([`db {"users":{"u1":{"n":1},"u2":{"n":1},"u3":{"n":1}},"posts":[{"user":"u2"}]}`])
    == ["db.posts[].user > db.users.(key)"]
}

test "the lists of a database in one document get no foreign keys between their own ids" {
  roles = converted([
    `db {"users":[{"id":1},{"id":2}],"roles":[{"id":1},{"id":2}],"user_roles":[`
      + `{"id":1,"user_id":1,"role_id":2},{"id":2,"user_id":2,"role_id":1},`
      + `{"id":3,"user_id":2,"role_id":2}]}`,
  ])
  expect declared_in(roles)
    == ["db.user_roles[].user_id -> db.users[].id", "db.user_roles[].role_id -> db.roles[].id"]
  expect not_declared_in(roles).is_empty()
  expect roles.summary.starts_with("1 document became 8 rows in 4 tables.")

  tags = converted([
    `db {"tags":[{"id":1},{"id":2},{"id":3}],`
      + `"post_tags":[{"id":1,"tag_id":3},{"id":2,"tag_id":9}]}`,
  ])
  expect declared_in(tags).is_empty()
  expect not_declared_in(tags)
    == ["db.post_tags[].tag_id -> db.tags[].id", "  1 value does not resolve, such as 9"]
}

test "nor do files that each wrap one list" {
  conversion = converted([
    `items {"items":[{"id":1},{"id":2},{"id":3}]}`,
    `order_items {"order_items":[{"id":1,"item_id":3},{"id":2,"item_id":3}]}`,
  ])
  expect declared_in(conversion) == ["order_items.order_items[].item_id -> items.items[].id"]
  expect not_declared_in(conversion).is_empty()
}

const firebase_users = `"users":{"a1b2c3d4e5f60718":{"name":"Ann"},`
  + `"b1b2c3d4e5f60718":{"name":"Bo"},"c1b2c3d4e5f60718":{"name":"Cy"}}`

const firebase_posts = `"posts":{"-Nq3xK9aZbT7uW2eRfG1":{"uid":"a1b2c3d4e5f60718"},`
  + `"-Nq3xK9aZbT7uW2eRfG2":{"uid":"a1b2c3d4e5f60718"},`
  + `"-Nq3xK9aZbT7uW2eRfG3":{"uid":"b1b2c3d4e5f60718"}}`

const firebase_index = `"user-posts":{`
  + `"a1b2c3d4e5f60718":{"-Nq3xK9aZbT7uW2eRfG1":true,"-Nq3xK9aZbT7uW2eRfG2":true},`
  + `"b1b2c3d4e5f60718":{"-Nq3xK9aZbT7uW2eRfG3":true}}`

test "a post's uid in a Firebase export is judged by its values" {
  plain = converted(["db \{{firebase_users},{firebase_posts}}"])
  expect declared_in(plain) == ["db.posts.*.uid -> db.users.(key)"]
  expect not_declared_in(plain).is_empty()

  indexed = converted(["db \{{firebase_users},{firebase_posts},{firebase_index}}"])
  expect declared_in(indexed) == ["db.user-posts.*.(key) -> db.posts.(key)"]
  expect not_declared_in(indexed).filter(line => line.contains(" -> ")) == [
    "db.user-posts.(key) -> db.posts.*.uid",
    "db.posts.*.uid -> db.users.(key)",
    "db.posts.*.uid -> db.user-posts.(key)",
  ]
}

test "a list's small ids need `refer` to lead to a list with a related name" {
  db = `db {"users":[{"id":1},{"id":2},{"id":3}],"admin_users":[{"id":1},{"id":3}]}`
  guessed = converted([db])
  expect declared_in(guessed).is_empty() and not_declared_in(guessed).is_empty()
  decided = converted([db], "refer db.admin_users[].id to db.users[].id")
  expect declared_in(decided) == ["db.admin_users[].id -> db.users[].id"]
  expect not_declared_in(decided).is_empty()
}

test "a list's name still explains what has no name of its own, and is in a document with an id" {
  conversion = converted([
    `db {"posts":{"7":{"n":1}},"user_posts":{"1":{"7":true}}}`,
    `order {"id":1,"items":[{"id":2}]}`,
    `items {"id":1} {"id":2}`,
  ])
  expect declared_in(conversion)
    == ["db.user_posts.*.(key) -> db.posts.(key)", "order.items[].id -> items.id"]
  expect not_declared_in(conversion).is_empty()

  expect declared_in(converted([`db {"users":[{"id":2}],"user_ids":[2]}`]))
    == ["db.user_ids -> db.users[].id"]
}

test "a list's name still explains its ids below a document's top, or in several documents" {
  expect proposed([three_users, `db {"team":{"users":[{"id":1}]}}`])
    == ["db.team.users[].id > users.id"]
  expect proposed([three_users, `db {"users":[{"id":1}]} {}`]) == ["db.users[].id > users.id"]
}

// Collections whose names end in each other's, or in a role.
table Node    | title: Str {
  users       | "users"
  admin_users | "admin_users"
  roles       | "roles"
  user_roles  | "user_roles"
  posts       | "posts"
  user_posts  | "user-posts"
  items       | "items"
  order_items | "orderItems"
  friends     | "friends"
}

// A named field in one of their documents. ID stands for an id, and KEY for that id as a key.
table Detail | member: Str {
  user       | `"user_id":ID`
  role       | `"role_id":ID`
  post       | `"post":{"$oid":KEY}`
  items      | `"item_ids":[ID]`
  author     | `"author":ID`
  friend     | `"friend":{"id":ID}`
  parent     | `"parent_id":ID`
  plan       | `"plan_id":ID`
  uid        | `"uid":ID`
  ref        | `"ref":ID`
  refs       | `"refs":[ID]`
  email      | `"email":"u@x"`
  roles      | `"roles":{KEY:true}`
  no_words   | `"#":ID`
  lines      | `"items":[{"id":ID}]`
  members    | `"team":{"users":[{"id":ID}]}`
}

// Its ids count from 1, and every field of every document holds the id `mentioned`.
data Stored { is_keyed: Bool, count: DocumentCount, details: Set<Detail>, mentioned: DocumentCount }

fn Stored.documents(self, is_generated: Bool) -> List<Text> {
  List.filled_by(@count, at => {
    members = @details.map(detail => with_id(detail.member, @mentioned, is_generated))
    start = if @is_keyed { `KEY:{"n":1` } else { `{"id":ID` }
    ([with_id(start, at + 1, is_generated)] + members).join(",") + "}"
  })
}

fn with_id(template: Str, number: Int, is_generated: Bool) -> Text {
  key = if is_generated { "\"a1b2c3d4e5f6071{number}\"" } else { "\"{number}\"" }
  template.replace("KEY", key).replace("ID", if is_generated { key } else { "{number}" })
}

// This is one of the differences that NOTES.md lists.
test "a list of objects that's named for a keyed collection refers to it only in one document" {
  (items, order) = (`{"1":{"n":1},"2":{"n":1}}`, `{"items":[{"id":1}]}`)
  expect proposed(["db \{\"items\":{items},\"orders\":[{order},{order}]}"])
    == ["db.orders[].items[].id > db.items.(key)"]
  expect proposed(["items {items}", "orders {order} {order}"])
    == ["orders.items[].id > items.(key)?"]
}

// Leaves out the guesses about those lists, and about the keyed collections' own keys, which have
// no field's name.
fn comparable(lines: [Text], keyed: [Node]) -> List<Text> {
  lines
    .filter(line => {
      field = line.cut(' ').0
      not keyed.any(node => field == "{node.title}.(key)" or field.ends_with(".{node.title}[].id"))
    })
    .sorted()
}

// Writes both of a line's paths as they'd be if their collections were files.
fn as_in_files(line: Str) -> Text {
  paths = line.split_text(" > ").map(path => {
    (_, some(inner)) = path.cut('.') else panic("a file's name comes first")
    (collection, some(rest)) = inner.cut('.') else panic("a collection's name follows it")
    "{collection.trim_suffix("[]")}.{rest}"
  })

  paths.join(" > ")
}

test "a named field gets the same guess in one document, in wrapped files and in bare ones" (
  stored: Map<Node, Stored>,
  is_generated: Bool,
) {
  if stored.size < 2 { return }
  var bare = List<Text>(), wrapped = List<Text>(), members = List<Text>()
  for node, contents in stored {
    documents = contents.documents(is_generated)
    json = if contents.is_keyed { "\{{documents.join(",")}}" } else { "[{documents.join(",")}]" }
    member = "\"{node.title}\":{json}"
    bare.push("{node.title} {if contents.is_keyed { json } else { documents.join("") }}")
    wrapped.push("{node.title} \{{member}}")
    members.push(member)
  }

  keyed = stored.keys().filter(node => stored[node].is_keyed)
  expected = comparable(proposed(bare), keyed)
  in_one = proposed(["db \{{members.join(",")}}"])
  expect comparable(in_one.map(line => as_in_files(line)), keyed) == expected
  expect comparable(proposed(wrapped).map(line => as_in_files(line)), keyed) == expected
}
