import ./samples { export }
import ./split { split }

// A "?" marks what's only possible.
fn proposed(sources: [Str]) -> List<Text> {
  database = split(export(sources))
  proposals = propose(database)
  proposals.likely.map(proposal => describe(database, proposal))
    + proposals.possible.map(proposal => "{describe(database, proposal)}?")
}

fn describe(database: Database, proposal: Proposal) -> Text {
  "{proposal.fields.map(field => field.path()).join(" + ")} > {database.column(proposal.key).source.path()}"
}

const users = `users {"id":1,"email":"a@x"} {"id":2,"email":"b@x"} {"id":3,"email":"c@x"}`

test "a field that's named for a collection, or for a person's role, refers to it" {
  name = each(
    "user_id",
    "userId",
    "userid",
    "user",
    "target_user_id",
    "author_id",
    "assignee",
    "createdBy",
  )
  expect proposed([users, `posts {"id":1,"` + name + `":2} {"id":2}`])
    == ["posts.{name} > users.id"]
}

test "ids are found in lists, in objects and as keys" {
  expect proposed([users, `teams {"users":[1,2],"owner":{"id":3},"by_user":{"1":2}}`])
    == ["teams.owner.id > users.id", "teams.users > users.id", "teams.by_user.(key) > users.id"]
}

test "small numbers that happen to match aren't references" {
  expect proposed([users, `posts {"id":1,"stars":2,"users":3} {"id":2,"stars":1,"users":1}`])
    .is_empty()
  expect proposed([users, `posts {"plan_id":1}`]) == ["posts.plan_id > users.id?"]
}

test "distinctive values need no name" {
  expect proposed([users, `posts {"contact":"b@x"}`]) == ["posts.contact > users.email"]
  expect proposed([
    `a {"_id":{"$oid":"f1"}} {"_id":{"$oid":"f2"}}`,
    `b {"x":{"$oid":"f1"}} {"x":"f2"}`,
  ]) == ["b.x > a._id.$oid"]
}

test "a field can refer to a name, but a copied name doesn't" {
  tags = `tags {"name":"go"} {"name":"c"}`
  expect proposed([tags, `posts {"tag":"go"}`]) == ["posts.tag > tags.name"]
  expect proposed([tags, `posts {"tag":{"name":"go"},"language":"c"}`]).is_empty()
}

test "a field with a key's name and repeated values is a reference, and not a key" {
  orders = `orders {"email":"a@x"} {"email":"b@x"} {"email":"c@x"} {"email":"a@x"}`
  expect proposed([users, orders, `mail {"to":"a@x"}`])
    == ["orders.email > users.email", "mail.to > users.email"]
}

test "the name wins over another collection that has all the values" {
  expect proposed([users, `posts {"id":8} {"id":9}`, `likes {"user_id":8} {"user_id":9}`])
    == ["likes.user_id > users.id"]
}

test "a collection that's empty, or has the field as its key, still counts" {
  stats = `stats {"id":1} {"id":2}`
  expect proposed([stats, "states", `orders {"state_id":1}`]).is_empty()
  expect proposed([stats, `states {"state_id":1}`]).is_empty()
}

test "a table of links doesn't take a role from the users" {
  links = each(`{"author_id":1} {"author_id":1}`, `{"id":7,"author_id":1}`, "")
  expect proposed([users, "post_authors {links}", `books {"author_id":2}`])
    .has("books.author_id > users.id")
  keyed = each(`{"posts_by_author":{"1":[7]}}`, `{"post_authors":{"7":{"author_id":1}}}`)
  expect proposed([users, "db {keyed}", `books {"author_id":2}`]).has("books.author_id > users.id")
}

test "a collection doesn't take its own links for references to itself" {
  expect proposed([users, `friends {"friend_id":2}`]) == ["friends.friend_id > users.id"]
  expect proposed([users, `friends {"id":7,"friend":2}`]) == ["friends.friend > users.id"]
  expect proposed([`db {"posts":{"7":{"n":1}},"user_posts":{"1":{"7":true}}}`])
    == ["db.user_posts.*.(key) > db.posts.(key)"]
}

test "a field that says a key's name fits that key, beside a collection with that name" {
  name = each("user_email", "author_email")
  expect proposed([users, `emails {"id":1}`, `posts {"` + name + `":"a@x"}`])
    == ["posts.{name} > users.email"]
}

test "the list that a field is in doesn't count as part of its name" {
  db = `db {"tags":[{"id":1}],"post_tags":[{"id":1},{"id":2}],"posts":[{"tag_id":2}]}`
  expect proposed([db]).has("db.posts[].tag_id > db.tags[].id")
  expect proposed([db.replace(`db {`, `db {"id":9,`)]).has("db.posts[].tag_id > db.tags[].id")
}

test "a list's name still explains its ids below a document's top, or in several documents" {
  expect proposed([users, `db {"team":{"users":[{"id":1}]}}`]) == ["db.team.users[].id > users.id"]
  expect proposed([users, `db {"users":[{"id":1}]} {}`]) == ["db.users[].id > users.id"]
}

test "a field's suffix says which of a collection's ids it means, and a string isn't a number" {
  products = `products {"id":1,"uuid":2,"code":"1"} {"id":2,"uuid":3,"code":"2"}`
  expect proposed([products, `a {"product_uuid":1} {"product_uuid":2}`])
    == ["a.product_uuid > products.uuid"]
  expect proposed([products, `a {"productid":2} {"productid":3}`]) == ["a.productid > products.id"]
  expect proposed([products, `a {"product_id":"1"}`]) == ["a.product_id > products.code"]
}

test "a field that fits two collections equally is only possible" {
  expect proposed([`a {"id":"k"} {"id":"l"}`, `b {"id":"k"} {"id":"m"}`, `c {"x":"k"}`])
    == ["c.x > a.id?", "c.x > b.id?"]
}

test "a collection can refer to itself, but a copy of its id doesn't" {
  expect proposed([`c {"id":1,"parent_id":null} {"id":2,"parent_id":1}`]) == ["c.parent_id > c.id"]
  expect proposed([`db {"users":[{"id":1,"username":"ann"}]}`]).is_empty()
  expect proposed([`c {"id":"k","old_id":"k"} {"id":"l"}`]).is_empty()
}

test "the collections of a database in one document refer to each other" {
  expect proposed([`db {"users":{"u1":{"n":1},"u2":{"n":1},"u3":{"n":1}},"posts":[{"user":"u2"}]}`])
    == ["db.posts[].user > db.users.(key)"]
}

test "only the one list of objects, in one document with no id, is known by its file's name" {
  posts = `posts {"user_id":1} {"user_id":1}`
  beside = each(`"request_id":7`, `"code":1`, `"id":null`, `"ids":[{"$oid":"a"}]`, `"a":{"b":[{}]}`)
  expect proposed([`users {"data":[{"id":1}],` + beside + "}", posts])
    == ["posts.user_id > users.data[].id"]
  users_file = each(
    `{"data":[{"id":1}],"_id":{"$oid":"a"}}`,
    `{"data":[{"id":1}],"errors":[{"text":"x"}]}`,
    `{"data":[{"id":1}]} {"data":[{"id":2}]}`,
    `{"all":{"data":[{"id":1}]}}`,
  )
  expect not proposed(["users {users_file}", posts]).has("posts.user_id > users.data[].id")
}

test "a wrapped list is still known by its own name" {
  expect proposed([`export {"users":[{"id":1}]}`, `posts {"user_id":1}`])
    == ["posts.user_id > export.users[].id"]
}

test "lists of one name aren't evidence in files that have more in them, or further down" {
  document = each(
    `{"id":9,"rows":[{"id":1}]}`,
    `{"rows":[{"id":1}],"links":[{"url":"x"}]}`,
    `{"page":{"rows":[{"id":1}]}}`,
    `{"rows":{"1":{"n":1}}}`,
    `{"rows":[{"id":1,"likes":{"rows":[{"id":1}]}}]}`,
  )
  expect proposed(["a {document}", "b {document}"]).all(line => line.ends_with("?"))
}

test "a list inside documents still refers to the collection that it's named for" {
  items = `items {"items":[{"id":1}]}`
  expect proposed([items, `orders {"items":[{"id":1}]} {}`])
    == ["orders.items[].id > items.items[].id"]
  expect proposed([items, `order {"items":[1]}`]) == ["order.items > items.items[].id"]
  expect proposed([`db {"items":[{"id":1}]}`, `orders {"items":[1]} {}`])
    == ["orders.items > db.items[].id"]
}

test "and so it does in a database whose other collections are keyed" {
  items = `"items":[{"id":1},{"id":2}]`
  expect proposed([`db {` + items + `,"orders":{"7":{"items":[{"id":1}]}}}`])
    == ["db.orders.*.items[].id > db.items[].id"]

  // A file's only collection is in a file of its own already, so its list's name says nothing.
  beside = each("", `,"errors":[]`, `,"counts":{"2024-01-01":3}`)
  expect proposed([`users {"data":[{"id":1,"likes":{"data":[{"id":1}]}}]` + beside + "}"])
    == ["users.data[].likes.data[].id > users.data[].id?"]
}

// What a document may have beside its id.
table Link | member: Str {
  user     | `"user_id":2`
  author   | `"author":1`
  item     | `"itemId":3`
  items    | `"item_ids":[1,2]`
  parent   | `"parent_id":1`
  owner    | `"owner":{"id":1}`
  plan     | `"plan_id":1`
  stars    | `"stars":2`
  contact  | `"contact":"u2@x"`
  ref      | `"ref":1`
}

type DocumentCount = Int where 2 <= it <= 4
type Contents = (DocumentCount, Set<Link>)

test "wrapping each file's list changes no reference, whatever the lists are called" (
  contents: [Contents; 3],
  has_own_ids: Bool,
) {
  list = each("data", "results", "items", "users", "friends")
  beside = each("", `"count":2,"tags":["a"],`)
  var bare = List<Text>(), wrapped = List<Text>()
  for at, (file, own_id) in [("users", "user_id"), ("posts", "post_id"), ("items", "itemId")] {
    (count, links) = contents[at]
    id = if has_own_ids { own_id } else { "id" }
    others = links.keys().filter(link => not link.member.starts_with("\"{id}\""))
    documents = List.filled_by(count, number => {
      own: List<Text> = ["\"{id}\":{number + 1}", "\"email\":\"{file.first_bytes(1)}{number}@x\""]
      "\{{(own + others.map(link => copy link.member)).join(",")}}"
    })

    bare.push("{file} {documents.join("")}")
    wrapped.push("{file} \{{beside}\"{list}\":[{documents.join(",")}]}")
  }

  unwrapped = proposed(wrapped).map(line => line.replace(".{list}[].", "."))
  expect unwrapped.sorted() == proposed(bare).sorted()
}

// Collections whose names end in each other's, or in a role.
table Node    | title: Str {
  users       | "users"
  admin_users | "admin_users"
  roles       | "roles"
  user_roles  | "user_roles"
  posts       | "posts"
  user_posts  | "user-posts"
  items       | "items"
  order_items | "orderItems"
  friends     | "friends"
}

// A named field in one of their documents. ID stands for an id, and KEY for that id as a key.
table Detail | member: Str {
  user       | `"user_id":ID`
  role       | `"role_id":ID`
  post       | `"post":{"$oid":KEY}`
  items      | `"item_ids":[ID]`
  author     | `"author":ID`
  friend     | `"friend":{"id":ID}`
  parent     | `"parent_id":ID`
  plan       | `"plan_id":ID`
  uid        | `"uid":ID`
  ref        | `"ref":ID`
  refs       | `"refs":[ID]`
  email      | `"email":"u@x"`
  roles      | `"roles":{KEY:true}`
  no_words   | `"#":ID`
  lines      | `"items":[{"id":ID}]`
  members    | `"team":{"users":[{"id":ID}]}`
}

// Its ids count from 1, and every field of every document holds the id `mentioned`.
data Stored { is_keyed: Bool, count: DocumentCount, details: Set<Detail>, mentioned: DocumentCount }

fn Stored.documents(self, is_generated: Bool) -> List<Text> {
  List.filled_by(@count, at => {
    members = @details.map(detail => with_id(detail.member, @mentioned, is_generated))
    start = if @is_keyed { `KEY:{"n":1` } else { `{"id":ID` }
    ([with_id(start, at + 1, is_generated)] + members).join(",") + "}"
  })
}

fn with_id(template: Str, number: Int, is_generated: Bool) -> Text {
  key = if is_generated { "\"a1b2c3d4e5f6071{number}\"" } else { "\"{number}\"" }
  template.replace("KEY", key).replace("ID", if is_generated { key } else { "{number}" })
}

// This is one of the differences that NOTES.md lists.
test "a list of objects that's named for a keyed collection refers to it only in one document" {
  (items, order) = (`{"1":{"n":1},"2":{"n":1}}`, `{"items":[{"id":1}]}`)
  expect proposed(["db \{\"items\":{items},\"orders\":[{order},{order}]}"])
    == ["db.orders[].items[].id > db.items.(key)"]
  expect proposed(["items {items}", "orders {order} {order}"])
    == ["orders.items[].id > items.(key)?"]
}

// Leaves out the guesses about those lists, and about the keyed collections' own keys, which have
// no field's name.
fn comparable(lines: [Text], keyed: [Node]) -> List<Text> {
  lines
    .filter(line => {
      field = line.cut(' ').0
      not keyed.any(node => field == "{node.title}.(key)" or field.ends_with(".{node.title}[].id"))
    })
    .sorted()
}

// Writes both of a line's paths as they'd be if their collections were files.
fn as_in_files(line: Str) -> Text {
  paths = line.split_text(" > ").map(path => {
    (_, some(inner)) = path.cut('.') else panic("a file's name comes first")
    (collection, some(rest)) = inner.cut('.') else panic("a collection's name follows it")
    "{collection.trim_suffix("[]")}.{rest}"
  })

  paths.join(" > ")
}

test "a named field gets the same guess in one document, in wrapped files and in bare ones" (
  stored: Map<Node, Stored>,
  is_generated: Bool,
) {
  if stored.size < 2 { return }
  var bare = List<Text>(), wrapped = List<Text>(), members = List<Text>()
  for node, contents in stored {
    documents = contents.documents(is_generated)
    json = if contents.is_keyed { "\{{documents.join(",")}}" } else { "[{documents.join(",")}]" }
    member = "\"{node.title}\":{json}"
    bare.push("{node.title} {if contents.is_keyed { json } else { documents.join("") }}")
    wrapped.push("{node.title} \{{member}}")
    members.push(member)
  }

  keyed = stored.keys().filter(node => stored[node].is_keyed)
  expected = comparable(proposed(bare), keyed)
  in_one = proposed(["db \{{members.join(",")}}"])
  expect comparable(in_one.map(line => as_in_files(line)), keyed) == expected
  expect comparable(proposed(wrapped).map(line => as_in_files(line)), keyed) == expected
}
