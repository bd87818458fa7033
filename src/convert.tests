import random
import ./conversions { converted, declared_in, not_declared_in, section_of }
import ./reference_samples { SmallId, convert_posts }
import ./samples { Sample, collection, collections_of, export, rebuilt_from }
import ./value { Value }

const categories = `categories {"id":1} {"id":2} {"id":3}`
const blog_posts = `posts {"blog_category_id":1} {"blog_category_id":2} {"blog_category_id":3}`

test "a missing id doesn't move a reference to a collection with a shorter name" {
  conversion = converted([`blog_categories {"id":1} {"id":2}`, categories, blog_posts])
  expect declared_in(conversion).is_empty()
  expect not_declared_in(conversion)
    == ["posts.blog_category_id -> blog_categories.id", "  1 value does not resolve, such as 3"]
}

test "a missing id doesn't move a reference to a collection with a like name, or to another key" {
  conversion = converted([
    `states {"id":1} {"id":2}`,
    `stats {"id":1} {"id":2} {"id":3}`,
    `products {"id":11,"code":13} {"id":12,"code":11} {"id":14,"code":12}`,
    `orders {"state_id":1,"product_id":11} {"state_id":2,"product_id":12}`
      + `{"state_id":3,"product_id":13}`,
  ])
  expect declared_in(conversion).is_empty()
  expect not_declared_in(conversion) == [
    "orders.state_id -> states.id",
    "  1 value does not resolve, such as 3",
    "orders.product_id -> products.id",
    "  1 value does not resolve, such as 13",
  ]
}

test "with no id missing it's declared, and to a natural key if no value is an id" {
  conversion = converted([
    `blog_categories {"id":1} {"id":2} {"id":3}`,
    categories,
    blog_posts,
    `products {"id":1,"sku":"PEN-01"} {"id":2,"sku":"INK-02"}`,
    `orders {"product_id":"PEN-01"} {"product_id":"INK-02"}`,
  ])
  expect declared_in(conversion)
    == ["posts.blog_category_id -> blog_categories.id", "orders.product_id -> products.sku"]
  expect not_declared_in(conversion).is_empty()
}

// A name, the collection that it means, and another that fits it less well.
table Rivalry | subject: Str    | meant: Str        | rival: Str {
  longer      | "blog_category" | "blog_categories" | "categories"
  longest     | "old_blog_tag"  | "oldBlogTags"     | "blog_tags"
  shorter     | "category"      | "categories"      | "blog_categories"
  qualified   | "main_category" | "categories"      | "blog_categories"
  more_words  | "blog_tag"      | "old_blog_tags"   | "shop_tags"
  with_e      | "state"         | "states"          | "stats"
  without_e   | "stat"          | "stats"           | "states"
  singular    | "plane"         | "plane"           | "plans"
  part_exact  | "state"         | "us_states"       | "stats"
  role        | "author"        | "authors"         | "users"
  part_role   | "author"        | "blog_authors"    | "users"
}

table FieldForm | before: Str | after: Str | path: Str {
  suffix        | `_id":`     | ""         | "_id"
  camel         | `Id":`      | ""         | "Id"
  bare          | `":`        | ""         | ""
  list          | `_ids":[`   | "]"        | "_ids"
  object        | `":{"id":`  | "}"        | ".id"
}

fn id_documents(ids: [Int], is_text: Bool, document: fn(Text) -> Text) -> Text {
  ids.map(id => document(if is_text { "\"k{id}\"" } else { "{id}" })).join("")
}

test "a reference leads to the collection that its name means, whichever ids each one has" (
  rivalry: Rivalry,
  holder: FieldForm,
  used: List<SmallId>,
  missing: SmallId?,
  missing_from_rival: SmallId?,
  is_text: Bool,
  is_rival_first: Bool,
) {
  if used.is_empty() { return }
  with_ids = [(rivalry.meant, missing), (rivalry.rival, missing_from_rival)].map(((name, gone)) => {
    ids = [1, 2, 3, 4].filter(id => gone != id)
    collection(name, id_documents(ids, is_text, id => "\{\"id\":{id}}"))
  })

  posts = id_documents(used.map(id => Int(id)), is_text, id => {
    "\{\"{rivalry.subject}{holder.before}{id}{holder.after}}"
  })

  ordered = if is_rival_first { with_ids.reversed() } else { with_ids }
  conversion = convert(ordered + [collection("posts", posts)])
  line = "posts.{rivalry.subject}{holder.path} -> {rivalry.meant}.id"
  declared = declared_in(conversion).filter(other => other.starts_with("posts."))
  listed = not_declared_in(conversion).filter(other => other.starts_with("posts."))
  if not used.any(id => missing == id) {
    expect declared == [line] and listed.is_empty()
  } else {
    expect declared.is_empty()

    // A weak name whose values mostly resolve nowhere isn't worth a line.
    has_strays = used.any(id => missing_from_rival == id)
    expect listed == [line] or (listed.is_empty() and has_strays)
  }
}

test "a field of ids leads to a collection's id if it holds any, and else to the key that has them" (
  used: List<SmallId>,
  ids: Set<SmallId>,
  is_role: Bool,
  is_text: Bool,
) {
  if used.is_empty() { return }
  other = each("code", "slug", "uuid", "ref")
  users = [1, 2, 3, 4].map(number => {
    id = if ids.any(kept => kept == number) { number } else { number + 10 }
    id_documents([5 - number], is_text, code => "\{\"{other}\":{code},")
      + id_documents([id], is_text, text => "\"id\":{text}}")
  })

  field = if is_role { "author_id" } else { "user_id" }
  posts = id_documents(used.map(id => Int(id)), is_text, id => "\{\"{field}\":{id}}")
  conversion = convert_posts(posts, users.join(""))
  key = if used.any(id => ids.has(id)) { "id" } else { other }
  resolves = key == other or used.all(id => ids.has(id))
  lines = if resolves { declared_in(conversion) } else { not_declared_in(conversion) }
  expect lines.first() == "posts.{field} -> users.{key}"
}

test "files that each wrap a list refer to each other as bare lists do" {
  conversion = converted([
    `users {"data":[{"id":1},{"id":2},{"id":3}]}`,
    `posts {"data":[{"id":1,"user_id":3},{"id":2,"user_id":3}]}`,
  ])
  expect declared_in(conversion) == ["posts.data[].user_id -> users.data[].id"]
  expect not_declared_in(conversion).is_empty()
  expect conversion.summary.starts_with("2 documents became 7 rows in 4 tables.")
}

test "a document that has an id isn't just a wrapper for its list" {
  conversion = converted([
    `users {"count":2,"results":[{"id":1},{"id":2}]}`,
    `posts {"count":2,"results":[{"id":1,"user_id":2,"order_id":1},`
      + `{"id":2,"user_id":2,"order_id":1}]}`,
    `orders {"id":1,"lines":[{"id":1},{"id":2}]}`,
  ])
  expect declared_in(conversion)
    == ["posts.results[].user_id -> users.results[].id", "posts.results[].order_id -> orders.id"]
  expect not_declared_in(conversion).is_empty()
}

test "the lists of a database in one document get no foreign keys between their own ids" {
  roles = converted([
    `db {"users":[{"id":1},{"id":2}],"roles":[{"id":1},{"id":2}],"user_roles":[`
      + `{"id":1,"user_id":1,"role_id":2},{"id":2,"user_id":2,"role_id":1},`
      + `{"id":3,"user_id":2,"role_id":2}]}`,
  ])
  expect declared_in(roles)
    == ["db.user_roles[].user_id -> db.users[].id", "db.user_roles[].role_id -> db.roles[].id"]
  expect not_declared_in(roles).is_empty()
  expect roles.summary.starts_with("1 document became 8 rows in 4 tables.")

  tags = converted([
    `db {"tags":[{"id":1},{"id":2},{"id":3}],`
      + `"post_tags":[{"id":1,"tag_id":3},{"id":2,"tag_id":9}]}`,
  ])
  expect declared_in(tags).is_empty()
  expect not_declared_in(tags)
    == ["db.post_tags[].tag_id -> db.tags[].id", "  1 value does not resolve, such as 9"]
}

test "nor do files that each wrap one list" {
  conversion = converted([
    `items {"items":[{"id":1},{"id":2},{"id":3}]}`,
    `order_items {"order_items":[{"id":1,"item_id":3},{"id":2,"item_id":3}]}`,
  ])
  expect declared_in(conversion) == ["order_items.order_items[].item_id -> items.items[].id"]
  expect not_declared_in(conversion).is_empty()
}

const firebase_users = `"users":{"a1b2c3d4e5f60718":{"name":"Ann"},`
  + `"b1b2c3d4e5f60718":{"name":"Bo"},"c1b2c3d4e5f60718":{"name":"Cy"}}`

const firebase_posts = `"posts":{"-Nq3xK9aZbT7uW2eRfG1":{"uid":"a1b2c3d4e5f60718"},`
  + `"-Nq3xK9aZbT7uW2eRfG2":{"uid":"a1b2c3d4e5f60718"},`
  + `"-Nq3xK9aZbT7uW2eRfG3":{"uid":"b1b2c3d4e5f60718"}}`

const firebase_index = `"user-posts":{`
  + `"a1b2c3d4e5f60718":{"-Nq3xK9aZbT7uW2eRfG1":true,"-Nq3xK9aZbT7uW2eRfG2":true},`
  + `"b1b2c3d4e5f60718":{"-Nq3xK9aZbT7uW2eRfG3":true}}`

test "a post's uid in a Firebase export is judged by its values" {
  plain = converted(["db \{{firebase_users},{firebase_posts}}"])
  expect declared_in(plain) == ["db.posts.*.uid -> db.users.(key)"]
  expect not_declared_in(plain).is_empty()

  indexed = converted(["db \{{firebase_users},{firebase_posts},{firebase_index}}"])
  expect declared_in(indexed) == ["db.user-posts.*.(key) -> db.posts.(key)"]
  expect not_declared_in(indexed).filter(line => line.contains(" -> ")) == [
    "db.user-posts.(key) -> db.posts.*.uid",
    "db.posts.*.uid -> db.users.(key)",
    "db.posts.*.uid -> db.user-posts.(key)",
  ]
}

test "a list's small ids need `refer` to lead to a list with a related name" {
  db = export([`db {"users":[{"id":1},{"id":2},{"id":3}],"admin_users":[{"id":1},{"id":3}]}`])
  guessed = convert(db)
  expect declared_in(guessed).is_empty() and not_declared_in(guessed).is_empty()
  decided = convert(db, decisions.parse("refer db.admin_users[].id to db.users[].id"))
  expect declared_in(decided) == ["db.admin_users[].id -> db.users[].id"]
  expect not_declared_in(decided).is_empty()
}

test "a list's name still explains what has no name of its own, and is in a document with an id" {
  conversion = converted([
    `db {"posts":{"7":{"n":1}},"user_posts":{"1":{"7":true}}}`,
    `order {"id":1,"items":[{"id":2}]}`,
    `items {"id":1} {"id":2}`,
  ])
  expect declared_in(conversion)
    == ["db.user_posts.*.(key) -> db.posts.(key)", "order.items[].id -> items.id"]
  expect not_declared_in(conversion).is_empty()

  expect declared_in(converted([`db {"users":[{"id":2}],"user_ids":[2]}`]))
    == ["db.user_ids -> db.users[].id"]
}

// Adds the path of each value in a document, both as if its names were fields and as if they were
// data.
fn add_paths(edit paths: Set<Source>, held: Value, path: Source) {
  paths.add(path)
  if path.steps.size >= 4 { return }
  match held {
    :list(items) => for item in items { add_paths(edit paths, item, path.then(:item)) }
    :object(members) => for name, member in members {
      paths.add(path.then(:key))
      add_paths(edit paths, member, path.then(:member(name)))
      add_paths(edit paths, member, path.then(:entry))
    }
    else => {}
  }
}

table Line | text: Str {
  name     | "merge FIRST as NAME"
  merge    | "merge FIRST BESIDE as NAME"
  keys     | "keys FIRST"
  fields   | "fields FIRST"
  refer    | "refer FIRST to OTHER"
  norefer  | "norefer FIRST"
  integer  | "integer FIRST"
}

type FewSamples = List<(Sample, Bool)> where it.size <= 6

// A line that's refused is left out, so that the rest build up. `convert` checks the round trip.
test "any decisions are listed or refused, and the documents come back" (
  samples: FewSamples,
  seed: Int,
) {
  collections = collections_of(samples)
  var rng = random.new(seed), found = Set<Source>(), kept = List<Text>()
  for one in collections {
    for document in one.documents {
      add_paths(edit found, document, Source { collection: one.name })
    }
  }

  paths = found.keys()
  for attempt in 0..12 {
    first = rng.choice(paths) else return
    beside = paths.filter(path => path.row() == first.row())
    line = (try rng.choice(Line.all)).text
      .replace("FIRST", first.path())
      .replace("BESIDE", (try rng.choice(beside)).path())
      .replace("OTHER", (try rng.choice(paths)).path())
      .replace("NAME", "n{attempt}")
    conversion = convert(collections, decisions.parse((kept + [line]).join("\n"))) catch _ {
      continue
    }

    kept.push(line)
    expect rebuilt_from(conversion.tables) == collections
    listed = section_of(conversion, "Decisions")
    for at, text in kept {
      expect listed[(try listed.find("line {at + 1}: {text}")) + 1].starts_with("  ")
    }
  }
}
