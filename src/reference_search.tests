import ./conversions { converted, declared_in, not_declared_in }
import ./convert { convert }
import ./reference_samples { SmallId, convert_posts, proposed, three_users }
import ./samples { collection }

test "small numbers that happen to match aren't references" {
  expect proposed([three_users, `posts {"id":1,"stars":2,"users":3} {"id":2,"stars":1,"users":1}`])
    .is_empty()
  expect proposed([three_users, `posts {"plan_id":1}`]) == ["posts.plan_id > users.id?"]
}

test "distinctive values need no name" {
  expect proposed([three_users, `posts {"contact":"b@x"}`]) == ["posts.contact > users.email"]
  expect proposed([
    `a {"_id":{"$oid":"f1"}} {"_id":{"$oid":"f2"}}`,
    `b {"x":{"$oid":"f1"}} {"x":"f2"}`,
  ]) == ["b.x > a._id.$oid"]
}

test "a field with a key's name and repeated values is a reference, and not a key" {
  orders = `orders {"email":"a@x"} {"email":"b@x"} {"email":"c@x"} {"email":"a@x"}`
  expect proposed([three_users, orders, `mail {"to":"a@x"}`])
    == ["orders.email > users.email", "mail.to > users.email"]
}

test "the name wins over another collection that has all the values" {
  expect proposed([three_users, `posts {"id":8} {"id":9}`, `likes {"user_id":8} {"user_id":9}`])
    == ["likes.user_id > users.id"]
}

test "a field that fits two collections equally is only possible" {
  expect proposed([`a {"id":"k"} {"id":"l"}`, `b {"id":"k"} {"id":"m"}`, `c {"x":"k"}`])
    == ["c.x > a.id?", "c.x > b.id?"]
}

test "so is one whose name fits two equally" {
  conversion = converted([
    `blog_categories {"id":1} {"id":2}`,
    `shop_categories {"id":1} {"id":2}`,
    `posts {"category_id":1} {"category_id":2}`,
  ])
  expect conversion.summary
    == "6 documents became 6 rows in 3 tables. 0 values did not fit.\n"
      + "0 references declared, 2 not declared, 0 likely renames."
}

test "one collection's fields can refer to another and to itself" {
  conversion = converted([
    `users {"id":1} {"id":2}`,
    `comments {"id":11,"userid":2,"parent_id":null} {"id":12,"userid":1,"parent_id":11}`,
  ])
  expect declared_in(conversion)
    == ["comments.userid -> users.id", "comments.parent_id -> comments.id"]
  expect not_declared_in(conversion).is_empty()
}

test "a collection can refer to itself, but a copy of its id doesn't" {
  expect proposed([`c {"id":1,"parent_id":null} {"id":2,"parent_id":1}`]) == ["c.parent_id > c.id"]
  expect proposed([`db {"users":[{"id":1,"username":"ann"}]}`]).is_empty()
  expect proposed([`c {"id":"k","old_id":"k"} {"id":"l"}`]).is_empty()
}

const categories = `categories {"id":1} {"id":2} {"id":3}`
const blog_posts = `posts {"blog_category_id":1} {"blog_category_id":2} {"blog_category_id":3}`

test "a missing id doesn't move a reference to a collection with a shorter name" {
  conversion = converted([`blog_categories {"id":1} {"id":2}`, categories, blog_posts])
  expect declared_in(conversion).is_empty()
  expect not_declared_in(conversion)
    == ["posts.blog_category_id -> blog_categories.id", "  1 value does not resolve, such as 3"]
}

test "a missing id doesn't move a reference to a collection with a like name, or to another key" {
  conversion = converted([
    `states {"id":1} {"id":2}`,
    `stats {"id":1} {"id":2} {"id":3}`,
    `products {"id":11,"code":13} {"id":12,"code":11} {"id":14,"code":12}`,
    `orders {"state_id":1,"product_id":11} {"state_id":2,"product_id":12}`
      + `{"state_id":3,"product_id":13}`,
  ])
  expect declared_in(conversion).is_empty()
  expect not_declared_in(conversion) == [
    "orders.state_id -> states.id",
    "  1 value does not resolve, such as 3",
    "orders.product_id -> products.id",
    "  1 value does not resolve, such as 13",
  ]
}

test "with no id missing it's declared, and to a natural key if no value is an id" {
  conversion = converted([
    `blog_categories {"id":1} {"id":2} {"id":3}`,
    categories,
    blog_posts,
    `products {"id":1,"sku":"PEN-01"} {"id":2,"sku":"INK-02"}`,
    `orders {"product_id":"PEN-01"} {"product_id":"INK-02"}`,
  ])
  expect declared_in(conversion)
    == ["posts.blog_category_id -> blog_categories.id", "orders.product_id -> products.sku"]
  expect not_declared_in(conversion).is_empty()
}

// A name, the collection that it means, and another that fits it less well.
table Rivalry | subject: Str    | meant: Str        | rival: Str {
  longer      | "blog_category" | "blog_categories" | "categories"
  longest     | "old_blog_tag"  | "oldBlogTags"     | "blog_tags"
  shorter     | "category"      | "categories"      | "blog_categories"
  qualified   | "main_category" | "categories"      | "blog_categories"
  more_words  | "blog_tag"      | "old_blog_tags"   | "shop_tags"
  with_e      | "state"         | "states"          | "stats"
  without_e   | "stat"          | "stats"           | "states"
  singular    | "plane"         | "plane"           | "plans"
  part_exact  | "state"         | "us_states"       | "stats"
  role        | "author"        | "authors"         | "users"
  part_role   | "author"        | "blog_authors"    | "users"
}

table FieldForm | before: Str | after: Str | path: Str {
  suffix        | `_id":`     | ""         | "_id"
  camel         | `Id":`      | ""         | "Id"
  bare          | `":`        | ""         | ""
  list          | `_ids":[`   | "]"        | "_ids"
  object        | `":{"id":`  | "}"        | ".id"
}

fn id_documents(ids: [Int], is_text: Bool, document: fn(Text) -> Text) -> Text {
  ids.map(id => document(if is_text { "\"k{id}\"" } else { "{id}" })).join("")
}

test "a reference leads to the collection that its name means, whichever ids each one has" (
  rivalry: Rivalry,
  holder: FieldForm,
  used: List<SmallId>,
  missing: SmallId?,
  missing_from_rival: SmallId?,
  is_text: Bool,
  is_rival_first: Bool,
) {
  if used.is_empty() { return }
  with_ids = [(rivalry.meant, missing), (rivalry.rival, missing_from_rival)].map(((name, gone)) => {
    ids = [1, 2, 3, 4].filter(id => gone != id)
    collection(name, id_documents(ids, is_text, id => "\{\"id\":{id}}"))
  })

  posts = id_documents(used.map(id => Int(id)), is_text, id => {
    "\{\"{rivalry.subject}{holder.before}{id}{holder.after}}"
  })

  ordered = if is_rival_first { with_ids.reversed() } else { with_ids }
  conversion = convert(ordered + [collection("posts", posts)])
  line = "posts.{rivalry.subject}{holder.path} -> {rivalry.meant}.id"
  declared = declared_in(conversion).filter(other => other.starts_with("posts."))
  listed = not_declared_in(conversion).filter(other => other.starts_with("posts."))
  if not used.any(id => missing == id) {
    expect declared == [line] and listed.is_empty()
  } else {
    expect declared.is_empty()

    // A weak name whose values mostly resolve nowhere isn't worth a line.
    has_strays = used.any(id => missing_from_rival == id)
    expect listed == [line] or (listed.is_empty() and has_strays)
  }
}

test "a field of ids leads to a collection's id if it holds any, and else to the key that has them" (
  used: List<SmallId>,
  ids: Set<SmallId>,
  is_role: Bool,
  is_text: Bool,
) {
  if used.is_empty() { return }
  other = each("code", "slug", "uuid", "ref")
  users = [1, 2, 3, 4].map(number => {
    id = if ids.any(kept => kept == number) { number } else { number + 10 }
    id_documents([5 - number], is_text, code => "\{\"{other}\":{code},")
      + id_documents([id], is_text, text => "\"id\":{text}}")
  })

  field = if is_role { "author_id" } else { "user_id" }
  posts = id_documents(used.map(id => Int(id)), is_text, id => "\{\"{field}\":{id}}")
  conversion = convert_posts(posts, users.join(""))
  key = if used.any(id => ids.has(id)) { "id" } else { other }
  resolves = key == other or used.all(id => ids.has(id))
  lines = if resolves { declared_in(conversion) } else { not_declared_in(conversion) }
  expect lines.first() == "posts.{field} -> users.{key}"
}
