import ./reference_samples { proposed, three_users }

test "a field that's named for a collection, or for a person's role, refers to it" {
  name = each(
    "user_id",
    "userId",
    "userid",
    "user",
    "target_user_id",
    "author_id",
    "assignee",
    "createdBy",
  )
  expect proposed([three_users, `posts {"id":1,"` + name + `":2} {"id":2}`])
    == ["posts.{name} > users.id"]
}

test "ids are found in lists, in objects and as keys" {
  expect proposed([three_users, `teams {"users":[1,2],"owner":{"id":3},"by_user":{"1":2}}`])
    == ["teams.owner.id > users.id", "teams.users > users.id", "teams.by_user.(key) > users.id"]
}

test "a field can refer to a name, but a copied name doesn't" {
  tags = `tags {"name":"go"} {"name":"c"}`
  expect proposed([tags, `posts {"tag":"go"}`]) == ["posts.tag > tags.name"]
  expect proposed([tags, `posts {"tag":{"name":"go"},"language":"c"}`]).is_empty()
}

test "a field that says a key's name fits that key, beside a collection with that name" {
  name = each("user_email", "author_email")
  expect proposed([three_users, `emails {"id":1}`, `posts {"` + name + `":"a@x"}`])
    == ["posts.{name} > users.email"]
}

test "a field's suffix says which of a collection's ids it means, and a string isn't a number" {
  products = `products {"id":1,"uuid":2,"code":"1"} {"id":2,"uuid":3,"code":"2"}`
  expect proposed([products, `a {"product_uuid":1} {"product_uuid":2}`])
    == ["a.product_uuid > products.uuid"]
  expect proposed([products, `a {"productid":2} {"productid":3}`]) == ["a.productid > products.id"]
  expect proposed([products, `a {"product_id":"1"}`]) == ["a.product_id > products.code"]
}

test "a collection that's empty, or has the field as its key, still counts" {
  stats = `stats {"id":1} {"id":2}`
  expect proposed([stats, "states", `orders {"state_id":1}`]).is_empty()
  expect proposed([stats, `states {"state_id":1}`]).is_empty()
}

test "a table of links doesn't take a role from the users" {
  links = each(`{"author_id":1} {"author_id":1}`, `{"id":7,"author_id":1}`, "")
  expect proposed([three_users, "post_authors {links}", `books {"author_id":2}`])
    .has("books.author_id > users.id")
  keyed = each(`{"posts_by_author":{"1":[7]}}`, `{"post_authors":{"7":{"author_id":1}}}`)
  expect proposed([three_users, "db {keyed}", `books {"author_id":2}`])
    .has("books.author_id > users.id")
}

test "a collection doesn't take its own links for references to itself" {
  expect proposed([three_users, `friends {"friend_id":2}`]) == ["friends.friend_id > users.id"]
  expect proposed([three_users, `friends {"id":7,"friend":2}`]) == ["friends.friend > users.id"]
  expect proposed([`db {"posts":{"7":{"n":1}},"user_posts":{"1":{"7":true}}}`])
    == ["db.user_posts.*.(key) > db.posts.(key)"]
}

test "the list that a field is in doesn't count as part of its name" {
  db = `db {"tags":[{"id":1}],"post_tags":[{"id":1},{"id":2}],"posts":[{"tag_id":2}]}`
  expect proposed([db]).has("db.posts[].tag_id > db.tags[].id")
  expect proposed([db.replace(`db {`, `db {"id":9,`)]).has("db.posts[].tag_id > db.tags[].id")
}

test "lists of one name aren't evidence in files that have more in them, or further down" {
  document = each(
    `{"id":9,"rows":[{"id":1}]}`,
    `{"rows":[{"id":1}],"links":[{"url":"x"}]}`,
    `{"page":{"rows":[{"id":1}]}}`,
    `{"rows":{"1":{"n":1}}}`,
    `{"rows":[{"id":1,"likes":{"rows":[{"id":1}]}}]}`,
  )
  expect proposed(["a {document}", "b {document}"]).all(line => line.ends_with("?"))
}

test "a list inside documents still refers to the collection that it's named for" {
  items = `items {"items":[{"id":1}]}`
  expect proposed([items, `orders {"items":[{"id":1}]} {}`])
    == ["orders.items[].id > items.items[].id"]
  expect proposed([items, `order {"items":[1]}`]) == ["order.items > items.items[].id"]
  expect proposed([`db {"items":[{"id":1}]}`, `orders {"items":[1]} {}`])
    == ["orders.items > db.items[].id"]
}

test "and so it does in a database whose other collections are keyed" {
  items = `"items":[{"id":1},{"id":2}]`
  expect proposed([`db {` + items + `,"orders":{"7":{"items":[{"id":1}]}}}`])
    == ["db.orders.*.items[].id > db.items[].id"]

  // A file's only collection is in a file of its own already, so its list's name says nothing.
  beside = each("", `,"errors":[]`, `,"counts":{"2024-01-01":3}`)
  expect proposed([`users {"data":[{"id":1,"likes":{"data":[{"id":1}]}}]` + beside + "}"])
    == ["users.data[].likes.data[].id > users.data[].id?"]
}
