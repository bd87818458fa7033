import random
import ./conversions { converted, declared_in, not_declared_in, section_of }
import ./reference_samples { IdSample, SmallId, convert_posts, foreign_key_count }
import ./samples { Sample, collection, collections_of, export, numbered, rebuilt_from }
import ./value { Value }

const example = embed "../example/"
const example_report: [u8] = embed "../test/example_report.txt"

fn report_for(collections: [Collection]) -> Text { convert(collections).report }

test "the example's report" {
  collections = example.map(((name, contents)) => documents.parse_collection(name, contents))
  expect report_for(collections) == example_report.utf8_lossy()
}

test "the report counts every misfit, and shows the first ten" {
  source = `{"n":1}`.repeat(200) + numbered(12, number => `{"n":"` + "é".repeat(number * 5) + `"}`)
  lines = report_for([collection("c", source)]).lines().map(line => copy line)
  expect lines[0] == "212 documents became 212 rows in 1 table. 12 values did not fit."
  expect lines[5]
    == "c.n: 12 values, each of which is a string, where the tables take a 64-bit integer"
  expect lines[6] == `  document 201: "ééééé"`
  expect lines[15] == "  document 210: \"{"é".repeat(39)}..."
  expect lines[16] == "  and 2 more in overflow.jsonl"
}

test "the report says why a reference wasn't declared" {
  (users, posts, reason) = each(
    (`{"id":1} {"id":1}`, `{"user_id":1}`, "the key isn't unique: 1 is in more than one row"),
    (`{"id":1}`, `{"user_id":"1"}`, "the field has values of another type than the key's"),
    (`{"id":1}`, `{"user_id":1} {"user_id":true}`, "it has 1 value that did not fit"),
    (`{"id":1}`, `{"plan_id":1}`, "every value resolves, but that may be chance"),
    (`{"id":"a"}`, `{"user_id":"\u001b\n"}`, "1 value does not resolve, such as \u{fffd}\u{fffd}"),
  )
  output = convert([collection("users", users), collection("posts", posts)])
  expect output.report.contains("_id -> users.id\n  {reason}\n")
  expect not output.schema.contains("REFERENCES")
}

test "any documents are converted, and the report counts the overflow file's misfits" (
  samples: List<(Sample, Bool)>,
) {
  output = convert(collections_of(samples))
  count = output.tables["overflow.jsonl"].count(`,"misfit":`)
  expect output.report.contains(" {count.with_noun("value", "values")} did not fit.\n")
}

// Counts the strings, numbers and booleans in a value. What no table can hold counts as one.
fn leaf_count(held: Value) -> Int {
  match held {
    :null => 0
    :list(items) => items.sum(leaf_count)
    :object(members) => members.values().sum(leaf_count)
    :boolean(_) | :number(_) | :text(_) | :irregular(_) => 1
  }
}

test "each value is in a cell or a misfit, and the report lists each field's misfits" (
  samples: List<(Sample, Bool)>,
) {
  collections = collections_of(samples)
  conversion = convert(collections)
  var placed = 0, misfits = Map<Text, Int>()
  for table in files.read_back(conversion.tables).tables {
    placed += table.columns.sum(column => if column.name == "_key" { 0 } else { column.cells.size })
    for entry in table.overflow {
      :misfit(held, _) = entry.note else continue
      placed += leaf_count(held)
      misfits.increment(entry.path)
    }
  }

  expect placed == collections.sum(one => one.documents.sum(leaf_count))
  var listed = Map<Text, Int>()
  for line in section_of(conversion, "Values that did not fit") {
    if line.starts_with(" ") { continue }
    (path, some(rest)) = line.cut_text(": ") else panic("a path comes first")
    count = rest.cut(' ').0.replace(",", "").to_int() else panic("a count follows it")
    listed.get_or_insert(path, 0) += count
  }

  expect listed == misfits
}

test "an id that looks like a word has to resolve too" {
  (ann, bo) = ("hG7tR2sDq9WzXcVbNm4K1LpOi8Uy", "k3Jd8sLq0PzX4vBn7MwE2rTy6UaC")
  gone = "qHTzbnWWrkdLPPaxvuYYTRmmeoZZ"
  members = `{"members":{"ANN":true,"BO":true}} {"members":{"ANN":true,"GONE":"admin"}}`
  conversion = convert_posts(
    members.replace("ANN", ann).replace("BO", bo).replace("GONE", gone),
    users: `{"id":"ANN"} {"id":"BO"}`.replace("ANN", ann).replace("BO", bo),
  )
  expect foreign_key_count(conversion) == 0
  expect not_declared_in(conversion)
    == ["posts.members.(key) -> users.id", "  1 value does not resolve, such as {gone}"]
}

const digits_and_small = "0123456789abcdefghijklmnopqrstuvwxyz"
const digits_and_letters = digits_and_small + "ABCDEFGHIJKLMNOPQRSTUVWXYZ"

table IdFormat | size: Int | alphabet: Str {
  firebase     | 28        | digits_and_letters
  firestore    | 20        | digits_and_letters
  cuid         | 25        | digits_and_small
}

fn IdFormat.draw(self, edit rng: random.Rng) -> Text {
  List.filled_by(@size, _ => "{Char(@alphabet[rng.below(@alphabet.size)])}").join("")
}

type Memberships = List<IdSample> where 1 <= it.size <= 4

test "generated ids are all keys, whatever their values and however common" (
  format: IdFormat,
  seed: Int,
  memberships: Memberships,
  is_founder_gone: Bool,
) {
  var rng = random.new(seed)
  ids = List.filled_by(100, _ => format.draw(edit rng))
  founder = format.draw(edit rng)
  var posts = "", users = if is_founder_gone { "" } else { "\{\"id\":\"{founder}\"}" }
  for at, id in ids {
    users.add("\{\"id\":\"{id}\"}")
    membership = memberships[at % memberships.size].source
    posts.add("\{\"members\":\{\"{id}\":{membership},\"{founder}\":true,\"is_open\":true}}")
  }

  conversion = convert_posts(posts, users)
  expect conversion.tables["tables/posts.csv"].cut('\n').0 == "_row,members_is_open"
  expect declared_in(conversion).has("posts.members.(key) -> users.id") == not is_founder_gone
}

test "a few words among keys that repeat are keys too, and have to resolve" {
  (first, second) = (`"a1b2c3d4e5f60718"`, `"b1b2c3d4e5f60718"`)
  conversion = converted([
    "users \{\"id\":{first}} \{\"id\":{second}} " + `{"id":"ann"}`,
    "teams "
      + "\{\"members\":\{{first}:true,{second}:true}}".repeat(8)
      + "\{\"members\":\{{first}:true,\"ann\":true}}"
      + "\{\"members\":\{{second}:true,\"ghost\":true}}",
  ])
  expect declared_in(conversion).is_empty()
  expect not_declared_in(conversion)
    == ["teams.members.(key) -> users.id", "  1 value does not resolve, such as ghost"]
  expect conversion.summary.starts_with("13 documents became 33 rows in 3 tables.")
}

type TeamCount = Int where 3 <= it <= 12

// How many teams have a word among their members, and whether its value is of the ids' kind.
type Guests = List<(SmallId, Bool)> where it.size <= 4

test "where ids have half of the entries, each rare word of their kind is a row that must resolve" (
  team_count: TeamCount,
  id_count: SmallId,
  guests: Guests,
) {
  (usual, other) = each(("true", `"x"`), (`"admin"`, "1"), ("1", "true"))
  ids = List.filled_by(id_count, at => "{at}1b2c3d4e5f60718")
  words = ["ghost", "ann", "bo", "cy"]
  if guests.sum(guest => min(guest.0, team_count)) > id_count * team_count { return }
  posts = numbered(team_count, team => {
    var members = ids.map(id => "\"{id}\":{usual}")
    for at, (count, is_alike) in guests {
      if team <= count {
        members.push("\"{words[at]}\":{if is_alike { usual } else { other }}")
      }
    }

    "\{\"members\":\{{members.join(",")}}}"
  })

  var keys = copy ids, row_count = id_count * team_count
  for at, (count, is_alike) in guests {
    if not is_alike or count * 2 >= team_count { continue }
    keys.push(words[at])
    row_count += count
  }

  users = (ids + ["ann", "bo", "cy"]).map(id => "\{\"id\":\"{id}\"}").join("")
  conversion = convert_posts(posts, users)
  rows = conversion.tables["tables/posts_members.csv"].lines()[1..].map(line => copy line)
  expect rows.size == row_count
  expect Set.of(rows.filter_map(row => copy try row.split(',').get(2))) == Set.of(keys)
  expect declared_in(conversion).has("posts.members.(key) -> users.id") == not keys.has("ghost")
}

test "a string of digits resolves to the same digits as a key" {
  (users, posts, arrow) = each(
    (`{"7":{"n":1},"8":{"n":1}}`, `{"user_id":"7"}`, "posts.user_id -> users.(key)"),
    (`{"id":"7"} {"id":"8"}`, `{"by_user":{"7":1}}`, "posts.by_user.(key) -> users.id"),
  )
  expect declared_in(convert_posts(posts, users)) == [arrow]
}

test "a number resolves to an id that's a number, beside one that's a string" {
  users = `{"_id":"7","id":7} {"_id":"8","id":8}`
  expect declared_in(convert_posts(`{"user_id":7}`, users)) == ["posts.user_id -> users.id"]
}

// One export spells all of its ids alike, though a key is a string whatever the others are.
table IdSpelling | key: Str | value: Str {
  word           | `"u#"`   | `"u#"`
  digits         | `"#"`    | `"#"`
  number         | `"#"`    | "#"
}

table Owner | document: Str {
  in_field  | `{"id":VALUE}`
  in_two    | `{"_id":"#","id":VALUE}`
  as_key    | `{KEY:{"n":1}}`
}

table Mention | document: Str            | field: Str {
  bare        | `{"user_id":VALUE}`      | "posts.user_id"
  in_list     | `{"user_ids":[VALUE]}`   | "posts.user_ids"
  as_key      | `{"by_user":{KEY:true}}` | "posts.by_user.(key)"
}

// Writes the document once for each of the ids from 1 to `count`.
fn IdSpelling.fill(self, document: Str, count: Int) -> Text {
  numbered(count, id => {
    document.replace("KEY", @key).replace("VALUE", @value).replace("#", "{id}")
  })
}

test "a reference is declared just when its ids resolve, however they're spelled and held" (
  spelling: IdSpelling,
  owner: Owner,
  dangles: Map<Mention, Bool>,
) {
  var users = spelling.fill(owner.document, 9)

  // Keys are a collection's ids only if they're all in one document.
  if owner is :as_key { users = users.replace("}\n\{", ",") }
  var posts = ""
  for mention, has_gone in dangles {
    posts.add(spelling.fill(mention.document, if has_gone { 10 } else { 9 }))
  }

  conversion = convert_posts(posts, users)
  for mention, has_gone in dangles {
    is_declared = declared_in(conversion).any(line => line.starts_with("{mention.field} -> users."))
    expect is_declared == not has_gone
  }

  expect not conversion.report.contains("another type")
}

const categories = `categories {"id":1} {"id":2} {"id":3}`
const blog_posts = `posts {"blog_category_id":1} {"blog_category_id":2} {"blog_category_id":3}`

test "a missing id doesn't move a reference to a collection with a shorter name" {
  conversion = converted([`blog_categories {"id":1} {"id":2}`, categories, blog_posts])
  expect declared_in(conversion).is_empty()
  expect not_declared_in(conversion)
    == ["posts.blog_category_id -> blog_categories.id", "  1 value does not resolve, such as 3"]
}

test "a missing id doesn't move a reference to a collection with a like name, or to another key" {
  conversion = converted([
    `states {"id":1} {"id":2}`,
    `stats {"id":1} {"id":2} {"id":3}`,
    `products {"id":11,"code":13} {"id":12,"code":11} {"id":14,"code":12}`,
    `orders {"state_id":1,"product_id":11} {"state_id":2,"product_id":12}`
      + `{"state_id":3,"product_id":13}`,
  ])
  expect declared_in(conversion).is_empty()
  expect not_declared_in(conversion) == [
    "orders.state_id -> states.id",
    "  1 value does not resolve, such as 3",
    "orders.product_id -> products.id",
    "  1 value does not resolve, such as 13",
  ]
}

test "with no id missing it's declared, and to a natural key if no value is an id" {
  conversion = converted([
    `blog_categories {"id":1} {"id":2} {"id":3}`,
    categories,
    blog_posts,
    `products {"id":1,"sku":"PEN-01"} {"id":2,"sku":"INK-02"}`,
    `orders {"product_id":"PEN-01"} {"product_id":"INK-02"}`,
  ])
  expect declared_in(conversion)
    == ["posts.blog_category_id -> blog_categories.id", "orders.product_id -> products.sku"]
  expect not_declared_in(conversion).is_empty()
}

// A name, the collection that it means, and another that fits it less well.
table Rivalry | subject: Str    | meant: Str        | rival: Str {
  longer      | "blog_category" | "blog_categories" | "categories"
  longest     | "old_blog_tag"  | "oldBlogTags"     | "blog_tags"
  shorter     | "category"      | "categories"      | "blog_categories"
  qualified   | "main_category" | "categories"      | "blog_categories"
  more_words  | "blog_tag"      | "old_blog_tags"   | "shop_tags"
  with_e      | "state"         | "states"          | "stats"
  without_e   | "stat"          | "stats"           | "states"
  singular    | "plane"         | "plane"           | "plans"
  part_exact  | "state"         | "us_states"       | "stats"
  role        | "author"        | "authors"         | "users"
  part_role   | "author"        | "blog_authors"    | "users"
}

table FieldForm | before: Str | after: Str | path: Str {
  suffix        | `_id":`     | ""         | "_id"
  camel         | `Id":`      | ""         | "Id"
  bare          | `":`        | ""         | ""
  list          | `_ids":[`   | "]"        | "_ids"
  object        | `":{"id":`  | "}"        | ".id"
}

fn id_documents(ids: [Int], is_text: Bool, document: fn(Text) -> Text) -> Text {
  ids.map(id => document(if is_text { "\"k{id}\"" } else { "{id}" })).join("")
}

test "a reference leads to the collection that its name means, whichever ids each one has" (
  rivalry: Rivalry,
  holder: FieldForm,
  used: List<SmallId>,
  missing: SmallId?,
  missing_from_rival: SmallId?,
  is_text: Bool,
  is_rival_first: Bool,
) {
  if used.is_empty() { return }
  with_ids = [(rivalry.meant, missing), (rivalry.rival, missing_from_rival)].map(((name, gone)) => {
    ids = [1, 2, 3, 4].filter(id => gone != id)
    collection(name, id_documents(ids, is_text, id => "\{\"id\":{id}}"))
  })

  posts = id_documents(used.map(id => Int(id)), is_text, id => {
    "\{\"{rivalry.subject}{holder.before}{id}{holder.after}}"
  })

  ordered = if is_rival_first { with_ids.reversed() } else { with_ids }
  conversion = convert(ordered + [collection("posts", posts)])
  line = "posts.{rivalry.subject}{holder.path} -> {rivalry.meant}.id"
  declared = declared_in(conversion).filter(other => other.starts_with("posts."))
  listed = not_declared_in(conversion).filter(other => other.starts_with("posts."))
  if not used.any(id => missing == id) {
    expect declared == [line] and listed.is_empty()
  } else {
    expect declared.is_empty()

    // A weak name whose values mostly resolve nowhere isn't worth a line.
    has_strays = used.any(id => missing_from_rival == id)
    expect listed == [line] or (listed.is_empty() and has_strays)
  }
}

test "a field of ids leads to a collection's id if it holds any, and else to the key that has them" (
  used: List<SmallId>,
  ids: Set<SmallId>,
  is_role: Bool,
  is_text: Bool,
) {
  if used.is_empty() { return }
  other = each("code", "slug", "uuid", "ref")
  users = [1, 2, 3, 4].map(number => {
    id = if ids.any(kept => kept == number) { number } else { number + 10 }
    id_documents([5 - number], is_text, code => "\{\"{other}\":{code},")
      + id_documents([id], is_text, text => "\"id\":{text}}")
  })

  field = if is_role { "author_id" } else { "user_id" }
  posts = id_documents(used.map(id => Int(id)), is_text, id => "\{\"{field}\":{id}}")
  conversion = convert_posts(posts, users.join(""))
  key = if used.any(id => ids.has(id)) { "id" } else { other }
  resolves = key == other or used.all(id => ids.has(id))
  lines = if resolves { declared_in(conversion) } else { not_declared_in(conversion) }
  expect lines.first() == "posts.{field} -> users.{key}"
}

test "files that each wrap a list refer to each other as bare lists do" {
  conversion = converted([
    `users {"data":[{"id":1},{"id":2},{"id":3}]}`,
    `posts {"data":[{"id":1,"user_id":3},{"id":2,"user_id":3}]}`,
  ])
  expect declared_in(conversion) == ["posts.data[].user_id -> users.data[].id"]
  expect not_declared_in(conversion).is_empty()
  expect conversion.summary.starts_with("2 documents became 7 rows in 4 tables.")
}

test "a document that has an id isn't just a wrapper for its list" {
  conversion = converted([
    `users {"count":2,"results":[{"id":1},{"id":2}]}`,
    `posts {"count":2,"results":[{"id":1,"user_id":2,"order_id":1},`
      + `{"id":2,"user_id":2,"order_id":1}]}`,
    `orders {"id":1,"lines":[{"id":1},{"id":2}]}`,
  ])
  expect declared_in(conversion)
    == ["posts.results[].user_id -> users.results[].id", "posts.results[].order_id -> orders.id"]
  expect not_declared_in(conversion).is_empty()
}

test "the lists of a database in one document get no foreign keys between their own ids" {
  roles = converted([
    `db {"users":[{"id":1},{"id":2}],"roles":[{"id":1},{"id":2}],"user_roles":[`
      + `{"id":1,"user_id":1,"role_id":2},{"id":2,"user_id":2,"role_id":1},`
      + `{"id":3,"user_id":2,"role_id":2}]}`,
  ])
  expect declared_in(roles)
    == ["db.user_roles[].user_id -> db.users[].id", "db.user_roles[].role_id -> db.roles[].id"]
  expect not_declared_in(roles).is_empty()
  expect roles.summary.starts_with("1 document became 8 rows in 4 tables.")

  tags = converted([
    `db {"tags":[{"id":1},{"id":2},{"id":3}],`
      + `"post_tags":[{"id":1,"tag_id":3},{"id":2,"tag_id":9}]}`,
  ])
  expect declared_in(tags).is_empty()
  expect not_declared_in(tags)
    == ["db.post_tags[].tag_id -> db.tags[].id", "  1 value does not resolve, such as 9"]
}

test "nor do files that each wrap one list" {
  conversion = converted([
    `items {"items":[{"id":1},{"id":2},{"id":3}]}`,
    `order_items {"order_items":[{"id":1,"item_id":3},{"id":2,"item_id":3}]}`,
  ])
  expect declared_in(conversion) == ["order_items.order_items[].item_id -> items.items[].id"]
  expect not_declared_in(conversion).is_empty()
}

const firebase_users = `"users":{"a1b2c3d4e5f60718":{"name":"Ann"},`
  + `"b1b2c3d4e5f60718":{"name":"Bo"},"c1b2c3d4e5f60718":{"name":"Cy"}}`

const firebase_posts = `"posts":{"-Nq3xK9aZbT7uW2eRfG1":{"uid":"a1b2c3d4e5f60718"},`
  + `"-Nq3xK9aZbT7uW2eRfG2":{"uid":"a1b2c3d4e5f60718"},`
  + `"-Nq3xK9aZbT7uW2eRfG3":{"uid":"b1b2c3d4e5f60718"}}`

const firebase_index = `"user-posts":{`
  + `"a1b2c3d4e5f60718":{"-Nq3xK9aZbT7uW2eRfG1":true,"-Nq3xK9aZbT7uW2eRfG2":true},`
  + `"b1b2c3d4e5f60718":{"-Nq3xK9aZbT7uW2eRfG3":true}}`

test "a post's uid in a Firebase export is judged by its values" {
  plain = converted(["db \{{firebase_users},{firebase_posts}}"])
  expect declared_in(plain) == ["db.posts.*.uid -> db.users.(key)"]
  expect not_declared_in(plain).is_empty()

  indexed = converted(["db \{{firebase_users},{firebase_posts},{firebase_index}}"])
  expect declared_in(indexed) == ["db.user-posts.*.(key) -> db.posts.(key)"]
  expect not_declared_in(indexed).filter(line => line.contains(" -> ")) == [
    "db.user-posts.(key) -> db.posts.*.uid",
    "db.posts.*.uid -> db.users.(key)",
    "db.posts.*.uid -> db.user-posts.(key)",
  ]
}

test "a list's small ids need `refer` to lead to a list with a related name" {
  db = export([`db {"users":[{"id":1},{"id":2},{"id":3}],"admin_users":[{"id":1},{"id":3}]}`])
  guessed = convert(db)
  expect declared_in(guessed).is_empty() and not_declared_in(guessed).is_empty()
  decided = convert(db, decisions.parse("refer db.admin_users[].id to db.users[].id"))
  expect declared_in(decided) == ["db.admin_users[].id -> db.users[].id"]
  expect not_declared_in(decided).is_empty()
}

test "a list's name still explains what has no name of its own, and is in a document with an id" {
  conversion = converted([
    `db {"posts":{"7":{"n":1}},"user_posts":{"1":{"7":true}}}`,
    `order {"id":1,"items":[{"id":2}]}`,
    `items {"id":1} {"id":2}`,
  ])
  expect declared_in(conversion)
    == ["db.user_posts.*.(key) -> db.posts.(key)", "order.items[].id -> items.id"]
  expect not_declared_in(conversion).is_empty()

  expect declared_in(converted([`db {"users":[{"id":2}],"user_ids":[2]}`]))
    == ["db.user_ids -> db.users[].id"]
}

// Adds the path of each value in a document, both as if its names were fields and as if they were
// data.
fn add_paths(edit paths: Set<Source>, held: Value, path: Source) {
  paths.add(path)
  if path.steps.size >= 4 { return }
  match held {
    :list(items) => for item in items { add_paths(edit paths, item, path.then(:item)) }
    :object(members) => for name, member in members {
      paths.add(path.then(:key))
      add_paths(edit paths, member, path.then(:member(name)))
      add_paths(edit paths, member, path.then(:entry))
    }
    else => {}
  }
}

table Line | text: Str {
  name     | "merge FIRST as NAME"
  merge    | "merge FIRST BESIDE as NAME"
  keys     | "keys FIRST"
  fields   | "fields FIRST"
  refer    | "refer FIRST to OTHER"
  norefer  | "norefer FIRST"
  integer  | "integer FIRST"
}

type FewSamples = List<(Sample, Bool)> where it.size <= 6

// A line that's refused is left out, so that the rest build up. `convert` checks the round trip.
test "any decisions are listed or refused, and the documents come back" (
  samples: FewSamples,
  seed: Int,
) {
  collections = collections_of(samples)
  var rng = random.new(seed), found = Set<Source>(), kept = List<Text>()
  for one in collections {
    for document in one.documents {
      add_paths(edit found, document, Source { collection: one.name })
    }
  }

  paths = found.keys()
  for attempt in 0..12 {
    first = rng.choice(paths) else return
    beside = paths.filter(path => path.row() == first.row())
    line = (try rng.choice(Line.all)).text
      .replace("FIRST", first.path())
      .replace("BESIDE", (try rng.choice(beside)).path())
      .replace("OTHER", (try rng.choice(paths)).path())
      .replace("NAME", "n{attempt}")
    conversion = convert(collections, decisions.parse((kept + [line]).join("\n"))) catch _ {
      continue
    }

    kept.push(line)
    expect rebuilt_from(conversion.tables) == collections
    listed = section_of(conversion, "Decisions")
    for at, text in kept {
      expect listed[(try listed.find("line {at + 1}: {text}")) + 1].starts_with("  ")
    }
  }
}
