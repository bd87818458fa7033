import random
import ./conversions { converted, declared_in, not_declared_in, section_of }
import ./samples { Sample, collection, collections_of, export, numbered, rebuilt_from }
import ./value { Value }

const example = embed "../example/"
const example_report: [u8] = embed "../test/example_report.txt"

fn report_for(collections: [Collection]) -> Text { convert(collections).report }

test "the example's report" {
  collections = example.map(((name, contents)) => documents.parse_collection(name, contents))
  expect report_for(collections) == example_report.utf8_lossy()
}

test "the report counts every misfit, and shows the first ten" {
  source = `{"n":1}`.repeat(200) + numbered(12, number => `{"n":"` + "é".repeat(number * 5) + `"}`)
  lines = report_for([collection("c", source)]).lines().map(line => copy line)
  expect lines[0] == "212 documents became 212 rows in 1 table. 12 values did not fit."
  expect lines[5]
    == "c.n: 12 values, each of which is a string, where the tables take a 64-bit integer"
  expect lines[6] == `  document 201: "ééééé"`
  expect lines[15] == "  document 210: \"{"é".repeat(39)}..."
  expect lines[16] == "  and 2 more in overflow.jsonl"
}

test "the report says why a reference wasn't declared" {
  (users, posts, reason) = each(
    (`{"id":1} {"id":1}`, `{"user_id":1}`, "the key isn't unique: 1 is in more than one row"),
    (`{"id":1}`, `{"user_id":"1"}`, "the field has values of another type than the key's"),
    (`{"id":1}`, `{"user_id":1} {"user_id":true}`, "it has 1 value that did not fit"),
    (`{"id":1}`, `{"plan_id":1}`, "every value resolves, but that may be chance"),
    (`{"id":"a"}`, `{"user_id":"\u001b\n"}`, "1 value does not resolve, such as \u{fffd}\u{fffd}"),
  )
  output = convert([collection("users", users), collection("posts", posts)])
  expect output.report.contains("_id -> users.id\n  {reason}\n")
  expect not output.schema.contains("REFERENCES")
}

test "any documents are converted, and the report counts the overflow file's misfits" (
  samples: List<(Sample, Bool)>,
) {
  output = convert(collections_of(samples))
  count = output.tables["overflow.jsonl"].count(`,"misfit":`)
  expect output.report.contains(" {count.with_noun("value", "values")} did not fit.\n")
}

// Counts the strings, numbers and booleans in a value. What no table can hold counts as one.
fn leaf_count(held: Value) -> Int {
  match held {
    :null => 0
    :list(items) => items.sum(leaf_count)
    :object(members) => members.values().sum(leaf_count)
    :boolean(_) | :number(_) | :text(_) | :irregular(_) => 1
  }
}

test "each value is in a cell or a misfit, and the report lists each field's misfits" (
  samples: List<(Sample, Bool)>,
) {
  collections = collections_of(samples)
  conversion = convert(collections)
  var placed = 0, misfits = Map<Text, Int>()
  for table in files.read_back(conversion.tables).tables {
    placed += table.columns.sum(column => if column.name == "_key" { 0 } else { column.cells.size })
    for entry in table.overflow {
      :misfit(held, _) = entry.note else continue
      placed += leaf_count(held)
      misfits.increment(entry.path)
    }
  }

  expect placed == collections.sum(one => one.documents.sum(leaf_count))
  var listed = Map<Text, Int>()
  for line in section_of(conversion, "Values that did not fit") {
    if line.starts_with(" ") { continue }
    (path, some(rest)) = line.cut_text(": ") else panic("a path comes first")
    count = rest.cut(' ').0.replace(",", "").to_int() else panic("a count follows it")
    listed.get_or_insert(path, 0) += count
  }

  expect listed == misfits
}

const two_users = `{"id":"u1"} {"id":"u2"}`

fn convert_posts(posts: Str, users: Str = two_users, decided: Str = "") -> Conversion {
  convert([collection("users", users), collection("posts", posts)], decisions.parse(decided))
}

fn authors(author: Str, count: Int = 10) -> Text { (`{"author":` + author + "}").repeat(count) }

fn foreign_key_count(conversion: Conversion) -> Int {
  conversion.schema.count(`REFERENCES "users"`)
}

test "a field that also holds objects gets no reference" {
  (posts, field, sizes) = each(
    (
      authors(`"u1"`) + authors(`{"id":"gone","name":"Cy"}`),
      "author",
      "22 documents became 22 rows in 2 tables",
    ),
    (
      `{"friends":["u1"]}`.repeat(10)
        + numbered(10, n => `{"friends":{"g` + "{n - 1}" + `":true}}`),
      "friends",
      "22 documents became 42 rows in 4 tables",
    ),
    (
      `{"members":[`
        + `"u1",`.repeat(9)
        + `"u1"]}`
        + `{"members":[`
        + `{"id":"gone","rank":1},`.repeat(9)
        + `{"id":"gone","rank":1}]}`,
      "members",
      "4 documents became 24 rows in 3 tables",
    ),
  )
  conversion = convert_posts(posts)
  expect conversion.summary
    == "{sizes}. 0 values did not fit.\n0 references declared, 1 not declared, 0 likely renames."
  expect not_declared_in(conversion)
    == ["posts.{field} -> users.id", "  it has 10 values that are objects"]
  expect foreign_key_count(conversion) == 0
}

test "one object among MongoDB's wrappers is enough, whatever is inside it" {
  object = each(`{"karma":3}`, `{"karma":null}`, `{"$oid":"a1","karma":3}`)
  conversion = convert_posts(
    `{"user":{"$oid":"a1"}} {"user":{"$oid":"a2"}} {"user":` + object + "}",
    users: `{"_id":{"$oid":"a1"}} {"_id":{"$oid":"a2"}}`,
  )
  expect conversion.summary
    == "5 documents became 5 rows in 2 tables. 0 values did not fit.\n"
      + "0 references declared, 1 not declared, 0 likely renames."
  expect not_declared_in(conversion)
    == ["posts.user -> users._id.$oid", "  it has 1 value that is an object"]
  expect foreign_key_count(conversion) == 0
}

test "a field inside the objects, and their keys, are judged on their own" {
  (objects, inner) = each(
    (authors(`{"id":"u2","name":"Bo"}`), "id"),
    (authors(`{"u1":true,"u2":true,"u3":true}`), "(key)"),
  )
  conversion = convert_posts(authors(`"u1"`) + objects, users: two_users + `{"id":"u3"}`)
  expect declared_in(conversion) == ["posts.author.{inner} -> users.id"]
  expect not_declared_in(conversion)
    == ["posts.author -> users.id", "  it has 10 values that are objects"]
  expect foreign_key_count(conversion) == 1
}

test "a field whose values all resolve keeps its reference, in any shape" {
  blanks = `{"author":null} {} {"author":[]} {"author":{}}`
  conversion =
    convert_posts(authors(`"u1"`) + authors(`{"$oid":"u2"}`) + authors(`["u1","u2"]`) + blanks)
  expect conversion.summary
    == "36 documents became 56 rows in 3 tables. 0 values did not fit.\n"
      + "1 reference declared, 0 not declared, 0 likely renames."
  expect foreign_key_count(conversion) == 3
}

test "any other reason is given before the objects" {
  (others, reason) = each(
    (authors(`"gone"`, 1), "1 value does not resolve, such as gone"),
    (authors("7"), "the field has values of another type than the key's"),
    (authors("7", 1), "it has 1 value that did not fit"),
    (authors(`[{"n":1}]`) + authors(`["gone"]`, 1), "it has 1 value that did not fit"),
  )
  expect not_declared_in(convert_posts(authors(`"u1"`) + authors(`{"n":1}`) + others))
    == ["posts.author -> users.id", "  {reason}"]
}

test "the report doesn't say that every value resolves, of a possible reference with objects" {
  posts = `{"plan_id":1} {"plan_id":{"n":1}}`.repeat(10)
  expect not_declared_in(convert_posts(posts, users: `{"id":1}`))
    == ["posts.plan_id -> users.id", "  it has 10 values that are objects"]
}

test "a value that's in none of the field's columns still has to resolve" {
  (others, reason) = each(
    (authors(`{"id":null}`), "it has 10 values that are objects"),
    (authors(`{"n":1}`, 9), "it has 9 values that did not fit"),
    (authors(`["\u0000"]`), "it has 10 values that did not fit"),
    (authors(`{"$oid":"\u0000"}`), "it has 10 values that did not fit"),
    (authors("[[]]") + authors(each(`["gone"]`, "[\{}]"), 1), "it has 1 value that did not fit"),
    // These names are wrappers, and are also taken for keys that are data.
    (
      authors(`{"$number1":"gone","$number2":null,"$number3":null}`),
      "10 values do not resolve, such as gone",
    ),
  )
  conversion = convert_posts(authors(`"u1"`) + others)
  expect not_declared_in(conversion) == ["posts.author -> users.id", "  {reason}"]
  expect foreign_key_count(conversion) == 0
}

test "the values beside keys that are data are a field, and named fields aren't part of it" {
  shifts = `{"shifts":{"2024-01-01":"u1","note":{"n":1}}}`.repeat(10)
  expect declared_in(convert_posts(shifts)) == ["posts.shifts.* -> users.id"]
  expect not_declared_in(convert_posts(shifts + `{"shifts":{"2024-01-02":{"n":1}}}`.repeat(10)))
    == ["posts.shifts.* -> users.id", "  it has 10 values that are objects"]
}

// What a document may hold in a field that refers to `two_users`.
type IdShape = leaf(IdSample) | list(List<IdShape>) | wrapped(Wrapper, IdShape)

type Wrapper = oid | uuid
type Meaning = resolves | need_not_resolve | dangles | object

table IdSample | source: Str                  | meaning: Meaning {
  first        | `"u1"`                       | :resolves
  second       | `"u2"`                       | :resolves
  null         | "null"                       | :need_not_resolve
  empty        | `{}`                         | :need_not_resolve
  gone         | `"gone"`                     | :dangles
  number       | "7"                          | :dangles
  broken       | `"\ud83d"`                   | :dangles
  record       | `{"id":"u2","of":[{"n":1}]}` | :object
  hollow       | `{"id":null}`                | :object
  keyed        | `{"7":"u1","8":"u2"}`        | :object
  mixed        | `{"$oid":"u1","karma":3}`    | :object
}

// A second kind of value is a misfit until there are ten of it.
table Copies | count: Int {
  one        | 1
  nine       | 9
  ten        | 10
  twenty     | 20
}

table Nesting | before: Str      | after: Str | path: Str {
  top         | ""               | ""         | "posts"
  in_object   | `{"a":`          | "}"        | "posts.a"
  in_list     | `{"a":[`         | "]}"       | "posts.a[]"
  in_entry    | `{"2024-01-01":` | "}"        | "posts.*"
}

// No more than this, so that the ids which every export starts with stay a tenth of the field.
type Drift = List<(IdShape, Copies)> where it.size <= 4

fn IdShape.json(self) -> Text {
  match self {
    :leaf(leaf) => leaf.source
    :list(items) => "[" + items.map(item => item.json()).join(",") + "]"
    :wrapped(wrapper, inner) => "\{\"${wrapper.name}\":{inner.json()}}"
  }
}

fn IdShape.count(self, meaning: Meaning) -> Int {
  match self {
    :leaf(leaf) => if leaf.meaning == meaning { 1 } else { 0 }
    :list(items) => items.sum(item => item.count(meaning))
    :wrapped(_, inner) => inner.count(meaning)
  }
}

// Returns whether the report has a misfit in the field, or in its lists and wrappers.
fn has_misfit_in(conversion: Conversion, field: Str) -> Bool {
  section_of(conversion, "Values that did not fit").any(line => {
    line
      .replace("[]", "")
      .replace(".$oid", "")
      .replace(".$uuid", "")
      .starts_with("{field.replace("[]", "")}: ")
  })
}

fn check_reference(nesting: Nesting, drift: [(IdShape, Copies)]) {
  document = nesting.before + `{"user_id":VALUE}` + nesting.after
  var posts = document.replace("VALUE", `"u1"`).repeat(10), objects = 0, dangling = 0
  for (shape, copies) in drift {
    posts.add(document.replace("VALUE", shape.json()).repeat(copies.count))
    objects += shape.count(:object) * copies.count
    dangling += shape.count(:dangles) * copies.count
  }

  conversion = convert_posts(posts)
  field = "{nesting.path}.user_id"
  arrow = "{field} -> users.id"
  has_other_reason = dangling > 0 or has_misfit_in(conversion, field)
  is_sound = objects == 0 and not has_other_reason
  expect declared_in(conversion).has(arrow) == is_sound

  lines = not_declared_in(conversion)
  reason = lines.find(arrow).map(at => copy lines[at + 1])
  expect (reason is none) == is_sound
  counted = "  it has {objects.with_noun("value that is an object", "values that are objects")}"
  if has_other_reason {
    expect reason is some(text) and not text.contains("object") and not text.contains("every value")
  } else if objects > 0 {
    expect reason == counted
  }
}

test "a reference is declared just when every value resolves, whatever the shapes" (
  nesting: Nesting,
  drift: Drift,
) {
  check_reference(nesting, drift)
}

test "each sort of value is judged in a list and a wrapper, both as a misfit and with a home" {
  leaf = IdShape.leaf(each(IdSample.all))
  in_list = IdShape.list([leaf])
  wrapped = IdShape.wrapped(:oid, leaf)
  for shape in [leaf, in_list, wrapped, :list([wrapped]), :wrapped(:oid, in_list)] {
    for copies in [Copies.nine, :ten] { check_reference(:top, [(shape, copies)]) }
  }
}

test "an id that looks like a word has to resolve too" {
  (ann, bo) = ("hG7tR2sDq9WzXcVbNm4K1LpOi8Uy", "k3Jd8sLq0PzX4vBn7MwE2rTy6UaC")
  gone = "qHTzbnWWrkdLPPaxvuYYTRmmeoZZ"
  members = `{"members":{"ANN":true,"BO":true}} {"members":{"ANN":true,"GONE":"admin"}}`
  conversion = convert_posts(
    members.replace("ANN", ann).replace("BO", bo).replace("GONE", gone),
    users: `{"id":"ANN"} {"id":"BO"}`.replace("ANN", ann).replace("BO", bo),
  )
  expect foreign_key_count(conversion) == 0
  expect not_declared_in(conversion)
    == ["posts.members.(key) -> users.id", "  1 value does not resolve, such as {gone}"]
}

const digits_and_small = "0123456789abcdefghijklmnopqrstuvwxyz"
const digits_and_letters = digits_and_small + "ABCDEFGHIJKLMNOPQRSTUVWXYZ"

table IdFormat | size: Int | alphabet: Str {
  firebase     | 28        | digits_and_letters
  firestore    | 20        | digits_and_letters
  cuid         | 25        | digits_and_small
}

fn IdFormat.draw(self, edit rng: random.Rng) -> Text {
  List.filled_by(@size, _ => "{Char(@alphabet[rng.below(@alphabet.size)])}").join("")
}

type Memberships = List<IdSample> where 1 <= it.size <= 4

test "generated ids are all keys, whatever their values and however common" (
  format: IdFormat,
  seed: Int,
  memberships: Memberships,
  is_founder_gone: Bool,
) {
  var rng = random.new(seed)
  ids = List.filled_by(100, _ => format.draw(edit rng))
  founder = format.draw(edit rng)
  var posts = "", users = if is_founder_gone { "" } else { "\{\"id\":\"{founder}\"}" }
  for at, id in ids {
    users.add("\{\"id\":\"{id}\"}")
    membership = memberships[at % memberships.size].source
    posts.add("\{\"members\":\{\"{id}\":{membership},\"{founder}\":true,\"is_open\":true}}")
  }

  conversion = convert_posts(posts, users)
  expect conversion.tables["tables/posts.csv"].cut('\n').0 == "_row,members_is_open"
  expect declared_in(conversion).has("posts.members.(key) -> users.id") == not is_founder_gone
}

test "a few words among keys that repeat are keys too, and have to resolve" {
  (first, second) = (`"a1b2c3d4e5f60718"`, `"b1b2c3d4e5f60718"`)
  conversion = converted([
    "users \{\"id\":{first}} \{\"id\":{second}} " + `{"id":"ann"}`,
    "teams "
      + "\{\"members\":\{{first}:true,{second}:true}}".repeat(8)
      + "\{\"members\":\{{first}:true,\"ann\":true}}"
      + "\{\"members\":\{{second}:true,\"ghost\":true}}",
  ])
  expect declared_in(conversion).is_empty()
  expect not_declared_in(conversion)
    == ["teams.members.(key) -> users.id", "  1 value does not resolve, such as ghost"]
  expect conversion.summary.starts_with("13 documents became 33 rows in 3 tables.")
}

type TeamCount = Int where 3 <= it <= 12
type SmallId = Int where 1 <= it <= 4

// How many teams have a word among their members, and whether its value is of the ids' kind.
type Guests = List<(SmallId, Bool)> where it.size <= 4

test "where ids have half of the entries, each rare word of their kind is a row that must resolve" (
  team_count: TeamCount,
  id_count: SmallId,
  guests: Guests,
) {
  (usual, other) = each(("true", `"x"`), (`"admin"`, "1"), ("1", "true"))
  ids = List.filled_by(id_count, at => "{at}1b2c3d4e5f60718")
  words = ["ghost", "ann", "bo", "cy"]
  if guests.sum(guest => min(guest.0, team_count)) > id_count * team_count { return }
  posts = numbered(team_count, team => {
    var members = ids.map(id => "\"{id}\":{usual}")
    for at, (count, is_alike) in guests {
      if team <= count {
        members.push("\"{words[at]}\":{if is_alike { usual } else { other }}")
      }
    }

    "\{\"members\":\{{members.join(",")}}}"
  })

  var keys = copy ids, row_count = id_count * team_count
  for at, (count, is_alike) in guests {
    if not is_alike or count * 2 >= team_count { continue }
    keys.push(words[at])
    row_count += count
  }

  users = (ids + ["ann", "bo", "cy"]).map(id => "\{\"id\":\"{id}\"}").join("")
  conversion = convert_posts(posts, users)
  rows = conversion.tables["tables/posts_members.csv"].lines()[1..].map(line => copy line)
  expect rows.size == row_count
  expect Set.of(rows.filter_map(row => copy try row.split(',').get(2))) == Set.of(keys)
  expect declared_in(conversion).has("posts.members.(key) -> users.id") == not keys.has("ghost")
}

test "a string of digits resolves to the same digits as a key" {
  (users, posts, arrow) = each(
    (`{"7":{"n":1},"8":{"n":1}}`, `{"user_id":"7"}`, "posts.user_id -> users.(key)"),
    (`{"id":"7"} {"id":"8"}`, `{"by_user":{"7":1}}`, "posts.by_user.(key) -> users.id"),
  )
  expect declared_in(convert_posts(posts, users)) == [arrow]
}

test "a number resolves to an id that's a number, beside one that's a string" {
  users = `{"_id":"7","id":7} {"_id":"8","id":8}`
  expect declared_in(convert_posts(`{"user_id":7}`, users)) == ["posts.user_id -> users.id"]
}

// One export spells all of its ids alike, though a key is a string whatever the others are.
table IdSpelling | key: Str | value: Str {
  word           | `"u#"`   | `"u#"`
  digits         | `"#"`    | `"#"`
  number         | `"#"`    | "#"
}

table Owner | document: Str {
  in_field  | `{"id":VALUE}`
  in_two    | `{"_id":"#","id":VALUE}`
  as_key    | `{KEY:{"n":1}}`
}

table Mention | document: Str            | field: Str {
  bare        | `{"user_id":VALUE}`      | "posts.user_id"
  in_list     | `{"user_ids":[VALUE]}`   | "posts.user_ids"
  as_key      | `{"by_user":{KEY:true}}` | "posts.by_user.(key)"
}

// Writes the document once for each of the ids from 1 to `count`.
fn IdSpelling.fill(self, document: Str, count: Int) -> Text {
  numbered(count, id => {
    document.replace("KEY", @key).replace("VALUE", @value).replace("#", "{id}")
  })
}

test "a reference is declared just when its ids resolve, however they're spelled and held" (
  spelling: IdSpelling,
  owner: Owner,
  dangles: Map<Mention, Bool>,
) {
  var users = spelling.fill(owner.document, 9)

  // Keys are a collection's ids only if they're all in one document.
  if owner is :as_key { users = users.replace("}\n\{", ",") }
  var posts = ""
  for mention, has_gone in dangles {
    posts.add(spelling.fill(mention.document, if has_gone { 10 } else { 9 }))
  }

  conversion = convert_posts(posts, users)
  for mention, has_gone in dangles {
    is_declared = declared_in(conversion).any(line => line.starts_with("{mention.field} -> users."))
    expect is_declared == not has_gone
  }

  expect not conversion.report.contains("another type")
}

test "an empty list where the keys usually are doesn't cost them their reference" {
  posts = `{"by_user":{"u1":1,"u2":1,"u3":1}}`.repeat(20) + `{"by_user":[]}`
  expect declared_in(convert_posts(posts, users: two_users + `{"id":"u3"}`))
    == ["posts.by_user.(key) -> users.id"]
}

// A field inside `a`, and what `a` is when it holds that id.
table Inner | path: Str         | holder: Str {
  member    | "posts.a.user_id" | `{"user_id":ID}`
  key       | "posts.a.(key)"   | `{ID:true}`
  entry     | "posts.a.*"       | `{"2024-01-01":ID}`
}

// What else `a` may have been. A namesake has the name `user_id`, and no value of that field. A
// holder has an id that dangles.
type Stray = scalar(Scalar) | list(List<Stray>) | namesake(Namesake) | holder

table Scalar | source: Str {
  no         | "false"
  zero       | "0"
  gone       | `"gone"`
  broken     | `"\ud83d"`
}

table Namesake | source: Str {
  null         | `{"user_id":null}`
  deeper       | `{"of":{"user_id":"gone"}}`
  wrapped      | `{"$oid":{"user_id":null}}`
  in_irregular | `{"n":1,"n":{"user_id":"gone"}}`
}

fn Stray.json(self, inner: Inner) -> Text {
  match self {
    :scalar(scalar) => scalar.source
    :list(items) => "[" + items.map(item => item.json(inner)).join(",") + "]"
    :namesake(namesake) => if inner is :member { namesake.source } else { `{}` }
    :holder => inner.holder.replace("ID", `"u4"`)
  }
}

fn Stray.has_holder(self) -> Bool {
  self is :holder or (self is :list(items) and items.any(item => item.has_holder()))
}

test "a misfit around a field costs it its reference just if it holds one of its values" (
  inner: Inner,
  stray: Stray,
) {
  posts = numbered(3, id => `{"a":` + inner.holder.replace("ID", "\"u{id}\"") + "}").repeat(10)
  conversion =
    convert_posts(posts + `{"a":` + stray.json(inner) + "}", users: two_users + `{"id":"u3"}`)
  expect declared_in(conversion).has("{inner.path} -> users.id") == not stray.has_holder()
}

const categories = `categories {"id":1} {"id":2} {"id":3}`
const blog_posts = `posts {"blog_category_id":1} {"blog_category_id":2} {"blog_category_id":3}`

test "a missing id doesn't move a reference to a collection with a shorter name" {
  conversion = converted([`blog_categories {"id":1} {"id":2}`, categories, blog_posts])
  expect declared_in(conversion).is_empty()
  expect not_declared_in(conversion)
    == ["posts.blog_category_id -> blog_categories.id", "  1 value does not resolve, such as 3"]
}

test "a missing id doesn't move a reference to a collection with a like name, or to another key" {
  conversion = converted([
    `states {"id":1} {"id":2}`,
    `stats {"id":1} {"id":2} {"id":3}`,
    `products {"id":11,"code":13} {"id":12,"code":11} {"id":14,"code":12}`,
    `orders {"state_id":1,"product_id":11} {"state_id":2,"product_id":12}`
      + `{"state_id":3,"product_id":13}`,
  ])
  expect declared_in(conversion).is_empty()
  expect not_declared_in(conversion) == [
    "orders.state_id -> states.id",
    "  1 value does not resolve, such as 3",
    "orders.product_id -> products.id",
    "  1 value does not resolve, such as 13",
  ]
}

test "with no id missing it's declared, and to a natural key if no value is an id" {
  conversion = converted([
    `blog_categories {"id":1} {"id":2} {"id":3}`,
    categories,
    blog_posts,
    `products {"id":1,"sku":"PEN-01"} {"id":2,"sku":"INK-02"}`,
    `orders {"product_id":"PEN-01"} {"product_id":"INK-02"}`,
  ])
  expect declared_in(conversion)
    == ["posts.blog_category_id -> blog_categories.id", "orders.product_id -> products.sku"]
  expect not_declared_in(conversion).is_empty()
}

// A name, the collection that it means, and another that fits it less well.
table Rivalry | subject: Str    | meant: Str        | rival: Str {
  longer      | "blog_category" | "blog_categories" | "categories"
  longest     | "old_blog_tag"  | "oldBlogTags"     | "blog_tags"
  shorter     | "category"      | "categories"      | "blog_categories"
  qualified   | "main_category" | "categories"      | "blog_categories"
  more_words  | "blog_tag"      | "old_blog_tags"   | "shop_tags"
  with_e      | "state"         | "states"          | "stats"
  without_e   | "stat"          | "stats"           | "states"
  singular    | "plane"         | "plane"           | "plans"
  part_exact  | "state"         | "us_states"       | "stats"
  role        | "author"        | "authors"         | "users"
  part_role   | "author"        | "blog_authors"    | "users"
}

table FieldForm | before: Str | after: Str | path: Str {
  suffix        | `_id":`     | ""         | "_id"
  camel         | `Id":`      | ""         | "Id"
  bare          | `":`        | ""         | ""
  list          | `_ids":[`   | "]"        | "_ids"
  object        | `":{"id":`  | "}"        | ".id"
}

fn id_documents(ids: [Int], is_text: Bool, document: fn(Text) -> Text) -> Text {
  ids.map(id => document(if is_text { "\"k{id}\"" } else { "{id}" })).join("")
}

test "a reference leads to the collection that its name means, whichever ids each one has" (
  rivalry: Rivalry,
  holder: FieldForm,
  used: List<SmallId>,
  missing: SmallId?,
  missing_from_rival: SmallId?,
  is_text: Bool,
  is_rival_first: Bool,
) {
  if used.is_empty() { return }
  with_ids = [(rivalry.meant, missing), (rivalry.rival, missing_from_rival)].map(((name, gone)) => {
    ids = [1, 2, 3, 4].filter(id => gone != id)
    collection(name, id_documents(ids, is_text, id => "\{\"id\":{id}}"))
  })

  posts = id_documents(used.map(id => Int(id)), is_text, id => {
    "\{\"{rivalry.subject}{holder.before}{id}{holder.after}}"
  })

  ordered = if is_rival_first { with_ids.reversed() } else { with_ids }
  conversion = convert(ordered + [collection("posts", posts)])
  line = "posts.{rivalry.subject}{holder.path} -> {rivalry.meant}.id"
  declared = declared_in(conversion).filter(other => other.starts_with("posts."))
  listed = not_declared_in(conversion).filter(other => other.starts_with("posts."))
  if not used.any(id => missing == id) {
    expect declared == [line] and listed.is_empty()
  } else {
    expect declared.is_empty()

    // A weak name whose values mostly resolve nowhere isn't worth a line.
    has_strays = used.any(id => missing_from_rival == id)
    expect listed == [line] or (listed.is_empty() and has_strays)
  }
}

test "a field of ids leads to a collection's id if it holds any, and else to the key that has them" (
  used: List<SmallId>,
  ids: Set<SmallId>,
  is_role: Bool,
  is_text: Bool,
) {
  if used.is_empty() { return }
  other = each("code", "slug", "uuid", "ref")
  users = [1, 2, 3, 4].map(number => {
    id = if ids.any(kept => kept == number) { number } else { number + 10 }
    id_documents([5 - number], is_text, code => "\{\"{other}\":{code},")
      + id_documents([id], is_text, text => "\"id\":{text}}")
  })

  field = if is_role { "author_id" } else { "user_id" }
  posts = id_documents(used.map(id => Int(id)), is_text, id => "\{\"{field}\":{id}}")
  conversion = convert_posts(posts, users.join(""))
  key = if used.any(id => ids.has(id)) { "id" } else { other }
  resolves = key == other or used.all(id => ids.has(id))
  lines = if resolves { declared_in(conversion) } else { not_declared_in(conversion) }
  expect lines.first() == "posts.{field} -> users.{key}"
}

test "files that each wrap a list refer to each other as bare lists do" {
  conversion = converted([
    `users {"data":[{"id":1},{"id":2},{"id":3}]}`,
    `posts {"data":[{"id":1,"user_id":3},{"id":2,"user_id":3}]}`,
  ])
  expect declared_in(conversion) == ["posts.data[].user_id -> users.data[].id"]
  expect not_declared_in(conversion).is_empty()
  expect conversion.summary.starts_with("2 documents became 7 rows in 4 tables.")
}

test "a document that has an id isn't just a wrapper for its list" {
  conversion = converted([
    `users {"count":2,"results":[{"id":1},{"id":2}]}`,
    `posts {"count":2,"results":[{"id":1,"user_id":2,"order_id":1},`
      + `{"id":2,"user_id":2,"order_id":1}]}`,
    `orders {"id":1,"lines":[{"id":1},{"id":2}]}`,
  ])
  expect declared_in(conversion)
    == ["posts.results[].user_id -> users.results[].id", "posts.results[].order_id -> orders.id"]
  expect not_declared_in(conversion).is_empty()
}

test "the lists of a database in one document get no foreign keys between their own ids" {
  roles = converted([
    `db {"users":[{"id":1},{"id":2}],"roles":[{"id":1},{"id":2}],"user_roles":[`
      + `{"id":1,"user_id":1,"role_id":2},{"id":2,"user_id":2,"role_id":1},`
      + `{"id":3,"user_id":2,"role_id":2}]}`,
  ])
  expect declared_in(roles)
    == ["db.user_roles[].user_id -> db.users[].id", "db.user_roles[].role_id -> db.roles[].id"]
  expect not_declared_in(roles).is_empty()
  expect roles.summary.starts_with("1 document became 8 rows in 4 tables.")

  tags = converted([
    `db {"tags":[{"id":1},{"id":2},{"id":3}],`
      + `"post_tags":[{"id":1,"tag_id":3},{"id":2,"tag_id":9}]}`,
  ])
  expect declared_in(tags).is_empty()
  expect not_declared_in(tags)
    == ["db.post_tags[].tag_id -> db.tags[].id", "  1 value does not resolve, such as 9"]
}

test "nor do files that each wrap one list" {
  conversion = converted([
    `items {"items":[{"id":1},{"id":2},{"id":3}]}`,
    `order_items {"order_items":[{"id":1,"item_id":3},{"id":2,"item_id":3}]}`,
  ])
  expect declared_in(conversion) == ["order_items.order_items[].item_id -> items.items[].id"]
  expect not_declared_in(conversion).is_empty()
}

const firebase_users = `"users":{"a1b2c3d4e5f60718":{"name":"Ann"},`
  + `"b1b2c3d4e5f60718":{"name":"Bo"},"c1b2c3d4e5f60718":{"name":"Cy"}}`

const firebase_posts = `"posts":{"-Nq3xK9aZbT7uW2eRfG1":{"uid":"a1b2c3d4e5f60718"},`
  + `"-Nq3xK9aZbT7uW2eRfG2":{"uid":"a1b2c3d4e5f60718"},`
  + `"-Nq3xK9aZbT7uW2eRfG3":{"uid":"b1b2c3d4e5f60718"}}`

const firebase_index = `"user-posts":{`
  + `"a1b2c3d4e5f60718":{"-Nq3xK9aZbT7uW2eRfG1":true,"-Nq3xK9aZbT7uW2eRfG2":true},`
  + `"b1b2c3d4e5f60718":{"-Nq3xK9aZbT7uW2eRfG3":true}}`

test "a post's uid in a Firebase export is judged by its values" {
  plain = converted(["db \{{firebase_users},{firebase_posts}}"])
  expect declared_in(plain) == ["db.posts.*.uid -> db.users.(key)"]
  expect not_declared_in(plain).is_empty()

  indexed = converted(["db \{{firebase_users},{firebase_posts},{firebase_index}}"])
  expect declared_in(indexed) == ["db.user-posts.*.(key) -> db.posts.(key)"]
  expect not_declared_in(indexed).filter(line => line.contains(" -> ")) == [
    "db.user-posts.(key) -> db.posts.*.uid",
    "db.posts.*.uid -> db.users.(key)",
    "db.posts.*.uid -> db.user-posts.(key)",
  ]
}

test "a list's small ids need `refer` to lead to a list with a related name" {
  db = export([`db {"users":[{"id":1},{"id":2},{"id":3}],"admin_users":[{"id":1},{"id":3}]}`])
  guessed = convert(db)
  expect declared_in(guessed).is_empty() and not_declared_in(guessed).is_empty()
  decided = convert(db, decisions.parse("refer db.admin_users[].id to db.users[].id"))
  expect declared_in(decided) == ["db.admin_users[].id -> db.users[].id"]
  expect not_declared_in(decided).is_empty()
}

test "a list's name still explains what has no name of its own, and is in a document with an id" {
  conversion = converted([
    `db {"posts":{"7":{"n":1}},"user_posts":{"1":{"7":true}}}`,
    `order {"id":1,"items":[{"id":2}]}`,
    `items {"id":1} {"id":2}`,
  ])
  expect declared_in(conversion)
    == ["db.user_posts.*.(key) -> db.posts.(key)", "order.items[].id -> items.id"]
  expect not_declared_in(conversion).is_empty()

  expect declared_in(converted([`db {"users":[{"id":2}],"user_ids":[2]}`]))
    == ["db.user_ids -> db.users[].id"]
}

test "a merged field is one reference, and a merged id is one key" {
  conversion = convert_posts(
    `{"user":"u1"} {"userId":{"$oid":"a1"}} {"userId":{"$oid":"a2"}} {"userId":{"$oid":"a2"}}`,
    users: `{"_id":"u1","name":"Ann"} {"_id":{"$oid":"a1"},"displayName":"Bo"}`
      + `{"_id":{"$oid":"a2"},"displayName":"Cy"}`,
    decided: "# ids were plain at first\nmerge users._id.$oid users._id as id\n\n"
      + "merge users.displayName users.name as name\nmerge posts.userId.$oid posts.user as user_id\n",
  )
  expect conversion.summary
    == "7 documents became 7 rows in 2 tables. 0 values did not fit.\n"
      + "1 reference declared, 0 not declared, 0 likely renames."
  expect declared_in(conversion) == ["posts.userId + posts.user -> users._id.$oid + users._id"]
  expect foreign_key_count(conversion) == 1
}

test "any path of a merge can be the evidence, or make it the id" {
  (fields, ids) = each(
    ("posts.user_id posts.x", "users.id users.n"),
    ("posts.x posts.user_id", "users.n users.id"),
  )
  conversion = convert_posts(
    `{"x":1} {"user_id":2}`,
    users: `{"n":1} {"id":2}`,
    decided: "merge {fields} as a\nmerge {ids} as b",
  )
  expect conversion.schema.contains(`"a" INTEGER NOT NULL REFERENCES "users" ("b")`)
}

test "the values at all of a merge's paths have to resolve" {
  (other, reason) = each(
    (`{"user":"gone"}`, "1 value does not resolve, such as gone"),
    (`{"userId":"u1","user":"gone"}`, "it has 1 value that did not fit"),
    (`{"userId":"u1","user":"u2"}`, "it has 1 value that did not fit"),
    (`{"user":["gone"]}`.repeat(10), "10 values do not resolve, such as gone"),
    (`{"user":{"n":1}}`.repeat(10), "it has 10 values that are objects"),
    (`{"user":"u1","user":"u1","userId":"u1"}`, "it has 1 value that did not fit"),
  )
  posts = `{"user":"u1"} {"user":"u2"} {"userId":"u1"} {"userId":"u2"}` + other
  conversion = convert_posts(posts, decided: "merge posts.userId posts.user as user_id")
  expect not_declared_in(conversion) == ["posts.userId + posts.user -> users.id", "  {reason}"]
  expect foreign_key_count(conversion) == 0
}

test "merges that share a field are one field, and a weak guess is counted once" {
  conversion = convert_posts(
    `{"a_id":1} {"b_id":1} {"b_id":{"$oid":1}} {"c_id":1}`,
    users: `{"id":1}`,
    decided: "merge posts.a_id posts.b_id as a\nmerge posts.b_id.$oid posts.c_id as c",
  )
  expect not_declared_in(conversion) == [
    "posts.a_id + posts.b_id + posts.c_id -> users.id",
    "  every value resolves, but that may be chance",
  ]
}

test "a merged field's reference is declared just when every value resolves, whatever the shapes" (
  drift: Drift,
  is_first: Bool,
) {
  var posts = `{"user_id":"u1"} {"x":"u2"}`.repeat(10), is_sound = true
  for (shape, copies) in drift {
    posts.add((`{"x":` + shape.json() + "}").repeat(copies.count))
    if shape.count(:object) + shape.count(:dangles) > 0 { is_sound = false }
  }

  paths = if is_first { "posts.x posts.user_id" } else { "posts.user_id posts.x" }
  conversion = convert_posts(posts, decided: "merge {paths} as who")
  is_declared = conversion.schema.lines()
    .any(line => line.starts_with(`  "who" `) and line.contains("REFERENCES"))
  expect is_declared == (is_sound and not has_misfit_in(conversion, "posts.x"))
}

// Adds the path of each value in a document, both as if its names were fields and as if they were
// data.
fn add_paths(edit paths: Set<Source>, held: Value, path: Source) {
  paths.add(path)
  if path.steps.size >= 4 { return }
  match held {
    :list(items) => for item in items { add_paths(edit paths, item, path.then(:item)) }
    :object(members) => for name, member in members {
      paths.add(path.then(:key))
      add_paths(edit paths, member, path.then(:member(name)))
      add_paths(edit paths, member, path.then(:entry))
    }
    else => {}
  }
}

table Line | text: Str {
  name     | "merge FIRST as NAME"
  merge    | "merge FIRST BESIDE as NAME"
  keys     | "keys FIRST"
  fields   | "fields FIRST"
  refer    | "refer FIRST to OTHER"
  norefer  | "norefer FIRST"
  integer  | "integer FIRST"
}

type FewSamples = List<(Sample, Bool)> where it.size <= 6

// A line that's refused is left out, so that the rest build up. `convert` checks the round trip.
test "any decisions are listed or refused, and the documents come back" (
  samples: FewSamples,
  seed: Int,
) {
  collections = collections_of(samples)
  var rng = random.new(seed), found = Set<Source>(), kept = List<Text>()
  for one in collections {
    for document in one.documents {
      add_paths(edit found, document, Source { collection: one.name })
    }
  }

  paths = found.keys()
  for attempt in 0..12 {
    first = rng.choice(paths) else return
    beside = paths.filter(path => path.row() == first.row())
    line = (try rng.choice(Line.all)).text
      .replace("FIRST", first.path())
      .replace("BESIDE", (try rng.choice(beside)).path())
      .replace("OTHER", (try rng.choice(paths)).path())
      .replace("NAME", "n{attempt}")
    conversion = convert(collections, decisions.parse((kept + [line]).join("\n"))) catch _ {
      continue
    }

    kept.push(line)
    expect rebuilt_from(conversion.tables) == collections
    listed = section_of(conversion, "Decisions")
    for at, text in kept {
      expect listed[(try listed.find("line {at + 1}: {text}")) + 1].starts_with("  ")
    }
  }
}
