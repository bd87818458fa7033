// A reference is declared just when every value resolves, whatever shapes its field has had.
import ./conversions { declared_in, not_declared_in }
import ./reference_samples {
  Copies, Drift, IdSample, IdShape, convert_posts, foreign_key_count, has_misfit_in, two_users,
}
import ./samples { collection, numbered }
import ./split { split }

// Proposes that the first column of the last table refers to the first column of the users.
fn obstacle_to(targets: Str, posts: Str) -> Obstacle? {
  collections = [collection("users", targets), collection("posts", posts)]
  database = split(collections)
  id = ColumnId { table: database.tables.size - 1, column: 0 }
  field = database.column(id).source
  proposal = Proposal { fields: [field], columns: [id], key: ColumnId { table: 0, column: 0 } }
  verdicts = decide(database, collections, [proposal])
  expect verdicts.declared.size + verdicts.refused.size == 1
  verdicts.refused.first()?.obstacle
}

const numbered_users = `{"id":1} {"id":2} {}`

test "null and missing values don't have to resolve" {
  expect obstacle_to(numbered_users, `{"by":1} {"by":null} {} {} {"by":1}`) is none
}

test "one value that doesn't resolve is enough" {
  expect obstacle_to(numbered_users, `{"by":1}`.repeat(999) + `{"by":3}`) == :dangling(1, "3")
}

test "a value has to resolve to one row, of its own type" {
  expect obstacle_to(numbered_users + `{"id":2}`, `{"by":1}`) == :repeated_key("2")
  expect obstacle_to(numbered_users, `{"by":"1"}`) == :other_type
}

test "a value in the overflow doesn't resolve" {
  expect obstacle_to(numbered_users, `{"by":1} {"by":2}` + each(`{"by":"9"}`, `{"by":[9]}`))
    == :misfits(1)
  expect obstacle_to(numbered_users, `{"by":[1]} {"by":[2]} {"by":9}`) == :misfits(1)
  expect obstacle_to(numbered_users, `{"by":{"$oid":1}} {"by":{"$oid":2}} {"by":9}`) == :misfits(1)
  expect obstacle_to(numbered_users, `{"a":[{"by":1}]} {"a":[]} {"a":{"by":9}}`) == :misfits(1)
  expect obstacle_to(numbered_users, `{"by":1} {"by":9,"by":9}`) == :misfits(1)
}

test "a value doesn't resolve if an object on the way to it repeats a name, however it's spelled" {
  hidden = each(`{"\u0062y" : 1,"n":1,"n":2}`, `[{"by":1,"\u0000":2}]`)
  expect obstacle_to(numbered_users, `{"a":{"by":1}} {"a":{"by":2}} {"a":` + hidden + "}")
    == :misfits(1)
}

test "a misfit that doesn't hold the field is no obstacle" {
  expect obstacle_to(numbered_users, `{"by":1,"n":1} {"by":2,"n":2} {"n":"by"} "junk"`) is none
}

fn authors(author: Str, count: Int = 10) -> Text { (`{"author":` + author + "}").repeat(count) }

test "a field that also holds objects gets no reference" {
  (posts, field, sizes) = each(
    (
      authors(`"u1"`) + authors(`{"id":"gone","name":"Cy"}`),
      "author",
      "22 documents became 22 rows in 2 tables",
    ),
    (
      `{"friends":["u1"]}`.repeat(10)
        + numbered(10, n => `{"friends":{"g` + "{n - 1}" + `":true}}`),
      "friends",
      "22 documents became 42 rows in 4 tables",
    ),
    (
      `{"members":[`
        + `"u1",`.repeat(9)
        + `"u1"]}`
        + `{"members":[`
        + `{"id":"gone","rank":1},`.repeat(9)
        + `{"id":"gone","rank":1}]}`,
      "members",
      "4 documents became 24 rows in 3 tables",
    ),
  )
  conversion = convert_posts(posts)
  expect conversion.summary
    == "{sizes}. 0 values did not fit.\n0 references declared, 1 not declared, 0 likely renames."
  expect not_declared_in(conversion)
    == ["posts.{field} -> users.id", "  it has 10 values that are objects"]
  expect foreign_key_count(conversion) == 0
}

test "one object among MongoDB's wrappers is enough, whatever is inside it" {
  object = each(`{"karma":3}`, `{"karma":null}`, `{"$oid":"a1","karma":3}`)
  conversion = convert_posts(
    `{"user":{"$oid":"a1"}} {"user":{"$oid":"a2"}} {"user":` + object + "}",
    users: `{"_id":{"$oid":"a1"}} {"_id":{"$oid":"a2"}}`,
  )
  expect conversion.summary
    == "5 documents became 5 rows in 2 tables. 0 values did not fit.\n"
      + "0 references declared, 1 not declared, 0 likely renames."
  expect not_declared_in(conversion)
    == ["posts.user -> users._id.$oid", "  it has 1 value that is an object"]
  expect foreign_key_count(conversion) == 0
}

test "a field inside the objects, and their keys, are judged on their own" {
  (objects, inner) = each(
    (authors(`{"id":"u2","name":"Bo"}`), "id"),
    (authors(`{"u1":true,"u2":true,"u3":true}`), "(key)"),
  )
  conversion = convert_posts(authors(`"u1"`) + objects, users: two_users + `{"id":"u3"}`)
  expect declared_in(conversion) == ["posts.author.{inner} -> users.id"]
  expect not_declared_in(conversion)
    == ["posts.author -> users.id", "  it has 10 values that are objects"]
  expect foreign_key_count(conversion) == 1
}

test "a field whose values all resolve keeps its reference, in any shape" {
  blanks = `{"author":null} {} {"author":[]} {"author":{}}`
  conversion =
    convert_posts(authors(`"u1"`) + authors(`{"$oid":"u2"}`) + authors(`["u1","u2"]`) + blanks)
  expect conversion.summary
    == "36 documents became 56 rows in 3 tables. 0 values did not fit.\n"
      + "1 reference declared, 0 not declared, 0 likely renames."
  expect foreign_key_count(conversion) == 3
}

test "any other reason is given before the objects" {
  (others, reason) = each(
    (authors(`"gone"`, 1), "1 value does not resolve, such as gone"),
    (authors("7"), "the field has values of another type than the key's"),
    (authors("7", 1), "it has 1 value that did not fit"),
    (authors(`[{"n":1}]`) + authors(`["gone"]`, 1), "it has 1 value that did not fit"),
  )
  expect not_declared_in(convert_posts(authors(`"u1"`) + authors(`{"n":1}`) + others))
    == ["posts.author -> users.id", "  {reason}"]
}

test "the report doesn't say that every value resolves, of a possible reference with objects" {
  posts = `{"plan_id":1} {"plan_id":{"n":1}}`.repeat(10)
  expect not_declared_in(convert_posts(posts, users: `{"id":1}`))
    == ["posts.plan_id -> users.id", "  it has 10 values that are objects"]
}

test "a value that's in none of the field's columns still has to resolve" {
  (others, reason) = each(
    (authors(`{"id":null}`), "it has 10 values that are objects"),
    (authors(`{"n":1}`, 9), "it has 9 values that did not fit"),
    (authors(`["\u0000"]`), "it has 10 values that did not fit"),
    (authors(`{"$oid":"\u0000"}`), "it has 10 values that did not fit"),
    (authors("[[]]") + authors(each(`["gone"]`, "[\{}]"), 1), "it has 1 value that did not fit"),
    // These names are wrappers, and are also taken for keys that are data.
    (
      authors(`{"$number1":"gone","$number2":null,"$number3":null}`),
      "10 values do not resolve, such as gone",
    ),
  )
  conversion = convert_posts(authors(`"u1"`) + others)
  expect not_declared_in(conversion) == ["posts.author -> users.id", "  {reason}"]
  expect foreign_key_count(conversion) == 0
}

test "the values beside keys that are data are a field, and named fields aren't part of it" {
  shifts = `{"shifts":{"2024-01-01":"u1","note":{"n":1}}}`.repeat(10)
  expect declared_in(convert_posts(shifts)) == ["posts.shifts.* -> users.id"]
  expect not_declared_in(convert_posts(shifts + `{"shifts":{"2024-01-02":{"n":1}}}`.repeat(10)))
    == ["posts.shifts.* -> users.id", "  it has 10 values that are objects"]
}

table Nesting | before: Str      | after: Str | path: Str {
  top         | ""               | ""         | "posts"
  in_object   | `{"a":`          | "}"        | "posts.a"
  in_list     | `{"a":[`         | "]}"       | "posts.a[]"
  in_entry    | `{"2024-01-01":` | "}"        | "posts.*"
}

fn check_reference(nesting: Nesting, drift: [(IdShape, Copies)]) {
  document = nesting.before + `{"user_id":VALUE}` + nesting.after
  var posts = document.replace("VALUE", `"u1"`).repeat(10), objects = 0, dangling = 0
  for (shape, copies) in drift {
    posts.add(document.replace("VALUE", shape.json()).repeat(copies.count))
    objects += shape.count(:object) * copies.count
    dangling += shape.count(:dangles) * copies.count
  }

  conversion = convert_posts(posts)
  field = "{nesting.path}.user_id"
  arrow = "{field} -> users.id"
  has_other_reason = dangling > 0 or has_misfit_in(conversion, field)
  is_sound = objects == 0 and not has_other_reason
  expect declared_in(conversion).has(arrow) == is_sound

  lines = not_declared_in(conversion)
  reason = lines.find(arrow).map(at => copy lines[at + 1])
  expect (reason is none) == is_sound
  counted = "  it has {objects.with_noun("value that is an object", "values that are objects")}"
  if has_other_reason {
    expect reason is some(text) and not text.contains("object") and not text.contains("every value")
  } else if objects > 0 {
    expect reason == counted
  }
}

test "a reference is declared just when every value resolves, whatever the shapes" (
  nesting: Nesting,
  drift: Drift,
) {
  check_reference(nesting, drift)
}

test "each sort of value is judged in a list and a wrapper, both as a misfit and with a home" {
  leaf = IdShape.leaf(each(IdSample.all))
  in_list = IdShape.list([leaf])
  wrapped = IdShape.wrapped(:oid, leaf)
  for shape in [leaf, in_list, wrapped, :list([wrapped]), :wrapped(:oid, in_list)] {
    for copies in [Copies.nine, :ten] { check_reference(:top, [(shape, copies)]) }
  }
}

test "an empty list where the keys usually are doesn't cost them their reference" {
  posts = `{"by_user":{"u1":1,"u2":1,"u3":1}}`.repeat(20) + `{"by_user":[]}`
  expect declared_in(convert_posts(posts, users: two_users + `{"id":"u3"}`))
    == ["posts.by_user.(key) -> users.id"]
}

// A field inside `a`, and what `a` is when it holds that id.
table Inner | path: Str         | holder: Str {
  member    | "posts.a.user_id" | `{"user_id":ID}`
  key       | "posts.a.(key)"   | `{ID:true}`
  entry     | "posts.a.*"       | `{"2024-01-01":ID}`
}

// What else `a` may have been. A namesake has the name `user_id`, and no value of that field. A
// holder has an id that dangles.
type Stray = scalar(Scalar) | list(List<Stray>) | namesake(Namesake) | holder

table Scalar | source: Str {
  no         | "false"
  zero       | "0"
  gone       | `"gone"`
  broken     | `"\ud83d"`
}

table Namesake | source: Str {
  null         | `{"user_id":null}`
  deeper       | `{"of":{"user_id":"gone"}}`
  wrapped      | `{"$oid":{"user_id":null}}`
  in_irregular | `{"n":1,"n":{"user_id":"gone"}}`
}

fn Stray.json(self, inner: Inner) -> Text {
  match self {
    :scalar(scalar) => scalar.source
    :list(items) => "[" + items.map(item => item.json(inner)).join(",") + "]"
    :namesake(namesake) => if inner is :member { namesake.source } else { `{}` }
    :holder => inner.holder.replace("ID", `"u4"`)
  }
}

fn Stray.has_holder(self) -> Bool {
  self is :holder or (self is :list(items) and items.any(item => item.has_holder()))
}

test "a misfit around a field costs it its reference just if it holds one of its values" (
  inner: Inner,
  stray: Stray,
) {
  posts = numbered(3, id => `{"a":` + inner.holder.replace("ID", "\"u{id}\"") + "}").repeat(10)
  conversion =
    convert_posts(posts + `{"a":` + stray.json(inner) + "}", users: two_users + `{"id":"u3"}`)
  expect declared_in(conversion).has("{inner.path} -> users.id") == not stray.has_holder()
}
