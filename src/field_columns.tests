// Fields that are merged count as one, both as a reference and as a key.
import ./conversions { declared_in, not_declared_in }
import ./reference_samples { Drift, convert_posts, foreign_key_count, has_misfit_in }

test "a merged field is one reference, and a merged id is one key" {
  conversion = convert_posts(
    `{"user":"u1"} {"userId":{"$oid":"a1"}} {"userId":{"$oid":"a2"}} {"userId":{"$oid":"a2"}}`,
    users: `{"_id":"u1","name":"Ann"} {"_id":{"$oid":"a1"},"displayName":"Bo"}`
      + `{"_id":{"$oid":"a2"},"displayName":"Cy"}`,
    decided: "# ids were plain at first\nmerge users._id.$oid users._id as id\n\n"
      + "merge users.displayName users.name as name\nmerge posts.userId.$oid posts.user as user_id\n",
  )
  expect conversion.summary
    == "7 documents became 7 rows in 2 tables. 0 values did not fit.\n"
      + "1 reference declared, 0 not declared, 0 likely renames."
  expect declared_in(conversion) == ["posts.userId + posts.user -> users._id.$oid + users._id"]
  expect foreign_key_count(conversion) == 1
}

test "any path of a merge can be the evidence, or make it the id" {
  (fields, ids) = each(
    ("posts.user_id posts.x", "users.id users.n"),
    ("posts.x posts.user_id", "users.n users.id"),
  )
  conversion = convert_posts(
    `{"x":1} {"user_id":2}`,
    users: `{"n":1} {"id":2}`,
    decided: "merge {fields} as a\nmerge {ids} as b",
  )
  expect conversion.schema.contains(`"a" INTEGER NOT NULL REFERENCES "users" ("b")`)
}

test "the values at all of a merge's paths have to resolve" {
  (other, reason) = each(
    (`{"user":"gone"}`, "1 value does not resolve, such as gone"),
    (`{"userId":"u1","user":"gone"}`, "it has 1 value that did not fit"),
    (`{"userId":"u1","user":"u2"}`, "it has 1 value that did not fit"),
    (`{"user":["gone"]}`.repeat(10), "10 values do not resolve, such as gone"),
    (`{"user":{"n":1}}`.repeat(10), "it has 10 values that are objects"),
    (`{"user":"u1","user":"u1","userId":"u1"}`, "it has 1 value that did not fit"),
  )
  posts = `{"user":"u1"} {"user":"u2"} {"userId":"u1"} {"userId":"u2"}` + other
  conversion = convert_posts(posts, decided: "merge posts.userId posts.user as user_id")
  expect not_declared_in(conversion) == ["posts.userId + posts.user -> users.id", "  {reason}"]
  expect foreign_key_count(conversion) == 0
}

test "merges that share a field are one field, and a weak guess is counted once" {
  conversion = convert_posts(
    `{"a_id":1} {"b_id":1} {"b_id":{"$oid":1}} {"c_id":1}`,
    users: `{"id":1}`,
    decided: "merge posts.a_id posts.b_id as a\nmerge posts.b_id.$oid posts.c_id as c",
  )
  expect not_declared_in(conversion) == [
    "posts.a_id + posts.b_id + posts.c_id -> users.id",
    "  every value resolves, but that may be chance",
  ]
}

test "a merged field's reference is declared just when every value resolves, whatever the shapes" (
  drift: Drift,
  is_first: Bool,
) {
  var posts = `{"user_id":"u1"} {"x":"u2"}`.repeat(10), is_sound = true
  for (shape, copies) in drift {
    posts.add((`{"x":` + shape.json() + "}").repeat(copies.count))
    if shape.count(:object) + shape.count(:dangles) > 0 { is_sound = false }
  }

  paths = if is_first { "posts.x posts.user_id" } else { "posts.user_id posts.x" }
  conversion = convert_posts(posts, decided: "merge {paths} as who")
  is_declared = conversion.schema.lines()
    .any(line => line.starts_with(`  "who" `) and line.contains("REFERENCES"))
  expect is_declared == (is_sound and not has_misfit_in(conversion, "posts.x"))
}
