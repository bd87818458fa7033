import ./conversions { converted }
import ./decisions { BadDecision }

// Returns what the report says that the last line did.
fn effect(sources: [Str], decided: Str) -> Text {
  lines = converted(sources, decided).report.lines().map(line => copy line)
  at = lines.find_last_where(line => line.starts_with("line ")) else panic("it's listed")
  lines[at + 1].trim()
}

const users = `users {"id":"u1","n":7} {"id":"u2","n":8}`

test "refer stands in for the evidence, and norefer drops a guess" {
  conversion = converted(
    [
      `orders {"id":1} {"id":2} {"id":3}`,
      `menu {"dish":"Soup","order":1} {"dish":"Pie","order":2}`,
      `refunds {"ticket":1} {"ticket":3}`,
      `reviews {"about":2} {"about":9}`,
    ],
    "norefer menu.order\nrefer refunds.ticket to orders.id\nrefer reviews.about to orders.id\n",
  )
  expect conversion.report.starts_with("""
    9 documents became 9 rows in 4 tables. 0 values did not fit.
    1 reference declared, 1 not declared, 0 likely renames.

    Decisions
    ---------
    line 1: norefer menu.order
      no reference is declared or listed for it
    line 2: refer refunds.ticket to orders.id
      declared
    line 3: refer reviews.about to orders.id
      not declared: 1 value does not resolve, such as 9
    """)
  expect conversion.schema.count("REFERENCES") == 1
    and not conversion.report.contains("menu.order ->")
}

test "a ruling replaces any guess, whether that was declared, refused or only possible" {
  (name, value) = each(("user_id", `"u1"`), ("user_id", `"a"`), ("plan_id", "1"))
  sources = [users, `old {"id":1}`, `teams {"code":"a"}`, "posts \{\"{name}\":{value}}"]
  names = sources.map(source => source[..])
  expect not converted(names, "").summary.contains("0 references declared, 0 not")
  expect converted(names, "norefer posts.{name}").summary.contains("0 references declared, 0 not")
  report = converted(names, "refer posts.{name} to teams.code").report
  expect report.count(" -> ") == 1 and report.contains("posts.{name} -> teams.code\n")
}

test "a closing list and wrappers may be left off, and any path stands for its merge" {
  sources = [
    `users {"_id":{"$oid":"a"}} {"uid":"b"}`,
    `posts {"x":[{"$oid":"a"}]} {"x":[{"$oid":"b"}]} {"y":"a"} {"z":"b"}`,
  ]
  merges = "merge users._id.$oid users.uid as id\nmerge posts.y posts.z as y\n"
  field = each("posts.x", "posts.x[]", "posts.x[].$oid", "posts.y", "posts.z")
  key = each("users._id", "users._id.$oid", "users.uid")
  expect effect(sources, "{merges}refer {field} to {key}") == "declared"
  expect converted(sources, "{merges}norefer {field}").summary
    .contains("1 reference declared, 0 not")
}

test "a reference that was asked for is listed and counted with the reason, if it can't be declared" {
  (posts, key, reason) = each(
    (`{"x":"7"}`, "users.n", "the field has values of another type than the key's"),
    (`{"x":"u1"} {"x":"u1"} {"x":["u1"]}`, "users.id", "it has 1 value that did not fit"),
    (`{"x":"u1"} {"x":{"n":1}}`.repeat(10), "users.id", "it has 10 values that are objects"),
    (`{"x":1,"k":1} {"k":1}`, "posts.k", "the key isn't unique: 1 is in more than one row"),
    (`{"x":"\u0000"}`, "users.id", Bar.no_column.phrase),
    (`{"x":"a","k":"\u0000"}`, "posts.k", Bar.no_key_column.phrase),
    (`{"x":1}`, "posts.x", Bar.itself.phrase),
    // A lone document would be a whole database, whose lists are collections.
    (`{"x":1,"k":[{"id":1}]} {}`, "posts.k[].id", Bar.not_collection.phrase),
    (`{"x":1.0,"k":1.0}`, "posts.k", Bar.not_ids.phrase),
    (`{"x":"2024-01-01","k":"2024-01-01"}`, "posts.k", Bar.not_ids.phrase),
  )
  conversion = converted([users, "posts {posts}"], "refer posts.x to {key}\n".repeat(2))
  expect conversion.summary.contains("0 references declared, 1 not declared")
  expect conversion.report.count("\n  not declared: {reason}\n") == 2
  expect conversion.report.contains("\nposts.x -> {key}\n  {reason}\n")
  expect not conversion.schema.contains("DEFERRABLE")
}

test "the shapes that refer spells out are no misfits" {
  (common, rare, path) = each(
    (`{"$oid":"u1"}`, `"u2"`, "posts.x"),
    (`"u1"`, `["u2"]`, "posts.x[]"),
    ("true", `{"by":"u2"}`, "posts.x.by"),
  )
  posts = "posts " + "\{\"x\":{common}}".repeat(20) + "\{\"x\":{rare}}"
  conversion = converted([users, posts], "refer {path} to users.id")
  expect conversion.summary.contains(" 0 values did not fit.\n1 reference declared, 0 not")
}

test "a key with two shapes is the one that has the values, unless its path says which" {
  sources = [`u ` + `{"id":{"$oid":"a"}} {"id":{"$oid":"b"}} {"id":"c"}`, `p {"x":"a","y":"c"}`]
  names = sources.map(source => source[..])
  expect effect(names, "refer p.{each("x", "y")} to u.id") == "declared"
  expect effect(names, "refer p.y to u.id.$oid").starts_with("not declared")
}

test "rulings settle the type of keys, as guesses do" {
  keyed = `users {"7":{"n":1},"8":{"n":1}}`
  expect effect([keyed, `posts {"x":"7"}`], "refer posts.x to users.(key)") == "declared"
  expect effect([`u {"id":"7"}`, `p {"x":{"7":1}}`], "refer p.x.(key) to u.id") == "declared"
  expect converted([keyed, `posts {"user_id":"7"}`], "norefer posts.user_id").schema
    .contains(`"_key" INTEGER`)
}

test "two rulings on one field contradict each other, however they spell it" {
  sources = [users, `posts {"a":{"$oid":"u1"}} {"b":"u2"}`]
  (first, second) = each(
    ("refer posts.a to users.id", "norefer posts.a.$oid"),
    ("norefer posts.b", "refer posts.a to users.id"),
    ("refer posts.a to users.id", "refer posts.b to users.n"),
  )
  expect converted(
    sources,
    "{first}\n{second}\nmerge posts.a.$oid posts.b as a",
  ) fails BadDecision { line: 2, reason: "contradicts an earlier decision: {first}" }
}
