test "blank lines and comments are passed over, and still counted" {
  decisions = parse("\u{feff}# mine\r\n\r\n  keys\tc.\"a b\" \r\n  # keys c\nfields c")
  expect decisions.map(decision => (decision.line, copy decision.action)) == [
    (3, Action.keys(Source { collection: "c", steps: [:member("a b")] })),
    (5, Action.fields(Source { collection: "c" })),
  ]
}

test "a line that can't be understood is refused" {
  (text, reason) = each(
    ("key c.a", "key isn't one of merge, keys, fields, refer, norefer, integer"),
    ("integer c.a c.b", "should have the form: integer PATH"),
    ("integer c.a.(key)", "c.a.(key) can't be made integer, since it's an object's keys"),
    ("refer c.a c.b", "should have the form: refer PATH to PATH"),
    ("norefer c.a to c.b", "should have the form: norefer PATH"),
    ("merge as a", "should have the form: merge PATH... as NAME"),
    ("merge c.a c.b", "should have the form: merge PATH... as NAME"),
    ("keys", "should have the form: keys PATH"),
    ("fields c.a # why", "should have the form: fields PATH"),
    ("keys c.a[0]", "c.a[0] isn't a path as the report prints them"),
    (`keys c."a b`, `c."a b isn't a path as the report prints them`),
  )
  expect parse("keys c\n{text}") fails BadDecision { line: 2, reason }
}

test "only a comment may be in another encoding" {
  expect parse(concat(["# caf", [u8(0xe9)], "\nkeys caf", [u8(0xe9)]])) fails BadDecision {
    line: 2,
    reason: "isn't UTF-8",
  }
}

test "keys and fields contradict each other, and may be repeated" {
  expect parse("keys c.a\nkeys c.a\nfields c.a.*").size == 3
  expect parse("keys c.a\nkeys c.b\nfields c.\"a\"") fails BadDecision {
    line: 3,
    reason: "contradicts an earlier decision: keys c.a",
  }
}

test "any line is a decision or is refused, unless it's blank or a comment" (text: Text) {
  lines = text.split('\n').filter(line => not line.trim().is_empty())
  decisions = parse("\n{text}") catch _ { return }
  expect decisions.size == lines.count(line => not line.trim().starts_with("#"))
}

test "a merge's paths lie in one row, and aren't keys" {
  expect parse("merge c.log.*.done c.log.* as done\nmerge as as.a.b as as").size == 2
  (first, second) = each(("c.a", "d.a"), ("c.a[]", "c.a"), ("c.a.*", "c.b.*"), ("c.a[]", "c.a.*"))
  expect parse("merge {first} {second} as a") fails BadDecision {
    line: 1,
    reason: "{first} and {second} are in different tables",
  }

  expect parse("merge c.a.* c.a.(key) as a") fails BadDecision {
    line: 1,
    reason: "c.a.(key) can't be merged, since it's an object's keys",
  }
}

test "a name has to be one that the naming rules leave alone" {
  expect parse("merge c.a as {each("user_id", "año", "a_2", "select")}").size == 1
  long = "a".repeat(120)
  (name, normal) = each(
    ("userId", "user_id"),
    ("_row", "row"),
    ("a__b", "a_b"),
    (`"a"`, "a"),
    ("sqlite_a", "my_sqlite_a"),
    ("{long}a", long),
  )
  expect parse("merge c.a as {name}") fails BadDecision {
    line: 1,
    reason: "{name} can't name a column, since it would become {normal}",
  }
}

test "a path is merged once, and a name is given once in a table" {
  expect parse("merge c.a as a\nmerge c.a[] as a\nmerge d.a as a").size == 3
  (text, reason) = each(
    ("merge c.b c.a as b", "c.a is merged twice"),
    ("merge c.b c.b as b", "c.b is merged twice"),
    ("merge c.b.c as a", "the name a is given twice in one table"),
  )
  expect parse("merge c.a as a\n{text}") fails BadDecision { line: 2, reason }
}
