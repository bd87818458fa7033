test "blank lines and comments are passed over, and still counted" {
  decisions = parse("\u{feff}# mine\r\n\r\n  keys\tc.\"a b\" \r\n  # keys c\nfields c")
  expect decisions.map(decision => (decision.line, copy decision.action)) == [
    (3, Action.keys(Source { collection: "c", steps: [:member("a b")] })),
    (5, Action.fields(Source { collection: "c" })),
  ]
}

test "a line that can't be understood is refused" {
  (text, reason) = each(
    ("key c.a", "key isn't one of keys, fields"),
    ("keys", "should have the form: keys PATH"),
    ("fields c.a # why", "should have the form: fields PATH"),
    ("keys c.a[0]", "c.a[0] isn't a path as the report prints them"),
    (`keys c."a b`, `c."a b isn't a path as the report prints them`),
  )
  expect parse("keys c\n{text}") fails BadDecision { line: 2, reason }
}

test "only a comment may be in another encoding" {
  expect parse(concat(["# caf", [u8(0xe9)], "\nkeys caf", [u8(0xe9)]])) fails BadDecision {
    line: 2,
    reason: "isn't UTF-8",
  }
}

test "keys and fields contradict each other, and may be repeated" {
  expect parse("keys c.a\nkeys c.a\nfields c.a.*").size == 3
  expect parse("keys c.a\nkeys c.b\nfields c.\"a\"") fails BadDecision {
    line: 3,
    reason: "contradicts an earlier decision: keys c.a",
  }
}

test "any line is a decision or is refused, unless it's blank or a comment" (text: Text) {
  lines = text.split('\n').filter(line => not line.trim().is_empty())
  decisions = parse("\n{text}") catch _ { return }
  expect decisions.size == lines.count(line => not line.trim().starts_with("#"))
}
