import ./samples { collection }
import ./survey

fn problem(source: Str, text: Str) -> Text? {
  collections = [collection("c", source)]
  decided = decisions.parse(text)
  check(survey.survey(collections, decided), collections, decided) catch e {
    return "line {e.line}: {e.reason}"
  }

  none
}

const habit =
  `{"n":1,"none":{},"days":{"2024-01-01":{"a":1}},"plan":{"mon":{"a":1}},"log":[{"a":1}]}`

test "keys and fields need an object that has a name" {
  verb = each("keys", "fields")
  expect problem(habit, "{verb} {each("c", "c.days", "c.days.*", "c.plan.mon", "c.log[]")}") is none
  path = each("c.n", "c.none", "c.log", "c.gone", "c.n.a", "c.plan[]", "c.days.(key)")
  expect problem(habit, "{verb} {path}") == "line 1: no document has an object with names at {path}"
}

test "a path is written as it is once keys and fields are applied, in any order" {
  expect problem(habit, "keys c.plan.*\nkeys c.plan") is none
  expect problem(habit, "keys c.days.2024-01-01\nfields c.days") is none
  (text, reason) = each(
    ("keys c.plan.mon\nkeys c.plan", "c.plan.mon, since that name is part of c.plan.*, by line 2"),
    ("keys c.days.*\nfields c.days", "c.days.*, since the names in c.days are fields, by line 2"),
    ("keys c.plan.*", "c.plan.*, since the names in c.plan are fields"),
    ("keys d.plan", "d.plan, since there's no such collection"),
  )
  expect problem(habit, text) == "line 1: no document has an object with names at {reason}"
}

test "a path that's too deep for the tables is refused" {
  source = `{"a":`.repeat(20) + "1" + "}".repeat(20)
  expect problem(source, "keys c" + ".a".repeat(15)) is none
  path = "c" + ".a".repeat(each(16, 18))
  expect problem(source, "keys {path}") == "line 1: {path} is too deep for the tables"
}

test "each path of a merge needs a string, a number or a boolean" {
  source = `{"a":1,"null":null,"list":[1],"object":{"b":1}} {"hidden":1,"hidden":2}`
  expect problem(source, "merge c.a c.object.b as a") is none
  path = each("c.A", "c.null", "c.list", "c.object", "c.hidden", "c")
  expect problem(source, "merge c.a {path} as a")
    == "line 1: no document has a string, a number or a boolean at {path}"
}

test "a field or a key needs a value in any lists and wrappers, or keys that are data" {
  source = `{"a":[{"$oid":1}],"by":{"7":1},"null":[null],"object":{"b":1}}`
  line = each("norefer PATH", "refer PATH to c.a", "refer c.a to PATH")
  for path in ["c.a", "c.a[]", "c.a[].$oid", "c.by.(key)", "c.by.*"] {
    expect problem(source, line.replace("PATH", path)) is none
  }

  for path in ["c.gone", "c.null", "c.object", "c.by", "c.a.$oid", "c.by.(key)[]"] {
    expect problem(source, line.replace("PATH", path))
      == "line 1: no document has a string, a number or a boolean at {path}"
  }
}

test "integer needs a string, a number or a boolean at its full path" {
  source = `{"a":true,"null":null,"list":["1"],"long":{"$numberLong":"1"},"by":{"7":"x"}}`
  expect problem(source, "integer {each("c.a", "c.list[]", "c.long.$numberLong", "c.by.*")}")
    is none
  path = each("c.A", "c.null", "c.list", "c.long", "c.by", "c")
  expect problem(source, "integer {path}")
    == "line 1: no document has a string, a number or a boolean at {path}"
}
