test "a path shows lists, keyed objects and odd names" {
  users = Source { collection: "users" }
  expect users.then(:member("tags")).then(:item).path() == "users.tags[]"
  expect users.then(:member("visits")).then(:entry).path() == "users.visits.*"
  expect users.then(:member("a.b")).then(:member("")).path() == `users."a.b".""`
}

table Odd | step: Step {
  plain   | :member("a")
  dotted  | :member("a.a")
  star    | :member("*")
  square  | :member("a[]")
  quoted  | :member(`"a.a"`)
  empty   | :member("")
  item    | :item
  entry   | :entry
}

fn path_of(steps: [Odd]) -> Text {
  Source { collection: "c", steps: steps.map(odd => odd.step) }.path()
}

test "different paths have different texts" {
  var paths = Set<Text>()
  for first in Odd.all {
    paths.add(path_of([first]))
    for second in Odd.all { paths.add(path_of([first, second])) }
  }

  expect paths.size == 8 + 8 * 8
}

fn parsed(text: Str) -> Source? {
  var input = scan.new(text)
  source = try read_path(edit input)
  if input.is_at_end() { source } else { none }
}

test "any path is read back from its text" (source: Source) {
  expect parsed(source.path()) == source
}

test "a name may be quoted or escaped though it needn't be" {
  expect parsed(`"c"."\u0061"`) == Source { collection: "c", steps: [:member("a")] }
}

test "what isn't a path isn't read as one" {
  expect parsed(each("", ".a", "c.", "c..a", "c[0]", "c.año", `c."a`, `c."a\"`, `c."\x"`, "c.*a"))
    is none
}
