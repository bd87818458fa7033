test "a path shows lists, keyed objects and odd names" {
  users = Source { collection: "users" }
  expect users.then(:member("tags")).then(:item).path() == "users.tags[]"
  expect users.then(:member("visits")).then(:entry).path() == "users.visits.*"
  expect users.then(:member("a.b")).then(:member("")).path() == `users."a.b".""`
}

table Odd | step: Step {
  plain   | :member("a")
  dotted  | :member("a.a")
  star    | :member("*")
  square  | :member("a[]")
  quoted  | :member(`"a.a"`)
  empty   | :member("")
  item    | :item
  entry   | :entry
}

fn path_of(steps: [Odd]) -> Text {
  Source { collection: "c", steps: steps.map(odd => odd.step) }.path()
}

test "different paths have different texts" {
  var paths = Set<Text>()
  for first in Odd.all {
    paths.add(path_of([first]))
    for second in Odd.all { paths.add(path_of([first, second])) }
  }

  expect paths.size == 8 + 8 * 8
}
