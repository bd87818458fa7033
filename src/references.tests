import ./samples { collection }
import ./split { split }

// Proposes that the first column of the last table refers to the first column of the users.
fn obstacle_to(targets: Str, posts: Str) -> Obstacle? {
  collections = [collection("users", targets), collection("posts", posts)]
  database = split(collections)
  id = ColumnId { table: database.tables.size - 1, column: 0 }
  field = database.column(id).source
  proposal = Proposal { fields: [field], columns: [id], key: ColumnId { table: 0, column: 0 } }
  verdicts = decide(database, collections, [proposal])
  expect verdicts.declared.size + verdicts.refused.size == 1
  verdicts.refused.first()?.obstacle
}

const users = `{"id":1} {"id":2} {}`

test "null and missing values don't have to resolve" {
  expect obstacle_to(users, `{"by":1} {"by":null} {} {} {"by":1}`) is none
}

test "one value that doesn't resolve is enough" {
  expect obstacle_to(users, `{"by":1}`.repeat(999) + `{"by":3}`) == :dangling(1, "3")
}

test "a value has to resolve to one row, of its own type" {
  expect obstacle_to(users + `{"id":2}`, `{"by":1}`) == :repeated_key("2")
  expect obstacle_to(users, `{"by":"1"}`) == :other_type
}

test "a value in the overflow doesn't resolve" {
  expect obstacle_to(users, `{"by":1} {"by":2}` + each(`{"by":"9"}`, `{"by":[9]}`)) == :misfits(1)
  expect obstacle_to(users, `{"by":[1]} {"by":[2]} {"by":9}`) == :misfits(1)
  expect obstacle_to(users, `{"by":{"$oid":1}} {"by":{"$oid":2}} {"by":9}`) == :misfits(1)
  expect obstacle_to(users, `{"a":[{"by":1}]} {"a":[]} {"a":{"by":9}}`) == :misfits(1)
  expect obstacle_to(users, `{"by":1} {"by":9,"by":9}`) == :misfits(1)
}

test "a value doesn't resolve if an object on the way to it repeats a name, however it's spelled" {
  hidden = each(`{"\u0062y" : 1,"n":1,"n":2}`, `[{"by":1,"\u0000":2}]`)
  expect obstacle_to(users, `{"a":{"by":1}} {"a":{"by":2}} {"a":` + hidden + "}") == :misfits(1)
}

test "a misfit that doesn't hold the field is no obstacle" {
  expect obstacle_to(users, `{"by":1,"n":1} {"by":2,"n":2} {"n":"by"} "junk"`) is none
}
