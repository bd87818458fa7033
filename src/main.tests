// These tests run the real main on a simulated machine.
import server/scenarios {
  CommandResult, check_all_or_nothing, check_concurrent, read_file, run_command, write_file,
}
import ./samples

const users = `{"id":1,"zip":"02134","tags":["b","a"]}` + "\n" + `{"id":2,"zip":null}` + "\n"
const posts = `[{"id":1,"user_id":2}, {"id":2,"user_id":1}, {"id":"x"}]`

fn with_export(scene: fn()) {
  scenarios.run(
    main,
    autostart: false,
    files: [("export/users.jsonl", users), ("export/posts.json", posts)],
    scene,
  )
}

fn refusal(exit_code: Int, message: Str) -> CommandResult {
  CommandResult { exit_code, stderr: "doctables: {message}\n" }
}

test "an export is converted and rebuilt" with scenarios {
  with_export(() => {
    export = each("export", "export/", "export/users.jsonl export/posts.json")
    expect run_command("convert {export} --out db") == CommandResult {
      stdout: "5 documents became 7 rows in 3 tables. 1 value did not fit.\n"
        + "1 reference declared, 0 not declared, 0 likely renames.\n",
    }

    expect read_file("db/tables/users.csv") == "_row,id,zip\n1,1,02134\n2,2,\n"
    expect run_command("rebuild db --out back")
      == CommandResult { stdout: "Rebuilt 5 documents.\n" }
    expect read_file("back/users.jsonl") == users
    expect read_file("export/users.jsonl") == users
  })
}

fn summary(sizes: Str) -> Text {
  "{sizes}. 0 values did not fit.\n0 references declared, 0 not declared, 0 likely renames.\n"
}

test "zeros, dated keys and lists of lists are saved, and survive a second run" with scenarios {
  with_export(() => {
    habits = `{"id":1,"zip":"02134","log":{"2024-01-01":3,"2024-01-02":4},"grid":[[1,2],[]]}`
      + `{"id":2,"zip":null,"log":{},"grid":[]} {"id":3,"log":{"2024-01-03":5}}`
    write_file("own/habits.jsonl", habits)
    expect run_command("convert own --out db")
      == CommandResult { stdout: summary("3 documents became 10 rows in 4 tables") }
    expect run_command("convert own --out db")
      == refusal(3, "db already exists, so name a new or empty folder")
    expect read_file("db/tables/habits.csv") == "_row,id,zip\n1,1,02134\n2,2,\n3,3,\n"
    expect read_file("db/tables/habits_log.csv")
      == "_row,_parent,_key,value\n1,1,2024-01-01,3\n2,1,2024-01-02,4\n3,3,2024-01-03,5\n"
    expect read_file("db/tables/habits_grid_items.csv")
      == "_row,_parent,_position,value\n1,1,1,1\n2,1,2,2\n"
  })
}

test "a lone list holds a .json file's documents, and is a .jsonl file's only one" with scenarios {
  with_export(() => {
    for name in ["a.json", "b.jsonl"] { write_file("own/{name}", `[{"n":1},{"n":2}]` + "\n") }
    write_file("own/notes.txt", "not JSON\n")
    expect run_command("convert own --out db") == CommandResult {
      stdout: summary("3 documents became 5 rows in 3 tables"),
      stderr: "doctables: skipped own/notes.txt, which isn't a .json, .jsonl or .ndjson file\n",
    }
  })
}

test "the files that are saved are the ones that were checked" with scenarios {
  with_export(() => {
    expect run_command("convert export --out db").exit_code == 0
    conversion = convert.convert([
      documents.parse_collection("posts.json", posts),
      documents.parse_collection("users.jsonl", users),
    ])
    for name, text in conversion.into_files() { expect read_file("db/{name}") == text }
  })
}

test "a file that's skipped is named" with scenarios {
  with_export(() => {
    write_file("export/old.json.gz", "x")
    result = run_command("convert export --out db")
    expect result.exit_code == 0
    expect result.stderr
      == "doctables: skipped export/old.json.gz, which isn't a .json, .jsonl or .ndjson file\n"
  })
}

test "bad input is refused, and nothing is written" with scenarios {
  with_export(() => {
    write_file("bad.json", "[1]\n[2,]")
    write_file("users.json", "[]")
    write_file("hidden/.users.json", "[]")
    expect run_command("convert export bad.json --out db")
      == refusal(1, "bad.json: line 2: isn't valid JSON")
    expect run_command("convert export users.json --out db")
      == refusal(1, "users.json: there's already a collection named users")
    expect run_command("convert hidden --out db")
      == refusal(1, "hidden has no .json, .jsonl or .ndjson files")
    expect run_command("convert nowhere --out db") == refusal(2, "nowhere: no such file or folder")
    expect run_command("convert export").exit_code == 2
    expect read_file("db/overflow.jsonl") is none
  })
}

test "a folder is refused for one invalid line, or for two files of one collection" with scenarios {
  with_export(() => {
    write_file("own/users.jsonl", "\{\"id\":1}\n\{\"id\":2,}\n\{\"id\":3}\n")
    expect run_command("convert own --out db")
      == refusal(1, "own/users.jsonl: line 2: isn't valid JSON")
    write_file("own/users.json", `[{"id":1}]`)
    write_file("own/users.jsonl", `{"id":2}`)
    expect run_command("convert own --out db")
      == refusal(1, "own/users.jsonl: there's already a collection named users")
    expect read_file("db/overflow.jsonl") is none
  })
}

test "an option that's given twice is refused, and nothing is written" with scenarios {
  with_export(() => {
    write_file("a.txt", "integer users.id\n")
    write_file("b.txt", "merge users.zip as postcode\n")
    expect run_command("convert export --out db").exit_code == 0
    (command, option) = each(
      ("convert export --decisions a.txt --decisions b.txt --out one", "--decisions"),
      ("convert export --decisions=a.txt --out one --decisions a.txt", "--decisions"),
      ("convert export --out one --out two", "--out"),
      ("convert export -o one --out two", "--out"),
      ("rebuild db --out one --out two", "--out"),
      ("rebuild db --out one -o two", "--out"),
    )
    result = run_command(command)
    expect result.exit_code == 2 and result.stdout.is_empty()
    expect result.stderr.lines()[0].contains(option)
    for folder in ["one", "two"] {
      expect read_file("{folder}/report.txt") is none and read_file("{folder}/users.jsonl") is none
    }
  })
}

test "damaged tables aren't rebuilt" with scenarios {
  with_export(() => {
    expect run_command("convert export --out db").exit_code == 0
    write_file("db/tables/users.csv", "_row,id,zip\n1,1,02134\n")
    expect run_command("rebuild db --out back")
      == refusal(1, "tables/users.csv: has 1 rows, and had 2")
    expect read_file("back/users.jsonl") is none
  })
}

test "nothing is overwritten" with scenarios {
  with_export(() => {
    expect run_command("convert export --out db").exit_code == 0
    command = each("convert export", "rebuild db")
    expect run_command("{command} --out export")
      == refusal(3, "export already exists, so name a new or empty folder")
    expect read_file("export/users.jsonl") == users
  })
}

test "whatever fails, the output is whole or isn't there" with scenarios {
  with_export(() => check_all_or_nothing("convert export --out db"))
}

test "whatever fails, the rebuilt documents are whole or aren't there" with scenarios {
  with_export(() => {
    expect run_command("convert export --out db").exit_code == 0
    check_all_or_nothing("rebuild db --out back")
  })
}

test "two runs at once don't mix their output" with scenarios {
  with_export(() => {
    check_concurrent("convert export --out db", "convert export/posts.json --out db", busy: [
      "busy",
    ])
  })
}

test "decisions are carried out and listed, and rebuilding doesn't need them" with scenarios {
  with_export(() => {
    habits = `{"plan":{"mon":true,"tue":false},"scores":{"2023":4,"2024":5}}` + "\n"
    write_file("habits.jsonl", habits)
    write_file("decisions.txt", "keys\thabits.plan\n\nfields habits.scores\n")
    expect run_command("convert habits.jsonl --decisions decisions.txt --out db").exit_code == 0
    expect (try read_file("db/report.txt")).lines()[3..9] == [
      "Decisions",
      "---------",
      "line 1: keys habits.plan",
      "  its names are the keys of 2 rows in habits_plan",
      "line 3: fields habits.scores",
      "  its names are 2 fields, and 0 values in them did not fit",
    ]

    write_file("decisions.txt", "")
    expect run_command("rebuild db --out back").exit_code == 0
    expect read_file("back/habits.jsonl") == habits
  })
}

// Converts a collection with decisions, and takes it back without them.
fn summary_of(name: Str, documents: [Str], decided: Str) -> Text {
  source = documents.map(document => "{document}\n").join("")
  write_file("own/{name}.jsonl", source)
  write_file("decisions.txt", decided)
  result = run_command("convert own --decisions decisions.txt --out db")
  write_file("decisions.txt", "")
  expect run_command("rebuild db --out back").exit_code == 0
  expect samples.collection(name, read_file("back/{name}.jsonl") else "")
    == samples.collection(name, source)
  result.stdout
}

test "a field that moved into an object is merged" with scenarios {
  with_export(() => {
    zips = [
      `{"zip":"02134"}`,
      `{"address":{"zip":"10001"}}`,
      `{"zip":"00501","address":{"zip":"00501"}}`,
      `{"zip":"94110","address":{"zip":"60614"}}`,
      `{"zip":"02139","address":{"zip":null}}`,
      `{"zip":2134}`,
      `{}`,
    ]
    expect summary_of("users", zips, "merge users.address.zip users.zip as zip\n")
      == "7 documents became 7 rows in 1 table. 2 values did not fit.\n"
        + "0 references declared, 0 not declared, 0 likely renames.\n"
  })
}

test "a merge may come before the keys that its paths rely on" with scenarios {
  with_export(() => {
    habits = [
      `{"schedule":{"mon":true,"tue":false,"wed":true},"scores":{"2023":4,"2024":5}}`,
      `{"schedule":{"mon":{"on":false,"at":"07:30"},"tue":true,"wed":true},"scores":{"2023":6,"2024":7}}`,
    ]
    decided = "merge habits.schedule.*.on habits.schedule.* as is_on\n"
      + "keys habits.schedule\nfields habits.scores\n"
    expect summary_of("habits", habits, decided)
      == "2 documents became 8 rows in 2 tables. 0 values did not fit.\n"
        + "0 references declared, 0 not declared, 0 likely renames.\n"
  })
}

test "a bad decision is refused by its line, and nothing is written" with scenarios {
  with_export(() => {
    (text, reason) = each(
      ("keys", "should have the form: keys PATH"),
      ("keys users.zip", "no document has an object with names at users.zip"),
      (
        "merge users.ZIP users.zip as zip",
        "no document has a string, a number or a boolean at users.ZIP",
      ),
      ("merge users.tags[] users.zip as tag", "users.tags[] and users.zip are in different tables"),
    )
    write_file("decisions.txt", "# mine\n{text}\n")
    expect run_command("convert export --decisions decisions.txt --out db")
      == refusal(1, "decisions.txt: line 2: {reason}")
    expect run_command("convert export --decisions nowhere --out db")
      == refusal(2, "nowhere: no such file or folder")
    expect read_file("db/overflow.jsonl") is none
  })
}

test "integer refuses keys and lists, after lines that it can use" with scenarios {
  with_export(() => {
    (habit, decided, reason) = each(
      (
        `{"goal":"7","scores":{"2023":4,"2024":"5"}}`,
        "integer habits.scores.*\ninteger habits.scores.(key)\n",
        "line 2: habits.scores.(key) can't be made integer, since it's an object's keys",
      ),
      (
        `{"goal":"7","days":["1",2]}`,
        "integer habits.goal\ninteger habits.days[]\ninteger habits.days\n",
        "line 3: no document has a string, a number or a boolean at habits.days",
      ),
    )
    write_file("habits.jsonl", habit)
    write_file("decisions.txt", decided)
    expect run_command("convert habits.jsonl --decisions decisions.txt --out db")
      == refusal(1, "decisions.txt: {reason}")
    expect read_file("db/overflow.jsonl") is none
  })
}
