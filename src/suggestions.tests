import ./conversions { converted, find_section }
import ./samples { Leaf }

fn report_for(source: Str, decided: Str) -> Text { converted(["c {source}"], decided).report }

// The lines are always tried as they were printed, all together.
fn suggested(source: Str, decided: Str = "") -> List<Text> {
  found = find_section(converted(["c {source}"], decided), "Suggested decisions") else []
  expect not report_for(source, "{decided}\n{found.join("\n")}").contains("not carried out")
  found
}

test "a rename is merged with its newest name first, and a chain of them is one line" {
  expect suggested(`{"name":"a"} {"fullName":"b"}`) == ["merge c.fullName c.name as full_name"]
  expect suggested(`{"name":"a"} {"fullName":"b"} {"full_name":"c"}`)
    == ["merge c.full_name c.fullName c.name as full_name"]
}

test "there's no section if there's nothing to merge, as for renamed lists" {
  source = each(`{"tag_list":["a"]} {"tags":["b"]}`, `{"a":{"$oid":"a"}} {"a":null}`, `{"a":1}`)
  expect not report_for(source, "").contains("Suggested")
}

test "a field that's both plain and wrapped is merged, however rare either is" {
  plain = `{"a":[{"_id":"u"}]}`.repeat(each(1, 20))
  wrapped = `{"a":[{"_id":{"$oid":"u"}}]}`.repeat(each(1, 20))
  [line] = suggested(plain + wrapped) else panic("there's one line")
  expect line is "merge c.a[]._id.$oid c.a[]._id as id" | "merge c.a[]._id c.a[]._id.$oid as id"
  expect suggested(plain + wrapped, line).is_empty()
  expect report_for(plain + wrapped, line).contains(" 0 values did not fit.")
}

test "wrappers inside wrappers are merged too, and so is a rename of the same field" {
  source = `{"at":"a"}`.repeat(3) + `{"at":{"$date":"b"}} {"at":{"$date":{"$numberLong":"1"}}}`
  expect suggested(source + `{"createdAt":"c"}`)
    == ["merge c.createdAt c.at c.at.$date c.at.$date.$numberLong as created_at"]
}

test "two fields that were wrapped on the same day aren't merged with each other" {
  source =
    `{"made":"a","seen":"b"}`.repeat(10) + `{"made":{"$date":"c"},"seen":{"$date":"d"}}`.repeat(10)
  expect report_for(source, "").contains("2 likely renames")
  found = suggested(source)
  expect found == ["merge c.made.$date c.made as made", "merge c.seen.$date c.seen as seen"]
  expect report_for(source, found.join("\n")).contains("0 likely renames")
}

test "a wrapper that would be a key, or too deep, isn't suggested" {
  expect suggested(`{"a":1} {"a":1} {"a":{"$number1":1,"$number2":1,"$number3":1}}`).is_empty()
  deep = `{"a":`.repeat(16) + "VALUE" + "}".repeat(16)
  expect suggested(deep.replace("VALUE", "1").repeat(2) + deep.replace("VALUE", `{"$oid":1}`))
    .is_empty()
}

test "a suggested name is free, and can be given" {
  expect suggested(`{"_id":1,"id":2} {"_id":{"$oid":3},"id":{"$oid":4}}`.repeat(10))
      .map(line => copy line.cut_text(" as ").1)
    == [some("id"), some("id_2")]
  expect suggested(`{"name":"a","x":1} {"fullName":"b","x":1}`, "merge c.x as full_name")
    == ["merge c.fullName c.name as full_name_2"]
  long = "a".repeat(119) + "_b"
  expect suggested(`{"N":1} {"N":{"$oid":1}}`.replace("N", long))[0].ends_with(" as merged")
}

test "a name that the report can't show is escaped" {
  expect suggested(`{"user id\u202e":1} {"userId\u007f":1}`)
    == [`merge c."userId\u007f" c."user id\u202e" as user_id`]
  expect escape('😀') == `\ud83d\ude00`
}

test "adding to a merge is suggested as a comment" {
  source = `{"name":"a"} {"fullName":"b"} {"full_name":"c"}`
  expect suggested(source, "\nmerge c.fullName c.name as label")
    == ["# in place of line 2: merge c.full_name c.fullName c.name as label"]
}

test "so is a merge that would make two rulings contradict each other" {
  source = `{"id":1,"user":2} {"id":2,"userId":1}`
  line = "merge c.userId c.user as user_id"
  expect suggested(source, "norefer c.user\nnorefer c.userId") == [line]
  expect suggested(source, "norefer c.user\nrefer c.userId to c.id")
    == ["# in place of line 2: {line}"]
}

table DriftingName | source: Str {
  name             | `"name"`
  camel            | `"fullName"`
  snake            | `"full_name"`
  odd              | `"full name\u200f"`
  oid              | `"$oid"`
  date             | `"$date"`
  day              | `"2024-01-01"`
}

table Holder | before: Str                | after: Str {
  plain      | ""                         | ""
  oid        | `{"$oid":`                 | "}"
  date       | `{"$date":{"$numberLong":` | "}}"
  list       | "["                        | "]"
}

type Members = Map<DriftingName, (Holder, Holder, Leaf)>

test "any suggestions work as printed, and so do the next ones, and a comment in its lines' place" (
  documents: List<(Members, Bool)>,
) {
  var source = ""
  for (members, is_common) in documents {
    written = members.map((name, (outer, inner, leaf)) => {
      "{name.source}:{outer.before}{inner.before}{leaf.source}{inner.after}{outer.after}"
    })

    source.add("\{{written.join(",")}}".repeat(if is_common { 10 } else { 1 }))
  }

  first = suggested(source)
  for line in suggested(source, first.join("\n")) {
    (replaced, some(merge)) = line.cut_text(": ") else continue
    var kept = List<Text>()
    for at, earlier in first {
      if not replaced.words().has("{at + 1}") { kept.push(earlier) }
    }

    _ = report_for(source, (kept + [merge]).join("\n"))
  }
}

type Part = lat | lng | alt | x
type Width = Int where 1 <= it <= 3

// Each field of one version of an object, with its values' size and whether they're wrapped.
type Version = Map<Part, (Width, Bool)>
type Versions = List<Version> where 2 <= it.size <= 3

test "as an object is renamed, a field that it keeps is merged with itself, and never another" (
  versions: Versions,
) {
  // A field may be wrapped or gain a level, or the whole object may move down one.
  (objects, wrapper) = each(
    (["coords", "location", "place"], "$oid"),
    (["coords", "location", "place"], "deg"),
    (["coords", "geo.point", "geo.place"], "$oid"),
  )

  var source = "", origins = Map<Text, (Size, Part)>()
  for at, version in versions {
    members = version.map((part, (width, is_wrapped)) => {
      leaf = "\"{"v".repeat(width)}\""
      "\"{part}\":{if is_wrapped { "\{\"{wrapper}\":{leaf}}" } else { leaf }}"
    })

    var document = "\{{members.join(",")}}"
    for name in objects[at].split('.').list().reversed() { document = "\{\"{name}\":{document}}" }
    source.add(document.repeat(3))
    for part, (_, is_wrapped) in version {
      origins["c.{objects[at]}.{part}{if is_wrapped { ".{wrapper}" } else { "" }}"] = (at, part)
    }
  }

  merges =
    suggested(source).map(line => line.words().filter_map(word => copy try origins.get(word)))
  for merged in merges {
    for (_, part) in merged {
      for (at, other) in merged { expect other == part or not versions[at].has(part) }
    }
  }

  [before, after] = versions else return
  for part in before.keys().filter(part => after.has(part)) {
    expect merges.has([(1, part), (0, part)])
  }
}
