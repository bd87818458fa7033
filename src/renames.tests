import ./samples { collection, numbered }
import ./split { split }
import ./decisions

fn found_in(source: Str, decided: Str = "") -> List<Text> {
  find(split([collection("c", source)], decisions.parse(decided))).map(rename => {
    clues = rename.clues.map(clue => clue.name).join(" ")
    "{rename.older.paths[0].path()} > {rename.newer.paths[0].path()}: {clues}"
  })
}

// Documents `first` to `last`, each with its own value under every name.
fn run(first: Int, last: Int, fields: [Str]) -> Text {
  numbered(last - first + 1, offset => {
    members = fields.map(name => "\"{name}\":\"v{first + offset}\"")
    "\{{members.join(",")}}"
  })
}

test "similar names that never meet are a rename" {
  (before, after) =
    each(("name", "fullName"), ("mail", "email"), ("qty", "quantity"), ("adress", "address"))
  expect found_in(run(1, 1, [before]) + run(2, 2, [after]))
    == ["c.{before} > c.{after}: similar_name"]
  expect found_in(`{"user_id":1} {"userId":"1"}`) == ["c.user_id > c.userId: same_words"]
}

test "lists are renamed too, and fields move into objects" {
  expect found_in(`{"tag_list":["a"]} {"tags":["b"]}`) == ["c.tag_list > c.tags: similar_name"]
  expect found_in(`{"city":"a"} {"address":{"city":"b"}}`)
    == ["c.city > c.address.city: similar_name"]
}

test "unlike names are a rename if one takes over from the other" {
  expect found_in(run(1, 5, ["zip"]) + run(6, 9, ["postcode"]))
    == ["c.zip > c.postcode: succession"]
  expect found_in(run(1, 5, ["zip"]) + run(6, 7, ["zip", "postcode"]) + run(8, 12, ["postcode"]))
    == ["c.zip > c.postcode: succession"]
  expect found_in(run(1, 5, ["zip"]) + run(6, 30, []) + run(31, 35, ["postcode"])).is_empty()
}

test "unlike names are a rename if they share their values, in any order" {
  expect found_in(`{"plan":"free"} {"tier":"pro"} {"plan":"pro"} {"tier":"free"}`.repeat(2))
    == ["c.plan > c.tier: same_values"]
}

test "a field that was renamed twice gives two steps" {
  expect found_in(run(1, 3, ["name"]) + run(4, 6, ["fullName"]) + run(7, 9, ["full_name"])) == [
    "c.fullName > c.full_name: same_words succession",
    "c.name > c.fullName: similar_name succession",
  ]
}

test "a renamed object's fields are paired by their names" {
  places = `{"coords":{"lat":48.1,"lng":11.5}}`.repeat(3)
    + `{"location":{"lng":11.5,"lat":48.1}}`.repeat(3)
  expect found_in(places)
    == ["c.coords.lng > c.location.lng: succession", "c.coords.lat > c.location.lat: succession"]

  contacts = `{"name":{"first":"Ann","last":"Smith"}}`.repeat(3)
    + `{"profile":{"first":"Carol","last":"Lee"}}`.repeat(3)
  expect found_in(contacts)
    == ["c.name.first > c.profile.first: succession", "c.name.last > c.profile.last: succession"]
}

test "a field can still be renamed inside an object, or along with it" {
  object = each("user", "profile")
  expect found_in(`{"user":{"id":1,"mail":"a"}} {"` + object + `":{"id":2,"user_mail":"b"}}`)
    == ["c.user.mail > c.{object}.user_mail: similar_name"]
  expect found_in(`{"a":{"name":"x","b":{"name":"y"}}} {"a":{"name":"x","b":{"full_name":"z"}}}`)
    == ["c.a.b.name > c.a.b.full_name: similar_name"]
}

test "a list in a renamed object isn't paired with another list either" {
  expect found_in(`{"a":{"x":[1],"y":[2]}}`.repeat(3) + `{"b":{"y":[2],"x":[1]}}`.repeat(3))
    == ["c.a.y > c.b.y: succession", "c.a.x > c.b.x: succession"]
}

test "fields that meet, or are just alternatives, aren't a rename" {
  expect found_in(
    each(
      `{"name":"a"} {"name":"a","fullName":"b"} {"fullName":"b"}`,
      `{"shipped_at":"a"} {"canceled_at":"b"}`.repeat(5),
      `{"line1":"a"} {"line2":"b"}`,
      `{"note":"a"} {"note_color":"b"}` + `{"id":1}`.repeat(20),
      `{"address":"a"}`.repeat(10) + `{"address":{"city":"b"}}`.repeat(10),
    )
  ).is_empty()
}

test "paths that are merged aren't a rename, in any shape" {
  source = `{"user_id":"a"}`.repeat(10)
    + `{"userId":1}`.repeat(10)
    + each("", `{"user_id":["a"]}`.repeat(10) + `{"userId":["b"]}`.repeat(10))
  expect not found_in(source).is_empty()
  expect found_in(source, "merge c.userId c.user_id as owner").is_empty()
}

test "any path of a merge may have been renamed again" {
  source = `{"title":"a"} {"name":"b"} {"fullName":"c"}`
  expect found_in(source, "merge c.title c.name as label") == ["c.title > c.fullName: similar_name"]
  expect found_in(`{"a":true} {"a":{"done":true}} {"a":{"isDone":true}}`, "merge c.a c.a.done as a")
    == ["c.a > c.a.isDone: similar_name"]
}
