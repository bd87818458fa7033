import random
import ./conversions { converted, declared_in, not_declared_in }
import ./reference_samples { IdSample, SmallId, convert_posts, foreign_key_count }
import ./samples { collection, numbered }

fn found_in(source: Str) -> List<Text> {
  objects = collection("c", source).documents
  var by_key = ByKey()
  for object in objects {
    :object(members) = object else panic("the sample has only objects")
    for key, member in members { by_key.get_or_insert(key, []).push(member) }
  }

  find(by_key, objects.size).keys()
}

// A different word for each number, with no digits in it.
fn word(number: Int) -> Text { "\"w" + "o".repeat(number) + "\"" }

test "dates, numbers, addresses and ids look like data" {
  expect looks_like_data(
    each(
      "2024-01-31",
      "31/01/2024",
      "2024-W05",
      "2024-01-31T10:00:00Z",
      "Mon Jan 01 2024",
      "17",
      "10.0.0.1",
      "ann@example.com",
      "https://example.com",
      "/pricing",
      "507f1f77bcf86cd799439011",
      "f47ac10b-58cc-4372-a567-0e02b2c3d479",
      "-Nq3xK9aZbT7uW2eRfGh",
      "-Nq3xLmnopqrstuvwxyz",
      "hG7tR2sDq9WzXcVbNm4K1LpOi8Uy",
    )
  )
}

test "the names of fields don't" {
  expect not looks_like_data(
    each(
      "",
      "name",
      "line1",
      "sha256",
      "2fa",
      "@type",
      "$oid",
      "market_2024",
      "名前1",
      "isEmailVerifiedAt2",
      "shipping_address_line_2",
      "lastPasswordResetRequestedAt",
    )
  )
}

test "a field beside data keys stays a field" {
  expect found_in(`{"2024-01":3,"2024-02":4,"unit":"km"}`) == ["2024-01", "2024-02"]
  expect found_in(`{"1":3,"2":4,"total":7} {"3":1,"total":1}`) == ["1", "2", "3"]
  expect found_in(`{"1":true,"2":true} {"guest":true}`) == ["1", "2", "guest"]
}

test "a rare word is a key if half of all the entries are under data keys" {
  expect found_in(`{"1":1} {"1":2} {"ann":3} {"bo":4}`) == ["1", "ann", "bo"]
  expect found_in(`{"1":1} {"1":2} {"ann":3} {"bo":4} {"cy":5}`) == ["1"]
}

test "it stays a field if half of the objects have it, or its values are of another kind" {
  expect found_in(each(`{"1":1,"total":1}`, `{"1":1,"total":1} {"1":2}`)) == ["1"]
  expect found_in(`{"1":1} {"1":2} {"1":3,"note":"x"}`) == ["1"]
  expect found_in(`{"1":1} {"1":2} {"1":3,"ann":null}`) == ["1", "ann"]
  expect found_in(`{"1":true} {"1":"admin"} {"1":true,"ann":"admin","size":2}`) == ["1", "ann"]
}

test "a word among more ids than words is a key, however few entries the ids have" {
  expect found_in(`{"1":1,"n":1} {"2":1,"n":1} {"3":1,"n":1} {"n":1,"ann":1}`).has("ann")
}

test "the two majorities differ over a word in one object of two, and over one that's always null" {
  expect found_in(`{"1":1,"2":1} {"ann":1}`).has("ann")
  expect not found_in(`{"1":1} {"1":1,"ann":1}`).has("ann")
  expect found_in(`{"1":1} {"1":1} {"ann":null}`).has("ann")
  expect not found_in(`{"1":1,"n":1} {"2":1,"n":1} {"3":1,"n":1} {"ann":null}`).has("ann")
}

test "a long name stays a field beside hex ids, and beside one jumbled field" {
  expect found_in(`{"507f1f77bcf86cd799439011":1,"lastUpdatedByTheImporter":"x"}`).size == 1
  expect found_in(
    `{"s3BucketV2Url1Id":1,"shipping_address":"x","billing_postcode":"x","marketing_opt_in":true}`
  ) == ["s3BucketV2Url1Id"]
}

test "words are data when they keep changing" {
  expect found_in(numbered(8, number => "\{{word(number)}:1}")).size == 8
  expect found_in(`{"u1":true,"u2":true} {"u3":true}`).size == 3
  expect found_in(`{"ann":{"age":1},"bo":{"age":2},"cy":{"age":3}}`).size == 3
  expect found_in("\{" + numbered(19, number => "{word(number)}:1,") + `"z":1}`).size == 20
}

test "records aren't data, however much they drift" {
  expect found_in(numbered(30, number => `{"id":"x",` + word(number) + `:"y"}`)).is_empty()
  expect found_in(
    each(
      `{"line1":"a","line2":"b","line3":"c","city":"d"}`,
      `{"home":{"city":"a"},"work":{"city":"b"},"other":{"city":"c"}}`.repeat(2),
      `{"users":[{"id":1}],"posts":[{"id":1}],"tags":[{"id":1}]}`,
      `{"users":{"1":1},"settings":{"1":1},"online":{"1":1}}`,
    )
  ).is_empty()
}

test "a profile of optional strings is a record, and counts of tags are data" {
  profiles = numbered(8, number => "\{{word(number)}:\"x\"}") + `{"bio":"x"}`.repeat(12)
  expect found_in(profiles).is_empty()
  expect found_in(profiles.replace(`"x"`, "1")).size == 9
}

test "an object with hundreds of names keeps only its common ones as fields" {
  expect found_in(numbered(600, number => `{"id":1,` + word(number) + `:"y"}`)).size == 600
}

test "a word that's a key for the ids' many entries still counts toward those hundreds" {
  source = numbered(
    500,
    number => `{"1":1,"2":1,` + word(number) + if number % 2 == 0 { `:"y"}` } else { ":true}" },
  )
  expect found_in(source) == ["1", "2"]
  expect found_in(source + `{"ann":1}`).size == 503
}

test "an id that looks like a word has to resolve too" {
  (ann, bo) = ("hG7tR2sDq9WzXcVbNm4K1LpOi8Uy", "k3Jd8sLq0PzX4vBn7MwE2rTy6UaC")
  gone = "qHTzbnWWrkdLPPaxvuYYTRmmeoZZ"
  members = `{"members":{"ANN":true,"BO":true}} {"members":{"ANN":true,"GONE":"admin"}}`
  conversion = convert_posts(
    members.replace("ANN", ann).replace("BO", bo).replace("GONE", gone),
    users: `{"id":"ANN"} {"id":"BO"}`.replace("ANN", ann).replace("BO", bo),
  )
  expect foreign_key_count(conversion) == 0
  expect not_declared_in(conversion)
    == ["posts.members.(key) -> users.id", "  1 value does not resolve, such as {gone}"]
}

const digits_and_small = "0123456789abcdefghijklmnopqrstuvwxyz"
const digits_and_letters = digits_and_small + "ABCDEFGHIJKLMNOPQRSTUVWXYZ"

table IdFormat | size: Int | alphabet: Str {
  firebase     | 28        | digits_and_letters
  firestore    | 20        | digits_and_letters
  cuid         | 25        | digits_and_small
}

fn IdFormat.draw(self, edit rng: random.Rng) -> Text {
  List.filled_by(@size, _ => "{Char(@alphabet[rng.below(@alphabet.size)])}").join("")
}

type Memberships = List<IdSample> where 1 <= it.size <= 4

test "generated ids are all keys, whatever their values and however common" (
  format: IdFormat,
  seed: Int,
  memberships: Memberships,
  is_founder_gone: Bool,
) {
  var rng = random.new(seed)
  ids = List.filled_by(100, _ => format.draw(edit rng))
  founder = format.draw(edit rng)
  var posts = "", users = if is_founder_gone { "" } else { "\{\"id\":\"{founder}\"}" }
  for at, id in ids {
    users.add("\{\"id\":\"{id}\"}")
    membership = memberships[at % memberships.size].source
    posts.add("\{\"members\":\{\"{id}\":{membership},\"{founder}\":true,\"is_open\":true}}")
  }

  conversion = convert_posts(posts, users)
  expect conversion.tables["tables/posts.csv"].cut('\n').0 == "_row,members_is_open"
  expect declared_in(conversion).has("posts.members.(key) -> users.id") == not is_founder_gone
}

test "a few words among keys that repeat are keys too, and have to resolve" {
  (first, second) = (`"a1b2c3d4e5f60718"`, `"b1b2c3d4e5f60718"`)
  conversion = converted([
    "users \{\"id\":{first}} \{\"id\":{second}} " + `{"id":"ann"}`,
    "teams "
      + "\{\"members\":\{{first}:true,{second}:true}}".repeat(8)
      + "\{\"members\":\{{first}:true,\"ann\":true}}"
      + "\{\"members\":\{{second}:true,\"ghost\":true}}",
  ])
  expect declared_in(conversion).is_empty()
  expect not_declared_in(conversion)
    == ["teams.members.(key) -> users.id", "  1 value does not resolve, such as ghost"]
  expect conversion.summary.starts_with("13 documents became 33 rows in 3 tables.")
}

type TeamCount = Int where 3 <= it <= 12

// How many teams have a word among their members, and whether its value is of the ids' kind.
type Guests = List<(SmallId, Bool)> where it.size <= 4

test "where ids have half of the entries, each rare word of their kind is a row that must resolve" (
  team_count: TeamCount,
  id_count: SmallId,
  guests: Guests,
) {
  (usual, other) = each(("true", `"x"`), (`"admin"`, "1"), ("1", "true"))
  ids = List.filled_by(id_count, at => "{at}1b2c3d4e5f60718")
  words = ["ghost", "ann", "bo", "cy"]
  if guests.sum(guest => min(guest.0, team_count)) > id_count * team_count { return }
  posts = numbered(team_count, team => {
    var members = ids.map(id => "\"{id}\":{usual}")
    for at, (count, is_alike) in guests {
      if team <= count {
        members.push("\"{words[at]}\":{if is_alike { usual } else { other }}")
      }
    }

    "\{\"members\":\{{members.join(",")}}}"
  })

  var keys = copy ids, row_count = id_count * team_count
  for at, (count, is_alike) in guests {
    if not is_alike or count * 2 >= team_count { continue }
    keys.push(words[at])
    row_count += count
  }

  users = (ids + ["ann", "bo", "cy"]).map(id => "\{\"id\":\"{id}\"}").join("")
  conversion = convert_posts(posts, users)
  rows = conversion.tables["tables/posts_members.csv"].lines()[1..].map(line => copy line)
  expect rows.size == row_count
  expect Set.of(rows.filter_map(row => copy try row.split(',').get(2))) == Set.of(keys)
  expect declared_in(conversion).has("posts.members.(key) -> users.id") == not keys.has("ghost")
}
