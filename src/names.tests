test "names are split into words" {
  expect words(each("userId", "user_id", "UserID", "user-id", " user  id!", "_userId"))
    == ["user", "id"]
  expect words("avatarURLPath") == ["avatar", "url", "path"]
  expect words("userIDs") == ["user", "ids"]
  expect words("Größe2") == ["größe2"]
  expect words("$.?").is_empty()
}

test "words are kept whole in any script" {
  expect words("नाम") == ["नाम"] and words("नीम") == ["नीम"]
  expect words("ชื่อ_๒") == ["ชื่อ", "๒"]
  expect words("AÑO") == ["año"]
  expect words("имяПользователя") == ["имя", "пользователя"]
  expect words(each("prénomÉlève", "pre\u{301}nomE\u{301}le\u{300}ve")) == ["prénom", "élève"]
  expect words("❤\u{fe0f} count") == ["count"]
}

test "MongoDB's wrappers are left out of a name" {
  expect step_words([:member("_id"), :member("$oid")]) == ["id"]
  expect step_words([:member("sentAt"), :member("$date"), :member("$numberLong")]) == ["sent", "at"]
}

test "a noun and its plural have the same stem" {
  for pair in "user:users category:categories movie:movies box:boxes status:statuses course:courses address:addresses person:people".words() {
    (one, some(many)) = pair.cut(':') else panic("that's a pair")
    expect stem(one) == stem(many) and is_plural(many) and not is_plural(one)
    expect is_same_noun(one, many) and is_same_noun(many, one)
  }
}

test "nouns that only share a stem aren't the same" {
  (first, second) = each(("state", "stats"), ("stat", "states"), ("plan", "plane"))
  expect stem(first) == stem(second) and not is_same_noun(first, second)
}

test "a name that's taken, reserved, empty or long is changed" {
  var names = Names.new()
  expect names.add(["id"]) == "id"
  expect names.add(["id", "2"]) == "id_2"
  expect names.add(["id"]) == "id_3"
  expect names.add([]) == "value"
  expect names.add(["sqlite", "master"]) == "my_sqlite_master"
  expect names.add(["é".repeat(200)]) == "é".repeat(60)
}

test "any name becomes one that's safe for a file and for SQL" (original: Text) {
  var names = Names.new()
  name = names.add(words(original))
  expect not name.is_empty() and not name.starts_with("_")
  expect name.bytes.all(byte => byte >= 128 or byte is 'a'..='z' | '0'..='9' | '_')
}
