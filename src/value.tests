import json

test "numbers, escapes and repeated names are written back as they came" {
  source = each(
    `[1.50,-0,1E+400,123456789012345678901234567890]`,
    `{"a":null,"b":{},"c":[],"d":"","e":"é\n\""}`,
    `["cut \ud83d","\u0000"]`,
    `{"a":1,"a":2}`,
    `{"\ud83d":1,"\ud83e":2}`,
  )
  expect parse(source).json() == source
}

test "only what a table can't hold is irregular" {
  expect parse(each(`"\ud83d"`, `"a\u0000"`, `{"a":1,"a":1}`, `{"\u0000":1}`)) is :irregular(_)
  expect parse(`"\ud83d\ude00 \ufffd"`) == :text("😀 \u{fffd}")
}

test "half a pair in a value doesn't spoil a name that has a replacement character" {
  expect parse(`{"caf\ufffd":1,"bio":"cut \ud83d"}`) is :object(_)
}

test "the order of a list matters, and the order of members doesn't" {
  expect parse(`{"a":1,"b":2}`) == parse(`{"b":2,"a":1}`)
  expect parse(`[1,2]`) != parse(`[2,1]`)
  expect parse(`{"a":null}`) != parse(`{}`)
}

test "any JSON is written back as it came" (sample: json.Sample) {
  source = sample.tree().json()
  expect parse(source).json() == source
}

// Each is spelled unlike the others once it's decoded, apart from the half pair and its stand-in.
table Piece | source: Str       | is_unstorable: Bool {
  plain     | `"a"`             | false
  stand_in  | `"\ufffd"`        | false
  literal   | "\"\u{fffd}b\""   | false
  pair      | `"\ud83d\ude00"`  | false
  backslash | `"\\ud83d\ufffd"` | false
  half      | `"\ud83d"`        | true
  both      | `"\ufffd\ude00c"` | true
  nul       | `"\u0000"`        | true
}

test "an object is irregular just for its own names" (members: List<(Piece, Piece, Bool)>) {
  written = members.map(((name, held, is_nested)) => {
    inner = if is_nested { "\{{held.source}:{held.source}}" } else { copy held.source }
    "{name.source}:{inner}"
  })

  names = members.map(member => member.0)
  is_irregular = names.any(name => name.is_unstorable) or Set.of(names).size < names.size
  expect (parse("\{{written.join(",")}}") is :irregular(_)) == is_irregular
}
