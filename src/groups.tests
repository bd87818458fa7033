fn paths(letters: Str) -> List<Source> { letters.words().map(name => Source { collection: name }) }

test "sets are joined through any others that overlap them" {
  expect join([paths("a b"), paths("x"), paths("c d"), paths(""), paths("d b e")])
    == [paths("a b c d e"), paths("x")]
}
