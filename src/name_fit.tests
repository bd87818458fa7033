fn fit_of(field: Str, collection: Str) -> Fit {
  between(with_stems(names.words(field)), with_stems(names.words(collection))) else hint
}

test "each of these collections fits blog_state better than the next" {
  collections = ["blog_states", "states", "old_blog_states", "us_states", "stats", "users"]
  at = each(1..collections.size)
  expect fit_of("blog_state", collections[at - 1]) > fit_of("blog_state", collections[at])
}

test "a noun fits its plural as it fits itself, even with id stuck to it" {
  field = each("user", "users", "userid", "userids")
  expect fit_of(field, each("user", "users")) == fit_of("user", "user")
}
