// Measures how fully and exactly a field's name says a collection's. Values play no part in it.
import ./names

// The greater fit is the better. `is_exact` says that the nouns are the same, and not just their
// stems, and `is_whole` that the field has every word of the collection's name.
pub data Fit { is_exact: Bool, is_whole: Bool, word_count: Size }

pub Fit is Ordered

// The fit of a word that only hints at a collection, as `author` does at users.
pub const hint = Fit { is_exact: false, is_whole: false, word_count: 0 }

// Compares the words that both names end with. The field's last word may have "id" stuck to it.
pub fn between(field: [Text], collection: [Text]) -> Fit {
  var count: Size = 0, is_exact = true
  while count < min(field.size, collection.size) {
    noun = collection[collection.size - 1 - count]
    word = field[field.size - 1 - count]
    is_glued = count == 0 and names.stem(word) == "{names.stem(noun)}id"
    said = if is_glued { names.stem(noun) } else { copy word }
    if names.stem(said) != names.stem(noun) { break }
    is_exact = is_exact and names.is_same_noun(said, noun)
    count += 1
  }

  if count == 0 { return hint }
  Fit { is_exact, is_whole: count == collection.size, word_count: count }
}

// `product_code` says the key's name too, so it fits products.code better than it fits codes.id.
pub fn Fit.with_key_name(self) -> Fit {
  if self == hint { return Fit { is_exact: true, is_whole: true, word_count: 1 } }
  Fit { ..self, word_count: @word_count + 1 }
}
