// Measures how fully and exactly a field's name says a collection's. Values play no part in it.
import ./names

pub data Word { text: Text, stem: Text }

// The greater fit is the better. `is_exact` says that the nouns are the same, and not just their
// stems, and `is_whole` that the field has every word of the collection's name.
pub data Fit { is_exact: Bool, is_whole: Bool, word_count: Size }

pub Fit is Ordered

// The fit of a word that only hints at a collection, as `author` does at users.
pub const hint = Fit { is_exact: false, is_whole: false, word_count: 0 }

pub fn with_stems(words: [Text]) -> List<Word> {
  words.map(text => Word { text, stem: names.stem(text) })
}

pub fn ends_in(name: [Word], ending: [Word]) -> Bool { shared_count(name, ending) == ending.size }

// Counts the words that both names end with, going by their stems.
fn shared_count(first: [Word], second: [Word]) -> Size {
  var count: Size = 0
  while count < min(first.size, second.size)
      and first[first.size - 1 - count].stem == second[second.size - 1 - count].stem {
    count += 1
  }

  count
}

// Returns whether the field's last word is the collection's with "id" stuck to it, as in `userid`.
pub fn has_glued_id(field: [Word], collection: [Word]) -> Bool {
  ([.., last], [.., noun]) = (field, collection) else return false
  last.stem.strip_suffix("id") == noun.stem
}

// Compares the words that both names end with. Returns none if even their last words differ.
pub fn between(field: [Word], collection: [Word]) -> Fit? {
  if has_glued_id(field, collection) {
    unglued = with_stems([collection[collection.size - 1].stem])

    // A stem may have a shorter stem of its own, so `employeid` only hints at employees.
    return fit_of_endings(field[..field.size - 1] + unglued, collection) else hint
  }

  fit_of_endings(field, collection)
}

fn fit_of_endings(field: [Word], collection: [Word]) -> Fit? {
  count = shared_count(field, collection)
  if count == 0 { return none }
  (said, nouns) = (field.last_items(count), collection.last_items(count))
  var is_exact = true
  for at, noun in nouns {
    is_exact = is_exact and names.is_same_noun(said[at].text, noun.text)
  }

  Fit { is_exact, is_whole: count == collection.size, word_count: count }
}

// `product_code` says the key's name too, so it fits products.code better than it fits codes.id.
pub fn Fit.with_key_name(self) -> Fit {
  if self == hint { return Fit { is_exact: true, is_whole: true, word_count: 1 } }
  Fit { ..self, word_count: @word_count + 1 }
}
