// What SQLite does to a value that's put in a column. The claims about column types rest on this,
// so it's written from SQLite's rules and uses none of their code. test/sqlite_round_trip.py tries
// the real one.
import ./numbers { is_same_number }
import ./value { Value }

// The sort of value that a column turns its values into, if it can.
pub type Affinity = text | numeric | integer | real

pub table affinity_of(declared_type: Str) -> Affinity? {
  "TEXT"                             => :text
  "INTEGER"                          => :integer
  "REAL"                             => :real
  "BOOLEAN" or "DATE" or "TIMESTAMP" => :numeric
  else                               => none
}

// A column of this type gives the value back as it went in. A boolean goes in as 0 or 1, and a
// number goes into a TEXT column in quotes.
pub spec fn keeps(declared_type: Str, original: Value) -> Bool {
  affinity = affinity_of(declared_type) else return false
  match (affinity, original) {
    (:text, :text(_) | :number(_)) => true
    (:integer, :number(digits)) => fits_integer(digits)
    (:real, :number(digits)) => fits_real(digits)
    (:numeric, :boolean(_)) => true
    (:numeric, :text(text)) => is_no_number(text)
    else => false
  }
}

// The digits are just what SQLite prints for some integer of 64 bits, so they aren't 007 or -0.
pub spec fn fits_integer(digits: Str) -> Bool {
  parsed_int(digits) is some(number)
    and -(1 << 63) <= number < 1 << 63
    and digits == signed_decimal(number)
}

// The nearest double prints as exactly this number. It isn't -0, whose sign SQLite drops, nor so
// small that SQLite misreads it, nor so large that a double skips integers.
pub spec fn fits_real(digits: Str) -> Bool {
  nearest = digits.to_float() else return false
  is_same_number(digits, "{nearest}")
    and if nearest == 0.0 {
      not digits.starts_with("-")
    } else {
      1e-250 <= nearest.abs() <= 9_007_199_254_740_992.0
    }
}

// No number has a minus sign straight after a digit.
spec fn is_no_number(text: Str) -> Bool {
  any at in 1..text.size { text[at] == '-' and '0' <= text[at - 1] <= '9' }
}
