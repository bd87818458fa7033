import json

test are_equal {
  "1.50", "1.5"                          => true
  "1e3", "1000"                          => true
  "0.00012", "12E-5"                     => true
  "0.0", "0e400"                         => true
  "-0", "0"                              => false
  "-1", "1"                              => false
  "10", "1"                              => false
  "9007199254740993", "9007199254740992" => false
  "1e-400", "0"                          => false
  "x", "x"                               => false
}

test "two spellings are equal just when std's exact comparison says so" {
  var spellings = List<Text>()
  for mantissa in ["0", "0.00", "1", "10", "1.0", "0.1", "0.010", "101", "1.01", "10.10"] {
    for exponent in ["", "e0", "e1", "E+2", "e-1", "e-02"] { spellings.push(mantissa + exponent) }
  }

  for first in spellings {
    for second in spellings {
      (some(a), some(b)) =
        (json.Number.of(first), json.Number.of(second)) else panic("they're JSON")
      expect are_equal(first, second) == (a.compare(b) == 0)
    }
  }
}
