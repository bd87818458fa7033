// The exact values of numbers that are written in decimal, however many digits they have.
import decimal { Written }

// A number's size is `units` times ten to the power of its `scale`, so 1.50 is 150 at scale -2.
spec fn units(number: Written) -> Int {
  value_of_digits(number.whole.bytes + number.fraction.bytes, 10)
}

spec fn scale(number: Written) -> Int { number.exponent - number.fraction.size }

spec fn ten_to(power: Int) -> Int { Int(10).power(power) }

spec fn units_at(number: Written, finer: Int) -> Int {
  units(number) * ten_to(scale(number) - finer)
}

// Zero and minus zero aren't the same number here, since a document may hold either.
pub spec fn is_same_number(first: Str, second: Str) -> Bool {
  a = decimal.split(first) else return false
  b = decimal.split(second) else return false
  least = min(scale(a), scale(b))
  a.is_negative == b.is_negative and units_at(a, least) == units_at(b, least)
}

pub fn are_equal(first: Str, second: Str) -> Bool {
  claim if result { is_same_number(first, second) }

  a = decimal.split(first) else return false
  b = decimal.split(second) else return false
  if first == second { return true }
  (digits_a, scale_a) = significant(a)
  (digits_b, scale_b) = significant(b)
  if a.is_negative != b.is_negative or digits_a != digits_b { return false }
  if digits_a.is_empty() { return true }
  if scale_a != scale_b { return false }
  spec least = min(scale(a), scale(b))
  proof power_of_sum(10, scale_a - scale(a), scale(a) - least)
  proof power_of_sum(10, scale_b - scale(b), scale(b) - least)
  true
}

// Returns the digits without the zeros at either end, and the scale of the last one. std has this
// too, but makes no claim about the value.
fn significant(number: Written) -> (List<u8>, Int) {
  claim result.1 >= scale(number)
  claim units(number) == value_of_digits(result.0, 10) * ten_to(result.1 - scale(number))

  digits = concat([number.whole, number.fraction])
  end = digits.find_last_where(digit => digit != '0').map(at => at + 1) else 0
  start = digits[..end].find_where(digit => digit != '0') else end
  proof trailing_zeros_scale(digits, end)
  proof leading_zeros_add_nothing(digits[..end], start)
  (copy digits[start..end], number.exponent - number.fraction.size + (digits.size - end))
}

proof fn trailing_zeros_scale(digits: [u8], end: Int) {
  require 0 <= end <= digits.size, every at in end..digits.size { digits[at] == '0' }
  claim value_of_digits(digits, 10)
    == value_of_digits(digits[..end], 10) * ten_to(digits.size - end)

  if end < digits.size { trailing_zeros_scale(digits[..digits.size - 1], end) }
}

proof fn leading_zeros_add_nothing(digits: [u8], start: Int) {
  require 0 <= start <= digits.size, every at in 0..start { digits[at] == '0' }
  claim value_of_digits(digits, 10) == value_of_digits(digits[start..], 10)

  if digits.size > 0 {
    leading_zeros_add_nothing(digits[..digits.size - 1], min(start, digits.size - 1))
  }
}

pub proof fn same_as_a_third(first: Str, second: Str, third: Str) {
  require is_same_number(first, third), is_same_number(second, third)
  claim is_same_number(first, second)

  (some(a), some(b), some(c)) =
    (decimal.split(first), decimal.split(second), decimal.split(third)) else return
  least = min(min(scale(a), scale(b)), scale(c))
  rescale(a, c, least)
  rescale(b, c, least)
  rescale(a, b, least)
}

// Two numbers can be compared at any scale that's fine enough for both.
proof fn rescale(a: Written, b: Written, finer: Int) {
  require finer <= scale(a), finer <= scale(b)

  spec least = min(scale(a), scale(b))
  claim (units_at(a, least) == units_at(b, least)) == (units_at(a, finer) == units_at(b, finer))

  power_of_sum(10, scale(a) - least, least - finer)
  power_of_sum(10, scale(b) - least, least - finer)

  // Both sides are multiplied by the same power of ten.
  prove units_at(a, finer) == units_at(a, least) * ten_to(least - finer)
  prove units_at(b, finer) == units_at(b, least) * ten_to(least - finer)
}
