import ./value

fn type_for(kind: Kind, sources: Str) -> ColumnType {
  :list(items) = value.parse("[{sources}]") else panic("that's a list")
  var values = List<read Value>()
  for item in items { values.push(item) }
  choose_type(kind, values)
}

test "strings of digits stay text" {
  expect type_for(:text, each(`"02134","90210"`, `"1","2"`, `"1.50"`, `"true"`)) == :text
}

test "numbers get the narrowest type that alters none of them" {
  expect type_for(:number, "1,-5,9223372036854775807,-9223372036854775808") == :integer
  expect type_for(:number, "1,2.50,0.30000000000000004,1e3,0.0") == :real
  too_exact = each("9223372036854775808", "0.12345678901234567890", "1e400", "1e-400", "-0", "-0.0")
  expect type_for(:number, "1,{too_exact}") == :numeral
  expect type_for(:number, "0.5,9007199254740993") == :numeral
}

test "dates and timestamps have to be real ones" {
  expect type_for(:text, `"2024-02-29","1999-12-31"`) == :date
  expect type_for(:text, `"2024-02-29T10:00:00Z","2024-03-01T10:00:00.120+02:00"`) == :timestamp
  expect type_for(:text, each(`"2023-02-29"`, `"20240229"`, `"2024-02-29T25:00:00Z"`)) == :text
}

test "one odd value in twenty doesn't widen a column, and one in nineteen does" {
  expect type_for(:text, `"2024-01-01",`.repeat(19) + `"n/a"`) == :date
  expect type_for(:text, `"2024-01-01",`.repeat(18) + `"n/a"`) == :text
  expect type_for(:number, "1,".repeat(19) + "1e400") == :integer
}

test "one fraction widens a column of integers, since REAL holds them all" {
  expect type_for(:number, "1,".repeat(99) + "1.5") == :real
}

test "a cell from a file has to suit its type" {
  expect not ColumnType.integer.is_valid_cell(each("007", "+7", "7.0", "", "x"))
  expect not ColumnType.numeral.is_valid_cell(each("007", "1,2", ""))
  expect not ColumnType.boolean.is_valid_cell("yes")
}

test "REAL takes the numbers at its limits, and none beyond them" {
  held = each("9007199254740992", "-9007199254740992.0", "1e-250", "-1E-250", "0e400", "0.10e1")
  expect ColumnType.real.cell_for(:number(held)) == held
  for digits in ["9007199254740994", "1e16", "9e-251", "5e-324", "-0e1", "0.10000000000000001"] {
    expect ColumnType.real.cell_for(:number(digits)) is none
  }
}

test "REAL takes any double in its range, as that's printed" (number: F64) {
  if not 1e-250 <= number.abs() <= 9e15 { return }
  expect ColumnType.real.allows("{number}")
}
