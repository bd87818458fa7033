// Helpers for the tests that convert a whole export and read its report.
import ./convert { Conversion }
import ./decisions
import ./samples { export, rebuilt_from }

// Takes sources as `export` does. Whatever is decided, the files alone give the documents back.
pub fn converted(sources: [Str], decided: Str = "") -> Conversion {
  original = export(sources)
  conversion = convert.convert(original, decisions.parse(decided))
  expect rebuilt_from(conversion.tables) == original
  conversion
}

// Returns the lines under one of the report's titles, or none if it has no such title.
pub fn find_section(conversion: Conversion, title: Str) -> List<Text>? {
  (_, rest) = conversion.report.cut_text("\n{title}\n{"-".repeat(title.size)}\n")
  body = (try rest).cut_text("\n\n").0
  if body == "None." { [] } else { body.lines().map(line => copy line) }
}

pub fn section_of(conversion: Conversion, title: Str) -> List<Text> {
  find_section(conversion, title) else panic("the report has this section")
}

pub fn declared_in(conversion: Conversion) -> List<Text> { section_of(conversion, "References") }

pub fn not_declared_in(conversion: Conversion) -> List<Text> {
  section_of(conversion, "References that were not declared")
}
