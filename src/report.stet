// The report for a person to read: what didn't fit, what was guessed, and where each field went.
import printf
import unicode
import ./database { Database, Table }
import ./decisions { Decision }
import ./effects
import ./references { Obstacle, Proposal, Refusal, Verdicts }
import ./renames { Rename, Spelling }
import ./rulings { Ruling }
import ./source { Source }
import ./sql { quote_name }
import ./suggestions
import ./value { Value }

// `possible` holds the references that resolve, but that may do so by chance.
pub data Findings {
  verdicts: Verdicts,
  possible: List<Proposal>,
  rulings: List<Ruling>,
  renames: List<Rename>,
}

data Misfit { row: Size, value: read Value }

// The overflow file has them all, and in full.
const max_examples = 10
const max_example_bytes = 80

pub fn summary(database: Database, findings: Findings) -> Text {
  documents = database.document_count()
  rows = database.tables.sum(table => table.row_count)
  misfits = database.misfit_count((_, _) => true)
  declared = findings.verdicts.declared.size.with_noun("reference", "references")
  undeclared = findings.verdicts.refused.size
    + findings.possible.size
    + findings.rulings.count(ruling => ruling.target is :barred(_, _))
  renamed = findings.renames.size.with_noun("likely rename", "likely renames")
  "{documents.with_noun("document", "documents")} became {rows.with_noun("row", "rows")}"
    + " in {database.tables.size.with_noun("table", "tables")}."
    + " {misfits.with_noun("value", "values")} did not fit.\n"
    + "{declared} declared, {undeclared} not declared, {renamed}."
}

pub fn write(database: Database, findings: Findings, decisions: [Decision]) -> Text {
  declared = findings.verdicts.declared.map(reference => arrow(database, reference))
  refused = findings.verdicts.refused.flat_map(refusal => refusal_lines(database, refusal))
  barred = findings.rulings.flat_map(barred_lines)
  possible = findings.possible.flat_map(reference => {
    [arrow(database, reference), "  every value resolves, but that may be chance"]
  })

  summary(database, findings)
    + "\n"
    + section_if_any(
      "Decisions",
      decisions.flat_map(decision => decision_lines(database, findings, decision)),
    )
    + section(
      "Values that did not fit",
      database.tables.flat_map(table => misfit_lines(database, table)),
    )
    + section("References", declared)
    + section("References that were not declared", refused + barred + possible)
    + section("Likely renames", findings.renames.flat_map(rename => rename_lines(database, rename)))
    + section_if_any(
      "Suggested decisions",
      suggestions.lines(database, findings.renames, decisions, findings.rulings),
    )
    + section("Tables", database.tables.flat_map(table => table_lines(table)))
}

fn section(title: Str, lines: [Text]) -> Text {
  var out = "\n{title}\n{"-".repeat(title.size)}\n"
  if lines.is_empty() { out.add("None.\n") }
  for line in lines { out.add("{printf.replace_control_chars(line)}\n") }
  out
}

fn section_if_any(title: Str, lines: [Text]) -> Text {
  if lines.is_empty() { "" } else { section(title, lines) }
}

fn decision_lines(database: Database, findings: Findings, decision: Decision) -> List<Text> {
  done: List<Text> = match decision.action {
    :merge(paths, _) => effects.of_merge(database, paths)
    :keys(object) => [effects.of_keys(database, object)]
    :fields(object) => [effects.of_fields(database, object)]
    :refer(field, _) | :norefer(field) => [ruling_effect(findings, field)]
    :integer(field) => [effects.of_integer(database, field)]
  }

  ["line {decision.line}: {decision.text.replace("\t", " ")}"] + done.map(effect => "  {effect}")
}

fn ruling_effect(findings: Findings, field: Source) -> Text {
  ruling = rulings.about(findings.rulings, field) else panic("each of these fields has a ruling")
  match ruling.target {
    :nothing => "no reference is declared or listed for it"
    :barred(_, bar) => "not declared: {bar.phrase}"
    :key(_) => {
      if findings.verdicts.declared.any(reference => reference.fields == ruling.fields) {
        return "declared"
      }

      refusal = findings.verdicts.refused.first_where(
        other => other.proposal.fields == ruling.fields
      ) else panic("each proposal gets a verdict")
      "not declared: {reason_for(refusal.obstacle)}"
    }
  }
}

fn shorten(text: Str) -> Text {
  if text.size > max_example_bytes { "{text.first_bytes(max_example_bytes)}..." } else { text }
}

fn misfit_lines(database: Database, table: Table) -> List<Text> {
  var groups = Map<(Text, Text), List<Misfit>>(), lines = List<Text>()
  for entry in table.overflow {
    :misfit(held, reason) = entry.note else continue
    groups.get_or_insert((entry.path, reason), []).push(Misfit { row: entry.row, value: held })
  }

  for (path, reason), misfits in groups {
    lines.push("{path}: {misfits.size.with_noun("value", "values, each of which")} {reason}")
    for misfit in misfits.first_items(max_examples) {
      lines.push("  {location(database, table, misfit.row)}: {shorten(misfit.value.json())}")
    }

    if misfits.size > max_examples {
      lines.push("  and {(misfits.size - max_examples).with_commas()} more in overflow.jsonl")
    }
  }

  lines
}

fn location(database: Database, table: Table, row: Size) -> Text {
  document = "document {document_row(database, table, row) + 1}"
  if table.role is :collection { document } else { "{document}, row {row + 1} of {table.name}" }
}

fn document_row(database: Database, table: Table, row: Size) -> Size {
  parent = table.parent() else return row
  document_row(database, database.tables[parent], table.parent_rows[row])
}

fn joined(paths: [Source]) -> Text { paths.map(path => path.path()).join(" + ") }

fn arrow(database: Database, reference: Proposal) -> Text {
  "{joined(reference.fields)} -> {joined(database.column(reference.key).paths())}"
}

fn refusal_lines(database: Database, refusal: Refusal) -> List<Text> {
  [arrow(database, refusal.proposal), "  {reason_for(refusal.obstacle)}"]
}

fn barred_lines(ruling: Ruling) -> List<Text> {
  :barred(key, bar) = ruling.target else return []
  ["{joined(ruling.fields)} -> {joined(key)}", "  {bar.phrase}"]
}

fn reason_for(obstacle: Obstacle) -> Text {
  match obstacle {
    :dangling(count, example) => {
      "{count.with_noun("value does", "values do")} not resolve, such as {shorten(example)}"
    }
    :repeated_key(example) => "the key isn't unique: {shorten(example)} is in more than one row"
    :other_type => "the field has values of another type than the key's"
    :misfits(count) => "it has {count.with_noun("value", "values")} that did not fit"
    :objects(count) => {
      "it has {count.with_noun("value that is an object", "values that are objects")}"
    }
  }
}

fn rename_lines(database: Database, rename: Rename) -> List<Text> {
  var lines: List<Text> = [
    "{usage(rename.older)} -> {usage(rename.newer)}",
    "  {rename.clues.map(clue => clue.phrase).join(", and ")}",
  ]

  if rename.older.is_column and rename.newer.is_column {
    columns = "{quote_name(rename.newer.name)}, {quote_name(rename.older.name)}"
    table = quote_name(database.tables[rename.table].name)
    lines.push("  to read them as one: SELECT coalesce({columns}) FROM {table};")
  }

  lines
}

fn usage(spelling: Spelling) -> Text {
  "{joined(spelling.paths)} ({spelling.row_count.with_noun("row", "rows")})"
}

fn table_lines(table: Table) -> List<Text> {
  origin = match table.role {
    :collection => "a collection"
    :items(_) => "a list"
    :entries(_) => "an object whose keys are data"
  }

  rows = table.row_count.with_noun("row", "rows")
  columns = table.columns.map(column => {
    filled = "{column.cells.size.with_commas()} filled"
    cells: List<Text> = [column.name, column.column_type.name, filled, joined(column.paths())]
    cells
  })

  var lines: List<Text> = ["{table.name}: {rows} from {table.source.path()}, {origin}"]
  for line in unicode.format_table(columns, [:left, :left, :right, :left]).lines() {
    lines.push("  {line}")
  }

  lines
}
