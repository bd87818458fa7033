// Applies `refer` and `norefer`. They replace guesses, and references.stet still checks each one.
import ./database { ColumnId, Database }
import ./decisions { Decision }
import ./field_columns { are_columns_of, field_of, fields_of }
import ./reference_keys
import ./reference_search { Proposals }
import ./references { Proposal }
import ./source { Source }

// What rules a reference out, whatever its values are. The search never proposes one of these.
pub table Bar    | phrase: Str {
  no_column      | "no column holds the field's values"
  no_key_column  | "no column holds the key's values"
  itself         | "the field is the key itself"
  not_collection | "the key is in a child table, and not in a collection"
  not_ids        | "a column of dates, booleans or numbers such as 1.0 is never a key"
}

pub type Target = nothing | key(ColumnId) | barred(key: List<Source>, Bar)

// What was decided about one field, or about several that are merged.
pub data Ruling {
  decision: Decision,
  fields: List<Source>,
  columns: List<ColumnId>,
  target: Target,
}

// Returns one ruling for each field, however many lines name it.
pub fn find(database: Database, decisions: [Decision]) -> List<Ruling> {
  var rulings = List<Ruling>()
  if not decisions.any(decision => decision.action is :refer(_, _) | :norefer(_)) { return rulings }
  var columns_of = Map<Source, List<ColumnId>>()
  for columns in field_columns.group_by_field(database) {
    for field in fields_of(database, columns) { columns_of[field] = columns }
  }

  for decision in decisions {
    (:refer(path, _) | :norefer(path)) = decision.action else continue
    columns = columns_of.get(field_of(path)) else []
    fields: List<Source> = if columns.is_empty() {
      [field_of(path)]
    } else {
      fields_of(database, columns)
    }

    target: Target = if decision.action is :refer(_, key) {
      choose_key(database, columns, key, columns_of.get(field_of(key)) else [])
    } else {
      :nothing
    }

    if about(rulings, path) is some(earlier) {
      if earlier.target != target { fail decision.contradicting(earlier.decision) }
    } else {
      rulings.push(Ruling { decision, fields, columns, target })
    }
  }

  rulings
}

pub fn about(rulings: [Ruling], path: Source) -> read Ruling? {
  from rulings

  field = field_of(path)
  rulings.first_where(ruling => ruling.fields.has(field))
}

// A key that has had two shapes or kinds has a column for each. Of those that its path may stand
// for, this takes the one that has the most of the field's values.
fn choose_key(
  database: Database,
  columns: [ColumnId],
  path: Source,
  key_columns: [ColumnId],
) -> Target {
  named = key_columns.filter(id => {
    database.column(id).paths().any(other => other.steps.starts_with(path.steps))
  })

  key = named.min_by(id => {
    column = database.column(id)
    values = column.distinct_cells()
    (
      bar_to(database, columns, id) is not none,
      -columns.sum(other => database.column(other).cells.count(cell => values.has(cell.text))),
      columns.any(other => database.column(other).column_type != column.column_type),
      not column.paths().has(path),
    )
  }) else return :barred([path], :no_key_column)

  bar = bar_to(database, columns, key) else return :key(key)
  :barred(database.column(key).paths(), bar)
}

fn bar_to(database: Database, columns: [ColumnId], key: ColumnId) -> Bar? {
  if columns.is_empty() { return :no_column }
  if columns.has(key) { return :itself }
  if not reference_keys.is_collection(database, database.tables[key.table]) {
    return :not_collection
  }

  if reference_keys.can_hold_ids(database.column(key)) { none } else { :not_ids }
}

// Returns the guesses about the fields that have no ruling, and the references that were asked for.
pub fn propose(database: Database, rulings: [Ruling]) -> Proposals {
  claim every proposal in result.likely {
    are_columns_of(database, proposal.columns, proposal.fields)
  }

  var proposals = reference_search.propose(database)
  proposals.likely.retain(guess => about(rulings, guess.fields[0]) is none)
  proposals.possible.retain(guess => about(rulings, guess.fields[0]) is none)
  for ruling in rulings {
    :key(key) = ruling.target else continue
    columns = ruling.columns
    proposals.likely.push(Proposal { fields: fields_of(database, columns), columns, key })
  }

  proposals
}
