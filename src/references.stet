// Decides which of the proposed references can be declared.
import json
import ./database { Column, ColumnId, Database }
import ./documents { Collection }
import ./field_values { FieldValues }
import ./resolving { field_resolves }
import ./source { Source, Step, is_wrapper }
import ./value

// A field may have several columns, as when it held an id in some documents and a list of them in
// others. They're declared together or not at all. Fields that are merged count as one.
pub data Proposal { fields: List<Source>, columns: List<ColumnId>, key: ColumnId }

pub type Obstacle =
  | dangling(count: Int, example: Text)
  | repeated_key(example: Text)
  | other_type
  | misfits(count: Int)
  | objects(count: Int)

pub data Refusal { proposal: Proposal, obstacle: Obstacle }
pub data Verdicts { declared: List<Proposal> = [], refused: List<Refusal> = [] }

// Every cell of the column is in exactly one row of the key, and has the same type there.
pub spec fn resolves(column: Column, key: Column) -> Bool {
  column.column_type == key.column_type
    and (every cell in column.cells {
      any target in key.cells { target.text == cell.text }
    })
    and has_no_repeats(key)
}

spec fn has_no_repeats(key: Column) -> Bool {
  every later in 0..key.cells.size {
    every earlier in 0..later { key.cells[earlier].text != key.cells[later].text }
  }
}

pub spec fn is_in(database: Database, id: ColumnId) -> Bool {
  id.table < database.tables.size and id.column < database.tables[id.table].columns.size
}

spec fn is_sound(database: Database, proposal: Proposal) -> Bool {
  every id in proposal.columns {
    is_in(database, id)
      and is_in(database, proposal.key)
      and resolves(
        database.tables[id.table].columns[id.column],
        database.tables[proposal.key.table].columns[proposal.key.column],
      )
  }
}

spec fn has_only_ids(database: Database, collections: [Collection], proposal: Proposal) -> Bool {
  is_in(database, proposal.key) and every field in proposal.fields {
    field_resolves(
      database,
      collections,
      field,
      database.tables[proposal.key.table].columns[proposal.key.column],
    )
  }
}

// The key's cells have to suit their type, as they do in any tables that `files` has decoded.
spec fn deserves_reference(
  database: Database,
  collections: [Collection],
  proposal: Proposal,
) -> Bool {
  if not is_sound(database, proposal) or not has_only_ids(database, collections, proposal) {
    return false
  }

  database.tables[proposal.key.table].columns[proposal.key.column].has_valid_cells()
}

pub fn decide(database: Database, collections: [Collection], proposals: [Proposal]) -> Verdicts {
  claim every proposal in result.declared { is_sound(database, proposal) }
  claim every proposal in result.declared { has_only_ids(database, collections, proposal) }

  // Each proposal gets a verdict, and only misfits can refuse one whose values all resolve.
  claim every proposal in result.declared { proposals.has(proposal) }
  claim every proposal in proposals {
    result.declared.has(proposal) or any refusal in result.refused { refusal.proposal == proposal }
  }

  claim every refusal in result.refused {
    if deserves_reference(database, collections, refusal.proposal) {
      refusal.obstacle is :misfits(_)
    }
  }

  var verdicts = Verdicts {}
  for proposal in proposals {
    if find_obstacle(database, collections, proposal) is some(obstacle) {
      verdicts.refused.push(Refusal { proposal, obstacle })
    } else {
      verdicts.declared.push(proposal)
    }
  }

  verdicts
}

fn find_obstacle(database: Database, collections: [Collection], proposal: Proposal) -> Obstacle? {
  claim if result is none { is_sound(database, proposal) }
  claim if result is none { has_only_ids(database, collections, proposal) }
  claim if deserves_reference(database, collections, proposal) {
    result is none | some(:misfits(_))
  }

  for id in proposal.columns {
    obstacle = column_obstacle(database.column(id), database.column(proposal.key))
    if obstacle is not none { return obstacle }
  }

  field = field_values.find_all(database, collections, proposal.fields)
  count = misfit_count(database, proposal.fields, field.paths)
  if count > 0 { return :misfits(count) }
  value_obstacle(field, database.column(proposal.key))
}

fn column_obstacle(column: Column, key: Column) -> Obstacle? {
  claim (result is none) == resolves(column, key)

  if column.column_type != key.column_type { return :other_type }
  var targets = Set<Text>()
  for at, target in key.cells {
    invariant every text: Text {
      targets.has(text) == any earlier in 0..at { key.cells[earlier].text == text }
    }

    if targets.has(target.text) { return :repeated_key(target.text) }
    targets.add(target.text)
  }

  first = try column.cells.first_where(cell => not targets.has(cell.text))
  :dangling(column.cells.count(cell => not targets.has(cell.text)), first.text)
}

// The cells aren't all of a field's values. An object is in none of its columns, and nor is what a
// wrapper holds if its name was taken for a key that's data.
fn value_obstacle(field: FieldValues, key: Column) -> Obstacle? {
  claim if result is none { field.are_in(key) }
  claim if field.are_in(key) and key.has_valid_cells() { result is none }

  targets = key.distinct_cells()
  var object_count = 0, dangling = List<Text>()
  for held in field.values {
    if held is :object(_) {
      object_count += 1
    } else {
      cell = key.column_type.cell_for(held) else return :other_type
      if not targets.has(cell) { dangling.push(cell) }
    }
  }

  for digits in field.quoted {
    cell = key.column_type.cell_for(:number(digits)) else return :other_type
    if not targets.has(cell) { dangling.push(cell) }
  }

  for name in field.keys {
    if not targets.has(name) { dangling.push(name) }
  }

  if dangling.first() is some(example) { return :dangling(dangling.size, example) }
  if object_count > 0 { :objects(object_count) } else { none }
}

// A value in the overflow file is one of the field's values too, and it resolves to nothing. It may
// be at one of the field's own paths, or inside a larger misfit, such as an object where a list
// should be.
fn misfit_count(database: Database, fields: [Source], own_paths: [Text]) -> Int {
  var steps_left = Map<Text, List<List<Step>>>()
  for path in own_paths { steps_left[path] = [[]] }
  for field in fields {
    for depth in 0..field.steps.size {
      steps_left.get_or_insert(field.cut_to(depth).path(), []).push(copy field.steps[depth..])
    }
  }

  database.misfit_count((path, misfit) => {
    ways = steps_left.get(path) else return false

    // As JSON, since a Value doesn't show what's inside an object that repeats a name.
    parsed = value.parse_json(misfit.json()) catch _ { panic("a misfit was read from JSON") }
    ways.any(steps => has_value_at(parsed.root(), steps))
  })
}

// Returns whether the steps lead to anything but null, with or without lists and wrappers on the
// way.
fn has_value_at(node: json.Node, steps: [Step]) -> Bool {
  at = steps.find_where(step => step.enters_field()) else return node.value() is not :null
  match node.value() {
    :list(items) => items.any(item => has_value_at(item, steps))
    :object(members) => members.any(member => {
      if is_wrapper(member.name) { return has_value_at(member.value, steps) }
      if steps[at] is :member(name) and name != member.name { return false }
      steps[at] is :key or has_value_at(member.value, steps[at + 1..])
    })
    else => false
  }
}
