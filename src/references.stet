// Decides which of the proposed references can be declared.
import json
import ./database { Column, ColumnId, Database }
import ./source { Source }

// A field may have several columns, as when it held an id in some documents and a list of them in
// others. They're declared together or not at all.
pub data Proposal { field: Source, columns: List<ColumnId>, key: ColumnId }

pub type Obstacle =
  | dangling(count: Int, example: Text)
  | repeated_key(example: Text)
  | other_type
  | misfits(count: Int)

pub data Refusal { proposal: Proposal, obstacle: Obstacle }
pub data Verdicts { declared: List<Proposal> = [], refused: List<Refusal> = [] }

// Every cell of the column is in exactly one row of the key, and has the same type there.
spec fn resolves(column: Column, key: Column) -> Bool {
  column.column_type == key.column_type
    and (every cell in column.cells {
      any target in key.cells { target.text == cell.text }
    })
    and has_no_repeats(key)
}

spec fn has_no_repeats(key: Column) -> Bool {
  every later in 0..key.cells.size {
    every earlier in 0..later { key.cells[earlier].text != key.cells[later].text }
  }
}

spec fn is_in(database: Database, id: ColumnId) -> Bool {
  id.table < database.tables.size and id.column < database.tables[id.table].columns.size
}

spec fn is_sound(database: Database, proposal: Proposal) -> Bool {
  every id in proposal.columns {
    is_in(database, id)
      and is_in(database, proposal.key)
      and resolves(
        database.tables[id.table].columns[id.column],
        database.tables[proposal.key.table].columns[proposal.key.column],
      )
  }
}

pub fn decide(database: Database, proposals: [Proposal]) -> Verdicts {
  claim every proposal in result.declared { is_sound(database, proposal) }

  var verdicts = Verdicts {}
  for proposal in proposals {
    if find_obstacle(database, proposal) is some(obstacle) {
      verdicts.refused.push(Refusal { proposal, obstacle })
    } else {
      verdicts.declared.push(proposal)
    }
  }

  verdicts
}

fn find_obstacle(database: Database, proposal: Proposal) -> Obstacle? {
  claim if result is none { is_sound(database, proposal) }

  for id in proposal.columns {
    obstacle = column_obstacle(database.column(id), database.column(proposal.key))
    if obstacle is not none { return obstacle }
  }

  count = misfit_count(database, proposal)
  if count > 0 { :misfits(count) } else { none }
}

fn column_obstacle(column: Column, key: Column) -> Obstacle? {
  claim (result is none) == resolves(column, key)

  if column.column_type != key.column_type { return :other_type }
  var targets = Set<Text>()
  for at, target in key.cells {
    invariant every text: Text {
      targets.has(text) == any earlier in 0..at { key.cells[earlier].text == text }
    }

    if targets.has(target.text) { return :repeated_key(target.text) }
    targets.add(target.text)
  }

  first = try column.cells.first_where(cell => not targets.has(cell.text))
  :dangling(column.cells.count(cell => not targets.has(cell.text)), first.text)
}

// A value in the overflow file is one of the field's values too, and it resolves to nothing. It may
// be at the field's own path, or inside a larger misfit, such as an object where a list should be.
fn misfit_count(database: Database, proposal: Proposal) -> Int {
  (name_depth, name) = proposal.field.last_name()
  var is_within_field = Map<Text, Bool>()
  for id in proposal.columns {
    source = database.column(id).source
    for depth in 0..=source.steps.size {
      is_within_field[source.cut_to(depth).path()] = depth >= name_depth
    }
  }

  member = "{json.quote(name)}:"
  database.tables.sum(table => table.overflow.count(entry => {
    if entry.misfit is none { return false }
    is_within = is_within_field.get(entry.path) else return false
    is_within or (entry.value?.json() else "").contains(member)
  }))
}
