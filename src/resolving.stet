// What it means for every value of a field to resolve, said of the documents themselves. The claims
// about references rest on this, so it shares no code with the search in field_values.stet.
import ./database { Column, Database, Record, Slot }
import ./documents { Collection }
import ./source { Source, Step }
import ./sqlite
import ./value { Value }

pub spec fn field_resolves(
  database: Database,
  collections: [Collection],
  field: Source,
  key: Column,
) -> Bool {
  table =
    collections.find_where(collection => collection.name == field.collection) else return false
  slot = database.slots.get(table) else return false
  every document in collections[table].documents {
    resolves_below(database, slot, document, field.steps, key)
  }
}

// Whatever the steps lead to from `held` resolves. The layout is only asked which of an object's
// names are fields, since the others are keys that are data, and which paths are `integer`.
pub spec fn resolves_below(
  database: Database,
  slot: Slot,
  held: Value,
  steps: [Step],
  key: Column,
) -> Bool {
  decreases steps.size

  step = steps.first() else return value_resolves(database, slot, held, key)
  if step is :key {
    :object(members) = held else return true
    return every name, _ in members { is_field(slot, name) or has_cell(key, name) }
  }

  inner = slot_after(database, slot, step) else return false
  match (step, held) {
    (:item, :list(items)) => every item in items {
      resolves_below(database, inner, item, steps[1..], key)
    }
    (:member(name), :object(members)) => {
      member = members.get(name) else return true
      resolves_below(database, inner, member, steps[1..], key)
    }
    (:entry, :object(members)) => every name, member in members {
      is_field(slot, name) or resolves_below(database, inner, member, steps[1..], key)
    }
    else => true
  }
}

// A list stands for its items and a wrapper for what it wraps. No other object resolves. A value
// inside a misfit has no slot.
pub spec fn value_resolves(database: Database, slot: Slot?, held: Value, key: Column) -> Bool {
  match held {
    :null => true
    :list(items) => every item in items {
      value_resolves(database, item_slot(database, slot), item, key)
    }
    :object(members) => every name, wrapped in members {
      is_wrapper_name(name)
        and value_resolves(database, member_slot(database, slot, name), wrapped, key)
    }
    :text(text) if counts_as_number(slot, text) => is_id(:number(text), key)
    else => is_id(held, key)
  }
}

// Only a string that spells an integer plainly does, and only at a path that's `integer`.
pub spec fn counts_as_number(slot: Slot?, text: Str) -> Bool {
  slot is some(here) and here.decided_type is some(:integer) and sqlite.fits_integer(text)
}

pub spec fn item_slot(database: Database, slot: Slot?) -> Slot? {
  slot_after(database, try slot, :item)
}

pub spec fn member_slot(database: Database, slot: Slot?, name: Str) -> Slot? {
  record = try record_of(try slot)
  record.fields.get(name) else database.slots.get(try record.entries)
}

spec fn is_wrapper_name(name: Str) -> Bool {
  name is "$oid" | "$date" | "$uuid" or name.starts_with("$number")
}

// A merged column holds the values at all of its paths.
pub spec fn is_path_of(path: Source, column: Column) -> Bool {
  path == column.source or (column.merge is some(merge) and merge.paths.has(path))
}

// The column's path is the field's, and then only lists and wrappers. The field's own path doesn't
// end in one of those, or it would be just one of the field's shapes.
pub spec fn is_column_of(column: Source, field: Source) -> Bool {
  column.collection == field.collection
    and field.steps.is_prefix_of(column.steps)
    and (every at in field.steps.size..column.steps.size { is_packaging(column.steps[at]) })
    and not (field.steps.last() is some(step) and is_packaging(step))
}

spec fn is_packaging(step: Step) -> Bool {
  step is :item or (step is :member(name) and is_wrapper_name(name))
}

// The value is the very one that some cell of the key stands for, so "7" isn't 7.
pub spec fn is_id(held: Value, key: Column) -> Bool {
  any target in key.cells { key.column_type.value_of(target.text) == held }
}

pub spec fn has_cell(key: Column, text: Str) -> Bool {
  any target in key.cells { target.text == text }
}

pub spec fn is_field(slot: Slot, name: Str) -> Bool {
  record_of(slot) is some(record) and record.fields.has(name)
}

pub spec fn record_of(slot: Slot) -> Record? {
  :object(record) = try slot.homes.first_where(home => home is :object(_)) else return none
  record
}

pub spec fn slot_after(database: Database, slot: Slot, step: Step) -> Slot? {
  match step {
    :item => {
      :list(child) = try slot.homes.first_where(home => home is :list(_)) else return none
      database.slots.get(child)
    }
    :member(name) => (try record_of(slot)).fields.get(name)
    :entry => database.slots.get(try (try record_of(slot)).entries)
    :key => none
  }
}
