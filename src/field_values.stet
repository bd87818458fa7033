// Finds all that the documents hold in a field, whatever its shape and wherever it was stored.
import ./column_type { integer_cell_for }
import ./database { Column, Database, Record, Slot }
import ./documents { Collection }
import ./resolving { field_resolves, has_cell, is_id, member_slot, resolves_below, value_resolves }
import ./source { Source, Step, is_wrapper }
import ./value { Value }

// `values` are those that a reference has to resolve. A list stands for its items and a wrapper
// for what it wraps, and nulls are left out. Strings that count as numbers are in `quoted` instead.
// `paths` are those of the slots that they go to. If the field is the keys of an object, it has
// just `keys`.
pub data FieldValues {
  values: List<read Value> = [],
  quoted: List<Str> = [],
  keys: List<Str> = [],
  paths: List<Text> = [],
}

pub spec fn FieldValues.are_in(self, key: Column) -> Bool {
  are_ids(@values, key)
    and (every digits in @quoted { is_id(:number(digits), key) })
    and every name in @keys { has_cell(key, name) }
}

spec fn are_ids(values: [read Value], key: Column) -> Bool {
  every held in values { is_id(held, key) }
}

// Finds the values of fields that are merged.
pub fn find_all(database: Database, collections: [Collection], fields: [Source]) -> FieldValues {
  claim every key: Column {
    result.are_in(key)
      == every field in fields { field_resolves(database, collections, field, key) }
  }

  var all = FieldValues {}
  for field in fields {
    FieldValues { values, quoted, keys, paths } = take find(database, collections, field)
    all.values.append(values)
    all.quoted.append(quoted)
    all.keys.append(keys)
    all.paths.append(paths)
  }

  all
}

// The database has to be the one that these collections were split into.
pub fn find(database: Database, collections: [Collection], field: Source) -> FieldValues {
  // No value is missed, and none is added.
  claim every key: Column {
    result.are_in(key) == field_resolves(database, collections, field, key)
  }

  table = collections.find_where(collection => collection.name == field.collection)
    else panic("a field is in a collection")
  var documents = List<read Value>()
  for document in collections[table].documents { documents.push(document) }
  follow(database, database.slots[table], documents, field.steps)
}

// Goes down from a slot and its values to those of the field.
fn follow(database: Database, slot: Slot, values: [read Value], steps: [Step]) -> FieldValues {
  claim every key: Column {
    result.are_in(key) == every held in values { resolves_below(database, slot, held, steps, key) }
  }

  step = steps.first() else {
    var found = FieldValues {}
    for at, held in values {
      invariant every key: Column {
        found.are_in(key)
          == every done in values[..at] { value_resolves(database, slot, done, key) }
      }

      add_values(edit found, database, slot, held)
    }

    add_paths(edit found.paths, database, slot)
    return found
  }

  inner = match (step, slot.record()) {
    (:item, _) => items_of(values)
    (:member(name), _) => members_of(values, name)
    (:entry, some(record)) => entries_of(values, record)
    (:key, some(record)) => return FieldValues { keys: keys_of(values, record) }
    (:entry | :key, none) => panic("each step to a field has a home")
  }

  inner_slot = database.slot_after(slot, step) else panic("each step to a field has a home")
  follow(database, inner_slot, inner, steps[1..])
}

spec fn holds(values: [read Value], sought: Value) -> Bool {
  any held in values { identical(held, sought) }
}

spec fn has_item(held: Value, sought: Value) -> Bool {
  held is :list(items) and any item in items { identical(item, sought) }
}

spec fn has_entry(held: Value, record: Record, sought: Value) -> Bool {
  held is :object(members)
    and any name, member in members { not record.fields.has(name) and identical(member, sought) }
}

pub fn items_of(values: [read Value]) -> List<read Value> {
  claim every sought: Value {
    holds(result, sought) == any held in values { has_item(held, sought) }
  }

  var inner = List<read Value>()
  for held in values {
    :list(items) = held else continue
    for item in items { inner.push(item) }
  }

  inner
}

pub fn members_of(values: [read Value], name: Str) -> List<read Value> {
  claim every sought: Value {
    holds(result, sought) == any held in values {
      held is :object(members) and members.get(name) is some(member) and identical(member, sought)
    }
  }

  var inner = List<read Value>()
  for held in values {
    :object(members) = held else continue
    if members.get(name) is some(member) { inner.push(member) }
  }

  inner
}

pub fn entries_of(values: [read Value], record: Record) -> List<read Value> {
  claim every sought: Value {
    holds(result, sought) == any held in values { has_entry(held, record, sought) }
  }

  var inner = List<read Value>()
  for held in values {
    :object(members) = held else continue
    for name, member in members {
      if not record.fields.has(name) { inner.push(member) }
    }
  }

  inner
}

spec fn has_member(held: Value, name: Str) -> Bool {
  held is :object(members) and members.has(name)
}

fn keys_of(values: [read Value], record: Record) -> List<Str> {
  claim every name: Text {
    result.has(name)
      == (not record.fields.has(name) and any held in values { has_member(held, name) })
  }

  var keys = List<Str>()
  for held in values {
    :object(members) = held else continue
    spec before = keys
    for name, _ in members {
      invariant every other: Text {
        keys.has(other)
          == (before.has(other)
            or (not record.fields.has(other) and members.has(other) and not _rest.has(other)))
      }

      if not record.fields.has(name) { keys.push(name) }
    }
  }

  keys
}

fn add_values(edit found: FieldValues, database: Database, slot: read Slot?, held: read Value) {
  from held
  claim every key: Column {
    found.are_in(key) == ((old found).are_in(key) and value_resolves(database, slot, held, key))
  }

  match held {
    :null => {}
    :list(items) => {
      inner = slot_of_items(database, slot)
      for item in items { add_values(edit found, database, inner, item) }
    }
    :object(members) if members.all((name, _) => is_wrapper(name)) => {
      for wrapper, wrapped in members {
        invariant every key: Column {
          found.are_in(key)
            == ((old found).are_in(key) and every name, done in members {
              _rest.has(name)
                or value_resolves(database, member_slot(database, slot, name), done, key)
            })
        }

        add_values(edit found, database, slot_of_member(database, slot, wrapper), wrapped)
      }
    }
    :text(digits)
        if slot is some(here) and here.is_integer() and integer_cell_for(held) is not none => {
      found.quoted.push(digits)
    }
    else => found.values.push(held)
  }
}

fn slot_of_items(database: Database, slot: read Slot?) -> read Slot? {
  from database, slot

  database.slot_after(try slot, :item)
}

// A wrapper's name may have been taken for a key that's data.
fn slot_of_member(database: Database, slot: read Slot?, name: Str) -> read Slot? {
  from database, slot

  record = try (try slot).record()
  record.fields.get(name) else database.slots[try record.entries]
}

fn add_paths(edit paths: List<Text>, database: Database, slot: Slot) {
  paths.push(slot.path)
  for home in slot.homes {
    match home {
      :column(_) => {}
      :list(child) => add_paths(edit paths, database, database.slots[child])
      :object(record) => for name, inner in record.fields {
        if is_wrapper(name) { add_paths(edit paths, database, inner) }
      }
    }
  }
}
