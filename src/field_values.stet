// Finds all that the documents hold in a field, whatever its shape and wherever it was stored.
import ./database { Database, Slot }
import ./documents { Collection }
import ./source { Source, Step, is_wrapper }
import ./value { Value }

// `values` are those that a reference has to resolve. A list stands for its items and a wrapper
// for what it wraps, and nulls are left out. `paths` are those of the slots that they go to.
pub data FieldValues { values: List<read Value> = [], paths: List<Text> = [] }

// The database has to be the one that these collections were split into.
pub fn find(database: Database, collections: [Collection], field: Source) -> FieldValues {
  table = collections.find_where(collection => collection.name == field.collection)
    else panic("a field is in a collection")
  var documents = List<read Value>()
  for document in collections[table].documents { documents.push(document) }
  follow(database, database.slots[table], documents, field.steps)
}

// Goes down from a slot and its values to those of the field.
fn follow(database: Database, slot: Slot, values: [read Value], steps: [Step]) -> FieldValues {
  step = steps.first() else {
    var found = FieldValues {}
    for held in values { add_values(edit found.values, held) }
    add_paths(edit found.paths, database, slot)
    return found
  }

  // Keys have only one shape, and every one of them is a cell.
  if step is :key { return FieldValues {} }

  var inner = List<read Value>()
  for home in slot.homes {
    match (step, home) {
      (:item, :list(child)) => {
        for held in values {
          :list(items) = held else continue
          for item in items { inner.push(item) }
        }

        return follow(database, database.slots[child], inner, steps[1..])
      }
      (:member(name), :object(record)) => {
        for held in values {
          :object(members) = held else continue
          if members.get(name) is some(member) { inner.push(member) }
        }

        return follow(database, record.fields[name], inner, steps[1..])
      }
      (:entry, :object(record)) => {
        for held in values {
          :object(members) = held else continue
          for name, member in members {
            if not record.fields.has(name) { inner.push(member) }
          }
        }

        child = record.entries else break
        return follow(database, database.slots[child], inner, steps[1..])
      }
      else => {}
    }
  }

  panic("each step to a field has a home")
}

fn add_values(edit values: List<read Value>, held: read Value) {
  from held

  match held {
    :null => {}
    :list(items) => for item in items { add_values(edit values, item) }
    :object(members) if members.all((name, _) => is_wrapper(name)) => {
      for _, wrapped in members { add_values(edit values, wrapped) }
    }
    else => values.push(held)
  }
}

fn add_paths(edit paths: List<Text>, database: Database, slot: Slot) {
  paths.push(slot.path)
  for home in slot.homes {
    match home {
      :column(_) => {}
      :list(child) => add_paths(edit paths, database, database.slots[child])
      :object(record) => for name, inner in record.fields {
        if is_wrapper(name) { add_paths(edit paths, database, inner) }
      }
    }
  }
}
