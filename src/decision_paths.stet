// Checks that each path of a decision leads to a value that the decision can use.
import ./database { Database, Slot }
import ./decisions { Action, BadDecision, Decision }
import ./documents { Collection }
import ./field_values
import ./source { Source, is_wrapper }
import ./value { Value }

// The database has to be the survey of these collections, with these decisions. It needs no rows.
pub fn check(database: Database, collections: [Collection], decisions: [Decision]) {
  for decision in decisions {
    for path in decision.paths() {
      if problem_with(database, collections, decisions, decision, path) is some(reason) {
        fail BadDecision { line: decision.line, reason }
      }
    }
  }
}

fn problem_with(
  database: Database,
  collections: [Collection],
  decisions: [Decision],
  decision: Decision,
  path: Source,
) -> Text? {
  unusable = "no document has {usable_phrase(decision)} at {path.path()}"
  too_deep = "{path.path()} is too deep for the tables"
  table = collections.find_where(collection => collection.name == path.collection)
    else return "{unusable}, since there's no such collection"
  var values = List<read Value>(), slot: read Slot = database.slots[table]
  for document in collections[table].documents { values.push(document) }
  for depth, step in path.steps {
    if step is :item {
      values = field_values.items_of(values)
      if values.is_empty() { return unusable }
      slot = database.slot_after(slot, step) else return too_deep
      continue
    }

    if not values.any(has_names) { return unusable }
    record = slot.record() else return too_deep
    object = path.cut_to(depth)
    if step is :member(name) {
      values = field_values.members_of(values, name)
      if values.is_empty() { return unusable }
      slot = record.fields.get(name)
        else return "{unusable}, since that name is part of {object.path()}.*{cause(decisions, object)}"
    } else {
      child = record.entries
        else return "{unusable}, since the names in {object.path()} are fields{cause(decisions, object)}"
      if step is :key {
        is_last = depth == path.steps.size - 1
        return if is_last and decision.action is :refer(_, _) | :norefer(_) {
          none
        } else {
          unusable
        }
      }

      values = field_values.entries_of(values, record)
      slot = database.slots[child]
    }
  }

  match decision.action {
    :merge(_, _) | :integer(_) => if values.any(held => held.is_scalar()) { none } else { unusable }
    :refer(_, _) | :norefer(_) => if values.any(may_hold_id) { none } else { unusable }
    :keys(_) | :fields(_) => {
      if not values.any(has_names) { return unusable }
      if slot.record() is none { too_deep } else { none }
    }
  }
}

fn cause(decisions: [Decision], object: Source) -> Text {
  about = [Action.keys(object), :fields(object)]
  decision = decisions.first_where(other => about.has(other.action)) else return ""
  ", by line {decision.line}"
}

fn usable_phrase(decision: Decision) -> Str {
  match decision.action {
    :merge(_, _) | :refer(_, _) | :norefer(_) | :integer(_) => "a string, a number or a boolean"
    :keys(_) | :fields(_) => "an object with names"
  }
}

fn has_names(held: Value) -> Bool { held is :object(members) and not members.is_empty() }

fn may_hold_id(held: Value) -> Bool {
  match held {
    :list(items) => items.any(may_hold_id)
    :object(members) => members.any((name, member) => is_wrapper(name) and may_hold_id(member))
    else => held.is_scalar()
  }
}
