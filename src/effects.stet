// Says what each decision did, going by the finished tables.
import ./database { Database, Record }
import ./decisions { Decision }
import ./source { Source }

pub fn describe(database: Database, decision: Decision) -> List<Text> {
  match decision.action {
    :keys(object) => [keys_effect(database, object)]
    :fields(object) => [fields_effect(database, object)]
  }
}

fn record_at(database: Database, object: Source) -> read Record {
  database.slot_at(object)?.record() else panic("the decision's path was checked")
}

fn keys_effect(database: Database, object: Source) -> Text {
  table = database.tables[record_at(database, object).entries else panic("its names are data")]
  "its names are the keys of {table.row_count.with_noun("row", "rows")} in {table.name}"
}

fn fields_effect(database: Database, object: Source) -> Text {
  fields = record_at(database, object).fields.size.with_noun("field", "fields")
  prefix = "{object.path()}."
  misfits = database.misfit_count(entry => entry.path.starts_with(prefix))
  "its names are {fields}, and {misfits.with_noun("value", "values")} in them did not fit"
}
