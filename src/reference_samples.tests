// Exports and helpers that the tests of references share.
import ./conversions { converted, section_of }
import ./convert { Conversion }
import ./database { Database }
import ./reference_search { propose }
import ./references { Proposal }
import ./samples { export }
import ./split { split }

// Returns the guesses, before they're checked. A "?" marks what's only possible.
pub fn proposed(sources: [Str]) -> List<Text> {
  database = split(export(sources))
  proposals = propose(database)
  proposals.likely.map(proposal => describe(database, proposal))
    + proposals.possible.map(proposal => "{describe(database, proposal)}?")
}

fn describe(database: Database, proposal: Proposal) -> Text {
  "{proposal.fields.map(field => field.path()).join(" + ")} > {database.column(proposal.key).source.path()}"
}

pub const three_users = `users {"id":1,"email":"a@x"} {"id":2,"email":"b@x"} {"id":3,"email":"c@x"}`

pub const two_users = `{"id":"u1"} {"id":"u2"}`

pub fn convert_posts(posts: Str, users: Str = two_users, decided: Str = "") -> Conversion {
  converted(["users {users}", "posts {posts}"], decided)
}

pub fn foreign_key_count(conversion: Conversion) -> Int {
  conversion.schema.count(`REFERENCES "users"`)
}

// Returns whether the report has a misfit in the field, or in its lists and wrappers.
pub fn has_misfit_in(conversion: Conversion, field: Str) -> Bool {
  section_of(conversion, "Values that did not fit").any(line => {
    line
      .replace("[]", "")
      .replace(".$oid", "")
      .replace(".$uuid", "")
      .starts_with("{field.replace("[]", "")}: ")
  })
}

pub type SmallId = Int where 1 <= it <= 4

// What a document may hold in a field that refers to `two_users`.
pub type IdShape = leaf(IdSample) | list(List<IdShape>) | wrapped(Wrapper, IdShape)

pub type Wrapper = oid | uuid
pub type Meaning = resolves | need_not_resolve | dangles | object

pub table IdSample | source: Str                  | meaning: Meaning {
  first            | `"u1"`                       | :resolves
  second           | `"u2"`                       | :resolves
  null             | "null"                       | :need_not_resolve
  empty            | `{}`                         | :need_not_resolve
  gone             | `"gone"`                     | :dangles
  number           | "7"                          | :dangles
  broken           | `"\ud83d"`                   | :dangles
  record           | `{"id":"u2","of":[{"n":1}]}` | :object
  hollow           | `{"id":null}`                | :object
  keyed            | `{"7":"u1","8":"u2"}`        | :object
  mixed            | `{"$oid":"u1","karma":3}`    | :object
}

// A second kind of value is a misfit until there are ten of it.
pub table Copies | count: Int {
  one            | 1
  nine           | 9
  ten            | 10
  twenty         | 20
}

// No more than this, so that the ids which every export starts with stay a tenth of the field.
pub type Drift = List<(IdShape, Copies)> where it.size <= 4

pub fn IdShape.json(self) -> Text {
  match self {
    :leaf(leaf) => leaf.source
    :list(items) => "[" + items.map(item => item.json()).join(",") + "]"
    :wrapped(wrapper, inner) => "\{\"${wrapper.name}\":{inner.json()}}"
  }
}

pub fn IdShape.count(self, meaning: Meaning) -> Int {
  match self {
    :leaf(leaf) => if leaf.meaning == meaning { 1 } else { 0 }
    :list(items) => items.sum(item => item.count(meaning))
    :wrapped(_, inner) => inner.count(meaning)
  }
}
