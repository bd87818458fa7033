// Guesses which fields refer to which collections, by weighing what their names say against what
// their cells hold. references.stet checks each guess.
import ./database { ColumnId, Database }
import ./field_columns { are_columns_of, fields_of }
import ./reference_cells { FieldCells }
import ./reference_keys { Key, Targets }
import ./reference_names { FieldName, Match }
import ./references { Proposal }

// A possible reference has too little evidence to be declared, even if it resolves.
pub data Proposals { likely: List<Proposal> = [], possible: List<Proposal> = [] }

// Fields that are merged count as one, and any of their names may be the evidence.
data Field { names: List<FieldName>, cells: FieldCells, is_key: Bool }

type Guess = nothing | likely(ColumnId) | possible(List<ColumnId>)

// A field's matches, as the better ones beat the others.
data Contest { leading: List<Match>, beaten: List<Match> = [] }

pub fn propose(database: Database) -> Proposals {
  // A column is judged by the whole of each field that it came from.
  claim every proposal in result.likely {
    are_columns_of(database, proposal.columns, proposal.fields)
  }

  targets = reference_keys.find(database)
  var proposals = Proposals {}
  for columns in field_columns.group_by_field(database) {
    fields = fields_of(database, columns)
    field = Field {
      names: fields.map(source => FieldName.new(database, targets, source, columns)),
      cells: FieldCells { database, columns },
      is_key: targets.keys.any(key => key.is_credible and columns.has(key.id)),
    }

    match field.guess(targets) {
      :nothing => {}
      :likely(key) => proposals.likely.push(Proposal { fields, columns, key })
      :possible(keys) => for key in keys {
        proposals.possible.push(Proposal { fields, columns, key })
      }
    }
  }

  proposals
}

// The values alone count only if the name leads nowhere. Small numbers match by chance all the
// time, so they need a suffix such as `_id` to be tried at all, and they're never enough.
fn Field.guess(self, targets: Targets) -> Guess {
  if not @cells.can_be_ids() { return :nothing }
  are_distinctive = @cells.are_distinctive()
  var matches = List<Match>(), unnamed = List<read Key>()
  for key in targets.keys {
    if not @can_refer_to(key) { continue }
    for name in @names {
      if name.match_to(key) is some(found) {
        matches.push(found)
      } else if are_distinctive or (not @is_key and name.has_suffix_for(key)) {
        unnamed.push(key)
      }
    }
  }

  named = @keys_by_name(matches, targets)
  if not named.is_empty() { return @choose(named, is_enough: true) }
  unnamed.retain(key => @is_suggested_by_values(key))
  @choose(unnamed, is_enough: are_distinctive)
}

fn Field.can_refer_to(self, key: Key) -> Bool {
  are_keys_of_one_table = @is_key and @cells.columns[0].table == key.id.table
  not key.titles.is_empty() and not are_keys_of_one_table and not @cells.are_copy_of(key)
}

// The names are settled before the values are counted, or a missing id would move the reference.
fn Field.keys_by_name(self, take matches: List<Match>, targets: Targets) -> List<read Key> {
  from matches

  if matches.is_empty() { return [] }
  var contest = Contest { leading: matches }

  // Every collection competes for the name, whether or not it has a key to offer.
  fits = contest.leading.map(found => found.fit)
    + @names.filter_map(name => name.keyless_fit(targets, @cells.columns))
  best_fit = fits.max()
  contest.keep(found => best_fit == found.fit)

  // Then each collection's keys do.
  ranks = @best_id_ranks(contest.leading)
  contest.keep(found => found.id_rank >= (ranks.get(found.key.collection) else 0))
  contest.drop_implausible(@cells)

  // Of what's left, a collection's own name beats a related one.
  if contest.leading.any(found => found.is_same_name) { contest.keep(found => found.is_same_name) }
  var winners = List<read Key>()
  for found in contest.leading { winners.push(found.key) }
  winners
}

// For each collection in which the field fits several keys, returns the best rank of one that holds
// any of its values.
fn Field.best_id_ranks(self, matches: [Match]) -> Map<Size, Int> {
  var counts = Map<Size, Int>(), ranks = Map<Size, Int>()
  for found in matches { counts.increment(found.key.collection) }
  for found in matches {
    collection = found.key.collection
    if counts[collection] == 1 or found.id_rank <= (ranks.get(collection) else 0) { continue }
    if @cells.have_any_in(found.key) { ranks[collection] = found.id_rank }
  }

  ranks
}

fn Contest.keep(edit self, is_kept: fn(Match) -> Bool) {
  @beaten.append(@leading.filter(found => not is_kept(found)))
  @leading.retain(found => is_kept(found))
}

// A match that leads is worth a line in the report if it's plausible, or if it beat one that is.
fn Contest.drop_implausible(edit self, cells: FieldCells) {
  if @beaten.any(found => is_plausible(found, cells)) { return }
  @leading.retain(found => is_plausible(found, cells))
}

// A name like user_id is plausible even if nothing resolves.
fn is_plausible(found: Match, cells: FieldCells) -> Bool {
  (found.is_same_name and found.has_suffix) or cells.are_mostly_in(found.key)
}

fn Field.is_suggested_by_values(self, key: Key) -> Bool {
  // Names repeat across collections by chance.
  if not key.is_credible or key.word == "name" { return false }

  // One collection's key only refers to another's if the other has more, or two with the same ids
  // would each refer to the other.
  not (@is_key and @cells.have_as_many_values_as(key)) and @cells.are_mostly_in(key)
}

// Of keys with equal evidence, the one that has the most values wins. It's only possible if that
// evidence isn't enough, or if another collection's has as many.
fn Field.choose(self, keys: [read Key], is_enough: Bool) -> Guess {
  hits = keys.map(key => @cells.count_in(key))
  most = hits.max() else return :nothing
  var best = List<read Key>()
  for at, key in keys {
    if hits[at] == most { best.push(key) }
  }

  best.sort_by(key => not @cells.have_type_of(key))
  has_rival = best.any(key => key.collection != best[0].collection)
  if is_enough and not has_rival { return :likely(best[0].id) }
  :possible(Set.of(best.map(key => key.id)).keys())
}
