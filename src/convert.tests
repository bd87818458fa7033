import random
import ./conversions { section_of }
import ./samples { Sample, collections_of, rebuilt_from }
import ./value { Value }

// Adds the path of each value in a document, both as if its names were fields and as if they were
// data.
fn add_paths(edit paths: Set<Source>, held: Value, path: Source) {
  paths.add(path)
  if path.steps.size >= 4 { return }
  match held {
    :list(items) => for item in items { add_paths(edit paths, item, path.then(:item)) }
    :object(members) => for name, member in members {
      paths.add(path.then(:key))
      add_paths(edit paths, member, path.then(:member(name)))
      add_paths(edit paths, member, path.then(:entry))
    }
    else => {}
  }
}

table Line | text: Str {
  name     | "merge FIRST as NAME"
  merge    | "merge FIRST BESIDE as NAME"
  keys     | "keys FIRST"
  fields   | "fields FIRST"
  refer    | "refer FIRST to OTHER"
  norefer  | "norefer FIRST"
  integer  | "integer FIRST"
}

type FewSamples = List<(Sample, Bool)> where it.size <= 6

// A line that's refused is left out, so that the rest build up. `convert` checks the round trip.
test "any decisions are listed or refused, and the documents come back" (
  samples: FewSamples,
  seed: Int,
) {
  collections = collections_of(samples)
  var rng = random.new(seed), found = Set<Source>(), kept = List<Text>()
  for one in collections {
    for document in one.documents {
      add_paths(edit found, document, Source { collection: one.name })
    }
  }

  paths = found.keys()
  for attempt in 0..12 {
    first = rng.choice(paths) else return
    beside = paths.filter(path => path.row() == first.row())
    line = (try rng.choice(Line.all)).text
      .replace("FIRST", first.path())
      .replace("BESIDE", (try rng.choice(beside)).path())
      .replace("OTHER", (try rng.choice(paths)).path())
      .replace("NAME", "n{attempt}")
    conversion = convert(collections, decisions.parse((kept + [line]).join("\n"))) catch _ {
      continue
    }

    kept.push(line)
    expect rebuilt_from(conversion.tables) == collections
    listed = section_of(conversion, "Decisions")
    for at, text in kept {
      expect listed[(try listed.find("line {at + 1}: {text}")) + 1].starts_with("  ")
    }
  }
}
