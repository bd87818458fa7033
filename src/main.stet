// The doctables command. This is the only module that reads or writes files.
import cli
import error
import file_trees
import io
import system
import ./convert
import ./decisions
import ./documents { Collection }
import ./files { Files }
import ./rebuild

// Files are only ever read, or saved as a new folder that replaces nothing.
claim never uses files except [
  io.stat,
  io.list,
  io.reader,
  io.Reader.read_all,
  io.read_text,
  file_trees.save_tree_with,
  file_trees.TreeWriter.add_file,
]

claim before file_trees.save_tree_with(_, options, _) { not options.replace_target }

// Moves nested JSON documents into relational tables, and back.
type Command =
  | convert(export: Exports, Options)  // turn JSON files, or folders of them, into tables
  | rebuild(folder: cli.File, Output)  // turn the folder that convert wrote back into documents

type Exports = List<cli.File> where it.size > 0

data Output {
  out: cli.File,  // the folder to write, which has to be new or empty
}

data Options {
  out: cli.File,         // the folder to write, which has to be new or empty
  decisions: cli.File?,  // a file of lines that merge fields and overrule the guesses
}

Command is cli.Cli
Options is cli.Cli { out as "-o --out FOLDER", decisions as "--decisions FILE" }
Output is cli.Cli { out as "-o --out FOLDER" }

// Input that was read, and can't be used.
data BadInput { message: Text }

fn read_export(named: [cli.File]) -> List<Collection> {
  var collections = List<Collection>()
  for file in named {
    path = file.path()
    if io.stat(path)?.kind != :folder {
      add_collection(edit collections, path, file.text())
      continue
    }

    count_before = collections.size
    for entry in io.list(path) {
      if entry.name.starts_with(".") { continue }
      shown = "{file.text().trim_suffix("/")}/{entry.name}"
      if entry.stat.kind is :folder or documents.split_file_name(entry.name).1 is none {
        io.print_error("doctables: skipped {shown}, which isn't a .json, .jsonl or .ndjson file")
      } else {
        add_collection(edit collections, "{path}/{entry.name}", shown)
      }
    }

    if collections.size == count_before {
      fail BadInput { message: "{file.text()} has no .json, .jsonl or .ndjson files" }
    }
  }

  collections
}

fn add_collection(edit collections: List<Collection>, path: Path, shown: Str) {
  file_name = shown.cut_last('/').1 else shown
  contents = io.reader(path).read_all()
  collection = documents.parse_collection(file_name, contents) catch e {
    fail BadInput { message: "{shown}: line {e.line}: {e.reason}" }
  }

  if collections.any(other => other.name == collection.name) {
    fail BadInput { message: "{shown}: there's already a collection named {collection.name}" }
  }

  collections.push(collection)
}

// The folder appears whole or not at all, and never replaces anything.
fn save_folder(path: Path, contents: Files) {
  options = system.TreeOptions {
    max_total_bytes: Size.largest(),
    max_entries: Size.largest(),
    mode: 0o666,
    allow_empty_target: true,
    allow_control_chars: true,
  }

  file_trees.save_tree_with(path, options, tree => {
    for name, text in contents { tree.add_file(name, add => add(text)) }
  })
}

fn run_convert(export: [cli.File], decisions_file: cli.File?, out: Path) {
  // What's saved is the text that `convert` checked, against the documents that were read.
  claim before save_folder(_, contents) {
    any convert.convert(collections, _) returned conversion {
      conversion.is_saved_as(contents)
        and any read_export(_) returned found { identical(collections, found) }
    }
  }

  claim if succeeds { save_folder returned _ }

  conversion = {
    decided = if decisions_file is some(file) {
      decisions.parse(io.reader(file.path()).read_all())
    } else {
      []
    }

    convert.convert(read_export(export), decided)
  } catch decisions.BadDecision(bad) {
    file = decisions_file else panic("only a decision is refused")
    fail BadInput { message: "{file.text()}: line {bad.line}: {bad.reason}" }
  }

  summary = copy conversion.summary
  save_folder(out, conversion.into_files())
  Console.print(summary)
}

fn run_rebuild(folder: Path, out: Path) {
  database = files.decode(name => {
    io.read_text(folder.inside(name) else fail BadInput { message: "{name} isn't in the folder" })
  })

  var output = Files()
  for (name, lines) in rebuild.json_lines(database).into_list() { output["{name}.jsonl"] = lines }
  save_folder(out, output)
  Console.print("Rebuilt {database.document_count().with_noun("document", "documents")}.")
}

fn save_failure_message(failure: error.Error) -> Text {
  if failure.code == "exists" {
    "{failure.subject} already exists, so name a new or empty folder"
  } else {
    "can't write the output: {failure.detail()}"
  }
}

fn report_error(exit_code: u8, message: Str) -> u8 {
  io.report(exit_code, "doctables: {system.unquoted_line(message)}")
}

fn main() -> u8 {
  command = cli.read<Command>("doctables", reject_repeats: true) catch e { return cli.report(e) }
  {
    match command {
      :convert(export, options) => run_convert(export, options.decisions, options.out.path())
      :rebuild(folder, output) => run_rebuild(folder.path(), output.out.path())
    }
  } catch e {
    return match e {
      BadInput(bad) => report_error(1, bad.message)
      rebuild.Damaged(damaged) => report_error(1, damaged.reason)
      io.Error(unread) => report_error(2, "{unread.unquoted()}")
      error.Error(unsaved) => report_error(3, save_failure_message(unsaved))
    }
  }

  0
}
