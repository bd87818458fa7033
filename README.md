# doctables

Moves nested JSON documents whose shape has drifted into relational tables for SQLite, and loses nothing on the way. It surveys the whole export, flattens objects into columns, and makes child tables of lists and of objects whose keys are data, such as dates. It picks column types, declares references between collections and points out likely renames.

## Using it

    stet build -o tmp/doctables

    tmp/doctables convert example --out tmp/db
    cat tmp/db/report.txt
    cat tmp/db/schema.sql tmp/db/rows.sql | sqlite3 tmp/app.db
    sqlite3 tmp/app.db 'SELECT _key, value FROM users_visits'

    tmp/doctables rebuild tmp/db --out tmp/documents

`convert` takes files, or folders of `.json`, `.jsonl` and `.ndjson` files. Each file is a collection, and holds a JSON list of documents, or documents one after another, as `mongoexport` writes them. A whole database in one document, as Firebase exports it, works too. The output folder has to be new or empty.

| Output | What it holds |
|-|-|
| `report.txt` | The values that did not fit, the references that were and weren't declared, likely renames, and where each field went |
| `schema.sql`, `rows.sql` | The table definitions and the rows, for SQLite |
| `tables/NAME.csv` | The same rows. An empty cell is NULL, and `""` is the empty string |
| `overflow.jsonl` | All that the tables can't show, by table, row and path |

Every table has a `_row` number. A child table also has its `_parent`'s, and an item's `_position` or an entry's `_key`.

A NULL, or having no child rows, stands for whichever of missing, null and empty is commonest in that field. The table `_layout` records which, and each exception has a line in the overflow file. So does each value that did not fit, and its line has a `misfit` that says why.

`rebuild` reads only `tables/` and `overflow.jsonl`, and writes a `.jsonl` file for each collection. Members of an object may come back in another order.

The exit code is 0 even if some values did not fit, 1 for invalid JSON or other unusable input, 2 for a wrong command line or a file that can't be read, and 3 if the output can't be written.

The export is held in memory. One of 117 MB and 600,000 documents took 6 seconds and 1.6 GB.

## How far it's checked

**Proved:**
- A value that's put in a cell reads back from that cell unchanged. A string value goes in as it is, and never into a numeric or boolean column. That SQLite then keeps it unchanged is only tested.
- A reference passes its check only if each cell of its columns is in exactly one row of the key, and has the key's type, and only if each value that was found for the field in the documents is one of the key's, so that none is an object. Finding a field's columns and values, refusing a field that has misfits, keeping a reference whose values all resolve, and writing the foreign keys are only tested.

**Checked on every run:** before `convert` saves anything, it rebuilds every document from the text of the CSV and overflow files, and compares it with the original. If one differed, it would stop and save nothing.

**Only tested:**
- Reading JSON without losing anything.
- The SQL. A script loads awkward and random exports with `sqlite3`, and rebuilds the documents from the database with separate code.
- The report, and the guesses about types, keys, references and renames. NOTES.md has their rules.
- That nothing is overwritten, and that a kill, a power loss or a failing disk leaves the output of `convert` whole or absent.
