# doctables

Moves nested JSON documents whose shape has drifted into relational tables for SQLite, and loses nothing on the way. It surveys the whole export, flattens objects into columns, and makes child tables of lists and of objects whose keys are data, such as dates. It picks column types, declares references between collections and points out likely renames.

## Using it

    stet build -o tmp/doctables

    tmp/doctables convert example --out tmp/db
    cat tmp/db/report.txt
    cat tmp/db/schema.sql tmp/db/rows.sql | sqlite3 tmp/app.db
    sqlite3 tmp/app.db 'SELECT _key, value FROM users_visits'

    tmp/doctables rebuild tmp/db --out tmp/documents

`convert` takes files, or folders of `.json`, `.jsonl` and `.ndjson` files. Each file is a collection, and holds a JSON list of documents, or documents one after another, as `mongoexport` writes them. A whole database in one document, as Firebase exports it, works too. The output folder has to be new or empty.

| Output | What it holds |
|-|-|
| `report.txt` | The values that did not fit, the references that were and weren't declared, likely renames, and where each field went |
| `schema.sql`, `rows.sql` | The table definitions and the rows, for SQLite |
| `tables/NAME.csv` | The same rows. An empty cell is NULL, and `""` is the empty string |
| `overflow.jsonl` | All that the tables can't show, by table, row and path |

Every table has a `_row` number. A child table also has its `_parent`'s, and an item's `_position` or an entry's `_key`.

A NULL, or having no child rows, stands for whichever of missing, null and empty is commonest in that field. The table `_layout` records which, and each exception has a line in the overflow file. So does each value that did not fit, and its line has a `misfit` that says why.

`rebuild` reads only `tables/` and `overflow.jsonl`, and writes a `.jsonl` file for each collection. Members of an object may come back in another order.

The exit code is 0 even if some values did not fit, 1 for invalid JSON or other unusable input, 2 for a wrong command line or a file that can't be read, and 3 if the output can't be written.

The export is held in memory. One of 117 MB and 600,000 documents took 6 seconds and 1.6 GB. The time grows with the square of the number of collections: 1,000 files took 6 seconds, and 4,000 took two minutes.

## How far it's checked

### Checked on every run

`convert` reads back the text that it's about to save. If any of these fails, it stops with exit code 101 and saves nothing.

- Every document is rebuilt from the CSV and overflow files, and equals the original.
- `schema.sql` has just the tables, columns, types and constraints that were worked out for it.
- `rows.sql` fills those tables with the same rows as the CSV files, once each literal is read for its column's type.

It's proved that nothing is saved without these checks, that what's saved is the text that passed, and that the first passes only if every document matches. That the checks always pass is only tested. So are the two readers of SQL, which stand in for SQLite and are tried on wrong answers.

### Proved

| What | Where the proof stops |
|-|-|
| A value that's put in a cell reads back from that cell unchanged. A string value goes in as it is, and never into an INTEGER, REAL or BOOLEAN column. | Keys that are data, such as "7", may be INTEGER. |
| No saved cell is one that SQLite would alter. An INTEGER is the plain spelling of a 64-bit integer. A REAL is exactly the number that its nearest double prints as, within the limits in NOTES.md, so two different numbers never become one. No DATE or TIMESTAMP reads as a number. | It goes by `src/sqlite.stet`, a description of SQLite, and by Stet's own reading and printing of numbers. That SQLite acts as described, and reads 17 digits as the right double, is only tested. So is choosing the narrowest type. |
| A column is given a foreign key just if a reference that passed covers it, and the key is UNIQUE. | Writing that as SQL is checked on every run. A child table's link to its parent is only tested. |
| For each of those foreign keys in `schema.sql`, every cell of the column is in exactly one row of the key, and has its type. So does every value that the documents hold in the field, in any lists and wrappers, and none is another object. | `src/resolving.stet` says what a field's values are, apart from the code that finds them. Which names are keys that are data is a guess, and an id that's taken for a field's name isn't checked. It doesn't look inside an object that repeats a name, or has a NUL or half a surrogate pair in one. Those are misfits, and refusing a field for misfits is only tested. |
| A proposed reference to a unique key, whose cells and values all resolve, is declared unless it's refused for misfits. | A cell resolves only if its column has the key's type. Choosing those types, proposing the reference with all of the field's columns, and counting misfits are only tested. |
| Files are written only by saving a folder, with replacing turned off. | Stet's library does the saving. |

### Only tested

- Reading JSON without losing anything, and the `rebuild` command's writing of it. The checks above start from the documents as they were read.
- That `rebuild` refuses files that are cut short, or have lost or gained rows. It can't tell that a cell was edited or emptied.
- That the real SQLite loads the SQL. A script loads awkward and random exports with `sqlite3`, and rebuilds the documents from the database with separate code. It's skipped where `sqlite3` isn't installed.
- That each value is in a cell or is marked as a misfit, and that the report counts the misfits.
- The rest of the report, and the guesses about types, keys, references and renames. NOTES.md has their rules.
- That an existing folder is refused unless it's empty, and that a kill, a power loss or a failing disk leaves either command's output whole or absent.
