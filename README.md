# doctables

doctables moves a project's JSON documents into relational tables for SQLite. It's meant for an export whose shape has drifted over the years, so that a field may be missing, renamed, or a string in one document and a number in the next.

It reads the whole export, turns nested objects into columns, and makes child tables of lists and of objects whose keys are really data, such as dates. It picks column types, declares references between collections and points out likely renames. Whatever doesn't fit goes into an overflow file, so you can always get every document back.

## Converting an export

Build the program, and convert the small export in `example/`:

    stet build -o tmp/doctables
    tmp/doctables convert example --out tmp/db

It prints a summary, and `tmp/db/report.txt` has the details:

    9 documents became 18 rows in 6 tables. 2 values did not fit.
    1 reference declared, 1 not declared, 1 likely rename.

Load the tables into SQLite, and query one:

    cat tmp/db/schema.sql tmp/db/rows.sql | sqlite3 tmp/app.db
    sqlite3 tmp/app.db 'SELECT _key, value FROM users_visits'

Each user's `visits` was an object with dates for keys, and those are now rows:

    2023-03-01|4
    2023-03-02|1
    2025-05-02|9

To get the documents back, as a `.jsonl` file for each collection, run:

    tmp/doctables rebuild tmp/db --out tmp/documents

`rebuild` reads only `tables/` and `overflow.jsonl`. The members of an object may come back in another order.

### What goes in

`convert` takes files, or folders of `.json`, `.jsonl` and `.ndjson` files. Each file is a collection. It holds a JSON list of documents, or documents one after another, as `mongoexport` writes them. A whole database in one document, as Firebase exports it, works too.

### What comes out

The output folder has to be new or empty. It gets these files:

- `report.txt` lists the values that did not fit, the references that were and weren't declared, the likely renames, and where each field went.
- `schema.sql` and `rows.sql` define and fill the tables.
- `tables/NAME.csv` has the same rows. An empty cell is NULL, and `""` is the empty string.
- `overflow.jsonl` has all that the tables can't show, by table, row and path.

Every table has a `_row` number. A child table also has its `_parent`'s, and an item's `_position` or an entry's `_key`.

A value that doesn't fit, such as the example's `"two"` among quantities that are numbers, is called a misfit. It has a line in the overflow file, whose `misfit` says why.

A NULL, or having no child rows, stands for whichever of missing, null and empty is commonest in that field. The table `_layout` records which, and each exception has a line in the overflow file too.

The exit code is 0 even if some values did not fit. It's 1 for unusable input, such as invalid JSON or a bad decision. It's 2 for a file that can't be read, or a wrong command line, such as one that gives an option twice. It's 3 if the output folder can't be written.

## Overruling the guesses

You can change the tables with a file of decisions, and the report suggests some. For the example, it has:

    Suggested decisions
    -------------------
    merge users.fullName users.name as full_name

Put the lines that you agree with in a file, add your own, and convert again into a new folder:

    cat > tmp/decisions.txt <<'END'
    merge users.fullName users.name as full_name
    # Some of these products were deleted.
    norefer orders.items[].productId
    END
    tmp/doctables convert example --decisions tmp/decisions.txt --out tmp/decided

`tmp/decided/tables/users.csv` now has one `full_name` column with all five names, and the report says what each line did:

    line 1: merge users.fullName users.name as full_name
      users.fullName filled 2 cells of users.full_name
      users.name filled 3 cells of users.full_name
    line 3: norefer orders.items[].productId
      no reference is declared or listed for it

There are six decisions:

- `merge PATH... as NAME` puts the strings, numbers and booleans at these paths of one table's row into one column. A row takes the first path that has one, and any other that differs is a misfit. One path alone just names its column. Lists and objects aren't merged, so renamed lists stay separate tables.
- `integer PATH` gives the field one INTEGER column, in which `"7"` and `7` are both 7, for merges and references too. Any other string, number or boolean is a misfit, such as `"lots"`, `2.5` or `7.0`. So are digits that INTEGER would alter: `"007"`, `"-0"` and those beyond 64 bits.
- `keys PATH` makes every name in that object data, so that it becomes a child table.
- `fields PATH` makes every name in that object a field.
- `refer PATH to PATH` asks for a reference, in place of any guess. It's declared only if every value resolves, which means that it's found in the key. Otherwise the report says why not.
- `norefer PATH` leaves the field without a reference, and out of the report's lists of them.

The lines may come in any order, and blank ones and those that start with `#` are ignored. A line that can't be used stops the run with its number, and nothing is written.

Write paths as the report prints them, once `keys` and `fields` are applied. `refer` and `norefer` can leave off a field's closing `[]` and MongoDB's wrappers, but `integer` needs them, as in `integer orders.total.$numberLong`. For all three, any path of a merge stands for the merged field.

`rebuild` doesn't need the decisions. `_layout` records the path that a merged column's cells usually came from, and each exception has a line in the overflow file that names the `column`. Each string that `integer` made a number has a line that says `quoted`. Neither is a misfit.

## Where the guesses stop

**A field's name can mislead.** Only the collection that it names most fully and exactly counts, whatever the values. So `friends` means a `friends` collection if there is one, and not `users`. Plurals are taken to be English. If `product_id` holds codes, and one of them happens to be a product's id, it means `products.id`. Use `refer` or `norefer` to correct these.

**A word among keys that are data can go either way.** A rare field, such as a `total` among daily counts, can become a key. An id that looks like a word can become a column, where no reference checks it. Use `keys` or `fields` to settle it.

**A renamed object's fields can be crossed.** Names that are spelled alike are kept together, but `lat` and `lng` can be paired the wrong way with `y` and `x`. Fields can also be crossed at the top of a row, or in an object that both moved to another depth and gained a level inside. Leave such a line out, or write your own `merge`.

**A wrapped list isn't always known by its file's name.** The list in a users.json of the form `{"data": [...]}` is known as `users`, but the one in `{"data": {"items": [...]}}` needs `refer`. Pages of results one after another aren't known by that name either, and `refer` can't lead to a list in a file of several documents.

**A list's name isn't always evidence.** At the top of a database in one document, it says nothing about the named fields inside. So with small numbers, `db.admin_users[].id` needs `refer` to lead to `db.users[].id`. Further down it does count, so `db.app.roles[].id` can be taken to refer to `db.app.user_roles[].id` until you write `norefer`.

NOTES.md has the exact rules for each guess.

## Other limits

- A suggested merge can join fields that disagree, through a chain of renames or when a field has two types. Read each line before you paste it in.
- `rebuild` refuses a NULL cell that you've filled in, if it has a line in the overflow file. It doesn't say which cell.
- A byte that isn't UTF-8, in a file that's one list, is reported on line 1.
- A kill during the save can leave a hidden partial folder beside the output, until the next run into that output.
- If standard output can't be written, `convert` exits with 101 though its folder is saved.

The export is held in memory. One of 117 MB and 600,000 documents took 5 seconds and 1.6 GB. Some shapes are much slower:

- The time grows with the square of the number of collections. With ten small documents in each, 1,000 files took 0.3 seconds and 4,000 took 3.5.
- Data that's filed under up to 500 user names can get a table for each name. Six collections under 500 names became 3,002 tables in 8 seconds. A `keys` line for each collection avoids that.
- Hundreds of optional fields that all hold one value are slow. 15,000 documents with 480 such fields took 80 seconds.
- `fields` on a very large object is slow, since each name that holds a list gets a table. One with 100,000 names took 17 seconds.

## How far it's checked

`stet prove --thorough` checks the proofs, and `stet test --thorough --scripts` runs the tests.

### Checked on every run

`convert` reads back the text that it's about to save. If any of these fails, it stops with exit code 101 and saves nothing.

- Every document is rebuilt from the CSV and overflow files, and equals the original, whatever the decisions.
- `schema.sql` has just the tables, columns, types and constraints that were worked out for it.
- `rows.sql` fills those tables with the same rows as the CSV files, once each literal is read for its column's type.

It's proved that the first and third checks run on the very text that's passed on to be saved, and that the first passes only if every document matches. Of the second, only the foreign keys are proved, as below. That the checks always pass is only tested. So are the two readers of SQL, which stand in for SQLite and are tried on wrong answers.

### Proved

- **Outside `integer` fields, a value reads back from its cell unchanged.** A string never goes into an INTEGER, REAL or BOOLEAN column, though keys that are data, such as "7", may be INTEGER.
- **An `integer` field accepts every plainly spelled 64-bit integer, quoted or not, and nothing else.** No zero or sign is lost. Applying that to just the fields that you name, and giving each one column, are only tested. That the quotes come back is checked on every run.
- **SQLite keeps every cell's value.** It rounds no number, makes no two different numbers one, and takes no date for a number. The spelling may change, since REAL holds `1.50` as 1.5. The proof trusts Stet's reading and printing of numbers, and the description of SQLite in `src/sqlite.stet`. That the real one acts so is only tested.
- **If a field's column has a foreign key, each of its cells is in exactly one row of the key,** and has the key's type. A child table's link to its parent is only tested.
- **Every value that the documents hold in that field resolves too,** even in a list or a MongoDB wrapper, and at each path of a merge. A string that `integer` made a number counts as that number. Two exceptions are given below.
- **The check of a reference passes a good one,** which is one whose key is unique and has the column's type, whose values all resolve, and against which no misfits are counted. Finding it, choosing the types, counting misfits and passing the verdict on are only tested, so a good reference can still be missed. A weak guess is only reported, even if it passes.
- **Given the references to declare, just their columns get foreign keys,** and their keys are UNIQUE. Writing that as SQL is checked on every run.
- **Files are written only by saving a folder, with replacing turned off.** Stet's library does the saving. That each file reaches the folder whole is only tested.

The proof that every value resolves takes a field's values from `src/resolving.stet`, which leaves out two kinds:

- It leaves out an id that's taken for a field's name. If `ghost` in `"members": {ID: true, "ghost": true}` becomes a column, as it does if half of the objects have it, nothing checks it, and the other keys can still get a reference. `keys PATH` has every name checked.
- It leaves out a value inside a misfit of another shape, such as a rare `a[].by` where `a.by` is usual, or inside an object that repeats a name or has a NUL or half a surrogate pair in one. These cost the field its reference, but that's only tested.

That proof also trusts `_layout` for which paths each column holds, and which of them are `integer`. That it's right about those is only tested.

### Only tested

- JSON is read without losing anything, and `rebuild` writes it without losing anything. The checks above start from the documents as they were read.
- `rebuild` refuses files that are cut short, or have lost or gained rows. It can't tell that a cell was edited or emptied.
- The real SQLite loads the SQL. A script loads awkward and random exports with `sqlite3`, and rebuilds the documents from the database with separate code. It's skipped where `sqlite3` isn't installed.
- Each value is in a cell or is marked as a misfit, and the report counts the misfits.
- Each decision is carried out or refused as described here and in NOTES.md, and the suggested lines are accepted. Merged and `integer` columns are compared with plain models, and with the documents through `sqlite3`.
- A named field gets the same guess in one document as in separate files, apart from the differences that NOTES.md lists.
- The rest of the report, and the guesses about types, keys, references and renames, follow the rules in NOTES.md.
- An existing folder is refused unless it's empty. A kill, a power loss or a failing disk leaves either command's output folder whole or absent.
