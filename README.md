# doctables

Moves nested JSON documents whose shape has drifted into relational tables for SQLite, and loses nothing on the way. It surveys the whole export, flattens objects into columns, and makes child tables of lists and of objects whose keys are data, such as dates. It picks column types, declares references between collections and points out likely renames. You can merge fields that drifted, say that a field holds whole numbers, and overrule its guesses.

## Using it

    stet build -o tmp/doctables

    tmp/doctables convert example --out tmp/db
    cat tmp/db/report.txt
    cat tmp/db/schema.sql tmp/db/rows.sql | sqlite3 tmp/app.db
    sqlite3 tmp/app.db 'SELECT _key, value FROM users_visits'

    tmp/doctables rebuild tmp/db --out tmp/documents

`convert` takes files, or folders of `.json`, `.jsonl` and `.ndjson` files. Each file is a collection, and holds a JSON list of documents, or documents one after another, as `mongoexport` writes them. A whole database in one document, as Firebase exports it, works too. The output folder has to be new or empty.

| Output | What it holds |
|-|-|
| `report.txt` | What each decision did, the values that did not fit, the references that were and weren't declared, likely renames, suggested decisions, and where each field went |
| `schema.sql`, `rows.sql` | The table definitions and the rows, for SQLite |
| `tables/NAME.csv` | The same rows. An empty cell is NULL, and `""` is the empty string |
| `overflow.jsonl` | All that the tables can't show, by table, row and path |

Every table has a `_row` number. A child table also has its `_parent`'s, and an item's `_position` or an entry's `_key`.

A NULL, or having no child rows, stands for whichever of missing, null and empty is commonest in that field. The table `_layout` records which, and each exception has a line in the overflow file. So does each value that did not fit, and its line has a `misfit` that says why.

`rebuild` reads only `tables/` and `overflow.jsonl`, and writes a `.jsonl` file for each collection. Members of an object may come back in another order.

The exit code is 0 even if some values did not fit, 1 for invalid JSON, a bad decision or other unusable input, 2 for a wrong command line, such as one that gives an option twice, or a file that can't be read, and 3 if the output can't be written.

The export is held in memory. One of 117 MB and 600,000 documents took 6 seconds and 1.6 GB. The time grows with the square of the number of collections: 1,000 files took 6 seconds, and 4,000 took two minutes.

## Overruling the guesses

Convert once, and read the report. For the example, it has:

    Suggested decisions
    -------------------
    merge users.fullName users.name as full_name

Put the lines that you agree with in a file, add your own, and convert again into a new folder:

    cat > tmp/decisions.txt <<'END'
    merge users.fullName users.name as full_name
    # Some of these products were deleted.
    norefer orders.items[].productId
    END
    tmp/doctables convert example --decisions tmp/decisions.txt --out tmp/decided

`tmp/decided/tables/users.csv` now has one `full_name` column with all five names, and the report says what each line did:

    line 1: merge users.fullName users.name as full_name
      users.fullName filled 2 cells of users.full_name
      users.name filled 3 cells of users.full_name
    line 3: norefer orders.items[].productId
      no reference is declared or listed for it

| Decision | What it does |
|-|-|
| `merge PATH... as NAME` | Pools the strings, numbers and booleans at these paths of one table's row into one column. A row takes the first path that has one, and any other that differs is a misfit. One path alone just names its column. |
| `integer PATH` | Gives the field one INTEGER column, in which `"7"` and `7` are both 7, for merges and references too. Any other string, number or boolean is a misfit, such as `"lots"`, `2.5` or `7.0`. So are digits that INTEGER would alter: `"007"`, `"-0"` and those beyond 64 bits. |
| `keys PATH` | Makes every name in that object data, so that it becomes a child table. |
| `fields PATH` | Makes every name in that object a field. |
| `refer PATH to PATH` | Asks for a reference, in place of any guess. It's declared only if every value resolves, and otherwise the report says why not. |
| `norefer PATH` | Leaves the field without a reference, and out of the report's lists of them. |

The lines may come in any order, and blank ones and those that start with `#` are ignored. Write paths as the report prints them, once `keys` and `fields` are applied. `refer` and `norefer` can leave off a field's closing `[]` and wrappers, but `integer` needs them, as in `integer orders.total.$numberLong`. For all three, any path of a merge stands for the merged field. A line that can't be used stops the run with its number, and nothing is written.

Renamed lists stay separate tables, since `merge` pools neither lists nor objects.

`rebuild` doesn't need the decisions. `_layout` records the path that a merged column's cells usually came from, and each exception has a line in the overflow file, which names the `column` and isn't a misfit. Each string that `integer` made a number has a line too, which says `quoted` and isn't a misfit.

`fields` on a very large object is slow, since each name that holds a list gets a table. One with 100,000 names took 35 seconds.

### Where the guesses stop

| The guess | Its limit | To overrule it |
|-|-|-|
| Of the collections that fit a field's name, only the one that it names most fully and exactly counts, whatever the values. `blog_category_id` means `blog_categories`, and `state_id` means `states` and not `stats`. `product_id` means `products.id` if any of its values is a product's id. | The name may mislead: `friends` means a `friends` collection if there is one, and not `users`. Plurals are English. Between two that fit equally, as `blog_categories` and `shop_categories` fit `category_id`, the values decide. One code that happens to be an id makes a field of codes mean `products.id`. | `refer PATH to PATH`, or `norefer PATH` |
| If at least half of an object's entries, over all the documents, are under keys that are data, a word beside them is a key too. | A word stays a column if half of the objects have it, or its values are of another kind, and it may if most entries are under words. No reference checks it then. A rare field of the keys' kind, such as a `total` among daily counts, becomes a key. | `keys PATH`, or `fields PATH` |
| If two nested objects both have a field of some name, it's never paired with a differently named field of the other. | The names have to be spelled alike, so `lat` and `lng` can still be crossed with `y` and `x`. So can fields at the top of a row, or in an object that both moved to another depth and gained a level inside. Read each suggested line before you paste it in. | Write your own `merge`, or leave the line out |
| That two files' lists have the same name is no evidence. A file such as `{"data": [...]}` has its list known by the file's name too. | The file has to be one document with no id, and just one list at its top may hold objects. So pages of results one after another don't count, and nor does `{"data": {"items": [...]}}`. | `refer posts.data[].user_id to users.data[].id`, or `norefer PATH`. `refer` can't lead to a list in a file of several documents. |
| In a file that's one document with no id, each list at the top is a collection, and so is each object there whose keys are data. Its name is no evidence about a named field in its documents, which gets the reference that it would if each collection were a file. | With small numbers, `db.admin_users[].id` needs `refer` to lead to `db.users[].id`. The name still counts for what has no name of its own, such as `db.user_ids[]` and `db.user_posts.*.(key)`, and for lists further down or in a document with an id. So `db.app.roles[].id` can be taken to refer to `db.app.user_roles[].id`. NOTES.md has the few ways in which one document and separate files still differ. | `refer db.admin_users[].id to db.users[].id`, or `norefer PATH` |

## How far it's checked

### Checked on every run

`convert` reads back the text that it's about to save. If any of these fails, it stops with exit code 101 and saves nothing.

- Every document is rebuilt from the CSV and overflow files, and equals the original, whatever the decisions.
- `schema.sql` has just the tables, columns, types and constraints that were worked out for it.
- `rows.sql` fills those tables with the same rows as the CSV files, once each literal is read for its column's type.

It's proved that the first and third checks run on the very text that's passed on to be saved, and that the first passes only if every document matches. Of the second, only the foreign keys are proved, as below. That the checks always pass is only tested. So are the two readers of SQL, which stand in for SQLite and are tried on wrong answers.

### Proved

| What | Where the proof stops |
|-|-|
| Outside `integer` fields, a value reads back from its cell unchanged. A string never goes into an INTEGER, REAL or BOOLEAN column. | Keys that are data, such as "7", may be INTEGER. |
| An `integer` field accepts every plainly spelled 64-bit integer, quoted or not, and nothing else. No zero or sign is lost. | Applying that to just the fields that you name, and giving each one column, are only tested. That the quotes come back is checked on every run. |
| SQLite keeps every cell's value. It rounds no number, makes no two different numbers one, and takes no date for a number. | Spelling may change: REAL holds `1.50` as 1.5. The proof trusts Stet's reading and printing of numbers, and the description of SQLite in `src/sqlite.stet`. That the real one acts so is only tested. |
| If a field's column has a foreign key, each of its cells is in exactly one row of the key, and has the key's type. | A child table's link to its parent is only tested. |
| Every value that the documents hold in that field resolves too, even in a list or a MongoDB wrapper, and at each path of a merge. A string that `integer` made a number counts as that number. | See "Which values the proof covers", below. |
| The check of a reference passes it if the key is unique and has the column's type, all the values resolve, and no misfits are counted against it. | So a good reference can still be missed. Finding it, choosing the types, counting misfits and passing the verdict on are only tested. A weak guess is only reported, even if it passes. |
| Given the references to declare, just their columns get foreign keys, and their keys are UNIQUE. | Writing that as SQL is checked on every run. |
| Files are written only by saving a folder, with replacing turned off. | That each file reaches the folder whole is only tested. Stet's library does the saving. |

**Which values the proof covers.** `src/resolving.stet` says what a field's values are. It leaves these out:

- **An id that's taken for a field's name.** If `ghost` in `"members": {ID: true, "ghost": true}` becomes a column, as it does if half of the objects have it, nothing checks it, and the other keys can still get a reference. `keys PATH` has every name checked.
- **A value inside some misfits:** one of another shape, such as a rare `a[].by` where `a.by` is usual, or an object that repeats a name or has a NUL or half a surrogate pair in one. These cost the field its reference, but that's only tested.

The proof also trusts `_layout` for which paths each column holds, and which of them are `integer`. That it's right about those is only tested.

### Only tested

- Reading JSON without losing anything, and the `rebuild` command's writing of it. The checks above start from the documents as they were read.
- That `rebuild` refuses files that are cut short, or have lost or gained rows. It can't tell that a cell was edited or emptied.
- That the real SQLite loads the SQL. A script loads awkward and random exports with `sqlite3`, and rebuilds the documents from the database with separate code. It's skipped where `sqlite3` isn't installed.
- That each value is in a cell or is marked as a misfit, and that the report counts the misfits.
- That each decision is carried out or refused as NOTES.md says, and that the suggested lines work. Merged and `integer` columns are compared with plain models, and with the documents through `sqlite3`.
- That a named field gets the same guess in one document as in separate files, which is compared on drawn collections.
- The rest of the report, and the guesses about types, keys, references and renames. NOTES.md has their rules.
- That an existing folder is refused unless it's empty, and that a kill, a power loss or a failing disk leaves either command's output whole or absent.
