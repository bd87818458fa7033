# Notes

## Open questions about the spec
- **Which database?** The spec names none. The SQL is SQLite's, and the rows are also written as CSV.
- **Is the order of an object's members part of a document?** Taken as no. The spec names list order, and JSON gives members none.
- **Is a number's spelling part of its value?** Taken as no. The CSV files and the rebuilt documents keep `1.50`, and a REAL column in SQLite holds it as 1.5.
- **Should a likely rename be merged into one column?** Taken as no, since it's a guess. Both columns stay, and the report names the pair.

## Rules that must always hold
1. I can get every document back from the tables and the overflow file, with its lists in order, and with missing, null and empty kept apart.
2. A column's type never alters one of my values: "02134" stays "02134", and no number is rounded.
3. A reference is declared only when every value of the field resolves.
4. Every value that didn't fit is in the overflow file, and the report counts it.
5. The SQL loads, whatever my fields are called and whatever they hold.
6. My export is never changed, nothing of mine is overwritten, and a run that fails leaves no half-written output.

## Other rules

Input
- A `.jsonl` or `.ndjson` file is never taken for one list of documents, so its only line may be a list.
- Invalid JSON anywhere stops the run, and so do two files with the same collection name. Nothing is skipped to get past them.
- In a folder, hidden files are passed over, and other files and subfolders are skipped with a notice. A link that leads out of the folder is refused, so name such a file on the command line.
- The JSON parser reads up to 9,999 levels, and up to 1 GiB in one value. A file that's one list counts as one value.

Columns
- A field's commonest kind of value (object, list, string, number or boolean) gets a column or a table. So does any other with at least ten values and a tenth of the field's, as in `zip` and `zip_integer`. The rest are misfits.
- A string is never read as a number or a boolean.
- A column is INTEGER, REAL, DATE or TIMESTAMP if that holds 19 in 20 of its values unchanged, and the others are misfits. Otherwise it's TEXT, which the report calls `numeral` if the values are numbers.
- REAL holds a number if the nearest double prints as the same number, and it's 0 or from 1e-250 to 2^53 in size. It doesn't hold -0.
- A field that's always null gets a TEXT column. A column with no NULLs is NOT NULL.
- A string with a NUL or half a surrogate pair is a misfit. So is a whole object that has such a name, or repeats a name.
- Whatever lies beyond 1,900 columns in a table, 16 objects deep in a row or 64 levels deep in a document is a misfit.
- Names are in snake_case, and cut to 120 bytes. A clash gets `_2`. MongoDB's wrappers, such as `$oid` and `$date`, are left out of names.

Keys that are data
- Dates, numbers, e-mail addresses, URLs, paths and generated ids are always data. Fields beside them stay columns.
- Words are data if their values are of one kind, and they're numbered (`u1`, `u2`, `u3`), or vary widely between objects, or seldom repeat and are many or name similar records.
- The `_key` column is INTEGER, DATE or TIMESTAMP only if every key is one. A key such as "07" isn't an integer.
- An object with over 500 names keeps as columns only those that half of the objects have, and none if that's still over 500.

References
- A reference leads to a collection's id, or to a natural key such as `slug` or `email`, which then becomes UNIQUE. It has to have the key's type, so "7" doesn't resolve to 7.
- Null and missing values needn't resolve. A field with a value in the overflow file as a misfit gets no reference.
- The evidence is the field's name (`user_id`, `author`, `parent_id`), or else values that wouldn't match by chance. Small numbers under an unexplained name like `plan_id`, and a field that fits two collections equally, are only reported.

Renames
- Two fields of one table are a likely rename if no row has them with different values, and their names are similar, or they share their values, or one starts where the other stops. The one that comes earlier in the export is taken as the older.

Rebuilding
- `rebuild` refuses tables that have lost or gained rows, or whose rows are out of order. It accepts an edited cell that suits its column's type.
