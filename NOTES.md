# Notes

## Rules that must always hold
1. Whatever I decide, I can get every document back from the tables and the overflow file alone. Each value has its original name and shape, lists are in order, and missing, null and empty are kept apart.
2. Neither a guess nor a decision misstates my data. No value is altered: "02134" stays "02134", no number is rounded, and `integer` only takes off quotes, which `rebuild` puts back. A reference is declared only when every value of the field resolves, whatever shapes the field has had and however many of each. If they all resolve and none is a misfit, those shapes don't cost the field its reference.
3. Every value that didn't fit is in the overflow file, and the report counts it.
4. The SQL loads, whatever my fields are called and whatever they hold.
5. My export is never changed, nothing of mine is overwritten, and the output folder is whole or absent. That doesn't cover the hidden partial folder that a kill can leave.
6. No decision is silently ignored: it's carried out, or I'm told why not.
7. A field that I call `integer` has one INTEGER column if SQLite has room for it, and I can add it up whether or not its numbers were quoted.
8. A missing id never moves a declared reference to another collection that also fits its field's name.
9. A named field gets the same reference whether my collections come in one document or in separate files, apart from the four differences under "One document or separate files".

## Other rules

Input
- An option counts as given twice even with the same value, and `-o` counts as `--out`.
- A `.jsonl` or `.ndjson` file is never taken for one list of documents, so its only line may be a list.
- Invalid JSON anywhere stops the run, and so do two files with the same collection name. Nothing is skipped to get past them.
- In a folder, hidden files are passed over, and other files and subfolders are skipped with a notice. A link that leads out of the folder is refused, so name such a file on the command line.
- The output folder's parent has to exist. The folder can't be given as `.` or by a link, even if it's empty.
- The JSON parser reads up to 9,999 levels, and up to 1 GiB in one value. A file that's one list counts as one value.

Columns
- A field's commonest kind of value (object, list, string, number or boolean) gets a column or a table. So does any other with at least ten values and a tenth of the field's, as in `zip` and `zip_integer`. The rest are misfits.
- A column is INTEGER, REAL, DATE or TIMESTAMP if that holds 19 in 20 of its values unchanged, and the others are misfits. Otherwise it's TEXT, which the report calls `numeral` if the values are numbers.
- REAL holds a number if the nearest double prints as the same number, and it's 0 or from 1e-250 to 2^53 in size. It doesn't hold -0. The CSV files and the rebuilt documents keep a spelling such as `1.50`.
- A field that's always null gets a TEXT column. A column with no NULLs is NOT NULL.
- A string with a NUL or half a surrogate pair is a misfit. So is a whole object that has such a name, or repeats a name.
- Whatever lies beyond 1,900 columns in a table, 16 objects deep in a row or 64 levels deep in a document is a misfit. `integer` has more room for columns, as below.
- Names are in snake_case, and cut to 120 bytes. A clash gets `_2`. MongoDB's wrappers, such as `$oid` and `$date`, are left out of names.

Keys that are data
- Dates, numbers, e-mail addresses, URLs, paths and generated ids are always data.
- A word beside those is a key too if at least half of the object's entries, over all the documents, are under them. It isn't if half of the objects have it, or its values are of another kind. Null is of no kind.
- So is a word of their kind if they have more names than the words do, unless half of the objects, and at least two, have it.
- An id of random letters may look like a word. So if a third of an object's names of one length, 16 or more, are jumbles of case or digits, all of that length are data.
- Words are data if their values are of one kind, and they're numbered (`u1`, `u2`, `u3`), or vary widely between objects. Words that seldom repeat are data too if they name similar records, or if they're many and their values aren't objects. Objects whose own keys are data don't count as similar records.
- The `_key` column is INTEGER, DATE or TIMESTAMP only if every key is one. A key such as "07" isn't an integer.
- Keys such as "7" are TEXT after all if they refer to strings, or strings refer to them. Where a reference with numbers is declared too, they stay INTEGER, and the strings get none.
- An object with over 500 names keeps as columns only those that half of the objects have, and none if that's still over 500.

References
- A reference leads to a collection's id, or to a natural key such as `slug` or `email`, which then becomes UNIQUE. It has to have the key's type, so "7" doesn't resolve to 7 unless `integer` made it a number. Nor does it resolve to a key's "7" that `integer` made a number, until the field has an `integer` line too.
- No column takes a wider type to get a reference, except for keys that are data. A column of dates, or of numbers such as `1.0`, is never a key or a reference, and the report doesn't mention that unless `refer` asks for it.
- An id that has had two shapes, such as `"u1"` and `{"$oid": "a1"}`, is two keys unless I merge them. A field that names both gets no reference, and the report says that some values don't resolve.
- A field's values are all that the documents hold there, in any shape, wherever they were stored. A list stands for its items, and an object with only MongoDB's wrapper names for what it wraps.
- Null and missing values needn't resolve, and nor does an empty list or object that isn't a misfit. A field with a value in the overflow file as a misfit, or inside one, gets no reference, even if that value is a real id. A misfit that holds none of its values, such as `[]` where its keys usually are, doesn't count.
- Any other object doesn't resolve, whatever is inside it, and the field then has no foreign key on any of its columns. Merging `author` with `author.id` doesn't change that. The report counts the objects, unless there's another reason to give.
- A field inside those objects, such as `author.id`, and the keys of an object whose keys are data, are judged on their own. So are `a.by` and `a[].by`, but if one of those shapes is rare enough to be a misfit, its `by` counts against the other's reference.
- The evidence is the field's name (`user_id`, `author`, `parent_id`), or else values that wouldn't match by chance. A name is enough even for small numbers, so a menu's `"order": 2` can refer to `orders`, and `sort_by` to `users`. Small numbers under an unexplained name like `plan_id`, and a field that fits two collections equally, are only reported, and only if every value resolves or objects are all that stands in the way.
- Of the collections that fit a field's name, only the best counts. The same noun beats a like one (`states`, not `stats`), then a whole name beats the end of one, then more words beat fewer. Any of those beats a role, such as `author` for `users`, unless it's the field's own collection, as for `friends.friend`, or the end of the name of a table of links, such as `post_authors`.
- If a field names two collections equally well, the one that has more of its values counts. With a tie, neither is declared.
- A collection that a field names whole counts even if it's empty, or the field is its own key. The field then gets no reference by its name, and no line in the report.
- A field such as `product_id` means the key that its suffix says, then another id such as `uuid`, then a natural key. It takes the first that holds any of its values.
- In a file that's one document with no id, each list at the top is a collection, and so is each object there whose keys are data. Its name is no evidence about a named field in its documents, or about keys that lie in one, such as `db.users[].roles.(key)`. It still counts for what has no name of its own, such as `db.user_ids[]` and `db.user_posts.*.(key)`, as does the name of a list in a document with an id.
- That two files' lists have the same name is never evidence, and the same goes for objects whose keys are data. A list of plain ids inside documents, such as `teams.users[]`, is a field like any other, so it can still mean `db.users[]`.
- If a file is one document with no id, and just one list at its top holds objects, references know that list by the file's name too. MongoDB's wrappers don't count as objects there. If several such lists are called `items`, and one is in `items.json`, only that one is known as `items`.

One document or separate files
- `orders.items[].id` refers by its name to keyed `items` in the same document, but not to an `items.json` whose keys are the ids, nor to a list `items` in another file's database.
- A collection of just one document offers the ids in its own lists as keys only if it's a file.
- A document's only list of objects is known by the file's name too, even beside keyed collections. So `shop_id` can mean `shop.orders[].id`.
- What has no name of its own, such as `db.user_ids[]`, has a reference only in one document. That can decide whether keys such as "7" are INTEGER or TEXT, and so whether a named field has their type.

Renames
- Two columns or child tables of one table are a likely rename if no row has them with different values, and their names are similar, or they share their values, or one starts where the other stops. The one that comes earlier in the export is taken as the older.
- They have to hold the same kind of value, unless their names have the same words. Two child tables count as different in any row that has both.
- A field's misfits, and its columns of other types, are left out of that comparison.
- If two nested objects both have a field of some name, it's never paired with a differently named field of the other, nor joined to one by a chain of renames. That goes for whatever is inside those fields too.
- A likely rename is merged only if I decide so. Paths that are merged together aren't a likely rename, but a merged column and another field can be.

Decisions
- Spaces and tabs separate a line's words, and may come before a `#`. A comment can't follow a decision on its line.
- A name in quotes is a JSON string. Where the report shows U+FFFD for a control character or a direction mark, write its `\u` escape, as the suggested lines do.
- `merge` and `integer` can use a string, a number or a boolean, and `keys` and `fields` an object that has a name. `refer` and `norefer` can use a key that's data, or a string, number or boolean in any lists and wrappers. A path with none of those is refused, and so is one that's too deep for the tables.
- `keys` and `fields` on one object contradict each other. So do `refer` and `norefer` on one field, and two `refer` lines that give it different keys. Repeating any of these four, or `integer`, changes nothing.
- Only the first mistake that's found is named.
- The objects and lists on the way to a decision's path are never misfits for being rare. Nor is the object that `keys` or `fields` names, or the commonest plain value at a path of `refer`. So `refer posts.by …` gives one plain id among wrapped ones a column, but one `["u1"]` among plain ids stays a misfit unless I write `posts.by[]`.
- A merge takes a row's first value even if that doesn't fit, as with a string that has a NUL. The cell is then NULL, and the row's other values are misfits too. `1` and `1.0` aren't identical.
- Merged values that disagree are misfits, so they cost the field its reference.
- A merged column stands where its first field would have. If the table already has 1,900 columns by then, its values are misfits, and the report says so beside the decision.
- `fields` overrules the rule about 500 names.
- `integer` covers just its path, or the paths of its merge. So `integer posts.user_id` leaves the strings in `posts.user_id[]` as strings.
- An `integer` column stands where the field's first column would have. It may go beyond 1,900 columns in a table, up to 1,997, since SQLite loads no more. After that its values are misfits, and the report says so beside the decision.
- The report counts each string that became a number, even if another path of its merge had that number too. It gives digits that INTEGER would alter, such as "007", a reason of their own.
- `refer` can lead to any unique column of a collection, whatever it's called. It can lead to a collection's own child table, as in `users.devices[].id`, only if the collection is a file of just one document. Any other child table is listed as not declared.
- A field that `refer` names isn't declared if it's its own key, or if the key holds dates, booleans or numbers such as `1.0`. The report says so.
- The suggested lines put the newest path first, and name the column for it. They work when they're added to the decisions that the report was made with. A merge that would clash with those is suggested as a comment, which names the lines to replace.
- A likely rename gets no suggested line if either field is both plain and wrapped, and a row has different values in any columns of the two. Renames that form a chain become one line, and only the neighbors in it are compared.

Rebuilding
- `rebuild` refuses tables whose rows are out of order, or whose last line has no line break. It accepts an edited cell that suits its column's type, except for the NULL cells that README.md's limits name.
- An edited cell of an `integer` column comes back as a string if it was one. One that was NULL comes back as a number, if it's accepted.
- An edited cell of a merged column goes back to each path that held it. One that was NULL goes to the path that was taken most often, if it's accepted.
- `rebuild` exits with 3 if a collection's name is too long for a file once `.jsonl` is added, as when it came from a `.json` file with a 255-byte name.
