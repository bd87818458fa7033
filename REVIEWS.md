# Reviews

## 2027-01-07, at f6e365c

Four bugs, none of which loses a document.

Tried, with the built program:
- 6,000 random drifted exports, each with up to seven rounds of decisions, including the suggested ones. Every result loaded in SQLite with foreign keys on, and rebuilt. Each `integer` field had one INTEGER column, and the report's count of misfits matched the overflow file. Nothing panicked.
- Odd file names, empty files, huge exponents, repeated names, and strings that look like `sqlite3` commands.
- Pipes, links, the same file twice, output inside the input, and converting the output again.
- `rebuild` on edited cells, and on a small folder's files cut at every byte.
- References in MongoDB and Firebase shapes, and wide, deep and many-collection exports of up to 150 MB.

### 1. A reference is declared though one of the keys doesn't resolve

users.jsonl:

    {"id":"a1b2c3d4e5f60718"}
    {"id":"b1b2c3d4e5f60718"}
    {"id":"ann"}

teams.jsonl, with its first line eight times:

    {"members":{"a1b2c3d4e5f60718":true,"b1b2c3d4e5f60718":true}}
    {"members":{"a1b2c3d4e5f60718":true,"ann":true}}
    {"members":{"b1b2c3d4e5f60718":true,"ghost":true}}

**Right:** `teams_members` has 20 rows and no reference, since `ghost` is no user. NOTES.md makes a word among ids a column only "if half of the objects have it, or its values are of another kind". `ann` and `ghost` are each in one object of ten, and hold booleans as the ids do. SPEC.md declares a reference only when every value resolves.

**Got:** `teams.members.(key) -> users.id` is declared, with "0 not declared" and no warning. `teams_members` has 18 rows, so a join misses Ann, and `teams` has the columns `members_ann` and `members_ghost`. Without Ann's line, or with `keys teams.members`, the reference is rightly refused.

### 2. Data filed under user names gets a table for each user, and 1.6 MB takes a minute

`python3 db.py 500 > db.json` writes a Firebase export with 500 users:

    import itertools, json, sys
    names = ["".join(p) for p in itertools.product("ba do ki lu me no ra si".split(), repeat=3)][:int(sys.argv[1])]
    keys = (f"-N{n:018}" for n in itertools.count())
    def record(key): return {"id": key, "title": "milk", "text": "note", "createdAt": 1700000000,
                             "updatedAt": 1700000001, "done": True, "stars": 3, "color": "red"}
    db = {"version": 3, "users": {name: {"name": name} for name in names}}
    for node in "notes todos workouts messages meals goals".split():
        db[node] = {name: {key: record(key) for key in itertools.islice(keys, 3)} for name in names}
    print(json.dumps(db))

**Right:** 14 tables, at once. The user names are keys that are data: NOTES.md says that words are, if their values are of one kind and they "seldom repeat and are many". With 501 users, or a `keys` line for each of the six nodes, that's the answer, in 0.05 seconds.

**Got:** 3,002 tables, such as `db_notes_bababa` and `db_notes_babado`, in 63 seconds. With 30 users it's 182 tables.

### 3. A merge is suggested for two fields that disagree in every row that has both

c.jsonl has ten lines of each form, in this order, with N from 0 to 9:

    {"zip":1000N}
    {"zip":"0213N","billing_zip":2000N}
    {"billing_zip":3000N}

**Right:** no rename and no suggestion. NOTES.md calls two fields a likely rename only "if no row has them with different values", and here ten rows do.

**Got:** the likely rename `c.zip (10 rows) -> c.billing_zip (20 rows)`, though 20 rows have `zip`, and the line `merge c.billing_zip c.zip as billing_zip`. Pasting it in moves all ten string zips out of the tables, as misfits. A rename is also reported where the value that disagrees is a misfit, as with `{"name":7,"fullName":"x"}` after ten string `name`s and ten `fullName`s.

### 4. `rebuild` refuses some NULL cells that were filled in, and doesn't say which

Convert this habits.jsonl with `integer habits.goal`. Then in tables/habits.csv, put 5 in the empty `goal` of row 2 or row 5.

    {"id":1,"goal":"7"}
    {"id":2,"goal":"lots"}
    {"id":3,"goal":3}
    {"id":4}
    {"id":5,"goal":null}

**Right:** that document comes back with `"goal":5`, as it does if row 4 is edited. NOTES.md says that `rebuild` "accepts an edited cell that suits its column's type", and that a cell of an `integer` column "that was NULL comes back as a number". Correcting a misfit is a likely reason to edit.

**Got:** exit code 1 and "some rows, cells or lines of overflow belong to no document", with no table or row. A TEXT cell is refused too, if it stood for a null that has a line in the overflow file.

### For the owner to decide

- **Should `rebuild` notice a changed cell?** README.md says that it can't. If a tool gives the CSV files Windows line endings, `"x\ny"` comes back as `"x\r\ny"`, and an emptied cell comes back as a missing field. Both exit with 0.
- **Should a suggested merge spread `integer`?** With `integer c.price`, and a later `unit_price` that holds 0.5, 1.5 and so on, the report suggests merging the two. That makes every `unit_price` a misfit, which only the next report says.
- **Should a whole database's collections be taken for keys that are data?** They are, if `users`, `settings` and `scores` are each keyed by `u1` to `u5`. All three then share one table, and get no references.
- **May `refer` lead to a child table if its collection has just one document?** `refer ev.device to users.devices[].id` is then declared, though NOTES.md says that it isn't. Every value does resolve.
- **Are these times acceptable?** 50,000 documents with 150 fields took 8 seconds, and 36 if all the fields changed to camelCase halfway. 30 collections of 30,000 documents took 5 seconds, and 22 with four fields such as `status_id` in each. The report then listed 3,600 references as possible.
- **Does a 255-byte file name matter?** One that ends in `.json` converts, but `rebuild` exits with 3, since `.jsonl` is a byte longer.

## 2027-01-07, second review, at e52b7e6

Seven more bugs, none of which loses a document. The code hasn't changed since the review above.

Tried, with the built program:
- Which key a reference leads to when several could fit, and which fields the renames pair up. Suggested merges were pasted back in.
- 2,500 random exports with half surrogate pairs, NULs, repeated names and odd escapes. All loaded in SQLite, and Python read the rebuilt documents as the originals. A million REAL values came back from SQLite unchanged.
- Other encodings, exports cut short, a 32 MB string, a number of three million digits, trees, and wide, sparse and long tables.
- Repeated options, a private output folder, two runs into one folder at once, and signals during the save.

### 1. Files of the form `{"data": [...]}` get a foreign key from one collection's id to another's

users.json, and then posts.json:

    {"data":[{"id":1},{"id":2},{"id":3}]}
    {"data":[{"id":1,"user_id":3},{"id":2,"user_id":3}]}

**Right:** no reference from a post's own id. NOTES.md wants a name or "values that wouldn't match by chance" as evidence, and these are two counters. With bare lists in the files, only `posts.user_id -> users.id` is declared.

**Got:** `posts.data[].id -> users.data[].id` is declared, and is in schema.sql. A join along it gives user 3's posts to users 1 and 2. `user_id` gets no foreign key, since it "may be chance". `{"results": [...]}` does the same.

### 2. One value that doesn't resolve moves a reference to the wrong collection

Each file has a document such as `{"id":1}` for each value:

    blog_categories.jsonl   id: 1, 2
    categories.jsonl        id: 1, 2, 3
    posts.jsonl             blog_category_id: 1, 2, 3

**Right:** `posts.blog_category_id -> blog_categories.id` is listed as not declared, since 3 doesn't resolve. The field names that collection in full, and that's the answer without categories.jsonl.

**Got:** `posts.blog_category_id -> categories.id` is declared, with "0 not declared". The missing blog category isn't mentioned, and every post joins to the wrong table. In the same way `state_id` is declared to `stats` instead of `states`, and `product_id` to `products.code` instead of `products.id`. If blog category 3 does exist, the field gets no reference at all.

### 3. When an object is renamed, the suggested merges can swap its fields

c.jsonl has three lines of each form, in this order:

    {"coords":{"lat":48.1,"lng":11.5}}
    {"location":{"lng":11.5,"lat":48.1}}

**Right:** `lat` goes with `lat`, and `lng` with `lng`. They have the same names and the same values.

**Got:** `merge c.location.lng c.coords.lat as location_lng`, and the reverse for `location_lat`. Pasting them in swaps latitude and longitude in half of the rows, with no misfit or warning. The report's `coalesce` queries do too. It can also happen with the members in the same order, as with `{"name":{"first":"Ann","last":"Smith"}}` and `{"profile":{"first":"Carol","last":"Lee"}}`.

### 4. If `--decisions` is given twice, the first file is silently ignored

    echo '{"goal":"7","name":"x"}' > habits.jsonl
    echo 'integer habits.goal' > a.txt
    echo 'merge habits.name as title' > b.txt
    doctables convert habits.jsonl --decisions a.txt --decisions b.txt --out db

**Right:** both are carried out, or the command line is refused. Rule 8 in NOTES.md is "No decision is silently ignored".

**Got:** exit code 0, `goal` is TEXT, and nothing mentions a.txt or its line.

### 5. Two renames are joined into one merge of fields that disagree

c.jsonl has people and companies:

    {"first_name":"Ann"}
    {"first_name":"Bob"}
    {"name":"Acme"}
    {"name":"Zenith"}
    {"first_name":"Cy","last_name":"Lee"}

**Right:** no line merges `first_name` with `last_name`. NOTES.md suggests none "if a row has the two fields with different values". Unlike bug 3 of the review above, each field has one type and no misfits.

**Got:** `merge c.last_name c.name c.first_name as last_name`. Pasting it in makes Ann and Bob last names, and Cy a misfit. Of 100 random exports with 400 such contacts, 9 got a line that merged the two.

### 6. A byte that isn't UTF-8 is reported on the wrong line

    python3 -c "import sys; sys.stdout.buffer.write(b'[\n' + b'1,\n' * 5000 + b'\"caf\xe9\"]')" > c.json

**Right:** the error names line 5002, as it does for a `NaN` there.

**Got:** "c.json: line 1: isn't valid JSON". Line 1 is just `[`, and nothing points to the encoding.

### 7. Optional fields that always hold 1 take a minute and a half

`python3 cards.py 1 > users.jsonl` writes 75 MB:

    import itertools, json, random, sys
    random.seed(1)
    cards = ["".join(p) for p in itertools.product("ba do ki lu me no ra si".split(), repeat=3)][:480]
    for n in range(15000):
        owned = {card: random.randint(1, int(sys.argv[1])) for card in cards if random.random() < 0.8}
        print(json.dumps({"id": n, "cards": owned}))

**Right:** about 10 seconds. That's the time for `cards.py 2`, which has the same size and shape, and holds 1 or 2.

**Got:** 92 seconds, for the same one table and no renames.

### For the owner to decide

- **Should Ctrl-C during the save clean up?** `--out db` is rightly absent, but a hidden `.partial-tree-of-db` stays beside it, with 118 MB of the data in one try. SIGTERM leaves one too. The next run into `db` removes it, but README.md doesn't mention it, and rule 6 says that a run that fails leaves no half-written output.
- **Should the report suggest `integer` for MongoDB's wrapped numbers?** `{"$numberInt":"9"}` becomes TEXT, with no hint. With twelve plain `n`s and twelve in `$numberLong`, the suggested merge still leaves two columns, `n` and `n_integer`, so `SUM(n)` misses half of the rows.
- **Should a merge pass over a first value that doesn't fit?** NOTES.md says no. So with `merge c.target c.goal as goal` and `integer c.goal`, `{"target":"","goal":5}` gets a NULL, and the sum misses the 5. The report lists both values.
- **Should TIMESTAMP mean that SQLite can read the time?** `2024-01-01T10:00:00+0100` is a TIMESTAMP, and `datetime()` gives NULL for it. SQLite's own `2024-01-01 10:00:00` is TEXT.
- **Is every name that ends in `by` evidence of a user?** `sort_by` and `increment_by` are declared as references to `users.id` if their small numbers happen to be ids.
- **Should these renames be noticed?** `zip` as a number and then `zip_code` as a string isn't. Nor is the list `tags` and then `tagList`, if one document has both with the same items. Both seem to meet the rule in NOTES.md.
