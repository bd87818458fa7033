# Reviews

## 2027-01-07, at f6e365c

Four bugs, none of which loses a document.

Tried, with the built program:
- 6,000 random drifted exports, each with up to seven rounds of decisions, including the suggested ones. Every result loaded in SQLite with foreign keys on, and rebuilt. Each `integer` field had one INTEGER column, and the report's count of misfits matched the overflow file. Nothing panicked.
- Odd file names, empty files, huge exponents, repeated names, and strings that look like `sqlite3` commands.
- Pipes, links, the same file twice, output inside the input, and converting the output again.
- `rebuild` on edited cells, and on a small folder's files cut at every byte.
- References in MongoDB and Firebase shapes, and wide, deep and many-collection exports of up to 150 MB.

### 1. A reference is declared though one of the keys doesn't resolve

users.jsonl:

    {"id":"a1b2c3d4e5f60718"}
    {"id":"b1b2c3d4e5f60718"}
    {"id":"ann"}

teams.jsonl, with its first line eight times:

    {"members":{"a1b2c3d4e5f60718":true,"b1b2c3d4e5f60718":true}}
    {"members":{"a1b2c3d4e5f60718":true,"ann":true}}
    {"members":{"b1b2c3d4e5f60718":true,"ghost":true}}

**Right:** `teams_members` has 20 rows and no reference, since `ghost` is no user. NOTES.md makes a word among ids a column only "if half of the objects have it, or its values are of another kind". `ann` and `ghost` are each in one object of ten, and hold booleans as the ids do. SPEC.md declares a reference only when every value resolves.

**Got:** `teams.members.(key) -> users.id` is declared, with "0 not declared" and no warning. `teams_members` has 18 rows, so a join misses Ann, and `teams` has the columns `members_ann` and `members_ghost`. Without Ann's line, or with `keys teams.members`, the reference is rightly refused.

### 2. Data filed under user names gets a table for each user, and 1.6 MB takes a minute

`python3 db.py 500 > db.json` writes a Firebase export with 500 users:

    import itertools, json, sys
    names = ["".join(p) for p in itertools.product("ba do ki lu me no ra si".split(), repeat=3)][:int(sys.argv[1])]
    keys = (f"-N{n:018}" for n in itertools.count())
    def record(key): return {"id": key, "title": "milk", "text": "note", "createdAt": 1700000000,
                             "updatedAt": 1700000001, "done": True, "stars": 3, "color": "red"}
    db = {"version": 3, "users": {name: {"name": name} for name in names}}
    for node in "notes todos workouts messages meals goals".split():
        db[node] = {name: {key: record(key) for key in itertools.islice(keys, 3)} for name in names}
    print(json.dumps(db))

**Right:** 14 tables, at once. The user names are keys that are data: NOTES.md says that words are, if their values are of one kind and they "seldom repeat and are many". With 501 users, or a `keys` line for each of the six nodes, that's the answer, in 0.05 seconds.

**Got:** 3,002 tables, such as `db_notes_bababa` and `db_notes_babado`, in 63 seconds. With 30 users it's 182 tables.

### 3. A merge is suggested for two fields that disagree in every row that has both

c.jsonl has ten lines of each form, in this order, with N from 0 to 9:

    {"zip":1000N}
    {"zip":"0213N","billing_zip":2000N}
    {"billing_zip":3000N}

**Right:** no rename and no suggestion. NOTES.md calls two fields a likely rename only "if no row has them with different values", and here ten rows do.

**Got:** the likely rename `c.zip (10 rows) -> c.billing_zip (20 rows)`, though 20 rows have `zip`, and the line `merge c.billing_zip c.zip as billing_zip`. Pasting it in moves all ten string zips out of the tables, as misfits. A rename is also reported where the value that disagrees is a misfit, as with `{"name":7,"fullName":"x"}` after ten string `name`s and ten `fullName`s.

### 4. `rebuild` refuses some NULL cells that were filled in, and doesn't say which

Convert this habits.jsonl with `integer habits.goal`. Then in tables/habits.csv, put 5 in the empty `goal` of row 2 or row 5.

    {"id":1,"goal":"7"}
    {"id":2,"goal":"lots"}
    {"id":3,"goal":3}
    {"id":4}
    {"id":5,"goal":null}

**Right:** that document comes back with `"goal":5`, as it does if row 4 is edited. NOTES.md says that `rebuild` "accepts an edited cell that suits its column's type", and that a cell of an `integer` column "that was NULL comes back as a number". Correcting a misfit is a likely reason to edit.

**Got:** exit code 1 and "some rows, cells or lines of overflow belong to no document", with no table or row. A TEXT cell is refused too, if it stood for a null that has a line in the overflow file.

### For the owner to decide

- **Should `rebuild` notice a changed cell?** README.md says that it can't. If a tool gives the CSV files Windows line endings, `"x\ny"` comes back as `"x\r\ny"`, and an emptied cell comes back as a missing field. Both exit with 0.
- **Should a suggested merge spread `integer`?** With `integer c.price`, and a later `unit_price` that holds 0.5, 1.5 and so on, the report suggests merging the two. That makes every `unit_price` a misfit, which only the next report says.
- **Should a whole database's collections be taken for keys that are data?** They are, if `users`, `settings` and `scores` are each keyed by `u1` to `u5`. All three then share one table, and get no references.
- **May `refer` lead to a child table if its collection has just one document?** `refer ev.device to users.devices[].id` is then declared, though NOTES.md says that it isn't. Every value does resolve.
- **Are these times acceptable?** 50,000 documents with 150 fields took 8 seconds, and 36 if all the fields changed to camelCase halfway. 30 collections of 30,000 documents took 5 seconds, and 22 with four fields such as `status_id` in each. The report then listed 3,600 references as possible.
- **Does a 255-byte file name matter?** One that ends in `.json` converts, but `rebuild` exits with 3, since `.jsonl` is a byte longer.
