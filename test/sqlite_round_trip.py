#!/usr/bin/env python3
"""Loads the program's SQL with the sqlite3 command, and rebuilds the documents from that database.

The rebuilding here shares no code with the program's, and reads values as SQLite stored them.
"""
import json
import os
import random
import re
import shutil
import sqlite3
import struct
import subprocess
from decimal import Decimal
from pathlib import Path

MISSING = object()

NAMES = ["a", "A", "a_b", "a.b", "id", "_row", "", "select", "true", "rowid", 'x"y', "a\nb", "é",
         "2024-01-01", "2024-01-02", "7", "07"]
STRINGS = ["", "007", "1e5", " 1", "NULL", "it's", '"', "a,b", "a\r\nb\r", "\n.quit\ngo\n/\n;\n", "\\.",
           "\ufeffé😀", "\x1a\x1b\x7f", "\0", "\ud83d", "2024-02-29", "2024-02-29T10:00:00.120+02:00"]
NUMBERS = ["0", "-0", "-0.0", "1", "1.50", "27.849634", "0.30000000000000004", "1e3", "1e400", "5e-324",
           "9007199254740993", "9223372036854775807", "-9223372036854775808", "9223372036854775808",
           "0.12345678901234567890123"]

# On both sides of each limit of INTEGER and REAL, and strings that a DATE column must not take.
EDGES = ["9007199254740992.0", "-9007199254740992.0", "9007199254740993.0", "9007199254740994.0", "1e15",
         "1e16", "1e-250", "-1e-250", "9.999999999999999e-251", "2.2250738585072014e-308", "1e-400", "0.0",
         "0e5", "0.10000000000000001", "-9223372036854775809", "1E+2", "100e-2",
         '"0000-01-01"', '"2024e-01"', '"20240229"', '"2024-02-29 10:00:00z"', '"2024-02-29T10:00:00+02"']
KEYS = ["0", "-7", "-0", "+7", "07", " 7", "7.0", "1e5", "9223372036854775807", "9223372036854775808",
        "2024-02-29", "2024-02-29T10:00:00Z", "7\r", "7'"]


def parse(text):
    """Numbers are tagged, since Python takes 1 for True, and keep their sign even at zero."""
    return json.loads(text, parse_int=number, parse_float=number)


def number(digits):
    return ("number", Decimal(digits), Decimal(digits).is_signed())


def random_json(rng, depth):
    roll = rng.random()
    if depth > 0 and roll < 0.2:
        return "[" + ",".join(random_json(rng, depth - 1) for _ in range(rng.randrange(4))) + "]"
    if depth > 0 and roll < 0.45:
        return random_object(rng, depth - 1)
    return rng.choice([json.dumps(rng.choice(STRINGS)), rng.choice(NUMBERS),
                       rng.choice(["null", "true", "false"])])


def random_object(rng, depth):
    names = rng.sample(NAMES, rng.randrange(5))
    return "{" + ",".join(f"{json.dumps(name)}:{random_json(rng, depth)}" for name in names) + "}"


class Rebuilder:
    def __init__(self, database, overflow_text):
        self.database = database
        self.layout = [json.loads(definition) for _, _, definition
                       in database.execute("SELECT * FROM _layout ORDER BY _row")]
        self.overflow = {}
        self.holders = {}
        self.quoted = set()
        for line in overflow_text.split("\n")[:-1]:
            entry = parse(line)
            if "quoted" in entry:
                self.quoted.add((entry["table"], entry["row"][1], entry["path"]))
                continue
            if "column" in entry:
                self.holders.setdefault((entry["table"], entry["row"][1], entry["column"]), []).append(entry["path"])
                continue
            self.overflow[entry["table"], entry["row"][1], entry["path"]] = entry.get("value", MISSING)

    def rows(self, index, clause, *arguments):
        name = self.layout[index]["table"]["name"]
        return self.database.execute(f'SELECT * FROM "{name}" {clause}', arguments).fetchall()

    def row_value(self, index, row):
        return self.slot_value(index, row, self.layout[index]["slot"])[0]

    def slot_value(self, index, row, slot):
        """Returns the value, and whether the tables or the overflow had anything for it."""
        table = self.layout[index]["table"]
        key = (table["name"], row["_row"], slot["path"])
        if key in self.overflow:
            return self.overflow[key], True
        blanks = {"missing": MISSING, "null": None, "list": []}
        for home in slot["homes"]:
            if "column" in home:
                column = table["columns"][home["column"]]
                usual = column["merge"]["usual"] if "merge" in column else slot["path"]
                holders = self.holders.get((table["name"], row["_row"], column["name"]), [usual])
                if row[column["name"]] is not None and slot["path"] in holders:
                    if key in self.quoted:
                        return str(row[column["name"]]), True
                    return cell_value(column["column_type"], row[column["name"]]), True
            elif "list" in home:
                children = self.rows(home["list"], "WHERE _parent = ? ORDER BY _position", row["_row"])
                if children:
                    return [self.row_value(home["list"], child) for child in children], True
            else:
                blanks["object"], has_trace = self.members(index, row, home["object"])
                if has_trace:
                    return blanks["object"], True
        return blanks[slot["blank"]], False

    def members(self, index, row, record):
        found = {name: self.slot_value(index, row, slot) for name, slot in record["fields"].items()}
        members = {name: value for name, (value, _) in found.items() if value is not MISSING}
        child = record.get("entries")
        entries = [] if child is None else self.rows(child, "WHERE _parent = ?", row["_row"])
        members.update({str(entry["_key"]): self.row_value(child, entry) for entry in entries})
        return members, bool(entries) or any(has_trace for _, has_trace in found.values())


def cell_value(column_type, cell):
    if column_type == "boolean":
        return {0: False, 1: True}[cell]
    return number(str(cell)) if column_type in ("integer", "real", "numeral") else cell


def check(label, collections, decisions=None):
    os.makedirs(f"{label}/export")
    for name, lines in collections.items():
        Path(f"{label}/export/{name}.jsonl").write_text("\n".join(lines), encoding="utf-8")
    options = []
    if decisions is not None:
        Path(f"{label}/decisions.txt").write_text("\n".join(decisions), encoding="utf-8")
        options = ["--decisions", f"{label}/decisions.txt"]
    subprocess.run([os.environ["PROGRAM"], "convert", f"{label}/export", "--out", f"{label}/out", *options],
                   check=True, stdout=subprocess.DEVNULL)
    script = b"".join(Path(f"{label}/out/{name}.sql").read_bytes() for name in ["schema", "rows"])
    subprocess.run(["sqlite3", "-bail", f"{label}/app.db"], check=True,
                   input=b"PRAGMA synchronous = OFF;\nPRAGMA foreign_keys = ON;\n" + script)

    database = sqlite3.connect(f"{label}/app.db")
    database.row_factory = sqlite3.Row
    assert database.execute("PRAGMA foreign_key_check").fetchall() == [], label
    rebuilder = Rebuilder(database, Path(f"{label}/out/overflow.jsonl").read_bytes().decode())
    roots = {definition["table"]["source"]["collection"]: index
             for index, definition in enumerate(rebuilder.layout)
             if definition["table"]["role"] == "collection"}
    for name, lines in collections.items():
        rows = rebuilder.rows(roots[name], "ORDER BY _row")
        assert len(rows) == len(lines), (label, name)
        for row, line in zip(rows, lines):
            assert rebuilder.row_value(roots[name], row) == parse(line), (label, name, line)

    # Python reads what the rebuild command writes, in case the program's own reader and writer err alike.
    subprocess.run([os.environ["PROGRAM"], "rebuild", f"{label}/out", "--out", f"{label}/back"],
                   check=True, stdout=subprocess.DEVNULL)
    for name, lines in collections.items():
        rebuilt = Path(f"{label}/back/{name}.jsonl").read_bytes().decode().split("\n")[:-1]
        assert list(map(parse, rebuilt)) == list(map(parse, lines)), (label, name)
    return database


def check_references(seed):
    """Spoils one id in about half of the fields, and expects just the others to be declared."""
    rng = random.Random(seed)
    users = [{"id": number} for number in range(1, 31)]
    posts = [{"id": number, "user_id": rng.randint(1, 30), "parent_id": rng.choice([None, 40]),
              "friend_ids": [rng.randint(1, 30)]} for number in range(1, 41)]
    fields = {"user_id": "users", "parent_id": "posts", "friend_ids": "users"}
    spoiled = [field for field in fields if rng.random() < 0.5]
    for field in spoiled:
        rng.choice(posts)[field] = rng.choice([99, "1", 1.5, [99], {"id": 99}, True])
    database = check(f"references{seed}", {"posts": list(map(json.dumps, posts)),
                                           "users": list(map(json.dumps, users))})
    declared = {{"value": "friend_ids"}.get(key["from"], key["from"]): key["table"]
                for table in ["posts", "posts_friend_ids"]
                for key in database.execute(f"PRAGMA foreign_key_list({table})") if key["to"] == "id"}
    assert declared == {field: fields[field] for field in fields if field not in spoiled}, seed


def check_drifted_reference(label, extra, expected):
    """Expects a foreign key on all of a field's columns or on none, once it has had several shapes."""
    authors = ["u1"] * 10 + [{"$oid": "u2"}] * 10 + [["u1", "u2"]] * 10 + extra
    database = check(label, {"posts": [json.dumps({"author": author}) for author in authors],
                             "users": ['{"id":"u1"}', '{"id":"u2"}']})
    declared = database.execute(
        """SELECT tables.name, "from", "to" FROM sqlite_master AS tables, pragma_foreign_key_list(tables.name)
           WHERE type = 'table' AND "table" = 'users' ORDER BY 1, 2""").fetchall()
    assert list(map(tuple, declared)) == expected, (label, list(map(tuple, declared)))


def check_merges(seed):
    """Merges all the fields of random documents, a few to a column, and compares each cell with its row."""
    rng = random.Random(seed)
    lines = [random_object(rng, 2) for _ in range(rng.choice([5, 150]))]
    documents = list(map(parse, lines))
    names = [name for name in NAMES if any(is_scalar(document.get(name)) for document in documents)]
    rng.shuffle(names)
    merges = {f"m{index}": names[index::4] for index in range(min(4, len(names)))}
    decisions = [f"merge {' '.join('c.' + json.dumps(name) for name in group)} as {column}"
                 for column, group in merges.items()]
    database = check(f"merges{seed}", {"c": lines}, decisions + ["fields c"])
    columns = json.loads(database.execute("SELECT definition FROM _layout").fetchone()[0])["table"]["columns"]
    for row, document in zip(database.execute("SELECT * FROM c ORDER BY _row"), documents):
        for column in columns:
            if "merge" in column and row[column["name"]] is not None:
                group = merges[column["name"].split("_")[0]]
                first = next(document[name] for name in group if is_scalar(document.get(name)))
                assert cell_value(column["column_type"], row[column["name"]]) == first, (seed, document)


def is_scalar(value):
    return isinstance(value, (str, bool, tuple))


def check_integers(seed):
    """Calls a field and a merge integer, among awkward values, and adds them up with SQLite."""
    rng = random.Random(seed)
    odd = [key for key in KEYS if key != "9223372036854775807"]  # That one would overflow the sum.

    def draw():
        whole = str(rng.randint(-10 ** 12, 10 ** 12) // 10 ** rng.randrange(13))
        return rng.choice([whole, json.dumps(whole), json.dumps(rng.choice(odd)),
                           rng.choice(["2.5", "7.0", "-0", "true"]), "[1]", '{"a":"1"}', "null"])

    lines = ['{"goal":"1","a":"2","b":2}']
    lines += ["{" + ",".join(f'"{name}":{draw()}' for name in rng.sample(["goal", "a", "b"], rng.randrange(4))) + "}"
              for _ in range(rng.choice([5, 150]))]
    database = check(f"integers{seed}", {"c": lines}, ["integer c.goal", "integer c.b", "merge c.a c.b as n"])
    layout = json.loads(database.execute("SELECT definition FROM _layout").fetchone()[0])["table"]["columns"]
    documents = [json.loads(line, parse_int=str, parse_float=str) for line in lines]
    for column, names in [("goal", ["goal"]), ("n", ["a", "b"])]:
        assert [(found["name"], found["column_type"]) for found in layout
                if found["source"]["steps"] == [{"member": names[0]}]] == [(column, "integer")], (seed, layout)
        firsts = [next((str(document[name]) for name in names if is_scalar(document.get(name))), "")
                  for document in documents]
        wholes = [int(text) for text in firsts if re.fullmatch("0|-?[1-9][0-9]*", text) and int(text) < 2 ** 63]
        totals = database.execute(f"SELECT sum({column}), count({column}), typeof(sum({column})) FROM c").fetchone()
        assert tuple(totals) == (sum(wholes), len(wholes), "integer"), (seed, column)


def check_suggestions():
    """Goes from the report to decisions to tables, as README.md does."""
    export = {"users": ['{"_id":"u1","name":"Ann"}', '{"_id":{"$oid":"a1"},"displayName":"Bo"}',
                        '{"_id":{"$oid":"a2"},"displayName":"Cy"}'],
              "posts": ['{"user":"u1"}', '{"userId":{"$oid":"a1"}}', '{"userId":{"$oid":"a2"}}']}
    check("guessed", export)
    lines = [line for line in Path("guessed/out/report.txt").read_text().splitlines() if line.startswith("merge ")]
    database = check("suggested", export, lines)
    authors = database.execute("SELECT display_name FROM posts JOIN users ON user_id = id ORDER BY posts._row")
    assert [row[0] for row in authors] == ["Ann", "Bo", "Cy"]
    assert [key["to"] for key in database.execute("PRAGMA foreign_key_list(posts)")] == ["id"]


def random_double(rng):
    """Any pattern of bits, from about 1e-250 to 2^53."""
    bits = rng.getrandbits(1) << 63 | rng.randint(1023 - 830, 1023 + 52) << 52 | rng.getrandbits(52)
    return struct.unpack("<d", struct.pack("<Q", bits))[0]


def main():
    if shutil.which("sqlite3") is None:
        Path(os.environ["SKIP_FILE"]).write_text("sqlite3 isn't installed")
        return

    # Each odd value gets a column to itself, so that it's stored as the type that it suggests.
    alone = [json.dumps(text) for text in STRINGS] + NUMBERS + EDGES
    check("alone", {f"c{index}": [value] for index, value in enumerate(alone)})

    # Beside two integers, an odd key is data too, and decides whether the column can be INTEGER.
    database = check("keys", {f"c{index}": [json.dumps({key: 1, "1": 1, "2": 1})]
                              for index, key in enumerate(KEYS)})
    for index in range(len(KEYS)):
        assert database.execute(f"SELECT count(_key) FROM c{index}_entries").fetchone()[0] == 3
    check("dated", {"days": ['{"2024-02-29":1}'], "moments": ['{"2024-02-29T10:00:00Z":1}']})
    check("names", {name: ['{"a":[1]}'] for name in ["sqlite_master", "_layout", "A", "a", "a\nb", "?"]})

    group = {"f" * size: 1 for size in range(1, 31)}
    check("wide", {"c": [json.dumps({"g" * size: group for size in range(1, 71)})] * 2})

    # With the tool's own three, a list's table then has all the 2,000 columns that SQLite allows.
    database = check("widest", {"c": [json.dumps([{f"n{index}": "1" for index in range(1998)}])]},
                     ["fields c[]"] + [f"integer c[].n{index}" for index in range(1900, 1998)])
    assert len(database.execute("SELECT * FROM c_items").fetchone()) == 2000

    rng = random.Random(1)
    decimals = [repr(round(rng.uniform(-100, 100), rng.randint(1, 15))) for _ in range(30000)]
    decimals += [repr(rng.uniform(1, 10) * 10.0 ** rng.randint(-249, 14)) for _ in range(10000)]
    decimals += [repr(random_double(rng)) for _ in range(20000)]
    database = check("decimals", {"c": decimals})
    stored = database.execute("SELECT count(*) FROM c WHERE typeof(value) = 'real'").fetchone()[0]
    assert stored == len(decimals) - decimals.count("-0.0")  # REAL would lose that sign.

    check_drifted_reference("sound", [], [("posts", "author", "id"), ("posts", "author_2", "id"),
                                          ("posts_author", "value", "id")])
    for index, spoiler in enumerate(["gone", {"$oid": "gone"}, ["gone"], [["gone"]], {"n": 1}, 7]):
        for count in [1, 10]:
            check_drifted_reference(f"spoiled{index}x{count}", [spoiler] * count, [])

    database = check("digits", {"users": ['{"7":{"n":1},"8":{"n":1}}'],
                                "posts": ['{"user_id":"7","by_user":{"8":true}}']})
    for table in ["posts", "posts_by_user"]:
        keys = database.execute(f"PRAGMA foreign_key_list({table})")
        assert [key["table"] for key in keys if key["to"] == "_key"] == ["users_entries"], table

    check_suggestions()
    for seed in range(40):
        check_references(seed)
        check_merges(seed)
        check_integers(seed)
        rng = random.Random(seed)
        size = rng.choice([1, 5, 150])
        check(f"seed{seed}", {name: [random_object(rng, 2) for _ in range(size)] for name in "ab"})


main()
