#!/usr/bin/env python3
"""Takes a large export that drifted, and the deepest and widest documents, there and back.

An argument sets the number of users, for timing by hand.
"""
import json
import os
import random
import subprocess
import sys
import time
from pathlib import Path


def run(*arguments):
    return subprocess.run([os.environ["PROGRAM"], *arguments], capture_output=True, text=True)


def convert_and_rebuild(label, collections, *options):
    os.mkdir(label)
    for name, lines in collections.items():
        Path(f"{label}/{name}.jsonl").write_text("".join(f"{line}\n" for line in lines))
    for arguments in [("convert", label, "-o", f"{label}.db", *options),
                      ("rebuild", f"{label}.db", "-o", f"{label}.back")]:
        result = run(*arguments)
        assert result.returncode == 0, (label, result.stderr)
    return {name: Path(f"{label}.back/{name}.jsonl").read_text().splitlines() for name in collections}


def object_id(number):
    return {"$oid": f"{number * 2654435761:024x}"}


def user(rng, number, age):
    days = [f"2024-{rng.randint(1, 12):02}-{rng.randint(1, 28):02}" for _ in range(rng.randrange(5))]
    return {
        "_id": object_id(number),
        "zip" if age < 0.4 else "postcode": f"{rng.randrange(99999):05}",
        "email": f"user{number}@example.com",
        "score": "n/a" if number % 1000 == 0 else round(rng.random() * 100, 2),
        "visits": {day: rng.randrange(50) for day in days},
        "friends": [object_id(rng.randint(0, number)) for _ in range(rng.randrange(3))],
    }


def order(rng, number, user_count):
    return {
        "id": number,
        "buyer": object_id(rng.randrange(user_count)),
        "placedAt": {"$date": f"2024-05-01T10:{rng.randrange(60):02}:00.000Z"},
        "note": rng.choice([None, "Leave it by the door, please.\nThanks!"]),
        "items": [{"sku": f"S-{rng.randrange(500)}", "qty": rng.randint(1, 9)} for _ in range(rng.randrange(4))],
    }


def check_same(label, documents, *options):
    rebuilt = convert_and_rebuild(label, {name: map(json.dumps, each) for name, each in documents.items()}, *options)
    for name, each in documents.items():
        assert list(map(json.loads, rebuilt[name])) == each, (label, name)


def main():
    rng = random.Random(1)
    count = int(sys.argv[1]) if len(sys.argv) > 1 else 20_000
    export = {"users": [user(rng, number, number / count) for number in range(count)],
              "orders": [order(rng, number, count) for number in range(2 * count)]}
    check_same("drifted", export)
    report = Path("drifted.db/report.txt").read_text()
    assert "2 references declared, 0 not declared, 1 likely rename." in report, report
    assert "users.zip (" in report and "an object whose keys are data" in report, report

    Path("decisions.txt").write_text("merge users.postcode users.zip as zip\nfields users.visits\n"
                                     "keys orders.items[]\nnorefer orders.items[].*\nnorefer users.friends\n"
                                     "refer orders.buyer to users._id\n")
    check_same("decided", export, "--decisions", "decisions.txt")
    report = Path("decided.db/report.txt").read_text()
    assert "1 reference declared, 0 not declared, 0 likely renames." in report, report

    # Most ids and totals are quoted, and half of the other numbers.
    quoted = {"users": [{"id": str(number) if number % 50 else number} for number in range(count)],
              "orders": [{"user_id": rng.choice([str, int])(rng.randrange(count)),
                          "total": {"$numberLong": str(number)} if number % 9 else number,
                          "items": [{"qty": rng.choice(["2", 3])}]} for number in range(2 * count)]}
    Path("integers.txt").write_text("integer users.id\ninteger orders.user_id\ninteger orders.items[].qty\n"
                                    "merge orders.total.$numberLong orders.total as total\ninteger orders.total\n")
    check_same("quoted", quoted, "--decisions", "integers.txt")
    report = Path("quoted.db/report.txt").read_text()
    assert " 0 values did not fit.\n1 reference declared, 0 not declared" in report, report

    database = {"users": [{"id": number} for number in range(count)],
                "roles": [{"id": number} for number in range(10)],
                "user_roles": [{"id": number, "user_id": rng.randrange(count), "role_id": rng.randrange(10)}
                               for number in range(2 * count)]}
    check_same("whole", {"db": [database]})
    report = Path("whole.db/report.txt").read_text()
    assert "2 references declared, 0 not declared" in report, report

    words = ["".join(rng.choices("abcdefghijklmnop", k=9)) for _ in range(100_000)]
    check_same("dictionary", {"c": [{word: rng.choice([1, "a", [1]]) for word in words}]})
    started = time.monotonic()
    check_same("garbled", {"c": [{f"caf\ufffd{word}@example.com": 1 for word in words}]})
    assert time.monotonic() - started < 30, "the time grows with the square of the garbled names"
    groups = {word: words[100:130] for word in words[:70]}
    check_same("wide", {"c": [{group: {name: 1 for name in names} for group, names in groups.items()}] * 50})

    deepest = {"lists": ["[" * 9999 + "]" * 9999], "objects": ['{"a":' * 9999 + "1" + "}" * 9999]}
    assert convert_and_rebuild("deep", deepest) == deepest
    Path("deeper.jsonl").write_text("[" * 10_000 + "]" * 10_000)
    result = run("convert", "deeper.jsonl", "-o", "deeper.db")
    assert result.returncode == 1 and "deeper.jsonl: line 1: " in result.stderr, result.stderr


main()
