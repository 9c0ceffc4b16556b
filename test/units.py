#!/usr/bin/env python3
# Works out each report with --unit from the one in bytes, and expects $PROGRAM to print just that.
import math
import os
import random
import re
import zipfile
from fractions import Fraction

from common import run, split_report

rng = random.Random(1)
UNITS = {"K": 1024, "M": 1024**2, "G": 1024**3}


def nearest(tenths):
    return math.floor(tenths + Fraction(1, 2))


def rounded(exact):
    """Takes a row's exact sizes in tenths, by heading, and returns what's to be printed."""
    row = {name: nearest(size) for name, size in exact.items()}
    row |= {name: math.floor(exact[name]) for name in ("repeated", "shared", "saves") if name in row}
    if "remaining" in row:
        if row["total"] - row["repeated"] - exact["remaining"] >= 1:
            row["total"] -= 1
        row["remaining"] = row["total"] - row["repeated"]
    elif exact["repeated"] == exact["total"]:
        row["total"] = row["repeated"]
    assert all(abs(row[name] - exact[name]) < 1 for name in row), exact
    return {name: f"{tenths // 10:,}.{tenths % 10}" for name, tenths in row.items()}


def table_in(letter, table):
    """Returns each line's cells by heading, and the rest of the line."""
    names = table.headings
    rows = [(dict(zip(names, names)), table.rest_of_heading)]
    for sizes, rest in table.rows:
        exact = {name: Fraction(10 * size, UNITS[letter]) for name, size in sizes.items()}
        rows.append((dict.fromkeys(names, "-") | rounded(exact), rest))
    return rows


def report_in(letter, report):
    files, folders, summary = split_report(report)
    tables = [table_in(letter, files), table_in(letter, folders)]
    width = max(9, *(len(cell) for table in tables for row, _ in table for cell in row.values()))
    sections = [
        "\n".join("  ".join(cell.rjust(width) for cell in row.values()) + rest for row, rest in table)
        for table in tables
    ]
    store = tables[1][1][0]
    saves, on_disk = store.get("saves", store["repeated"]), store.get("on disk", store["total"])
    summary = re.sub(r"least \S+ of \S+ bytes", f"least {saves} of {on_disk} {letter}iB", summary)
    return "\n\n".join([*sections, summary])


def check(*arguments):
    """Returns the report in KiB."""
    code, messages, report = run(*arguments)
    for letter in UNITS:
        assert run("--unit", letter, *arguments) == (code, messages, report_in(letter, report)), letter
    return report_in("K", report)


# Each folder has a few forms: blank, filled in or new, and plain, zipped or damaged.
blanks = [rng.randbytes(rng.randrange(size)) for size in [300, 3000, 30_000, 600_000] * 3]
for number in range(1000):
    folder = f"store/{rng.randrange(20)}/{rng.randrange(20)}"
    os.makedirs(folder, exist_ok=True)
    form = rng.choice([b"", *blanks]) + rng.randbytes(rng.choice([0, rng.randrange(2000)]))
    with open(f"{folder}/{number}", "wb") as file:
        if number % 3 == 0:
            with zipfile.ZipFile(file, "w") as package:
                package.writestr(zipfile.ZipInfo("form"), form)
        else:
            file.write(b"PK\3\4" + form if number % 100 == 1 else form)
check("store")
check("--unpack", "store")

# The columns widen at a million KiB, even if only a file's total is rounded up to that.
os.mkdir("wide")
for size, is_wide in [(1_023_999_948, False), (1_023_999_960, True)]:
    with open("wide/image", "wb") as file:
        file.write(random.Random(1).randbytes(5000) * 2)
        file.truncate(size)
    report = check("wide")
    assert ("1,000,000.0" in report) == is_wide and " of 999,999.9 KiB" in report, report
