#!/usr/bin/env python3
"""Runs the built program on a large export, and on input that's meant to make the search slow."""
import csv
import io
import os
import random
import subprocess
import time

COLUMNS = """
declaration code [A-Z]{2}[0-9]{8}
accepted    date
goods       text
origin      code [A-Z]{2}
value       amount places=2
"""


def mend(columns, data, *options, excluded=b""):
    """Pipes the data through the program, and returns the mended rows and the unresolved ones."""
    with open("columns", "w") as file:
        file.write(columns)
    command = [os.environ["PROGRAM"], "-c", "columns", "-u", "unresolved", *options]
    run = subprocess.run(command, input=data, capture_output=True, timeout=30)
    with open("unresolved", "rb") as file:
        unresolved = file.read()
    assert run.returncode == (0 if unresolved == excluded else 1), run.stderr
    return run.stdout, unresolved


def large_export():
    rng = random.Random(1)
    words = ["steel", " bolts", " M8", ",", ", ", "\n", "\r\n", '3" pipe', " 12", " Größe"]
    rows, lines, bad_lines = [], [], []
    for number in range(20_000):
        start = [f"DE{number:08}", f"2026-{rng.randint(1, 12):02}-{rng.randint(1, 28):02}"]
        if rng.random() < 0.02:
            bad_lines.append(",".join(start) + rng.choice([",cut short\n", ",nuts,CN,n/a\n"]))
            lines.append(bad_lines[-1])
            continue
        goods = "".join(rng.choices(words, k=rng.randint(0, 8)))
        rows.append(start + [goods, "CN", f"{rng.randrange(10**7) / 100:,.2f}"])
        lines.append(",".join(rows[-1]) + "\n")

    copies = 100
    mended, unresolved = mend(COLUMNS, "".join(lines).encode() * copies)
    first_copy = mended[: len(mended) // copies]
    assert mended == first_copy * copies
    assert list(csv.reader(io.StringIO(first_copy.decode(), newline=""), strict=True)) == rows
    assert unresolved == "".join(bad_lines).encode() * copies
    assert mend(COLUMNS, mended) == (mended, b""), "mended rows should be valid"


def hostile_input():
    head = b"DE00000001,2026-01-01,"
    for columns, data in [
        (COLUMNS, head + b"x" * 50_000_000),
        (COLUMNS, (head + b"x\n") * 500_000),
        (COLUMNS, (head + b"\n" * 70_000) * 50),
        (COLUMNS, (head + b'"x\n') * 500_000),
        (COLUMNS, b'"' * 10_000_000),
        ("id code\ngoods text\nvalue amount", b"A1,5\n" * 2_000_000),
        ("goods text\nvalue amount", b"x\n" * 2_000_000),
        ("mass amount\n" * 9 + "day date\ngoods text", (b'"\n' + b"111," * 15_000 + b'"\n') * 50),
        ("goods text\nmass amount\n" * 20, (b"1," * 30_000 + b"1\n") * 20),
    ]:
        assert mend(columns, data) == (b"", data), data[:40]


def largest_window():
    data = b"DE00000001,2026-01-01," + b"x,\n" * 2_000_000 + b",CN,1.00\n"
    mended, _ = mend(COLUMNS, data, "--window", str(1 << 30))
    assert mended == data[:22] + b'"' + data[22:-9] + b'"' + data[-9:]


def a_paged_export_in_latin_1():
    """The exclusion isn't UTF-8, and the carried total would otherwise be repaired."""
    row = b"DE00000001,2026-01-01,%s,CN,1.00\n"
    foot = b"\xdcbertrag,,,CN,1,030.00\r\nPage 3 of 90\n"
    data = (row % b"tea" + row % b"bolts,\nnuts" + foot) * 500_000
    columns = "id text\nday optional date\ngoods text\norigin code [A-Z]{2}\nvalue amount"
    options = ["--exclude", b"\xdcbertrag", "--exclude", "Page "]
    mended = (row % b"tea" + row % b'"bolts,\nnuts"') * 500_000
    excluded = foot * 500_000
    assert mend(columns, data, *options, excluded=excluded) == (mended, excluded)


def a_window_of_separators_under_limits():
    """The row has some 10^17 splits. It takes about 0.05 seconds."""
    data = b"A" + b"," * 65_530 + b"5000\n"
    only_split = b"A," + (b'"' + b"," * 13_105 + b'",') * 4 + b'"' + b"," * 13_104 + b'",5000\n'
    for most, last, expected in [
        (999_999_999, 999_999_999, (b"", data)),
        (13_105, 13_105, (b"", data)),
        (13_105, 13_104, (only_split, b"")),
        (13_105, 13_103, (b"", data)),
    ]:
        texts = f"goods text max={most} trimmed\n" * 4 + f"marks text separators={last}\n"
        began = time.monotonic()
        assert mend(f"id code\n{texts}value amount", data) == expected, (most, last)
        assert time.monotonic() - began < 1


def rows_with_no_lf_between_them():
    row = b"DE00000001,2026-01-01,%s,CN,1.00"
    for ending in (b"\r", b""):
        data = ending.join([row % b"tea"] * 500 + [row % b"bolts\nnuts"] + [row % b"tea"] * 499)
        assert mend(COLUMNS, data) == (b"", data), ending


def descriptions_that_nearly_hold_a_row():
    """Looking afresh from each byte or separator of one of these would take hours."""
    columns = "id code [A-Z]+[0-9]\nmass amount\nday date\ngoods text\nvalue amount"
    for part in (b"A", b"111,", b"A1,5,", b"5,2026-01-01,"):
        goods = part * 1_000_000 + b" ,5,2026-01-01,x"
        row = b"A1,5,2026-01-01,%s,5\n"
        assert mend(columns, row % goods, "-w", str(1 << 24)) == (row % (b'"%s"' % goods), b""), part


large_export()
hostile_input()
largest_window()
a_paged_export_in_latin_1()
a_window_of_separators_under_limits()
rows_with_no_lf_between_them()
descriptions_that_nearly_hold_a_row()
