#!/usr/bin/env python3
"""Checks that the built program's memory is set by the window and the columns, not by the input."""
import os
import subprocess
import sys
import time

COLUMNS = "id code [A-Z][0-9]\ngoods text\nvalue amount\n"
KB, MB = 1 << 10, 1 << 20

# Each input is a start, and then a part that's repeated.
INPUTS = [
    ("valid rows", COLUMNS, b"", b"A1,nuts,5\n"),
    ("repairs", COLUMNS, b"", b"A1,a,b\nc,5\n"),
    ("ties", COLUMNS, b"", b"A1,a,1,234\n"),
    ("one endless line", COLUMNS, b"A1,", b"x,"),
    ("a quote that never closes", COLUMNS, b'A1,"', b"x" * 99 + b"\n"),
    ("a row that never ends", COLUMNS, b"A1,", b"x" * 99 + b"\n"),
    ("a row that may begin at each line", "goods text\nvalue amount", b"", b"a,b,c,d,e\n"),
    ("many splits at once", "goods text\nmass amount\n" * 3, b"", b"111," * 1000 + b"x\n"),
    ("limits", "firm text max=3\ngoods text", b"", b"a,b,c\nab,cd,e\nabcd,e,f\n"),
    ("long rows under limits", "goods text max=999\n" * 5, b"", b"xxx," * 15_000 + b"\n"),
]


def start(columns, *arguments):
    with open("columns", "w") as file:
        file.write(columns)
    command = [os.environ["PROGRAM"], "-c", "columns", *arguments]
    return subprocess.Popen(command, stdin=subprocess.PIPE, stderr=subprocess.DEVNULL)


def peak_memory(process):
    """The most that the process has held so far, or 0 if it has ended.

    getrusage would also count the copy of this script that the process began as.
    """
    with open(f"/proc/{process.pid}/status") as status:
        return sum(int(line.split()[1]) * KB for line in status if line.startswith("VmHWM:"))


def piped_peaks(columns, first, part, *options):
    """Returns the peak after 4 MB of input, and after 24."""
    megabyte = part * (MB // len(part))
    outputs = ["-u", os.devnull, "-o", os.devnull, "-r", os.devnull]
    peaks = []
    with start(columns, *outputs, *options) as process:
        process.stdin.write(first)
        for count in (4, 20):
            for _ in range(count):
                process.stdin.write(megabyte)
            peaks.append(peak_memory(process))
    assert process.returncode in (0, 1) and peaks[0] > 0
    return peaks


def memory_stops_growing():
    for name, columns, first, part in INPUTS:
        for window in ("100", "65536"):
            early, late = piped_peaks(columns, first, part, "-w", window)
            assert late - early < 1 * MB and late < 8 * MB, (name, window, early, late)


def memory_follows_the_window():
    """NOTES.md allows for about 8 windows of input and as much of output."""
    _, late = piped_peaks(COLUMNS, b"", b"A1,nuts,5\n", "-w", str(1 * MB))
    assert late < 24 * MB, late


def report_entries_are_let_go():
    """Each blank line has an entry, so a batch of them is the most that the report can need."""
    _, late = piped_peaks(COLUMNS, b"", b"\n")
    assert late < 64 * MB, late


def excluded_lines_are_let_go():
    for part in (b"Page 3 of 90\n", b"Page with no end"):
        early, late = piped_peaks(COLUMNS, b"", part, "--exclude", "Page ")
        assert late - early < 1 * MB and late < 8 * MB, (part, early, late)


def a_file_is_not_held_whole():
    with open("input", "wb") as file:
        file.write(b"A1,nuts,5\nA2,a,b,5\nA3,nuts,n/a\n" * 1_000_000)
    peak = 0
    with start(COLUMNS, "input", "-u", "unresolved", "-o", "mended", "-r", "report") as process:
        while process.poll() is None:
            peak = max(peak, peak_memory(process))
            time.sleep(0.002)
    assert process.returncode == 1 and 0 < peak < 8 * MB, peak


if not os.path.exists("/proc/self/status"):
    with open(os.environ["SKIP_FILE"], "w") as file:
        file.write("there's no /proc to read a process's memory from")
    sys.exit()

memory_stops_growing()
memory_follows_the_window()
report_entries_are_let_go()
excluded_lines_are_let_go()
a_file_is_not_held_whole()
