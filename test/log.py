#!/usr/bin/env python3
"""Times `add` on logs, whose rows all have blackouts and share nearly all of their words."""
import itertools
import os
import resource
import subprocess
import tempfile

LIMIT_SECONDS = 5
DESKS = "north south east west".split()
MONTHS = "January February March April May June July August September October".split()
ROW = "Visitor {name} signed in at the {desk} desk on floor {floor} for room {room} in {month}.\n"


def log(row, name, rooms):
    places = itertools.product(DESKS, range(1, 11), range(1, rooms + 1), MONTHS)
    return "".join(
        row.format(name=name, desk=desk, floor=floor, room=room, month=month)
        for desk, floor, room, month in places
    )


def processor_seconds():
    """Unlike the clock, this leaves out the time that other scripts take."""
    usage = resource.getrusage(resource.RUSAGE_CHILDREN)
    return usage.ru_utime + usage.ru_stime


def deliver(*texts):
    """Adds each text to a new dump in turn. Returns the alerts and the seconds of each."""
    results = []
    with tempfile.TemporaryDirectory(dir=".") as folder:
        for number, text in enumerate(texts):
            with open(f"{folder}/{number}", "w", encoding="utf-8") as file:
                file.write(text)
            start = processor_seconds()
            command = [os.environ["PROGRAM"], "add", str(number)]
            done = subprocess.run(command, cwd=folder, check=True, capture_output=True, timeout=60)
            alerts = [line for line in done.stdout.decode().split("\n") if line.startswith("!!")]
            results.append((alerts, processor_seconds() - start))
    return results


def check_limit(name, texts, alerts):
    results = deliver(*texts)
    print(name, *(f"{seconds:.1f} s" for _, seconds in results), sep=", ")
    assert [found for found, _ in results] == [[]] * (len(texts) - 1) + [alerts]
    assert all(seconds < LIMIT_SECONDS for _, seconds in results)


check_limit(
    "8,000 rows",
    [log(ROW, "████", 20), "Lunch is in the east room.\n", log(ROW, "Ann Roe", 20)],
    ["!! REVEALED: “Ann Roe”"] * 8000,
)

check_limit(
    "40,000 blackouts in a word",
    [f"The report says {word * 40_000} and nothing more.\n" for word in ("a█", "ab")],
    [f"!! REVEALED: “{'ab' * 40_000}”"],
)
