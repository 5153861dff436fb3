#!/usr/bin/env python3
"""Times `add` on logs, whose rows all have blackouts and share nearly all of their words."""
import itertools
import os
import random
import subprocess
import tempfile

from timing import processor_seconds

LIMIT_SECONDS = 5
DESKS = "north south east west".split()
MONTHS = "January February March April May June July August September October".split()
ROW = "Visitor {name} signed in at the {desk} desk on floor {floor} for room {room} in {month}.\n"


def log(row, name, rooms):
    places = itertools.product(DESKS, range(1, 11), range(1, rooms + 1), MONTHS)
    return "".join(
        row.format(name=name, desk=desk, floor=floor, room=room, month=month)
        for desk, floor, room, month in places
    )


def deliver(*texts):
    """Adds each text to a new dump in turn. Returns the alerts and the seconds of each."""
    results = []
    with tempfile.TemporaryDirectory(dir=".") as folder:
        for number, text in enumerate(texts):
            with open(f"{folder}/{number}", "w", encoding="utf-8") as file:
                file.write(text)
            start = processor_seconds()
            command = [os.environ["PROGRAM"], "add", str(number)]
            done = subprocess.run(command, cwd=folder, check=True, capture_output=True, timeout=60)
            alerts = [line for line in done.stdout.decode().split("\n") if line.startswith("!!")]
            results.append((alerts, processor_seconds() - start))
    return results


def check_limit(name, texts, alerts):
    results = deliver(*texts)
    print(name, *(f"{seconds:.1f} s" for _, seconds in results), sep=", ")
    assert [found for found, _ in results] == [[]] * (len(texts) - 1) + [alerts]
    assert all(seconds < LIMIT_SECONDS for _, seconds in results)


check_limit(
    "8,000 rows",
    [log(ROW, "████", 20), "Lunch is in the east room.\n", log(ROW, "Ann Roe", 20)],
    ["!! REVEALED: “Ann Roe”"] * 8000,
)

check_limit(
    "40,000 blackouts in a word",
    [f"The report says {word * 40_000} and nothing more.\n" for word in ("a█", "ab")],
    [f"!! REVEALED: “{'ab' * 40_000}”"],
)


def check_growth(name, texts_of, alerts_of):
    """Four times the text takes about four times as long. Comparing all its pairs would take 16."""
    seconds = []
    for size in (5, 20):
        results = deliver(*texts_of(size))
        # A row with two blackouts also fits a run of several rows, which is another reading.
        alerts = [alert for alert in results[-1][0] if "signed in" not in alert]
        assert len(alerts) == alerts_of(size), name
        seconds.append(sum(taken for _, taken in results))
    print(f"{name}: {seconds[0]:.2f} s, and {seconds[1]:.2f} s for four times as much")
    assert seconds[1] < 8 * seconds[0] + 0.5, name


def check_rows(name, row, dark="████", clear_row=None):
    check_growth(
        name,
        lambda rooms: [log(row, dark, rooms), log(clear_row or row, "Ann Roe", rooms)],
        lambda rooms: rooms * 400 * (2 if clear_row else 1),
    )


check_rows("one blackout", ROW)
check_rows("a paragraph for each row", ROW + "\n")
check_rows("a blackout first", ROW.replace("Visitor ", ""))
check_rows("a blackout last", ROW.replace("{name} ", "").replace(".", " as {name}."))
check_rows("two blackouts", ROW.replace("for room", "to see {name} in room"))
check_rows("part of a word", ROW, dark="A████")
check_rows("a blackout that stays", ROW.replace(".", " and paid $████."))
check_rows("another blackout", ROW, clear_row=ROW.replace("desk on", "████ on"))

for dark, clear in [("a█", "ab"), ("a█", "a-7-"), ("7,█,", "7,8,"), ("a-XXXX-", "a-b-")]:
    check_growth(
        f"{dark}{dark}…",
        lambda size: [f"The report says {part * size * 2000} and no more.\n" for part in (dark, clear)],
        lambda _: 1,
    )


def items(count, item):
    rows = "".join(f"{at}. {item.format(at)}\n" for at in range(1, count + 1))
    return f"The council met on Tuesday.\n{rows}{count + 1}. The bridge is put off.\n"


for lead, stop in itertools.product(["", "The money was paid to "], ["", "."]):
    check_growth(
        f"1. {lead}████{stop}",
        lambda size: [items(size * 100, f"{lead}████{stop}"), items(size * 100, lead + "firm {}x.")],
        lambda size: size * 100,
    )


def headers(count):
    """Lists of addresses, in which any name may be hidden, can be lined up in very many ways."""
    rng = random.Random(1)

    def addresses():
        names = [rng.choice(["(b)(6)", f"Clerk {rng.randrange(200)}"]) for _ in range(16)]
        return "; ".join(f"{names[at]} <{names[8 + at]}@city.gov>" for at in range(rng.randint(1, 8)))

    return "".join(f"To: {addresses()}\nCc: {addresses()}\nSubject: case {at}\n\n" for at in range(count))


check_growth("lists of addresses", lambda size: [headers(size * 150)], lambda _: 0)
