#!/usr/bin/env python3
"""Adds thousands of messages that have one greeting and one signature, half of them withheld."""
import datetime
import os
import re
import subprocess
import tempfile

from timing import processor_seconds

LETTER = "Bob,\n\n{}\n\nThanks,\nAnn Roe\nDepartment of Public Works\n"


def sent(number):
    """Those of one day, or the next, are at least two minutes apart."""
    return datetime.datetime(2015, 1, 1, 9) + datetime.timedelta(number // 10, minutes=number % 30 * 2)


def original(number):
    body = "(b)(5)" if number % 2 else f"Lunch is in room {number}."
    return f"From: Ann Roe\nSent: {sent(number):%A, %B %d, %Y %I:%M %p}\n\n{LETTER.format(body)}"


def reply(number):
    quoted = LETTER.format(f"Bid {number} was leaked.").replace("\n", "\n> ")
    return f"Who knows?\n\nOn {sent(number):%a, %b %d, %Y at %I:%M %p} Ann Roe wrote:\n> {quoted}"


def deliver(folder, name, texts):
    """Returns the words of each alert, with the names of its two files."""
    os.mkdir(f"{folder}/{name}")
    for number, text in texts.items():
        with open(f"{folder}/{name}/{number}", "w", encoding="utf-8") as file:
            file.write(text)
    command = [os.environ["PROGRAM"], "add", name]
    done = subprocess.run(command, cwd=folder, check=True, capture_output=True, timeout=60)
    alert = r"REVEALED: “(.*)”\nBlacked out in .*, (\S+):.*\n.*\nShown in .*, (\S+):"
    found = re.findall(alert, done.stdout.decode())
    assert len(found) == done.stdout.count(b"REVEALED")
    return sorted(found)


def seconds_for(count):
    start = processor_seconds()
    withheld = range(1, count, 2)
    with tempfile.TemporaryDirectory(dir=".") as folder:
        assert deliver(folder, "first", {number: original(number) for number in range(count)}) == []
        assert deliver(folder, "second", {number: reply(number) for number in withheld}) == sorted(
            (f"Bid {number} was leaked", f"first/{number}", f"second/{number}") for number in withheld
        )
    return processor_seconds() - start


# Comparing each withheld message with all the others would take 16 times as long.
small, large = seconds_for(5000), seconds_for(20_000)
print(f"5,000 messages: {small:.2f} s, and {large:.2f} s for four times as many")
assert large < 8 * small + 0.5
