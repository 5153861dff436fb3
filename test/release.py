#!/usr/bin/env python3
"""Reads a stamped release, in which each thread's last message quotes the others on new pages."""
import datetime
import itertools
import os
import random
import re
import subprocess
import tempfile
import textwrap

from timing import processor_seconds

MESSAGES_PER_THREAD = 5
PAGE_LINES = 11

# A message's time is written in any of these ways, each time that it's printed.
TIME_LINES = [
    "Sent: %B %d, %Y %I:%M %p",
    "Sent: %a %m/%d/%Y %I:%M %p",
    "Sent: %A, %B %d, %Y %I:%M %p",
    "Date: %a, %d %b %Y %H:%M",
]

rng = random.Random(1)
WORDS = ["".join(rng.choices("afgkpstv", k=rng.randint(4, 9))) for _ in range(5000)]


def sentence():
    return " ".join(rng.choices(WORDS, k=rng.randint(8, 20))).capitalize() + "."


def header(number):
    sent = datetime.datetime(2015, 1, 1, 9) + datetime.timedelta(hours=number, minutes=number * 7)
    return [f"From: Clerk {number}", sent.strftime(rng.choice(TIME_LINES)), "To: Bob", "Subject: Bids?"]


def message(number):
    """Its number and its paragraph. The first of a thread has a name, where the * is."""
    name = " Ask * about" if number % MESSAGES_PER_THREAD == 0 else ""
    return number, f"{sentence()}{name} {sentence().lower()} {sentence()}"


def printed(thread, name, stamps):
    """A thread's last message on stamped pages, which may break a header or a sentence."""
    lines = []
    for number, paragraph in reversed(thread):
        lines += ["-----Original Message-----"] * bool(lines) + header(number) + [""]
        lines += textwrap.wrap(paragraph.replace("*", name), rng.randint(64, 76))
    pages = [lines[at:at + PAGE_LINES] for at in range(0, len(lines), PAGE_LINES)]
    return "".join("\n".join(page) + f"\n\n{'':60}CITY-{next(stamps):06}\n\f" for page in pages)


def check_pages(output, folder):
    """Expects each citation to have the first stamps below its first line and its last."""
    citations = re.findall(r"(mail/\S+):(\d+)-?(\d*) \((\S+?)(?: to (\S+))?\)$", output, re.M)
    assert len(citations) == len(re.findall(r"^(?:\w.*, )?mail/", output, re.M)) > 0
    for name, first, last, *pages in citations:
        with open(f"{folder}/{name}", encoding="utf-8") as file:
            lines = file.read().split("\n")
        below = [re.search(r"CITY-\d+", " ".join(lines[int(at):]))[0] for at in (first, last or first)]
        assert pages == [below[0], below[1] if below[1] != below[0] else ""]


def seconds_for(threads):
    with tempfile.TemporaryDirectory(dir=".") as folder:
        def run(*arguments):
            command = [os.environ["PROGRAM"], *arguments]
            done = subprocess.run(command, cwd=folder, check=True, capture_output=True, timeout=60)
            return done.stdout.decode()

        # The name is hidden only in each thread's second message.
        os.mkdir(f"{folder}/mail")
        stamps = itertools.count(1)
        for number in range(threads):
            thread = []
            for turn in range(MESSAGES_PER_THREAD):
                thread.append(message(number * MESSAGES_PER_THREAD + turn))
                with open(f"{folder}/mail/{number}-{turn}", "w", encoding="utf-8") as file:
                    file.write(printed(thread, "████" if turn == 1 else f"agent {number}", stamps))

        start = processor_seconds()
        run("add", "mail")
        before = run("list")
        fit = f"fits {next(stamps) - 1:,} lines in {threads * MESSAGES_PER_THREAD:,} documents."
        assert fit in run("stamp", "CITY-#")

        alerts = run("reveals")
        revealed = re.findall(r"^!! REVEALED: “(.*)”$", alerts, re.M)
        assert sorted(revealed) == sorted(f"agent {number}" for number in range(threads))
        check_pages(alerts, folder)

        # All that's new in the other messages is the sentence with the blackout.
        batch = run("next", "-n", "100000")
        names = re.findall(r"^== \d+\. mail/(\S+)", batch, re.M)
        assert sorted(names) == sorted(f"{number}-{turn}" for number in range(threads) for turn in (1, 4))
        check_pages(batch, folder)

        run("unstamp", "CITY-#")
        assert run("list") == before
        return processor_seconds() - start


small, large = seconds_for(250), seconds_for(1000)
print(f"1,250 messages: {small:.2f} s, and {large:.2f} s for four times as many")
assert large < 8 * small + 0.5
