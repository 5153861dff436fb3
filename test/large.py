#!/usr/bin/env python3
"""Runs each command of the built program on 5,000 messages that mostly quote one another."""
import os
import random
import re
import subprocess
import sys
import textwrap
import time

THREADS = int(sys.argv[1]) if len(sys.argv) > 1 else 500
MESSAGES_PER_THREAD = 10
FOOTER = "This message is confidential and may be privileged."

rng = random.Random(1)
WORDS = ["".join(rng.choices("aefghkmoprstv", k=rng.randint(3, 9))) for _ in range(5000)]
WORDS = [word for word in WORDS if word not in ("tom", "stem")]  # "torn" and "stern" are words too.
FREQUENCIES = [1 / rank for rank in range(1, len(WORDS) + 1)]
STOCK = rng.choices(WORDS, FREQUENCIES, k=100_000)


def sentence():
    return " ".join(rng.choices(STOCK, k=rng.randint(8, 20))).capitalize() + "."


def misread(word):
    return word.replace("m", "rn") if rng.random() < 0.05 else word


def message(thread, scanned):
    """The last message of a thread, with the earlier ones quoted and rewrapped below it."""
    lines = []
    for depth, paragraphs in enumerate(reversed(thread)):
        prefix = "> " * depth
        for paragraph in paragraphs:
            words = map(misread, paragraph.split()) if scanned else paragraph.split()
            wrapped = textwrap.wrap(" ".join(words), rng.randint(50, 76))
            lines += [prefix + line for line in wrapped] + [prefix]
    return "\n".join(lines)


def write(path, text):
    os.makedirs(os.path.dirname(path), exist_ok=True)
    with open(path, "w", encoding="utf-8") as file:
        file.write(text)


def run(*arguments):
    start = time.monotonic()
    done = subprocess.run([os.environ["PROGRAM"], *arguments], check=True, stdout=subprocess.PIPE)
    print(f"{' '.join(arguments[:3])[:30]}: {time.monotonic() - start:.1f} s")
    return done.stdout.decode()


# Every message has a blackout. The second delivery is a scan that fills one in each thread.
for number in range(THREADS):
    thread = []
    blackout = "Ag████" if number % 2 else "████"
    for turn in range(MESSAGES_PER_THREAD):
        thread.append([
            f"From: (b)(6) Sent: message {number * MESSAGES_PER_THREAD + turn} of the year",
            f"{sentence()} {sentence()} {sentence()}",
            f"{sentence()} Ask {blackout} {sentence()}" if turn == 0 else sentence(),
            FOOTER,
        ])
        write(f"first/{number}-{turn}.txt", message(thread, scanned=False))
    write(f"second/{number}.txt", message(thread, scanned=True).replace(blackout, f"Agent {number}"))

assert "REVEALED" not in run("add", "first")

# Each thread's last message has all of its text, so one document a thread covers everything.
batch = run("next", "-n", "100000")
names = re.findall(r"^== \d+\. (\S+)", batch, re.M)
assert sorted(names) == sorted(f"first/{number}-9.txt" for number in range(THREADS))
assert run("mark", *batch.splitlines()[-1].split()[2:]).startswith("Unread: 0 of")

alerts = run("add", "second")
revealed = re.findall(r"^!! REVEALED: “Agent (\d+)”$", alerts, re.M)
assert sorted(map(int, revealed)) == list(range(THREADS))
assert alerts.count("REVEALED") == run("reveals").count("REVEALED") == THREADS

# In the scans, only the sentences that were filled in are new.
assert run("list").splitlines()[-1].startswith(f"Unread: {THREADS:,} of")
assert run("next").count("Agent") == 5
assert run("show", "second/0.txt").count("[folded") == 2
