#!/usr/bin/env python3
"""Mails a night of 50,000 exposures and 300 proposals, and checks each investigator's figures
against exact fractions that are worked out here. Then it adds 300 observers."""
import random
import re
import time
from collections import Counter, defaultdict
from fractions import Fraction
from pathlib import Path

from helpers import write_csv
from relay import Relay

DUSK = 1_799_272_800
ALLOCATION = 100_000
rng = random.Random(1)
proposals = [f"P{n}" for n in range(300)]


def stamp(second):
    return time.strftime("%Y-%m-%dT%H:%M:%SZ", time.gmtime(DUSK + second))


closures = [(start, start + rng.randrange(60)) for start in rng.sample(range(40_000), 300)]
closed = {second for start, end in closures for second in range(start, end)}

# Each of 20 instruments has 15 proposals, and exposes back to back.
exposures, science, frames = [], defaultdict(Counter), []
for instrument in range(20):
    start = 0
    for _ in range(2500):
        duration, setup = rng.randrange(32), (instrument, rng.randrange(50))
        proposal = rng.choice(proposals[instrument::20]) if rng.random() < 0.8 else ""
        kind = "science" if proposal else "flat"
        exposures.append((len(exposures), stamp(start), duration, kind, *setup, proposal))
        if proposal:
            science[setup][proposal] += len(set(range(start, start + duration)) - closed)
        else:
            frames.append((duration, setup))
        start += duration

charged = sum(science.values(), Counter())
for duration, setup in frames:
    served = +science[setup]
    exact = {p: Fraction(duration * seconds, served.total()) for p, seconds in served.items()}
    leftover = duration - sum(int(share) for share in exact.values())
    for rank, proposal in enumerate(sorted(exact, key=lambda p: (-(exact[p] % 1), p))):
        charged[proposal] += int(exact[proposal]) + (rank < leftover)

rng.shuffle(exposures)
write_csv("night/exposures.csv", "id,start,duration,type,instrument,setup,proposal", exposures)
write_csv("night/closures.csv", "start,end,reason",
          [(stamp(a), stamp(b), "wind") for a, b in closures])
write_csv("night/schedule.csv", "proposal,investigator,email,instrument,start,end,allocation",
          [(proposal, "Zoë", f"pi{n % 100}@example.org", n % 20, stamp(0), stamp(50_000),
            ALLOCATION) for n, proposal in enumerate(proposals)])

relay = Relay()
result, mails = relay.run("night")
assert result.returncode == 0, result.stderr
assert len(mails) == len(dict(mails)) == 101
tables = {}
for n in range(100):
    text = dict(mails)[f"pi{n}@example.org"]
    told = re.findall(r"Time for (\w+).*?not charged +(\d+).*?Remaining allocation +(\d+)", text, re.S)
    assert told == [(p, str(len(closed)), str(ALLOCATION - charged[p]))
                    for p in sorted(proposals[n::100])], told
    tables.update(zip(sorted(proposals[n::100]), text.split("\nTime for ")[1:]))

result, mails = relay.run("night")
assert (result.returncode, mails) == (0, []), result.stderr

# Each observer is copied on three proposals. One whose mail is refused holds up nobody else.
observers = [f"observer{n}@example.org" for n in range(300)]
schedule = Path("night/schedule.csv")
cells = ["copy_to"] + ["; ".join(observers[n % 100::100]) for n in range(300)]
schedule.write_text("".join(f"{line},{cell}\n"
                            for line, cell in zip(schedule.read_text().splitlines(), cells)))
relay.refused = [observers[0]]
result, mails = relay.run("night")
assert result.returncode == 1, result.stderr
assert [to for to, _ in mails] == sorted(observers[1:])
for to, text in mails:
    copied = sorted(proposals[observers.index(to) % 100::100])
    assert text.split("\nTime for ")[1:] == [tables[p] for p in copied], to

relay.refused = []
result, mails = relay.run("night")
assert (result.returncode, [to for to, _ in mails]) == (0, observers[:1]), result.stderr
