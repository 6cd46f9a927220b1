#!/usr/bin/env python3
"""Mails nights of a semester of 184 nights, 300 proposals and 368,000 exposures, and checks the
remaining allocations, and the nights to rerun after a correction."""
import random
import re
from collections import Counter
from datetime import date, datetime, timedelta

from helpers import write_csv
from relay import Relay

rng = random.Random(1)
proposals = [f"P{n}" for n in range(300)]
nights = [date(2027, 2, 1) + timedelta(days) for days in range(184)]


def stamp(night, second):
    return (datetime.fromisoformat(f"{night}T18:00") + timedelta(seconds=second)).isoformat() + "Z"


grants = [(p, nights[0], 10_000) for p in proposals]
grants += [(rng.choice(proposals), rng.choice(nights), rng.randrange(-500, 1000))
           for _ in range(10_000)]
write_csv("semester/grants.csv", "proposal,date,seconds", grants)

# Each proposal has a setup of its own, so it pays for all of its flats.
charged = {}
for night in nights:
    scheduled = rng.sample(proposals, 100)
    exposures = [(n, stamp(night, 20 * n), rng.randrange(1, 20), "science" if n < 1800 else "flat",
                  "CAM", scheduled[n % 100], scheduled[n % 100]) for n in range(2000)]
    charged[night] = Counter()
    for _, _, duration, *_, proposal in exposures:
        charged[night][proposal] += duration
    write_csv(f"semester/{night}/exposures.csv",
              "id,start,duration,type,instrument,setup,proposal", exposures)
    write_csv(f"semester/{night}/closures.csv", "start,end,reason", [])
    write_csv(f"semester/{night}/schedule.csv", "proposal,investigator,email,instrument,start,end",
              [(p, "Zoë", f"pi{int(p[1:]) % 10}@example.org", "CAM", stamp(night, 0),
                stamp(night, 40_000)) for p in scheduled])


def left(proposal, night):
    return (sum(seconds for p, day, seconds in grants if p == proposal and day <= night)
            - sum(charged[day][proposal] for day in nights if day <= night))


relay = Relay()


def mail(night):
    result, mails = relay.run("semester", options=["--no-tls", "--semester"], night=str(night))
    assert result.returncode == 0, result.stderr
    assert len(mails) == len(dict(mails)) == 11
    told = re.findall(r"Time for (\w+).*?Remaining allocation +(-?\d+)",
                      "".join(text for _, text in mails), re.S)
    assert sorted(told) == sorted((p, str(left(p, night))) for p in charged[night]), told
    return re.findall(r"rerun --night ([\d-]+)", result.stderr)


assert mail(nights[100]) == mail(nights[-1]) == []

only_earlier = min(charged[nights[100]].keys() - charged[nights[-1]].keys())
grants.append((only_earlier, nights[0], 1))
write_csv("semester/grants.csv", "proposal,date,seconds", grants)
assert mail(nights[0]) == [str(nights[100])]
