#!/usr/bin/env python3
"""Mails the example semester, and then puts a link to nothing in the way of a night's records."""
import itertools
import shutil
from pathlib import Path

from helpers import copy_example
from relay import Relay

relay = Relay()


def run(night, *options):
    return relay.run("semester", options=["--no-tls", "--semester", *options], night=night)


def mail_semester():
    copy_example("example-semester", "semester")
    for night in "2027-01-06", "2027-01-07", "2027-01-09":
        assert run(night)[0].returncode == 0
    with open("semester/grants.csv", "a") as grants:
        grants.write("P1,2027-01-01,5\n")


def break_link(path):
    shutil.rmtree(path)
    Path(path).symlink_to("gone")


for hidden, options in itertools.product(["2027-01-09", "2027-01-09/sent"], [["--dry-run"], []]):
    mail_semester()
    break_link(f"semester/{hidden}")
    result, _ = run("2027-01-06", *options)
    assert (result.returncode, result.stderr) == (0, (
        "night-report: not every later night could be checked: subfolder 2027-01-09:"
        " semester/2027-01-09/sent: no such file or folder\n")), result.stderr

# A later night that simply has no sent/ was never mailed.
mail_semester()
shutil.rmtree("semester/2027-01-09/sent")
result, _ = run("2027-01-06")
assert (result.returncode, result.stderr) == (0, ""), result.stderr

# A run's own sent/ is refused, in a semester or alone.
break_link("semester/2027-01-06/sent")
copy_example("example", "night")
Path("night/sent").symlink_to("gone")
for options in ["--dry-run"], []:
    for result, mails in run("2027-01-06", *options), relay.run("night", ["--no-tls", *options]):
        assert (result.returncode, result.stdout, mails) == (2, "", []), result.stderr
        assert result.stderr.endswith("/sent: no such file or folder\n"), result.stderr
