#!/usr/bin/env python3
"""Runs README.md's semester as it's given, mails it, and tries links in its folder."""
from pathlib import Path

from helpers import PROJECT, copy_example, run_readme_example
from relay import Relay

copy_example("example-semester", "example-semester")
semester = Path("example-semester")

printed = run_readme_example(semester)
assert printed == (PROJECT / "test/expected/semester_9.txt").read_text(), printed

relay = Relay()


def run(night):
    return relay.run(semester, options=["--no-tls", "--semester"], night=night)


def expect_refused(message):
    result, mails = run("2027-01-09")
    assert (result.returncode, mails) == (2, []), result.stderr
    assert result.stderr.splitlines()[-1].startswith(f"night-report: {message}"), result.stderr


result, mails = run("2027-01-09")
assert (result.returncode, result.stderr, len(mails)) == (0, "", 3), result.stderr

# A night that's a link to a folder is still charged, and a link to a file is ignored.
(semester / "2027-01-07").rename(semester / ".moved")
(semester / "2027-01-07").symlink_to(".moved")
(semester / "copy.csv").symlink_to("grants.csv")
result, mails = run("2027-01-09")
assert (result.returncode, result.stderr, mails) == (0, "", []), result.stderr

# One that leads nowhere, or out of the semester, isn't passed over.
(semester / ".moved").rename("moved")
expect_refused("subfolder 2027-01-07: ")
(semester / "2027-01-07").unlink()
(semester / "2027-01-07").symlink_to("../moved")
expect_refused("subfolder 2027-01-07: ")
(semester / "2027-01-07").unlink()
Path("moved").rename(semester / "2027-01-07")

log = semester / "2027-01-07/closures.csv"
log.rename(semester / "clear.csv")
log.symlink_to("../clear.csv")
expect_refused("subfolder 2027-01-07: closures.csv links outside the night's folder.")

(semester / "grants.csv").rename("grants.csv")
(semester / "grants.csv").symlink_to("../grants.csv")
expect_refused("grants.csv links outside the semester's folder.")
