#!/usr/bin/env python3
"""Runs README.md's first command as it's given, and mails the example night over a real connection."""
from pathlib import Path

from helpers import PROJECT, copy_example, run_readme_example
from relay import Relay

copy_example("example", "example")
run_readme_example("example")

copy_example("example", "night")
relay = Relay()

# This relay has no TLS, so it gets nothing unless the user allows that.
result, mails = relay.run("night", options=[])
assert (result.returncode, mails) == (1, []), result.stderr
assert result.stderr.count("STARTTLS") == 3, result.stderr

# Once the relay itself is at fault, the remaining messages wait for a rerun.
relay.replies = {"greeting": "421 too busy"}
result, mails = relay.run("night")
assert (result.returncode, mails, relay.connections) == (1, [], 1), result.stderr
assert result.stderr.count(": not sent: ") == 3, result.stderr
relay.replies = {}

result, mails = relay.run("night")
assert result.returncode == 0, result.stderr
assert result.stdout.startswith((PROJECT / "test/expected/summary.txt").read_text()), result.stdout
assert [to for to, _ in mails] == ["dir@example.org", "ann@example.org", "bo@example.org"], mails
assert mails[1][1] == (PROJECT / "test/expected/ann.txt").read_text(), mails[1][1]

# One refused address holds up nobody else, and its owner gets the same correction from a rerun.
log = Path("night/exposures.csv")
log.write_text(log.read_text().replace("100,flat", "90,flat"))
relay.refused = ["ann@example.org"]
result, mails = relay.run("night")
assert result.returncode == 1, result.stderr
assert result.stderr.startswith("night-report: ann@example.org: not sent: "), result.stderr
assert [to for to, _ in mails] == ["dir@example.org", "bo@example.org"], mails

relay.refused = []
result, mails = relay.run("night")
assert result.returncode == 0, result.stderr
assert [to for to, _ in mails] == ["ann@example.org"], mails
assert "What changed since version 1:" in mails[0][1], mails[0][1]
assert "Your share was 67, now 60" in mails[0][1], mails[0][1]
