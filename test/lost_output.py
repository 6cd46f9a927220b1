#!/usr/bin/env python3
"""Runs each form of the command with its output on a full disk, and in a closed pipe."""
import itertools
import os

from helpers import copy_example
from relay import Relay

reader, closed_pipe = os.pipe()
os.close(reader)
full_disk = os.open("/dev/full", os.O_WRONLY)
relay = Relay()

for (folder, *options), mode in itertools.product(
        [["example"], ["example-semester", "--semester"]], ["--dry-run", "--no-tls", "--help"]):
    copy_example(folder, folder)
    result, mails = relay.run(folder, [*options, mode], stdout=closed_pipe)
    assert (result.returncode, result.stderr) == (0, ""), result
    assert len(mails) == (3 if mode == "--no-tls" else 0), mails

    result, mails = relay.run(folder, [*options, mode], stdout=full_disk)
    assert (result.returncode, mails) == (3, []), result
    lost = "help" if mode == "--help" else "summary"
    assert result.stderr.startswith(f"night-report: the {lost} wasn't printed: "), result

# Output that's closed or lost never hides whose message wasn't sent.
copy_example("example", "night")
relay.refused = ["ann@example.org"]
for output in closed_pipe, full_disk:
    result, _ = relay.run("night", stdout=output)
    assert result.returncode == 1 and "ann@example.org: not sent: " in result.stderr, result

relay.refused = []
result, mails = relay.run("night", stdout=closed_pipe)
assert (result.returncode, result.stderr, len(mails)) == (0, "", 1), result
