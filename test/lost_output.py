#!/usr/bin/env python3
"""Runs each form of the command with its output on a full disk, and in a closed pipe."""
import itertools
import os
import shutil
from pathlib import Path

from relay import Relay

for folder in "example", "example-semester":
    shutil.copytree(Path(__file__).parent.parent / folder, folder,
                    ignore=shutil.ignore_patterns("sent"))
reader, closed_pipe = os.pipe()
os.close(reader)
full_disk = os.open("/dev/full", os.O_WRONLY)
relay = Relay()

for (folder, *options), mode in itertools.product(
        [["example"], ["example-semester", "--semester"]], ["--dry-run", "--no-tls", "--help"]):
    result, _ = relay.run(folder, [*options, mode], stdout=closed_pipe)
    assert (result.returncode, result.stderr) == (0, ""), result
    result, _ = relay.run(folder, [*options, mode], stdout=full_disk)
    assert result.returncode == 3 and " wasn't printed: " in result.stderr, result
