#!/usr/bin/env python3
"""Runs the example night with a log that's a link."""
import shutil
from pathlib import Path

from helpers import copy_example
from relay import Relay

relay = Relay()
copy_example("example", "night")
log = Path("night/closures.csv")
log.rename("closures.csv")
log.symlink_to("../closures.csv")

result, mails = relay.run("night")
assert (result.returncode, mails) == (2, []), result.stderr
assert result.stderr.endswith(
    "night-report: closures.csv links outside the night's folder."
    " Remove the link, and copy the file into the folder\n"), result.stderr

log.unlink()
shutil.copy("closures.csv", log)
result, mails = relay.run("night")
assert (result.returncode, len(mails)) == (0, 3), result.stderr
