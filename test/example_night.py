#!/usr/bin/env python3
"""Mails the example night with the built program, over a real connection."""
import shutil
from pathlib import Path

from relay import Relay

here = Path(__file__).parent
shutil.copytree(here.parent / "example", "night")
relay = Relay()

result, mails = relay.run("night")
assert result.returncode == 0, result.stderr
assert result.stdout.startswith((here / "expected/summary.txt").read_text()), result.stdout
assert [to for to, _ in mails] == ["dir@example.org", "ann@example.org", "bo@example.org"], mails
assert mails[1][1] == (here / "expected/ann.txt").read_text(), mails[1][1]
