#!/usr/bin/env python3
"""Has the relay refuse a withdrawal because of --from, and reads the warnings."""
import shutil
from pathlib import Path

from relay import Relay

WITH_UTF8 = {"EHLO": "250-ok\r\n250 SMTPUTF8"}
relay = Relay()


def owe_withdrawal(recipient):
    """Mails the example night with this address for Bo, and then changes it."""
    shutil.rmtree("night", ignore_errors=True)
    shutil.copytree(Path(__file__).parent.parent / "example", "night")
    schedule = Path("night/schedule.csv")
    original = schedule.read_text()
    schedule.write_text(original.replace("bo@example.org", recipient))
    relay.replies = WITH_UTF8
    assert relay.run("night")[0].returncode == 0
    schedule.write_text(original.replace("bo@", "bob@"))


owe_withdrawal("bo@example.org")
relay.replies = {}
result, mails = relay.run("night", sender="nuit-é@example.org")
assert (result.returncode, mails) == (1, []), result.stderr
assert result.stderr.splitlines() == [
    f"night-report: {name}@example.org: not sent: the relay can't take --from"
    " (at hello: an address isn't ASCII, and the relay doesn't offer SMTPUTF8)"
    for name in ["dir", "bob", "bo"]], result.stderr
result, mails = relay.run("night")
assert result.returncode == 0 and "is withdrawn" in dict(mails)["bo@example.org"], result.stderr
