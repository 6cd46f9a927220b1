#!/usr/bin/env python3
"""Has the relay refuse a withdrawal because of --from, and reads the warnings."""
import itertools
from pathlib import Path

from helpers import copy_example
from relay import Relay

WITH_UTF8 = {"EHLO": "250-ok\r\n250 SMTPUTF8"}
relay = Relay()


def owe_withdrawal(recipient):
    """Mails the example night with this address for Bo, and then changes it."""
    copy_example("example", "night")
    schedule = Path("night/schedule.csv")
    original = schedule.read_text()
    schedule.write_text(original.replace("bo@example.org", recipient))
    relay.replies = WITH_UTF8
    assert relay.run("night")[0].returncode == 0
    schedule.write_text(original.replace("bo@", "bob@"))


owe_withdrawal("bo@example.org")
relay.replies = {}
result, mails = relay.run("night", sender="nuit-é@example.org")
assert (result.returncode, mails) == (1, []), result.stderr
assert result.stderr.splitlines() == [
    f"night-report: {name}@example.org: not sent: the relay can't take --from"
    " (at hello: an address isn't ASCII, and the relay doesn't offer SMTPUTF8)"
    for name in ["dir", "bob", "bo"]], result.stderr
result, mails = relay.run("night")
assert result.returncode == 0 and "is withdrawn" in dict(mails)["bo@example.org"], result.stderr


def expect_blame(culprit, sender):
    """Just the recipient's fault gets the offer of a file, and just the sender's names --from."""
    result, _ = relay.run("night", sender=sender)
    found = (result.returncode, "sent/" in result.stderr, "can't take --from" in result.stderr)
    expected = (1 if culprit else 0, culprit == "recipient", culprit == "sender")
    assert found == expected, (sender, relay.replies, result.stderr)


# Whether each address needs SMTPUTF8. The last has a domain with no ASCII form.
NEEDS_UTF8 = {"a@example.org": False, "a@müller.de": False, "é@example.org": True,
              "é@müller.de": True, "a@\uff45xample.org": True}
for sender, recipient, has_utf8 in itertools.product(NEEDS_UTF8, NEEDS_UTF8, [False, True]):
    owe_withdrawal(recipient)
    relay.replies = WITH_UTF8 if has_utf8 else {}
    culprit = "sender" if NEEDS_UTF8[sender] else "recipient" if NEEDS_UTF8[recipient] else None
    expect_blame(None if has_utf8 else culprit, sender)

# A relay may hold back its refusal of the sender until a later step, as Postfix does.
ABOUT_SENDER = ["5.1.7", "5.1.8", "5.7.20", "5.7.21", "5.7.22", "5.7.23", "5.7.24", "5.7.26",
                "5.7.27", "5.7.60"]
ABOUT_RECIPIENT = ["5.1.1", "5.1.2", "5.1.3", "5.1.6", "5.1.10", "5.2.1", "5.7.2"]
NOT_ASCII = ["5.6.7", "5.6.9"]
owe_withdrawal("é@example.org")
for verb, status, sender in itertools.product(
        ["RCPT", "DATA", "."], ABOUT_SENDER + ABOUT_RECIPIENT + NOT_ASCII,
        ["a@example.org", "é@example.org"]):
    relay.replies = {**WITH_UTF8, verb: f"550 {status} (550 5.1.8 SMTPUTF8)"}  # The text is a decoy.
    is_senders = status in ABOUT_SENDER or (status in NOT_ASCII and NEEDS_UTF8[sender])
    expect_blame("sender" if is_senders else "recipient", sender)
