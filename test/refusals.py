#!/usr/bin/env python3
"""Has the relay refuse at each step with each kind of code, and reads the warnings."""
import itertools
import re
from pathlib import Path

from helpers import copy_example, record
from relay import Relay

STEPS = [["greeting"], ["EHLO", "HELO"], ["MAIL"], ["RCPT"], ["DATA"], ["."]]
CODES = ["421", "450 4.2.1", "501", "530", "530 5.7.0", "535", "550", "550 5.1.1", "550 5.3.0",
         "550 5.4.1", "552", "554 5.7.1"]

copy_example("example", "night")
relay = Relay()

# Bo's address is mistyped and then corrected, so that each run below has a withdrawal to send.
schedule = Path("night/schedule.csv")
corrected = schedule.read_text()
schedule.write_text(corrected.replace("bo@", "ob@"))
assert relay.run("night")[0].returncode == 0
schedule.write_text(corrected)


def offered(warning):
    return [Path(path) for path in re.findall(r"\S*sent/\S*json", warning)]


for verbs, code in itertools.product(STEPS, CODES):
    relay.replies = {verb: f"{code} (530 at recipients)" for verb in verbs}  # The text is a decoy.
    result, mails = relay.run("night")
    warnings = result.stderr.splitlines()
    assert (result.returncode, mails, len(warnings)) == (1, [], 3), result.stderr
    for warning in warnings:
        assert f"({code[:3]} " in warning and "Relay." not in warning, (verbs, warning)

        # A login is refused with --no-tls, so the advice has to cover that too.
        advice = "Set SMTP_LOGIN to user:password@HOST, and leave out --no-tls"
        assert warning.endswith(advice) == code.startswith("530"), (verbs, warning)

        # A refusal before RCPT is about the relay or the sender, and not about this message.
        is_for_good = code[0] == "5" and code[:3] != "530" and verbs[0] in ["RCPT", "DATA", "."]
        is_withdrawal = warning.startswith("night-report: ob@example.org: ")
        expected = [record("ob@example.org")] if is_for_good and is_withdrawal else []
        assert offered(warning) == expected, (verbs, warning)

relay.replies = {}
assert relay.run("night")[0].returncode == 0

# An earlier release named this record by another key. If the relay has SMTPUTF8, the refusal comes
# after a save, which leaves a second file. Either way, removing what's named ends the retries.
former, current = record("zoë@müller.de"), record("zoë@xn--mller-kva.de")
relay.refused = ["zoë@müller.de", "zoë@xn--mller-kva.de"]
for hello, files in ("250 ok", [former]), ("250-ok\r\n250 SMTPUTF8", [former, current]):
    saved = record("bo@example.org").read_text()
    former.write_text(saved.replace("bo@example.org", "zoë@müller.de"))
    relay.replies = {"EHLO": hello}
    result, _ = relay.run("night")
    assert (result.returncode, sorted(offered(result.stderr))) == (1, sorted(files)), result.stderr
    for path in files:
        path.unlink()
    result, mails = relay.run("night")
    assert (result.returncode, mails) == (0, []), result.stderr
