#!/usr/bin/env python3
"""Has the relay refuse at each step with each kind of code, and reads the warnings."""
import itertools
import shutil
from pathlib import Path

from relay import Relay

STEPS = [["greeting"], ["EHLO", "HELO"], ["MAIL"], ["RCPT"], ["DATA"], ["."]]
CODES = ["421", "450 4.2.1", "501", "530", "530 5.7.0", "535", "550", "550 5.1.1", "550 5.3.0",
         "550 5.4.1", "552", "554 5.7.1"]

shutil.copytree(Path(__file__).parent.parent / "example", "night")
relay = Relay()

for verbs, code in itertools.product(STEPS, CODES):
    relay.replies = {verb: f"{code} (530 at recipients)" for verb in verbs}  # The text is a decoy.
    result, mails = relay.run("night")
    warnings = result.stderr.splitlines()
    assert (result.returncode, mails, len(warnings)) == (1, [], 3), result.stderr
    for warning in warnings:
        assert f"({code[:3]} " in warning and "Relay." not in warning, (verbs, warning)

        # A login is refused with --no-tls, so the advice has to cover that too.
        advice = "Set SMTP_LOGIN to user:password@HOST, and leave out --no-tls"
        assert warning.endswith(advice) == code.startswith("530"), (verbs, warning)
