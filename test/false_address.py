#!/usr/bin/env python3
"""Puts right a night that an earlier release mailed to an address with punctuation in it."""
from helpers import copy_example, record
from relay import Relay

relay = Relay()
relay.replies = {"EHLO": "250-ok\r\n250 SMTPUTF8"}
for wrong in "“bo@example.org”", "金，bo@example.org", "bo@example.org；":
    copy_example("example", "night")
    assert relay.run("night")[0].returncode == 0
    right = record("bo@example.org")
    record(wrong).write_text(right.read_text().replace("bo@example.org", wrong))
    right.unlink()

    result, mails = relay.run("night")
    assert result.returncode == 0, result.stderr
    assert [to for to, _ in mails] == ["bo@example.org", wrong], mails
    assert "Time for P2" in mails[0][1] and "is withdrawn" in mails[1][1], mails
    result, mails = relay.run("night")
    assert (result.returncode, mails) == (0, []), result.stderr

    # If the withdrawal wasn't confirmed, the warning's advice has to work.
    saved = record(wrong).read_text()
    record(wrong).write_text(saved.replace('"is_confirmed":true', '"is_confirmed":false'))
    assert relay.run("night")[0].stderr.endswith(f"rerun with --resend {wrong}\n")
    result, mails = relay.run("night", options=["--no-tls", "--resend", wrong])
    assert (result.returncode, [to for to, _ in mails]) == (0, [wrong]), result.stderr
