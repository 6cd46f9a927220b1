#!/usr/bin/env python3
"""Mails the example night through a relay that needs TLS and a login. It needs openssl."""
import ssl
import subprocess
from pathlib import Path

from helpers import copy_example
from relay import Relay

copy_example("example", "night")
subprocess.run(
    "openssl req -x509 -newkey rsa:2048 -nodes -days 2 -keyout relay.key -out relay.pem"
    " -subj /CN=relay -addext subjectAltName=IP:127.0.0.1".split(), check=True, capture_output=True)

relay = Relay()
relay.tls = ssl.SSLContext(ssl.PROTOCOL_TLS_SERVER)
relay.tls.load_cert_chain("relay.pem", "relay.key")
relay.password = "p@ss:word"
trust = {"SSL_CERT_FILE": str(Path("relay.pem").resolve())}
login = {"SMTP_LOGIN": f"night:{relay.password}@127.0.0.1"}

# A relay whose certificate isn't trusted never sees the password.
result, mails = relay.run("night", options=[], settings=login)
assert (result.returncode, mails, relay.logins) == (1, [], 0), result.stderr

# A wrong password is tried just once, so that the account isn't locked, and is never printed.
wrong_login = {"SMTP_LOGIN": "night:guess@127.0.0.1"}
result, mails = relay.run("night", options=[], settings=trust | wrong_login)
assert (result.returncode, mails, relay.logins) == (1, [], 1), result.stderr
assert "guess" not in result.stdout + result.stderr

result, mails = relay.run("night", options=[], settings=trust | login)
assert (result.returncode, relay.logins) == (0, 3), result.stderr
assert [to for to, _ in mails] == ["dir@example.org", "ann@example.org", "bo@example.org"], mails
