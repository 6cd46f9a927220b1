"""A mail relay on the loopback address, for the scripts that run the built program."""
import base64
import email
import email.policy
import os
import socketserver
import ssl
import subprocess
import threading


class Session(socketserver.StreamRequestHandler):
    def reply(self, line):
        self.wfile.write(line.encode() + b"\r\n")

    def handle(self):
        self.server.connections += 1
        self.reply(self.server.replies.get("greeting", "220 test relay"))
        while line := self.rfile.readline():
            verb = line[:4].upper()
            if verb == b"RCPT":
                recipient = line.decode().split("<")[1].split(">")[0]
            if verb.decode() in self.server.replies:
                self.reply(self.server.replies[verb.decode()])
            elif verb == b"DATA":
                self.reply("354 go on")
                self.receive(recipient)
            elif verb == b"EHLO" and self.server.tls:
                is_secure = isinstance(self.request, ssl.SSLSocket)
                self.reply("250-test relay\r\n250 " + ("AUTH PLAIN" if is_secure else "STARTTLS"))
            elif verb == b"STAR":
                self.reply("220 go on")
                try:
                    self.request = self.server.tls.wrap_socket(self.request, server_side=True)
                except OSError:
                    return  # The program didn't trust the certificate.
                self.setup()
            elif verb == b"AUTH":
                self.server.logins += 1
                given = base64.b64decode(line.split()[2]).decode()
                self.reply("235 ok" if given == f"\0night\0{self.server.password}" else "535 no")
            elif verb == b"QUIT":
                return
            else:
                self.reply("250 ok")

    def receive(self, recipient):
        lines = []
        for line in self.rfile:
            if line == b".\r\n" and "." in self.server.replies:
                self.reply(self.server.replies["."])
                return
            if line == b".\r\n" and recipient in self.server.refused:
                self.reply("550 5.1.1 no such mailbox")
                return
            if line == b".\r\n":
                mail = email.message_from_bytes(b"".join(lines), policy=email.policy.default)
                self.server.mails.append((recipient, mail.get_content().replace("\r\n", "\n")))
                self.reply("250 queued")
                return
            lines.append(line.removeprefix(b"."))


class Relay(socketserver.TCPServer):
    def __init__(self):
        super().__init__(("127.0.0.1", 0), Session)
        self.refused = []  # Mail to these is refused at the last moment, once it has all arrived.
        self.replies = {}  # These replace its answer to a verb, to the final "." or its "greeting".
        self.tls = None  # With a context here, it offers STARTTLS and then a login.
        self.password = None
        threading.Thread(target=self.serve_forever, daemon=True).start()

    def run(self, folder, options=("--no-tls",), settings={}, stdout=subprocess.PIPE,
            night="2027-01-06", sender="night@example.org"):
        """Runs the program, and returns its result and the (recipient, text) of each new mail."""
        self.mails, self.connections, self.logins = [], 0, 0
        result = subprocess.run(
            [os.environ["PROGRAM"], folder, "--night", night, *options,
             "--from", sender, "--director", "dir@example.org"],
            env={**os.environ, "SMTP": f"127.0.0.1:{self.server_address[1]}", **settings},
            stdout=stdout, stderr=subprocess.PIPE, text=True, timeout=300)
        return result, self.mails
