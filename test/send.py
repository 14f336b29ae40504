#!/usr/bin/env python3
# Sends the example's emails through a small relay on this machine, which can refuse an address or
# hang up without confirming an email.
import email
import os
import pathlib
import socketserver
import subprocess
import threading

EXAMPLE = pathlib.Path(__file__).parent.parent / "examples" / "survey.json"
ACME, VALLEY, BRIGHT = "plant@acme.example", "poles@valleytel.example", "build@bright.example"


class Session(socketserver.StreamRequestHandler):
    timeout = 30

    def reply(self, line):
        self.wfile.write(line.encode() + b"\r\n")

    def read_message(self):
        lines = []
        for line in self.rfile:
            if line == b".\r\n":
                return email.message_from_bytes(b"".join(lines))
            lines.append(line.removeprefix(b"."))

    def handle(self):
        self.reply("220 ready")
        for line in self.rfile:
            command = line.decode()
            if command.startswith("RCPT"):
                recipient = command.split("<")[1].split(">")[0]
                self.reply("550 no such user" if recipient == self.server.refused else "250 ok")
            elif command.startswith("DATA"):
                self.reply("354 go on")
                self.server.received.append((recipient, self.read_message()))
                if recipient == self.server.unconfirmed:
                    return
                self.reply("250 ok")
            elif command.startswith("QUIT"):
                return self.reply("221 bye")
            else:
                self.reply("250 ok")


def send(*options, refused=None, unconfirmed=None):
    """Returns the finished command, and each email that reached the relay with its recipient."""
    with socketserver.TCPServer(("127.0.0.1", 0), Session) as relay:
        relay.received, relay.refused, relay.unconfirmed = [], refused, unconfirmed
        threading.Thread(target=relay.serve_forever, daemon=True).start()
        run = subprocess.run(
            [os.environ["PROGRAM"], "send", EXAMPLE, *options],
            env={"SMTP": f"127.0.0.1:{relay.server_address[1]}"},
            capture_output=True,
            text=True,
            timeout=60,
        )
        relay.shutdown()
    print(run.stdout, run.stderr)
    return run, relay.received


# Each attacher gets its own email.
run, received = send("--no-tls")
assert run.returncode == 0
assert [to for to, _ in received] == [ACME, VALLEY, BRIGHT]
assert b"P-102  raise         244         246" in received[0][1].get_payload(decode=True)

# Nothing goes in the clear unless that was asked for.
run, received = send()
assert run.returncode == 1 and received == []

# A refused address doesn't hold up the others, and the advice sends just that one.
run, received = send("--no-tls", refused=ACME)
assert run.returncode == 1
assert [to for to, _ in received] == [VALLEY, BRIGHT]
assert f"{ACME}: not sent: the relay said 550 no such user\n" in run.stdout
run, received = send("--no-tls", *run.stderr.split(" use ")[1].split())
assert run.returncode == 0
assert [to for to, _ in received] == [ACME]

# An email that wasn't confirmed is reported, and isn't sent again.
run, received = send("--no-tls", unconfirmed=VALLEY)
assert run.returncode == 1
assert [to for to, _ in received] == [ACME, VALLEY, BRIGHT]
assert f"{VALLEY}: may have been sent" in run.stdout
assert run.stderr == "make-ready: the relay didn't confirm every email\n"
