#!/usr/bin/env python3
# Sends the example's emails through a small relay on this machine, which can refuse an address,
# hang up without confirming an email, stall until the program is stopped, or ask for TLS and a login.
import base64
import email
import itertools
import os
import pathlib
import signal
import socketserver
import ssl
import subprocess
import threading
import types

EXAMPLE = pathlib.Path(__file__).parent.parent / "examples" / "survey.json"
ACME, VALLEY, BRIGHT = "plant@acme.example", "poles@valleytel.example", "build@bright.example"
NAMES = {ACME: "notice-1-acme-cable", VALLEY: "notice-2-valley-telephone", BRIGHT: "summary"}


class Session(socketserver.StreamRequestHandler):
    timeout = 30

    def reply(self, line):
        self.wfile.write(line.encode() + b"\r\n")

    def read_message(self):
        lines = []
        for line in self.rfile:
            if line == b".\r\n":
                return email.message_from_bytes(b"".join(lines))
            lines.append(line.removeprefix(b"."))

    def start_tls(self):
        context = ssl.SSLContext(ssl.PROTOCOL_TLS_SERVER)
        context.load_cert_chain("relay.pem", "relay.key")
        self.request = context.wrap_socket(self.request, server_side=True)
        self.setup()

    def stalls_at(self, step):
        """If this is where the program is to be stopped, signals it and waits for it to hang up."""
        if self.server.stall != (self.server.connections, step):
            return False
        self.server.program.send_signal(self.server.stop_signal)
        self.rfile.read()
        return True

    def handle(self):
        self.server.connections += 1
        if self.stalls_at("greeting"):
            return
        self.reply("220 ready")
        is_encrypted, may_send = False, self.server.password is None
        while command := self.rfile.readline().decode():
            if self.stalls_at(command[:4]):
                return
            if command.startswith("EHLO") and self.server.password:
                self.reply("250-hello")
                self.reply(f"250 {self.server.sign_in}" if is_encrypted else "250 STARTTLS")
            elif command.startswith("STARTTLS"):
                self.reply("220 go on")
                try:
                    self.start_tls()
                except OSError:  # The program doesn't trust the certificate.
                    return
                is_encrypted = True
            elif command.startswith("AUTH PLAIN"):
                _, user, password = base64.b64decode(command.split()[2]).decode().split("\0")
                self.server.logins.append(f"{user}:{password}")
                may_send = password == self.server.password
                self.reply("235 welcome" if may_send else "535 wrong password")
            elif command.startswith(("MAIL", "RCPT", "DATA")) and not may_send:
                self.reply("530 sign in first")
            elif command.startswith("RCPT"):
                recipient = command.split("<")[1].split(">")[0]
                self.reply(self.server.refusals.get(recipient, "250 ok"))
            elif command.startswith("DATA"):
                self.reply("354 go on")
                self.server.received.append((recipient, self.read_message()))
                if recipient in self.server.unconfirmed or self.stalls_at("end of data"):
                    return
                self.reply("250 ok")
            elif command.startswith("QUIT"):
                return self.reply("221 bye")
            else:
                self.reply("250 ok")

    def finish(self):
        super().finish()
        self.request.close()


def send(
    *options,
    refusals={},
    unconfirmed=(),
    password=None,
    sign_in="AUTH PLAIN",
    env={},
    stall=None,
    stop_signal=None,
):
    """Returns the finished command, and each email that reached the relay with its recipient.

    With a password, the relay asks for TLS and a login. The command's `logins` are those it tried.
    `stall` is the number of a connection and a step of it, at which the command gets `stop_signal`.
    """
    with socketserver.TCPServer(("127.0.0.1", 0), Session) as relay:
        relay.refusals, relay.unconfirmed, relay.password = refusals, unconfirmed, password
        relay.sign_in, relay.stall, relay.stop_signal = sign_in, stall, stop_signal
        relay.received, relay.logins, relay.connections = [], [], 0
        relay.program = subprocess.Popen(
            [os.environ["PROGRAM"], "send", EXAMPLE, *options],
            env={"SMTP": f"127.0.0.1:{relay.server_address[1]}", **env},
            stdout=subprocess.PIPE,
            stderr=subprocess.PIPE,
            text=True,
        )
        threading.Thread(target=relay.serve_forever, args=[0.01], daemon=True).start()
        try:
            stdout, stderr = relay.program.communicate(timeout=60)
        finally:
            relay.program.kill()
        relay.shutdown()
    print(stdout, stderr)
    run = types.SimpleNamespace(
        returncode=relay.program.returncode, stdout=stdout, stderr=stderr, logins=relay.logins
    )
    return run, relay.received


# The program would inherit an ignored signal, as under nohup, but it doesn't inherit a handler.
STOP_SIGNALS = [signal.SIGINT, signal.SIGTERM, signal.SIGHUP]
for stop_signal in STOP_SIGNALS:
    signal.signal(stop_signal, signal.default_int_handler)


# Each attacher gets its own email.
run, received = send("--no-tls")
assert run.returncode == 0
assert [to for to, _ in received] == [ACME, VALLEY, BRIGHT]
assert b"P-102  raise         244         246" in received[0][1].get_payload(decode=True)

# Nothing goes in the clear unless that was asked for.
run, received = send()
assert run.returncode == 1 and received == []
assert f"{ACME}: not sent: the relay doesn't offer TLS\n" in run.stdout

# A refused address doesn't hold up the others, and the advice sends just that one.
run, received = send("--no-tls", refusals={ACME: "550 no such user"})
assert run.returncode == 1
assert [to for to, _ in received] == [VALLEY, BRIGHT]
assert f"{ACME}: not sent: the relay said 550 no such user\n" in run.stdout
run, received = send("--no-tls", *run.stderr.split(" use ")[1].split())
assert run.returncode == 0
assert [to for to, _ in received] == [ACME]

# An email that wasn't confirmed is reported, and isn't sent again.
run, received = send("--no-tls", unconfirmed=[VALLEY])
assert run.returncode == 1
assert [to for to, _ in received] == [ACME, VALLEY, BRIGHT]
assert f"{VALLEY}: may have been sent" in run.stdout
assert run.stderr == "make-ready: the relay didn't confirm every email\n"

# Whatever happens to each email, following the advice gets every one to the relay exactly once.
OUTCOMES = {
    "accepted": "sent",
    "550 no": "not sent: the relay said 550 no",
    "451 later": "not sent: the relay said 451 later",
    "hung up": 'may have been sent: the relay didn\'t complete the step "end_of_data"',
}
for choice in itertools.product(OUTCOMES, repeat=len(NAMES)):
    fates = dict(zip(NAMES, choice))
    refusals = {to: fate for to, fate in fates.items() if fate[0].isdigit()}
    unconfirmed = [to for to, fate in fates.items() if fate == "hung up"]
    run, received = send("--no-tls", refusals=refusals, unconfirmed=unconfirmed)
    assert run.stdout == "".join(f"{NAMES[to]} to {to}: {OUTCOMES[fates[to]]}\n" for to in NAMES)
    assert run.returncode == (1 if refusals or unconfirmed else 0)
    if refusals:
        received += send("--no-tls", *run.stderr.split(" use ")[1].split())[1]
    else:
        assert "--only" not in run.stderr
    assert sorted(to for to, _ in received) == sorted(NAMES), fates

# Ctrl-C while the relay is slow to confirm an email doesn't hide that the relay has it.
run, received = send("--no-tls", stall=(2, "end of data"), stop_signal=signal.SIGINT)
assert [to for to, _ in received] == [ACME, VALLEY]
assert run.stdout.splitlines() == [
    f"notice-1-acme-cable to {ACME}: sent",
    f"notice-2-valley-telephone to {VALLEY}: may have been sent: interrupted",
    f"summary to {BRIGHT}: not sent: interrupted",
]
assert run.stderr == "make-ready: to send just what wasn't sent, use --only summary\n"
assert run.returncode == -signal.SIGINT

# Whichever signal stops it, and whenever, it tells the truth about each email and starts no other.
# Following its advice then gets every one to the relay exactly once.
STEPS = ["greeting", "EHLO", "MAIL", "RCPT", "DATA", "end of data"]  # Each reply that it waits for.
for stop_signal, number, step in itertools.product(STOP_SIGNALS, [1, 2, 3], STEPS):
    run, received = send("--no-tls", stall=(number, step), stop_signal=stop_signal)
    at_stall = "may have been sent" if step == "end of data" else "not sent"
    outcomes = ["sent"] * (number - 1) + [at_stall] + ["not sent"] * (len(NAMES) - number)
    case = stop_signal, number, step
    assert [line.split(": ")[1] for line in run.stdout.splitlines()] == outcomes, case
    assert run.returncode == -stop_signal, case
    if "not sent" in outcomes:
        received += send("--no-tls", *run.stderr.split(" use ")[1].split())[1]
    assert [to for to, _ in received] == list(NAMES), case

# A reply of several lines is shown on one.
run, _ = send("--no-tls", refusals={ACME: "550-no such user.\r\n550-Check it,\r\n550 and try again."})
assert f"{ACME}: not sent: the relay said 550 no such user. Check it, and try again.\n" in run.stdout

# A relay's reply can't clear the screen, ring the bell or rewrite its line.
run, _ = send("--no-tls", refusals={ACME: "550 a\x1b[2Jb\x07c\x08d\x7fe\x9bf\u202eg"})
shown = "a?[2Jb?c?d?e?f?g".replace("?", "\ufffd")
assert f"{ACME}: not sent: the relay said 550 {shown}\n" in run.stdout

# The rest needs TLS, so make a root for the program to trust, and a certificate for the relay.
NEW_CERTIFICATE = "openssl req -x509 -newkey ec -pkeyopt ec_paramgen_curve:P-256 -nodes -days 2"
for arguments in [
    "-subj /CN=root -keyout root.key -out root.pem",
    "-subj /CN=relay -keyout relay.key -out relay.pem -CA root.pem -CAkey root.key"
    " -addext subjectAltName=IP:127.0.0.1 -addext basicConstraints=CA:FALSE",
]:
    subprocess.run(f"{NEW_CERTIFICATE} {arguments}".split(), check=True)
TRUST = {"SSL_CERT_FILE": os.path.abspath("root.pem")}
LOGIN = {"SMTP_LOGIN": "dana:hunter2@127.0.0.1"}

# A relay that needs a login gets it, over TLS.
run, received = send(password="hunter2", env=TRUST | LOGIN)
assert run.returncode == 0 and set(run.logins) == {"dana:hunter2"}
assert [to for to, _ in received] == [ACME, VALLEY, BRIGHT]

# A wrong password is tried just once, isn't shown, and leaves every email to be sent again.
run, received = send(password="other", env=TRUST | LOGIN)
assert run.returncode == 1 and run.logins == ["dana:hunter2"] and received == []
assert "hunter2" not in run.stdout + run.stderr
assert run.stderr.endswith(" use " + " ".join(f"--only {name}" for name in NAMES.values()) + "\n")

# Neither the password nor an email goes to a relay that isn't trusted, or in the clear.
run, received = send(password="hunter2", env=LOGIN)
assert run.returncode == 1 and run.logins == [] and received == []
run, received = send(env=TRUST | LOGIN)
assert run.returncode == 1 and run.logins == [] and received == []

# Whatever the relay lacks, the reason says so, and doesn't quote its friendly hello.
for lacking in [
    {},
    {"password": "hunter2", "sign_in": "SIZE 100000"},
    {"password": "hunter2", "sign_in": "AUTH XOAUTH2"},
    {"password": "hunter2", "sign_in": "AUTH GSSAPI NTLM"},
]:
    run, received = send(env=TRUST | LOGIN, **lacking)
    assert run.returncode == 1 and run.logins == [] and received == []
    reason = "the relay doesn't offer both TLS and signing in with a password"
    assert f"{ACME}: not sent: {reason}\n" in run.stdout, lacking
