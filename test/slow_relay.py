#!/usr/bin/env python3
"""Keeps the built server waiting for a relay's greeting, which a scene's relay can't do. A single day
is canceled and booked again in that time, and the email that calls it off must never be completed."""
import datetime, email, email.policy, queue, socketserver, threading
from built_server import Person, running, set_up_school

is_answering, mails, callers = threading.Event(), queue.Queue(), queue.Queue()


class Relay(socketserver.StreamRequestHandler):
    def handle(self):
        if not is_answering.is_set():
            callers.put(self)
        is_answering.wait()
        self.wfile.write(b"220 relay\r\n")
        for command in self.rfile:
            if command.startswith(b"DATA"):
                self.wfile.write(b"354 go on\r\n")
                mails.put(self.read_mail())
            self.wfile.write(b"250 ok\r\n")

    def read_mail(self):
        """Returns None if the server hangs up before it's complete."""
        text = b""
        for line in self.rfile:
            if line == b".\r\n":
                return email.message_from_bytes(text, policy=email.policy.default)
            text += line


def expect_mail(subject):
    mail = mails.get(timeout=60)
    assert mail["subject"].startswith(subject), mail["subject"]


def run():
    host, guest = set_up_school("UTC"), Person(1)
    day = str(datetime.date.today() + datetime.timedelta(days=30))
    host.call("closures/add", reason="Snow", first_day=day)
    host.call("households/create", profile={"name": "Ann", "children": 1})
    account = {"name": "Bo", "email": "bo@example.com", "password": "a-password"}
    guest.call("account/join", **account)
    guest.call("account/join", code=mails.get(timeout=60).get_content().split()[0], **account)
    guest.call("households/create", profile={"name": "Bo", "children": 1})
    expect_mail("A household is waiting")
    entries = {entry["profile"]["name"]: entry for entry in host.call("roster/list")}
    host.call("roster/admit", seen=entries["Bo"])
    expect_mail("You're in")
    host.call("days/set_answer", day=day, answer={"can_host": 1})
    guest.call("days/set_answer", day=day, answer="needs_cover")
    terms = {"partner_id": entries["Ann"]["id"], "they_host": day, "our_children": 1, "their_children": 1}
    first = guest.call("swaps/propose", terms=terms)
    expect_mail("A single day is waiting")
    host.call("swaps/accept", id=first)
    expect_mail("Your single day is agreed")

    is_answering.clear()
    host.call("swaps/cancel", id=first, told={"given": [], "balance": 0})
    callers.get(timeout=60)
    host.call("swaps/accept", id=guest.call("swaps/propose", terms=terms))
    is_answering.set()
    held_up, subjects = 1 + callers.qsize(), []
    while len(subjects) < held_up or not any(subjects):
        mail = mails.get(timeout=60)
        subjects.append(mail and mail["subject"].split(":")[0])
    assert [it for it in subjects if it] == ["Your single day is agreed"] and None in subjects, subjects


is_answering.set()
relay = socketserver.ThreadingTCPServer(("127.0.0.1", 0), Relay)
relay.daemon_threads, relay.handle_error = True, lambda *_: None  # The server hangs up on purpose.
threading.Thread(target=relay.serve_forever, daemon=True).start()
with running(SMTP=f"127.0.0.1:{relay.server_address[1]}", MAIL_FROM="app@example.com", SITE_URL="https://app.example"):
    run()
