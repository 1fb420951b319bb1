"""Runs large elections on the built server, where a request's memory and time are limited.

An election's shape is a list of offices, each a pair of its seats and its candidates. Those are
numbers of members.
"""
import http.client
import json
import os
import re
import subprocess
import tempfile
import time
import uuid
from concurrent.futures import ThreadPoolExecutor
from contextlib import contextmanager
from pathlib import Path

LARGEST_ROLL = 1500

# This is at README.md's limits on offices, candidates and seats. Its counts are the largest that we
# found, since the one crowded office is in nearly all of them.
HEAVIEST = (
    [(11, range(80))]
    + [(1, range(80 + 6 * i, 86 + 6 * i)) for i in range(48)]
    + [(1, range(368, 400))]
)


class Refused(Exception):
    pass


def each(action, items):
    with ThreadPoolExecutor(8) as pool:
        return list(pool.map(action, items))


def wait_for(condition):
    deadline = time.monotonic() + 120
    while not condition():
        assert time.monotonic() < deadline, "the server is taking too long"
        time.sleep(0.1)


@contextmanager
def serving(program, port, roll):
    """Starts a server whose club has this many members. The first is the admin."""
    with tempfile.TemporaryDirectory() as folder, open(Path(folder, "log"), "w") as log:
        settings = {
            "PORT": str(port),
            "STET_MEMORY": "1G",  # as README.md advises
            "SMTP": "log",
            "MAIL_FROM": "app@example.com",
            "SITE_URL": f"http://127.0.0.1:{port}",
            "ADMIN_EMAIL": "0@example.com",
            "ADMIN_PASSWORD": "a-password",
        }
        server = subprocess.Popen(
            [Path(program).resolve()], cwd=folder, env=os.environ | settings, stdout=log, stderr=log
        )
        try:
            yield Club(port, Path(log.name), roll)
        finally:
            server.terminate()
            server.wait()


class Club:
    def __init__(self, port, log, roll):
        self.port = port
        wait_for(lambda: "listening on" in log.read_text())
        self.admin, _ = self.sign_in(0)
        each(self.invite, range(1, roll))

        def codes():
            return re.findall(r'reset#(\w+)"', log.read_text())

        wait_for(lambda: len(codes()) == roll - 1)
        each(lambda code: self.call("", "reset/set_password", code=code, password="a-password"), codes())
        self.cookies, self.ids = zip(*each(self.sign_in, range(roll)))

    def post(self, cookie, export, **arguments):
        headers = {
            "content-type": "application/json",
            "cookie": cookie,
            "idempotency-key": uuid.uuid4().hex,
        }
        connection = http.client.HTTPConnection("127.0.0.1", self.port, timeout=60)
        connection.request("POST", f"/_calls/{export}", json.dumps(arguments), headers)
        reply = connection.getresponse()
        body = reply.read()
        connection.close()
        if reply.status != 200:
            raise Refused(f"{export} got {reply.status}: {body.decode()}")
        return reply, body

    def call(self, cookie, export, **arguments):
        return json.loads(self.post(cookie, export, **arguments)[1])

    def invite(self, number):
        name, email = f"Member {number}", f"{number}@example.com"
        self.call(self.admin, "people/invite", name=name, email=email, role="member")

    def sign_in(self, number):
        email = f"{number}@example.com"
        reply, _ = self.post("", "account/sign_in", email=email, password="a-password")
        return reply.getheader("set-cookie").split(";")[0], reply.getheader("stet-signed-in")


class Election:
    def __init__(self, club, shape):
        self.club = club
        self.id = club.call(club.admin, "elections/create", details={"title": "Board", "note": ""})
        for position, (seats, _) in enumerate(shape):
            # A result repeats the titles, so they're as long as they can be.
            self.call("offices/add", title=f"{position:02}" + "\U00020000" * 78, seats=seats)

        for office, (_, candidates) in zip(self.call("elections/get")["offices"], shape):
            standing = {"office_id": office["id"], "is_standing": True}
            each(lambda it: self.call("nominations/set_standing", it, **standing), candidates)

    def call(self, export, member=0, **arguments):
        return self.club.call(self.club.cookies[member], export, id=self.id, **arguments)

    def open_voting(self):
        lineup = self.call("voting/proposal")["lineup"]
        self.call("voting/open", seen=lineup, closes_at=None)
        self.races = lineup["races"]
        self.declined = set()

    def vote_and_close(self):
        """Everyone ranks everyone. They all agree, so no figure is withheld."""
        ballot = {"rankings": [race["candidates"] for race in self.races]}
        each(
            lambda voter: self.call("ballots/cast", voter, seen={"cast_at": None}, ballot=ballot),
            range(len(self.club.ids)),
        )
        self.call("closing/close_now")

    def seats(self):
        """Works out each winner's id and race from those ballots, with the most senior first."""
        won = {}
        for position, race in enumerate(self.races):
            left = [it for it in race["candidates"] if it not in won and (it, position) not in self.declined]
            won |= dict.fromkeys(left[: race["seats"]], position)
        return list(won.items())

    def answer(self, export, seat):
        winner, race = seat
        self.call(export, self.club.ids.index(winner), race=race)

    def decline(self, seat):
        self.answer("seats/decline", seat)
        self.declined.add(seat)

    def check_result(self):
        result = self.call("results/get")
        races = result["latest"]["races"]
        shown = [(it, position) for position, race in enumerate(races) for it in race["holders"]]
        assert shown == self.seats()
        assert result["ballots"] == len(self.club.ids)
        assert len(result["earlier"]) == len(self.declined)

    def stage(self):
        return self.call("elections/get")["stage"]
