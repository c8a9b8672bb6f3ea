#!/usr/bin/env python3
"""Fills the built server with a whole console's library, and reads each screen's data back.

It prints how long each query takes, and fails on a wrong answer or one that takes seconds.
"""
import http.client
import json
import os
import re
import subprocess
import tempfile
import time
import uuid

BUILDS, GAMES, REPORTED, CROWD = 5000, 2000, 600, 200
REGIONS = ["USA", "Europe", "Japan"]
PASSWORD = "a-long-password"


class Client:
    def __init__(self):
        self.connection = http.client.HTTPConnection("127.0.0.1", int(os.environ["PORT"]))
        self.cookie = ""

    def call(self, name, /, **arguments):
        headers = {
            "Content-Type": "application/json",
            "Cookie": self.cookie,
            "Idempotency-Key": str(uuid.uuid4()),
            "Origin": os.environ["URL"].rstrip("/"),
        }
        self.connection.request("POST", f"/_calls/{name}", json.dumps(arguments), headers)
        reply = self.connection.getresponse()
        body = reply.read()
        assert reply.status < 300, (name, reply.status, body)
        if cookies := reply.headers.get_all("Set-Cookie"):
            self.cookie = "; ".join(cookie.split(";")[0] for cookie in cookies)
        return json.loads(body) if body else None

    def timed(self, name, /, **arguments):
        start = time.monotonic()
        result = self.call(name, **arguments)
        seconds = time.monotonic() - start
        print(f"{seconds * 1000:6.0f} ms  {name} {str(arguments)[:60]}")
        assert seconds < 3, f"{name} is too slow"
        return result


def wait_for(find):
    for _ in range(3000):
        try:
            if found := find():
                return found
        except ConnectionError:
            pass
        time.sleep(0.01)
    raise TimeoutError("the server didn't answer")


def signed_in(email):
    client = Client()
    client.call("account/sign_in", email=email, password=PASSWORD)
    return client


def invited(author, log_path, name, role="player"):
    since = len(open(log_path).read())
    author.call("people/invite", name=name, email=f"{name}@example.com", role=role)
    # A read can catch the log partway through a line, so wait for the quote that ends the link.
    link = wait_for(lambda: re.search(r'/reset#([\w-]+)"', open(log_path).read()[since:]))
    Client().call("reset/set_password", code=link[1], password=PASSWORD)
    return signed_in(f"{name}@example.com")


def fill(author, player):
    """Every reported edition runs on the first build, and every other one fails on the last."""
    builds = [f"{number} Change {number}" for number in range(1, BUILDS + 1)]
    editions = [f"Game {game} | {region}" for game in range(GAMES) for region in REGIONS]
    author.call("pasting/add_builds", lines="\n".join(builds))
    author.call("pasting/add_editions", lines="\n".join(editions))

    rows = []
    for page in range(1, REPORTED // 100 + 1):
        listing = player.call("compatibility/list", query={"page": page, "page_size": 100})
        rows += listing["page"]["rows"]
    for index, row in enumerate(rows):
        edition = player.call("games/edition", id=row["id"])["this"]
        for build, outcome in [(1, "good"), (BUILDS, "bad" if index % 2 == 0 else "good")]:
            player.call("reports/add", edition=edition, build=build, outcome=outcome, note="")
            made = player.call("report_lists/on_edition", edition_id=row["id"], page=1)["items"][0]
            seen = {"id": made["id"], "verdict_count": 0}
            author.call("verdicts/confirm", seen=seen, listed=[], note="")
    return [row["id"] for row in rows[::2]]


def read_back(broken_id):
    visitor, half = Client(), REPORTED // 2
    counts = visitor.timed("compatibility/list", query={})["counts"]
    assert [it["count"] for it in counts] == [half, half, 0, GAMES * 3 - REPORTED], counts
    found = visitor.timed("compatibility/list", query={"search": "1999 japan", "sort": "status"})
    assert found["page"]["total"] == 1
    found = visitor.timed("compatibility/list", query={"search": "game " * 100_000})
    assert found["page"]["total"] == GAMES * 3
    words = [f"{number:x}" for number in range(150_000)]
    found = visitor.timed("compatibility/list", query={"search": " ".join(words)})
    assert found["page"]["total"] == 0
    statuses = ",".join(f"status:{word}" for word in ["working"] + words[:75_000])
    assert visitor.timed("compatibility/list", query={"filter": statuses})["page"]["total"] == half
    found = visitor.timed("builds/list", query={"sort": ",".join(["number"] + words)})
    assert found["rows"][0]["build"]["number"] == 1
    assert visitor.timed("regressions/list", page=1)["total"] == half
    assert visitor.timed("builds/list", query={})["total"] == BUILDS
    advice = visitor.timed("regressions/progress", edition_id=broken_id)["hunt"]["suggestion"]
    assert (advice["build"]["number"], advice["tries_left"]) == (2501, 13), advice


def search(author, player, broken_ids):
    """The player takes as many steps as she may on one edition, and one on each of the others."""
    first, *others = broken_ids
    for edition_id in others:
        player.call("steps/add", edition_id=edition_id, tried=2501, answer="good")
    for build in range(2, 39):
        player.call("steps/add", edition_id=first, tried=build, answer="untestable")
    while advice := player.call("searches/on_edition", edition_id=first)["hunt"].get("suggestion"):
        build = advice["build"]["number"]
        answer = "good" if build < 3456 else "bad"
        player.call("steps/add", edition_id=first, tried=build, answer=answer)
    move = player.timed("steps/undo", edition_id=others[0], build=2501)
    assert (move["was"], move["now"]) == (3751, 2501), move
    player.timed("steps/add", edition_id=others[0], tried=2501, answer="good")
    assert len(player.timed("steps/mine", edition_id=first)) == 50
    assert len(player.timed("sending/ready")) == len(broken_ids)
    assert player.timed("searches/on_edition", edition_id=others[0])["hunt"]["suspect_count"] == 2499

    edition = player.call("games/edition", id=first)["this"]
    for build in range(2, 50):
        player.call("reports/add", edition=edition, build=build, outcome="good", note="n" * 1000)
    offer = {"edition": edition, "unsent": {"good": 3455, "bad": 3456}}
    player.timed("sending/send", seen=offer, note="n" * 1000)
    queued = author.timed("queue/list", page=1)["items"]
    named = [it["report"]["build"] for it in queued if it["priority"] == "names_culprit"]
    assert named == [3455, 3456], named

    details = {"changes": "Change 2501", "download": None, "is_available": True}
    author.timed("builds/delete", seen={"number": 2501, "details": details})
    assert player.call("sending/ready") == []


def confirm_together(author, log_path, edition_id):
    """A crowd makes the same report with the longest note, and one confirmation settles it."""
    edition = author.call("games/edition", id=edition_id)["this"]
    names, note = [f"player{number}" for number in range(CROWD)], "🎮" * 1000
    for name in names:
        player = invited(author, log_path, name)
        player.call("reports/add", edition=edition, build=4000, outcome="bad", note=note)
    seen = {"id": player.call("report_lists/mine", page=1)["items"][0]["id"], "verdict_count": 0}
    matches = author.timed("matching/list", id=seen["id"])
    assert [it["reporter"] for it in matches] == names[:-1]
    listed = [it["version"] for it in matches]
    assert author.timed("verdicts/confirm", seen=seen, listed=listed, note=note) == CROWD
    hunt = Client().timed("regressions/progress", edition_id=edition_id)["hunt"]
    assert hunt["regression"] == {"last_good": 1, "first_bad": 4000}, hunt


def disable_author(author, log_path):
    """An author leaves a crowd of invitations under the longest names, and half of them go."""
    bea = invited(author, log_path, "bea", "author")
    names = [f"{number:03}" + "𠀀" * 97 for number in range(2 * CROWD)]
    for number, name in enumerate(names):
        role = ["author", "player", "tester", "player"][number % 4]
        bea.call("people/invite", name=name, email=f"guest{number}@example.com", role=role)
    bea_id = next(it["id"] for it in author.call("people/list") if it["name"] == "bea")
    withdrawn = author.timed("people/set_disabled", id=bea_id, is_disabled=True)
    left = [it for it in author.timed("people/list") if it["is_invited"]]

    # Accounts that are made in the same millisecond come in any order.
    assert sorted(it["name"] for it in withdrawn) == names[::2]
    assert sorted(it["name"] for it in left) == names[1::2]


with tempfile.TemporaryDirectory() as folder:
    log_path = f"{folder}/log"
    settings = {"ADMIN_EMAIL": "author@example.com", "ADMIN_PASSWORD": PASSWORD, "SMTP": "log"}
    with open(log_path, "w") as log:
        server = subprocess.Popen(
            [os.environ["PROGRAM"]], cwd=folder, env=os.environ | settings, stdout=log, stderr=log
        )
    try:
        author = wait_for(lambda: signed_in("author@example.com"))
        player = invited(author, log_path, "ann")
        broken_ids = fill(author, player)
        read_back(broken_ids[0])
        search(author, player, broken_ids)
        confirm_together(author, log_path, broken_ids[1])
        disable_author(author, log_path)
    finally:
        server.terminate()
        server.wait()
