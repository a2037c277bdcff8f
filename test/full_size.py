#!/usr/bin/env python3
"""Sends the built server four of the largest imports, releases those 20,000 courses, and checks a report among them.

It also discards as many, warns of as many names, and sends as many mails again after a relay has refused them.
"""
import json
import math
import os
import random
import socketserver
import statistics
import subprocess
import tempfile
import threading
import time
import urllib.error
import urllib.request
from fractions import Fraction

URL = os.environ["URL"]
LOGIN = {"email": "admin@example.com", "password": "only-for-this-test"}
QUESTIONS = ["overall", "teaching", "organization", "feedback"]
ANSWERS = ["ones", "twos", "threes", "fours", "fives"]
FILE_SIZE = 5_000

browser = urllib.request.build_opener(urllib.request.HTTPCookieProcessor())


def call(name, **arguments):
    body = json.dumps(arguments, ensure_ascii=False).encode()
    headers = {"content-type": "application/json", "origin": URL}
    began = time.monotonic()
    with browser.open(urllib.request.Request(f"{URL}/_calls/{name}", body, headers), timeout=60) as reply:
        print(f"{name}: {time.monotonic() - began:.3f} s")
        return json.loads(reply.read() or "null")


def wait_for_server():
    for _ in range(300):
        try:
            return browser.open(f"{URL}/healthz", timeout=5).close()
        except urllib.error.URLError:
            time.sleep(0.1)
    raise SystemExit("The server didn't start.")


def made_up_course(number, years, instructors):
    """Its title and its instructor's name have as many bytes as they can."""
    return {
        "code": f"C {number}",
        "title": "📚" * 150,
        "term": {"season": "fall", "year": 2020 - number // FILE_SIZE % years},
        "instructor": {"name": "🎓" * 100, "email": f"i{number % instructors}@example.com"},
        "profile": {
            "size": random.choice(["small", "medium", "large"]),
            "level": random.choice(["introductory", "graduate"]),
            "compulsion": random.choice(["required", "elective"]),
        },
        "ratings": {name: {it: random.randint(1, 40) for it in ANSWERS} for name in QUESTIONS},
    }


def score(tally):
    points = sum(value * tally[answer] for value, answer in enumerate(ANSWERS, 1))
    return int(Fraction(100 * points, sum(tally.values())) + Fraction(1, 2))


def standing(own, others):
    quarter = len(others) // 4
    middle = sorted(others)[quarter:-quarter]
    low, high = middle[0], middle[-1]
    return {
        "group_size": len(others),
        "range": {"low": low, "high": high},
        "median": math.ceil(statistics.median(others)),
        "lower": sum(it < own for it in others),
        "same": others.count(own),
        "higher": sum(it > own for it in others),
        "band": "lower_than_most" if own < low else "higher_than_most" if own > high else "middle",
    }


def import_all(courses):
    for start in range(0, len(courses), FILE_SIZE):
        batch = courses[start : start + FILE_SIZE]
        assert call("imports/preview", found=batch) == ["ready"] * len(batch)
        call("imports/add_all", ready=batch)


def release(term, courses):
    confirmation = call("terms/plan", term=term)["confirmation"]
    assert confirmation["backlog"] == {"new": len(courses), "changed": 0, "deleted": 0}
    assert confirmation["mailed"] == len({it["instructor"]["email"] for it in courses})
    began = time.monotonic()
    call("terms/release", term=term, confirmed=confirmation)
    assert time.monotonic() - began <= 5


def check_release(years, instructors):
    random.seed(1)
    courses = [made_up_course(number, years, instructors) for number in range(4 * FILE_SIZE)]
    import_all(courses)
    for listing in call("terms/list"):
        release(listing["term"], [it for it in courses if it["term"] == listing["term"]])

    query = {"search": "", "filter": "", "sort": "code", "page": 1, "page_size": 25}
    page = call("catalog/list", query=query)["page"]
    assert page["total"] == len(courses)

    own = courses[0]  # It's in the latest term, so any other course may be in its group.
    group = [it for it in courses if it["profile"] == own["profile"] and it["instructor"] != own["instructor"]]
    report = call("reports/one", id=page["rows"][0]["id"])
    expected = [standing(score(own["ratings"][name]), [score(it["ratings"][name]) for it in group]) for name in QUESTIONS]
    assert report["is_released"] and [it["standing"] for it in report["results"]] == expected


def check_discard():
    fall, winter = {"season": "fall", "year": 2026}, {"season": "winter", "year": 2027}
    count = 4 * FILE_SIZE
    for term, size in [(fall, 49), (winter, count)]:
        import_all([{**made_up_course(number, 1, size), "term": term} for number in range(size)])

    confirmation = call("discards/plan", term=winter)["confirmation"]
    assert confirmation["count"] == count
    query = {"search": "", "filter": "", "sort": "", "page": count // 50, "page_size": 50}
    last_page = call("discards/list", term=winter, query=query)["rows"]
    assert [it["code"] for it in last_page] == [f"C {number}" for number in range(count - 50, count)]

    began = time.monotonic()
    assert call("discards/discard", term=winter, confirmed=confirmation) == count
    assert time.monotonic() - began <= 5
    assert [(it["term"], it["backlog"]["new"]) for it in call("terms/list")] == [(fall, 49)]


class Relay(socketserver.StreamRequestHandler):
    """Takes `quota` mails, and refuses the rest."""

    quota, taken, lock = 10, [], threading.Lock()

    def handle(self):
        self.wfile.write(b"220 ready\r\n")
        for line in self.rfile:
            reply = b"250 ok"
            if line.startswith(b"RCPT"):
                with Relay.lock:
                    if len(Relay.taken) < Relay.quota:
                        Relay.taken.append(line.decode().split("<")[1].split(">")[0])
                    else:
                        reply = b"550 Sender has exceeded the max emails per hour"
            elif line.startswith(b"DATA"):
                self.wfile.write(b"354 go on\r\n")
                while self.rfile.readline() not in [b".\r\n", b""]:
                    pass
            elif line.startswith(b"QUIT"):
                return self.wfile.write(b"221 bye\r\n")
            self.wfile.write(reply + b"\r\n")


def wait_for_unsent(count):
    for _ in range(150):
        time.sleep(2)
        if len(unsent := call("release_mail/unsent")) == count:
            return unsent
    raise SystemExit(f"Terms has {len(unsent)} unsent mails, and not {count}.")


def check_mail():
    courses = [made_up_course(number, 1, 4 * FILE_SIZE) for number in range(4 * FILE_SIZE)]
    addresses = sorted(it["instructor"]["email"] for it in courses)
    import_all(courses)
    release(courses[0]["term"], courses)
    unsent = wait_for_unsent(len(courses) - Relay.quota)
    assert sorted([it["address"] for it in unsent] + Relay.taken) == addresses

    Relay.quota = math.inf
    assert call("release_mail/send_again") == len(unsent)
    wait_for_unsent(0)
    assert sorted(Relay.taken) == addresses


def check_names():
    courses = [made_up_course(number, 1, 1) for number in range(4 * FILE_SIZE)]
    for number, course in enumerate(courses):
        course["instructor"]["name"] = f"{number:05}" + "🎓" * 95
    import_all(courses)
    holders = call("terms/plan", term=courses[0]["term"])["holders"]
    assert [(it["name"], it["courses"][0]["code"]) for it in holders] == [(it["instructor"]["name"], it["code"]) for it in courses]


relay = socketserver.ThreadingTCPServer(("127.0.0.1", 0), Relay, bind_and_activate=False)
relay.daemon_threads, relay.request_queue_size = True, 64
relay.server_bind()
relay.server_activate()
threading.Thread(target=relay.serve_forever, daemon=True).start()
mail = {"SMTP": f"127.0.0.1:{relay.server_address[1]}", "MAIL_FROM": "app@example.com", "SITE_URL": URL}

settings = {**os.environ, "ADMIN_EMAIL": LOGIN["email"], "ADMIN_PASSWORD": LOGIN["password"]}
for check in [lambda: check_release(4, 500), lambda: check_release(1, 4 * FILE_SIZE), check_discard, check_names, check_mail]:
    with tempfile.TemporaryDirectory() as data:
        with subprocess.Popen([os.environ["PROGRAM"]], env={**settings, **(mail if check is check_mail else {}), "DATA": data}) as server:
            try:
                wait_for_server()
                call("account/sign_in", **LOGIN)
                check()
            finally:
                server.terminate()
