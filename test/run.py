#!/usr/bin/env python3
"""Runs the built server on real sockets and files, with the largest ads and updates.

PROGRAM is the server and PORT is a free port. Set ADS to try a larger board by hand.
"""
import http.client
import json
import os
import subprocess
import threading
import time
from concurrent.futures import ThreadPoolExecutor

ADS = int(os.environ.get("ADS", "2000"))
ADMIN = {"name": "boss", "password": "a long password"}
ANN = {"name": "ann", "password": "her own password"}
LARGEST_JOB = {
    "title": "a" + '"' * 79,
    "company": "a" + "\\" * 79,
    "place": "cross_river",
    "field": "manufacturing",
    "deadline": "9999-12-30",
    "apply": "a" + '"' * 159,
    "details": "\n" * 500,
}

FROM_A_BROWSER = LARGEST_JOB | {"details": "\r\n" * 500}
HEADLINE = ["title", "company", "place", "field", "deadline"]

local = threading.local()


def start():
    settings = {"ADMIN_NAME": ADMIN["name"], "ADMIN_PASSWORD": ADMIN["password"]}
    with open("server.log", "a") as log:
        server = subprocess.Popen(
            [os.environ["PROGRAM"]], env=os.environ | settings, stdout=subprocess.PIPE, stderr=log
        )
    assert server.stdout.readline(), "the server didn't start"
    return server


def restart(server):
    server.kill()
    server.wait()
    del local.connection
    return start()


def call(method, path, body=None, token=None, refusal=None):
    if not hasattr(local, "connection"):
        local.connection = http.client.HTTPConnection("127.0.0.1", os.environ["PORT"], timeout=60)
    headers = {"content-type": "application/json", "authorization": f"Bearer {token}"}
    if token is None:
        del headers["authorization"]
    local.connection.request(method, path, body and json.dumps(body), headers)
    response = local.connection.getresponse()
    data = response.read()
    is_expected = response.status == refusal if refusal else response.status < 300
    assert is_expected, (method, path, response.status, data)
    return data


class Phone:
    def __init__(self, interests=""):
        self.interests, self.marker, self.ads, self.scams = interests, "", {}, set()
        self.sent = set()

    def visit(self, allowance, choices=""):
        query = f"bytes={allowance}&marker={self.marker}{self.interests}{choices}"
        body = call("GET", f"/updates?{query}")
        assert len(body) <= min(allowance, 65536)
        update = json.loads(body)
        assert update.get("reset", False) == (self.marker == "")
        for number in update.get("scams", []):
            assert number in self.sent and number not in self.scams
            self.scams.add(number)
            self.ads.pop(number, None)
        for number in update.get("withdrawn", []):
            del self.ads[number]
        for number, deadline in update.get("deadlines", []):
            self.ads[number]["deadline"] = deadline
        for ad in update.get("corrected", []) + update.get("new", []):
            if isinstance(ad, list):
                ad = dict(zip(["id"] + HEADLINE, ad))
            self.sent.add(ad["id"])
            self.ads[ad.pop("id")] = ad
        for number, apply, details in update.get("opened", []):
            self.ads[number] |= {"apply": apply, "details": details}
        self.marker = update["marker"]
        return update

    def catch_up(self, allowance, choices=""):
        while self.visit(allowance, choices).get("more"):
            pass


def timed(name, work):
    began = time.monotonic()
    result = work()
    print(f"{name}: {time.monotonic() - began:.3f} s", flush=True)
    return result


def in_parallel(work, items):
    with ThreadPoolExecutor(16) as pool:
        return list(pool.map(work, items))


server = start()
try:
    boss = json.loads(call("POST", "/login", ADMIN))["token"]
    ann = json.loads(call("POST", "/join", ANN))["token"]

    def publish(_):
        path = "/moderation/ads/" + json.loads(call("POST", "/ads", FROM_A_BROWSER, ann))["id"]
        return json.loads(call("POST", path + "/publish", {"revision": 1}, boss))["number"], path

    paths = dict(timed(f"publishing {ADS} ads", lambda: in_parallel(publish, range(ADS))))
    assert len(json.loads(call("GET", "/ads?limit=200", token=ann))["ads"]) == 200

    phone = Phone()
    assert len(phone.visit(2000)["new"]) == 1
    timed("downloading them all", lambda: phone.catch_up(10**4000))
    assert phone.ads == {number: LARGEST_JOB for number in paths}
    timed("a visit with no news", lambda: phone.visit(200))
    assert not timed("a search that finds none", lambda: Phone("&place=oyo").visit(200)).get("more")

    browser = Phone()
    assert len(browser.visit(600, "&brief=true")["new"]) == 1
    timed("downloading their headlines", lambda: browser.catch_up(65536, "&brief=true"))
    assert browser.ads == {number: {key: LARGEST_JOB[key] for key in HEADLINE} for number in paths}

    chosen = sorted(paths, reverse=True)[:20]
    opens = "".join(f"&open={number}" for number in chosen)
    assert [entry[0] for entry in browser.visit(2000, opens)["opened"]] == chosen[:1]
    update = timed("opening twenty", lambda: browser.visit(65536, opens))
    assert [entry[0] for entry in update["opened"]] == chosen and "more" not in update
    assert all(browser.ads[number] == LARGEST_JOB for number in chosen)

    def moderate(number):
        if number % 2:
            call("POST", paths[number] + "/withdraw", {"reason": "scam"}, boss)
        else:
            correction = FROM_A_BROWSER | {"deadline": "9999-12-31"}
            call("PATCH", paths[number] + "?revision=2", correction, boss)

    in_parallel(moderate, paths)
    server = timed("restarting after a kill", lambda: restart(server))

    assert set(phone.visit(200)) == {"scams", "more", "marker"}
    timed("the fullest update", lambda: phone.visit(65536))
    phone.catch_up(65536)
    extended = LARGEST_JOB | {"deadline": "9999-12-31"}
    assert phone.scams == {number for number in paths if number % 2}
    assert phone.ads == {number: extended for number in paths if number % 2 == 0}

    def withdraw_all(numbers, reason):
        in_parallel(lambda n: call("POST", paths[n] + "/withdraw", {"reason": reason}, boss), numbers)

    def fill(number):
        path = paths[number].removeprefix("/moderation") + "/filled"
        ad = json.loads(call("POST", path, token=ann))
        assert (ad["status"], ad["number"], ad["job"]) == ("filled", number, extended)

    # Half of the rest close, and then all of them are filled.
    rest = list(phone.ads)
    withdraw_all(rest[::2], "closed")
    phone.catch_up(65536)
    assert list(phone.ads) == rest[1::2]
    timed(f"filling {len(rest)} jobs", lambda: in_parallel(fill, rest))
    phone.catch_up(65536)
    assert not phone.ads

    # They turn out to be scams just before the phone moves to another place.
    withdraw_all(rest, "scam")
    phone.interests = "&place=oyo"
    assert set(phone.visit(200)) == {"scams", "more", "marker"}
    timed("the late warnings", lambda: phone.catch_up(65536))
    assert phone.scams == set(paths)

    # Their employer fills the queue, and is banned.
    drafts = in_parallel(lambda _: json.loads(call("POST", "/ads", LARGEST_JOB, ann)), range(200))
    ban = "/moderation/bans/" + drafts[0]["employer"]
    timed("banning an employer with 200 drafts", lambda: call("PUT", ban, token=boss))

    # The admin's password is changed, and then kept. Only this script has real password hashes.
    leaked = dict(ADMIN)
    ADMIN["password"] = "another long password"
    server = restart(server)
    call("GET", "/moderators", token=boss, refusal=401)
    call("POST", "/login", leaked, refusal=401)
    boss = json.loads(call("POST", "/login", ADMIN))["token"]
    server = restart(server)
    assert json.loads(call("GET", "/moderation/ads", token=boss))["ads"] == []
    call("GET", "/ads", token=ann, refusal=401)
    call("POST", "/login", ANN, refusal=403)

    server.terminate()
    assert server.wait(20) == 0
finally:
    server.kill()
