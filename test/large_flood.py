#!/usr/bin/env python3
"""Runs the built server with no settings, and then through a large flood and a restart.

One place has a chain of 1,000 retellings, and 150 others have 40 reports each."""
import contextlib, json, os, re, subprocess, time, urllib.request, uuid
from concurrent.futures import ThreadPoolExecutor

URL = os.environ["URL"]
PASSWORD = "a-long-test-password"
CHAIN, PLACES, REPORTS_EACH = 1000, 150, 40


def eventually(attempt):
    for _ in range(300):
        with contextlib.suppress(OSError):
            if result := attempt():
                return result
        time.sleep(0.1)
    raise TimeoutError("the server didn't get there in 30 seconds")


@contextlib.contextmanager
def server(**settings):
    with open("server.log", "w") as log:
        process = subprocess.Popen(os.environ["PROGRAM"], env=os.environ | settings, stdout=log, stderr=log)
    try:
        eventually(lambda: urllib.request.urlopen(f"{URL}/healthz"))
        yield
    finally:
        process.kill()
        process.wait()


class Client:
    def __init__(self):
        self.opener = urllib.request.build_opener(urllib.request.HTTPCookieProcessor())

    def call(self, export, **arguments):
        headers = {"content-type": "application/json", "origin": URL, "idempotency-key": str(uuid.uuid4())}
        request = urllib.request.Request(f"{URL}/_calls/{export}", json.dumps(arguments).encode(), headers)
        return json.loads(self.opener.open(request, timeout=30).read() or "null")

    def timed(self, export, **arguments):
        start = time.monotonic()
        result = self.call(export, **arguments)
        print(f"{export}: {(time.monotonic() - start) * 1000:.0f} ms")
        return result

    def saw(self, place):
        now = time.strftime("%Y-%m-%dT%H:%M:%SZ", time.gmtime())
        return self.call("reports/post_sighting", place_id=place, condition="blocked", seen_at=now, note="")


def sign_in_team():
    admin, bo = Client(), Client()
    admin.call("account/sign_in", email="admin@example.com", password=PASSWORD)
    admin.call("people/invite", name="Bo", email="bo@example.com", role="worker")
    code = eventually(lambda: re.search(r"/reset#([\w.-]+)", open("server.log").read()))[1]
    bo.call("reset/set_password", code=code, password=PASSWORD)
    bo.call("account/sign_in", email="bo@example.com", password=PASSWORD)
    return admin, bo


def add_place(admin, name):
    return admin.call("places/add", details={"name": name, "area": "", "kind": "road", "fresh_hours": 6})


with server():
    assert b"Who Saw It Firsthand" in urllib.request.urlopen(f"{URL}/forgot-password").read()

with server(ADMIN_EMAIL="admin@example.com", ADMIN_PASSWORD=PASSWORD, SMTP="log"):
    team = admin, bo = sign_in_team()
    roads = [add_place(admin, f"Road {n}") for n in range(PLACES)]
    with ThreadPoolExecutor(4) as pool:
        list(pool.map(lambda road: [team[n % 2].saw(road) for n in range(REPORTS_EACH)], roads))

    bridge = add_place(admin, "Mill Bridge")
    admin.saw(bridge)
    for source in range(1, CHAIN + 1):
        team[source % 2].call("reports/retell", place_id=bridge, source=source, note="")

    statuses = [row["summary"]["status"] for row in bo.timed("board/list")]
    assert statuses == ["confirmed"] * PLACES + ["single_source"]
    assert len(admin.timed("links/possible_sources", place_id=bridge, number=bo.saw(bridge))) == CHAIN + 1
    admin.timed("retractions/retract", place_id=bridge, number=1, reason="")

with server():
    _, retracted = bo.timed("trail/of_place", place_id=bridge)["stories"]
    assert [relay["mark"]["number"] for relay in retracted["relays"]] == [1] * CHAIN
    assert len(bo.timed("own_reports/corrections")) == CHAIN // 2
