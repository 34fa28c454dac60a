#!/usr/bin/env python3
"""Runs the built server with no settings, and then through a large flood and a restart.

One place has a chain of 1,000 retellings, and 150 others have about 40 reports each. Six people
post those, which takes each of them to the day's limit. Another spends all of theirs on a ford that
then closes, and a third on a lane that reopens and closes again. Every report has the longest
details that are allowed, and they're all searched."""
import contextlib, json, os, re, subprocess, time, urllib.error, urllib.request, uuid
from concurrent.futures import ThreadPoolExecutor

URL = os.environ["URL"]
PASSWORD = "a-long-test-password"
CHAIN, PLACES, REPORTS_EACH, LIMIT = 1000, 150, 40, 1000
NOTE = "সেতুর উপর জল উঠেছে। School bus".rjust(300, "জ")


def eventually(attempt):
    for _ in range(300):
        with contextlib.suppress(OSError):
            if result := attempt():
                return result
        time.sleep(0.1)
    raise TimeoutError("the server didn't get there in 30 seconds")


@contextlib.contextmanager
def server(**settings):
    with open("server.log", "w") as log:
        process = subprocess.Popen(os.environ["PROGRAM"], env=os.environ | settings, stdout=log, stderr=log)
    try:
        eventually(lambda: urllib.request.urlopen(f"{URL}/healthz"))
        yield
    finally:
        process.kill()
        process.wait()


class Client:
    def __init__(self):
        self.opener = urllib.request.build_opener(urllib.request.HTTPCookieProcessor())

    def call(self, export, **arguments):
        headers = {"content-type": "application/json", "origin": URL, "idempotency-key": str(uuid.uuid4())}
        request = urllib.request.Request(f"{URL}/_calls/{export}", json.dumps(arguments).encode(), headers)
        return json.loads(self.opener.open(request, timeout=30).read() or "null")

    def timed(self, export, **arguments):
        start = time.monotonic()
        result = self.call(export, **arguments)
        print(f"{export}: {(time.monotonic() - start) * 1000:.0f} ms")
        return result

    def saw(self, place, condition="blocked", ago=0):
        now = time.strftime("%Y-%m-%dT%H:%M:%SZ", time.gmtime(time.time() - ago))
        return self.call("reports/post_sighting", place_id=place, condition=condition, seen_at=now, note=NOTE)


def signed_in(name):
    client = Client()
    client.call("account/sign_in", email=f"{name}@example.com", password=PASSWORD)
    return client


def mailed_codes():
    return re.findall(r"/reset#([\w.-]+)", open("server.log").read())


def invited(admin, name):
    earlier = len(mailed_codes())
    admin.call("people/invite", name=name, email=f"{name}@example.com", role="worker")
    Client().call("reset/set_password", code=eventually(lambda: mailed_codes()[earlier:])[0], password=PASSWORD)
    return signed_in(name)


def is_accepted(client, place):
    try:
        client.saw(place)
        return True
    except urllib.error.HTTPError as refusal:
        assert "You can post again" in json.load(refusal)["message"]
        return False


def add_place(admin, name):
    return admin.call("places/add", details={"name": name, "area": "", "kind": "road", "fresh_hours": 6})


with server():
    assert b"Who Saw It Firsthand" in urllib.request.urlopen(f"{URL}/forgot-password").read()

with server(ADMIN_EMAIL="admin@example.com", ADMIN_PASSWORD=PASSWORD, SMTP="log"):
    admin = signed_in("admin")
    team = admin, bo = admin, invited(admin, "bo")
    scouts = [invited(admin, f"scout{n}") for n in range(PLACES * REPORTS_EACH // LIMIT)]
    roads = [add_place(admin, f"Road {n}") for n in range(PLACES)]
    with ThreadPoolExecutor(8) as pool:
        for scout in scouts:
            tries = (roads[n % PLACES] for n in range(LIMIT + 20))
            assert sum(pool.map(lambda road: is_accepted(scout, road), tries)) == LIMIT

    bridge = add_place(admin, "Mill Bridge")
    admin.saw(bridge)
    for source in range(1, CHAIN + 1):
        team[source % 2].call("reports/retell", place_id=bridge, source=source, note=NOTE)

    statuses = [row["summary"]["status"] for row in bo.timed("board/dated")["rows"]]
    assert statuses == ["confirmed"] * PLACES + ["single_source"]
    assert len(admin.timed("links/possible_sources", place_id=bridge, number=bo.saw(bridge))) == CHAIN + 1
    admin.timed("retractions/retract", place_id=bridge, number=1, reason="")

    ford, crier = add_place(admin, "Ash Ford"), invited(admin, "crier")
    open_at_first = admin.saw(ford, "passable")
    for _ in range(LIMIT):
        crier.call("reports/retell", place_id=ford, source=open_at_first, note=NOTE)
    bo.saw(ford)
    [notice] = crier.timed("change_notices/list")["notices"]
    assert len(notice["numbers"]) == LIMIT
    crier.timed("change_notices/confirm_told", place_id=ford, numbers=notice["numbers"])

    lane, herald = add_place(admin, "Low Lane"), invited(admin, "herald")
    closed_at_first = admin.saw(lane, ago=7200)
    for _ in range(LIMIT):
        herald.call("reports/retell", place_id=lane, source=closed_at_first, note=NOTE)
    admin.saw(lane, "passable")
    bo.saw(lane, "passable")
    [reopening] = herald.call("change_notices/list")["notices"]
    herald.call("change_notices/confirm_told", place_id=lane, numbers=reopening["numbers"])
    assert not herald.timed("reopenings/undone")["notices"]
    assert bo.saw(lane) == LIMIT + 4
    [undone] = herald.timed("reopenings/undone")["notices"]
    assert len(undone["numbers"]) == LIMIT and undone["summary"]["status"] == "disputed"
    herald.timed("reopenings/confirm_told", place_id=lane, numbers=undone["numbers"])

with server():
    _, retracted = bo.timed("trail/of_place", place_id=bridge)["stories"]
    assert [relay["mark"]["number"] for relay in retracted["relays"]] == [1] * CHAIN
    assert len(bo.timed("own_reports/corrections")) == CHAIN // 2
    assert not is_accepted(scouts[0], bridge)
    told_to_admin = [notice["numbers"] for notice in admin.call("change_notices/list")["notices"]]
    assert told_to_admin == [[open_at_first], [LIMIT + 2]]
    for worker in crier, scouts[0]:
        assert not worker.timed("change_notices/list")["notices"]
    assert not herald.timed("reopenings/undone")["notices"]

    found = bo.timed("search/find_reports", typed="SCHOOLBUS")
    assert found["report_count"] == PLACES * REPORTS_EACH + (CHAIN + 2) + (LIMIT + 2) + (LIMIT + 4)
    assert found["place_count"] == PLACES + 3
    assert [hit["number"] for hit in found["latest"]] == list(range(LIMIT + 4, LIMIT - 16, -1))
    bo.call("retractions/retract", place_id=bridge, number=CHAIN, reason="Wrong bridge")
    assert bo.timed("search/find_reports", typed="wrong bridge")["report_count"] == 1
    admin.call("reports/retell", place_id=bridge, source=CHAIN - 2, note="At the chain's end")
    [hit] = bo.timed("search/find_reports", typed="chain's end")["latest"]
    assert hit["mark"]["number"] == 1
