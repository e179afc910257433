#!/usr/bin/env python3
"""Runs the built server at its limits: 300 camps, trips of 30 nights, and leaders who race."""
import datetime, json, os, subprocess, time, urllib.error, urllib.request, uuid
from concurrent.futures import ThreadPoolExecutor

URL = os.environ["URL"]
LOGIN = {"email": "admin@example.com", "password": "a-long-password"}
LAUNCH = datetime.date.today() + datetime.timedelta(days=10)
browser = urllib.request.build_opener(urllib.request.HTTPCookieProcessor())


def call(export, **arguments):
    """Returns the reply's status and its JSON."""
    headers = {"content-type": "application/json", "origin": URL, "idempotency-key": str(uuid.uuid4())}
    request = urllib.request.Request(f"{URL}/_calls/{export}", json.dumps(arguments).encode(), headers)
    try:
        reply = browser.open(request, timeout=30)
    except urllib.error.HTTPError as refusal:
        reply = refusal
    return reply.status, json.loads(reply.read() or "null")


def must(export, **arguments):
    status, body = call(export, **arguments)
    assert status in (200, 204), (export, status, body)
    return body


def wait_for_server():
    for _ in range(300):
        try:
            return urllib.request.urlopen(f"{URL}/healthz")
        except OSError:
            time.sleep(0.1)
    raise SystemExit("the server didn't start")


def list_camps():
    """Puts a camp at each mile from 1 to 300, on a river of 310 miles."""
    river = {
        "name": "Long River",
        "put_in": {"name": "Top", "mile": 0},
        "take_out": {"name": "Bottom", "mile": 310},
        "time_zone": "UTC",
    }
    must("river/save", change={"was": None, "now": river})
    for mile in range(1, 301):
        must("camps/add", camp={"name": f"Camp {mile}", "mile": mile, "capacity": 30})
    status, body = call("camps/add", camp={"name": "One too many", "mile": 305, "capacity": 30})
    assert (status, body["message"]) == (400, "A river can have up to 300 camps."), body


def offer(days_later):
    launch = LAUNCH + datetime.timedelta(days=days_later)
    inquiry = {"launch": str(launch), "people": 20, "nights": 30, "daily_limit": 20}
    return must("planner/plan", inquiry=inquiry)["outcome"]["offer"]


def fill_the_book():
    started = time.monotonic()
    booking = offer(0)
    print(f"the largest plan took {time.monotonic() - started:.2f} s")

    # The 31 days can only all be 10 miles long if the camps are at every tenth mile.
    assert [stop["mile"] for stop in booking["route"]["stops"]] == list(range(10, 301, 10))
    with ThreadPoolExecutor(8) as pool:
        replies = pool.map(lambda i: call("trips/reserve", offer=booking, name=f"Racer {i}"), range(8))
        assert sorted(status for status, _ in replies) == [200] + [400] * 7

    for number in range(19):
        must("trips/reserve", offer=offer(number // 3), name=f"Trip {number}")


def pick_badly():
    """The first night's camp leaves no room for the rest, so the whole river is searched again."""
    last_camp = must("camps/list")[-1]["id"]
    inquiry = {"launch": str(LAUNCH), "people": 20, "nights": 30, "daily_limit": 20, "picks": [last_camp]}
    started = time.monotonic()
    outcome = must("planner/plan", inquiry=inquiry)["outcome"]
    print(f"the largest plan with a pick in the way took {time.monotonic() - started:.2f} s")
    assert outcome == {"picks_in_the_way": [None, 10]}, outcome


def cancel_and_restore():
    trip = must("trips/list", is_past=False)[0]
    terms = {"id": trip["id"], "booking": trip["booking"]}
    must("trips/cancel", seen=terms)
    started = time.monotonic()
    must("trips/restore", seen=terms)
    print(f"the largest restore took {time.monotonic() - started:.3f} s")
    assert must("trips/one", id=trip["id"]) == trip


def open_the_longest_address():
    """Change keeps a trip's camps in its address, and has them again if they're all picked."""
    trip = must("trips/list", is_past=False)[0]
    ids = [stop["camp_id"] for stop in trip["booking"]["route"]["stops"]]
    query = f"trip={trip['id']}&nights=30&was={LAUNCH}_20_20.0_{'_'.join(ids)}&camps={'%2C'.join(ids)}"
    assert browser.open(f"{URL}/plan?{query}", timeout=30).status == 200


def check_no_camp_is_shared():
    nights = []
    for trip in must("chart/between", first=str(LAUNCH), days=33)["trips"]:
        launch = datetime.date.fromisoformat(trip["booking"]["request"]["launch"])
        for index, stop in enumerate(trip["booking"]["route"]["stops"]):
            nights.append((stop["mile"], launch + datetime.timedelta(days=index)))
    assert len(nights) == len(set(nights)) == 20 * 30


settings = {"ADMIN_EMAIL": LOGIN["email"], "ADMIN_PASSWORD": LOGIN["password"]}
server = subprocess.Popen([os.environ["PROGRAM"]], env=os.environ | settings, stderr=subprocess.DEVNULL)
try:
    wait_for_server()
    must("account/sign_in", **LOGIN)
    list_camps()
    pick_badly()
    fill_the_book()
    cancel_and_restore()
    open_the_longest_address()
    check_no_camp_is_shared()
finally:
    server.terminate()
    server.wait()
