#!/usr/bin/env python3
"""Follows README.md in a fresh copy: starts it, joins by the printed link, and reserves its example."""
import json, os, pathlib, re, shutil, signal, socket, subprocess, tempfile, time, urllib.request, uuid

PROJECT = pathlib.Path(__file__).resolve().parent.parent
README = (PROJECT / "README.md").read_text()
INSTRUCTIONS, EXAMPLE = (README.split(f"## {title}")[1].split("\n## ")[0] for title in ["Starting it", "Reserving a trip"])
COMMAND = re.search(r"^    (.+)", INSTRUCTIONS, re.MULTILINE)[1]
ADDRESS = re.search(r"Open (http://[\w.:]+\w)", INSTRUCTIONS)[1]
ADMIN = {key: re.search(rf"ADMIN_{key.upper()}=(\S+)", COMMAND)[1] for key in ["email", "password"]}
LEADER = {"email": "ann@example.com", "password": "another-long-password"}
CHROMIUM = shutil.which("chromium") or shutil.which("chromium-browser") or shutil.which("google-chrome")


def skip(reason):
    pathlib.Path(os.environ["SKIP_FILE"]).write_text(reason)
    raise SystemExit(0)


def is_listening(port):
    with socket.socket() as probe:
        return probe.connect_ex(("127.0.0.1", port)) == 0


def new_browser():
    return urllib.request.build_opener(urllib.request.HTTPCookieProcessor())


def call(browser, export, **arguments):
    headers = {"content-type": "application/json", "origin": ADDRESS, "idempotency-key": str(uuid.uuid4())}
    request = urllib.request.Request(f"{ADDRESS}/_calls/{export}", json.dumps(arguments).encode(), headers)
    return json.loads(browser.open(request, timeout=30).read() or "null")


def wait_to_read(pattern, app, log):
    """Returns what the app prints that matches this, once it has."""
    deadline = time.monotonic() + 240
    while not (found := re.search(pattern, log.read_text())):
        assert app.poll() is None and time.monotonic() < deadline, log.read_text()
        time.sleep(0.2)
    return found[0]


def page_at(link, folder):
    options = ["--headless", "--no-sandbox", f"--user-data-dir={folder}", "--virtual-time-budget=10000"]
    shown = subprocess.run([CHROMIUM, *options, "--dump-dom", link], capture_output=True, timeout=120)
    return shown.stdout.decode()


def invite_and_join(app, log, folder):
    wait_to_read("listening on", app, log)
    admin, leader = new_browser(), new_browser()
    call(admin, "account/sign_in", **ADMIN)
    call(admin, "people/invite", name="Ann", email=LEADER["email"], role="leader")
    link = wait_to_read(r"http://\S+/reset#[\w.~-]+", app, log)
    assert "Choose a password" in page_at(link, folder / "browser"), f"{link} doesn't open"
    call(leader, "reset/set_password", code=link.split("#")[1], password=LEADER["password"])
    call(leader, "account/sign_in", **LEADER)
    assert call(leader, "account/my_name") == "Ann"


def reserve_the_example():
    admin = new_browser()
    call(admin, "account/sign_in", **ADMIN)
    call(admin, "sample/load")
    people, nights, miles = map(int, re.search(r"(\d+) people, (\d+) nights and (\d+) miles", EXAMPLE).groups())
    inquiry = {"launch": None, "people": people, "nights": nights, "daily_limit": miles}
    offer = call(admin, "planner/plan", inquiry=inquiry)["outcome"]["offer"]
    places = [offer["route"]["put_in"], *offer["route"]["stops"], offer["route"]["take_out"]]
    days = [(end["name"], f"{end['mile'] - start['mile']:.1f}") for start, end in zip(places, places[1:])]
    assert days == re.findall(r"\| \d+ \| (.+) \| (.+) \|", EXAMPLE), days
    call(admin, "trips/reserve", offer=offer, name="Scouts")
    assert [trip["name"] for trip in call(admin, "chart/between", first=None, days=14)["trips"]] == ["Scouts"]


if not CHROMIUM:
    skip("there's no Chromium")
if is_listening(8080) or is_listening(8081):
    skip("port 8080 or 8081 is in use")

with tempfile.TemporaryDirectory(ignore_cleanup_errors=True) as name:
    folder = pathlib.Path(name)
    log = folder / "log"
    shutil.copytree(PROJECT, folder / "app", ignore=shutil.ignore_patterns(".git", ".env", "data", "out", "tmp"))

    # A reader has none of the settings that a script is given.
    settings = {key: value for key, value in os.environ.items() if key not in ["PORT", "URL", "HOST", "DATA"]}
    with log.open("w") as output:
        app = subprocess.Popen(
            COMMAND, shell=True, cwd=folder / "app", env=settings, stdout=output, stderr=output, start_new_session=True
        )
    try:
        invite_and_join(app, log, folder)
        reserve_the_example()
    finally:
        os.killpg(app.pid, signal.SIGTERM)
        app.wait()
