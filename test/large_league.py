#!/usr/bin/env python3
"""Draws a season for 40 clubs on the built server, restarts it, and reads the season back."""
import http.cookiejar, json, os, socket, subprocess, tempfile, time, urllib.request, uuid
from contextlib import contextmanager
from datetime import date, timedelta

CLUBS = 40
EMAIL, PASSWORD = "secretary@example.com", "a-long-password"

with socket.socket() as probe:
    probe.bind(("127.0.0.1", 0))
    PORT = probe.getsockname()[1]

SITE = f"http://127.0.0.1:{PORT}"
browser = urllib.request.build_opener(
    urllib.request.ProxyHandler({}), urllib.request.HTTPCookieProcessor(http.cookiejar.CookieJar())
)


def call(route, **arguments):
    headers = {"content-type": "application/json", "origin": SITE, "idempotency-key": str(uuid.uuid4())}
    request = urllib.request.Request(f"{SITE}/_calls/{route}", json.dumps(arguments).encode(), headers)
    with browser.open(request, timeout=30) as reply:
        return json.load(reply)


def wait_until_serving():
    for _ in range(300):
        try:
            return browser.open(f"{SITE}/healthz", timeout=5).close()
        except OSError:
            time.sleep(0.1)
    raise SystemExit("The server didn't start.")


@contextmanager
def server(data):
    settings = dict(DATA=data, PORT=str(PORT), TZ="NZDT-13", ADMIN_EMAIL=EMAIL, ADMIN_PASSWORD=PASSWORD)
    process = subprocess.Popen([os.environ["PROGRAM"]], env={**os.environ, **settings})
    try:
        wait_until_serving()
        yield
    finally:
        process.terminate()
        process.wait()


with tempfile.TemporaryDirectory() as folder:
    data = os.path.join(folder, "data")
    with server(data):
        call("account/sign_in", email=EMAIL, password=PASSWORD)
        clubs = [
            call("clubs/add", details={"name": f"Club {n}", "island": f"Island {n}", "color": "blue"})
            for n in range(CLUBS)
        ]
        season = call("seasons/add", name="A long season")
        day = str(date.today() + timedelta(days=14))
        call("fixtures/draw", season_id=season, club_ids=clubs, round="portsmouth", day=day, weeks_apart=1)

    with server(data):
        started = time.monotonic()
        assert len(call("matches/list")) == CLUBS * (CLUBS - 1) // 2
        assert len(call("league/table")) == CLUBS
        print(f"The matches and the table took {time.monotonic() - started:.3f} s.")
