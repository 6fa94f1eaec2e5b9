"""Runs the built server for a script, and calls it as the page does."""
import http.cookiejar, json, os, re, socket, subprocess, time, urllib.request, uuid
from contextlib import contextmanager

SECRETARY, PASSWORD = "secretary@example.com", "a-long-password"

with socket.socket() as probe:
    probe.bind(("127.0.0.1", 0))
    PORT = probe.getsockname()[1]

SITE = f"http://127.0.0.1:{PORT}"


class Browser:
    def __init__(self):
        cookies = urllib.request.HTTPCookieProcessor(http.cookiejar.CookieJar())
        self.opener = urllib.request.build_opener(urllib.request.ProxyHandler({}), cookies)

    def call(self, route, **arguments):
        headers = {"content-type": "application/json", "origin": SITE, "idempotency-key": str(uuid.uuid4())}
        request = urllib.request.Request(f"{SITE}/_calls/{route}", json.dumps(arguments).encode(), headers)
        with self.opener.open(request, timeout=30) as reply:
            return json.load(reply)


def signed_in(email):
    browser = Browser()
    browser.call("account/sign_in", email=email, password=PASSWORD)
    return browser


def add_club(secretary, name):
    return secretary.call("clubs/add", details={"name": name, "island": name, "color": "blue"})


def appointed(secretary, folder, name, club, post):
    """Returns the browser of someone who has accepted an invitation, and been given a post."""
    email, earlier = f"{name}@example.com", len(mailed_codes(folder))
    secretary.call("people/invite", name=name, email=email, role="member")
    wait_until(lambda: len(mailed_codes(folder)) > earlier, "The invitation wasn't mailed.")
    Browser().call("reset/set_password", code=mailed_codes(folder)[-1], password=PASSWORD)
    person = next(it for it in secretary.call("people/list") if it["email"] == email)
    secretary.call("posts/appoint", club_id=club, person_id=person["id"], post=post)
    return signed_in(email)


def mailed_codes(folder):
    with open(os.path.join(folder, "log")) as log:
        return re.findall(r'/reset#([\w-]+)"', log.read())


def wait_until(is_done, complaint):
    for _ in range(300):
        if is_done():
            return
        time.sleep(0.1)
    raise SystemExit(complaint)


def is_serving():
    try:
        Browser().opener.open(f"{SITE}/healthz", timeout=5).close()
        return True
    except OSError:
        return False


@contextmanager
def server(folder, zone):
    """Keeps its data in `folder`, beside its log, which has the mail."""
    settings = dict(DATA=os.path.join(folder, "data"), PORT=str(PORT), TZ=zone, SMTP="log")
    settings.update(ADMIN_EMAIL=SECRETARY, ADMIN_PASSWORD=PASSWORD)
    with open(os.path.join(folder, "log"), "a+") as log:
        environment = {**os.environ, **settings}
        process = subprocess.Popen([os.environ["PROGRAM"]], env=environment, stdout=log, stderr=log)
        try:
            wait_until(is_serving, "The server didn't start.")
            yield
        except BaseException:
            log.seek(0)
            print(log.read()[-2000:])
            raise
        finally:
            process.terminate()
            process.wait()
