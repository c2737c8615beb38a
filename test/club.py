"""What the scripts share: running the built server, and calling it as its members."""
import contextlib
import http.cookiejar
import json
import os
import re
import subprocess
import time
import urllib.error
import urllib.request

URL = os.environ["URL"]
PASSWORD = "a-long-test-password"


class Client:
    def __init__(self):
        self.opener = urllib.request.build_opener(
            urllib.request.ProxyHandler({}),
            urllib.request.HTTPCookieProcessor(http.cookiejar.CookieJar()),
        )

    def call(self, export, **arguments):
        headers = {"Content-Type": "application/json", "Origin": URL}
        request = urllib.request.Request(f"{URL}/_calls/{export}", json.dumps(arguments).encode(), headers)
        try:
            return json.loads(self.opener.open(request, timeout=60).read() or "null")
        except urllib.error.HTTPError as refusal:
            raise SystemExit(f"{export}: {refusal.code} {refusal.read()}")


def wait_for(find):
    for _ in range(600):
        if found := find():
            return found
        time.sleep(0.05)
    raise SystemExit(f"gave up waiting for {find.__name__}")


@contextlib.contextmanager
def running_server():
    """Waits until it answers, and kills it afterwards. The next one finds what it saved."""

    def health():
        try:
            return Client().opener.open(f"{URL}/healthz", timeout=5)
        except OSError:
            return None

    settings = {"ADMIN_EMAIL": "admin@example.com", "ADMIN_PASSWORD": PASSWORD, "SMTP": "log"}
    with open("server.log", "a") as log:
        server = subprocess.Popen([os.environ["PROGRAM"]], env=os.environ | settings, stdout=log, stderr=log)
    try:
        wait_for(health)
        yield
    finally:
        server.kill()
        server.wait()


def signed_in(email):
    client = Client()
    client.call("account/sign_in", email=email, password=PASSWORD)
    return client


def invited(admin, name):
    """With SMTP=log, the server prints each invitation in its log."""

    def codes():
        with open("server.log") as log:
            return re.findall(r'/reset#([\w-]+)"', log.read())

    earlier = len(codes())
    admin.call("people/invite", name=name, email=f"{name}@example.com", role="player")
    Client().call("reset/set_password", code=wait_for(lambda: codes()[earlier:])[0], password=PASSWORD)
    return signed_in(f"{name}@example.com")


def hosted(host, game, entries, season=None):
    """Starts a tournament, and has each player enter their strategy. Returns its id."""
    details = {"title": "Cup", "blurb": "", "game": game, "closes_at": None}
    tournament = host.call("hosting/start", details=details, season_id=season)
    for player, strategy in entries:
        chosen = {"id": player.call("strategies/add", strategy=strategy), "strategy": strategy}
        player.call("entries/enter", tournament_id=tournament, game=game, chosen=chosen, replacing=None)
    return tournament


def close(host, tournament):
    host.call("hosting/close", seen=host.call("tournaments/one", id=tournament)["listing"])
