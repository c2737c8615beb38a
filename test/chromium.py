"""Drives Chromium over its debugging pipe, for what a scene's tab can't show."""
import contextlib
import itertools
import json
import os
import shutil
import subprocess

from club import PASSWORD, URL, wait_for


class Browser:
    """One device. What it stores lasts in the folder `profile`."""

    def __init__(self, profile="profile"):
        program = os.environ.get("CHROME_PATH") or shutil.which("chromium") or shutil.which("google-chrome")
        if not program:
            with open(os.environ["SKIP_FILE"], "w") as reason:
                reason.write("Chromium isn't installed")
            raise SystemExit(0)

        flags = ["--headless", "--remote-debugging-pipe", f"--user-data-dir={profile}", "--no-proxy-server"]
        flags += ["--disable-background-networking", "--window-size=1280,2600"]
        if os.environ.get("STET_NO_BROWSER_SANDBOX"):
            flags.append("--no-sandbox")
        on_pipes = 'exec "$@" 3<&0 4>&1 </dev/null >>chromium.log 2>&1'
        self.process = subprocess.Popen(["sh", "-c", on_pipes, "sh", program, *flags], stdin=subprocess.PIPE, stdout=subprocess.PIPE)
        self.ids, self.unread = itertools.count(1), b""

    def __enter__(self):
        return self

    def __exit__(self, *_):
        with contextlib.suppress(OSError):
            self.post("Browser.close")
        try:
            self.process.wait(30)
        finally:
            self.process.kill()

    def post(self, method, session=None, **params):
        message = {"id": next(self.ids), "method": method, "params": params} | ({"sessionId": session} if session else {})
        self.process.stdin.write(json.dumps(message).encode() + b"\0")
        self.process.stdin.flush()
        return message["id"]

    def receive(self):
        while b"\0" not in self.unread:
            more = self.process.stdout.read1()
            if not more:
                raise SystemExit("Chromium has stopped. See chromium.log.")
            self.unread += more
        message, self.unread = self.unread.split(b"\0", 1)
        return json.loads(message)

    def send(self, method, session=None, **params):
        """Returns the result, or None if there's none, as when the page is being replaced."""
        sent = self.post(method, session, **params)
        while (message := self.receive()).get("id") != sent:
            if message.get("method") == "Page.javascriptDialogOpening":
                self.post("Page.handleJavaScriptDialog", message["sessionId"], accept=True)
        return message.get("result")


class Tab:
    def __init__(self, browser, path):
        self.browser = browser
        target = browser.send("Target.createTarget", url="about:blank")["targetId"]
        self.session = browser.send("Target.attachToTarget", targetId=target, flatten=True)["sessionId"]
        self.send("Page.enable")
        self.visit(path)

    def send(self, method, **params):
        return self.browser.send(method, self.session, **params)

    def run(self, script):
        reply = self.send("Runtime.evaluate", expression=script, returnByValue=True, awaitPromise=True)
        return reply and reply["result"].get("value")

    def visit(self, path):
        self.send("Page.navigate", url=URL + path)
        wait_for(lambda: self.run(f"location.origin == {json.dumps(URL)} && document.readyState == 'complete'"))

    def settle(self):
        """Waits until nothing has been loaded for a second. A press can be lost until the script has come."""
        is_quiet = "performance.getEntriesByType('resource').every(it => it.responseEnd < performance.now() - 1000)"
        wait_for(lambda: self.run(f"document.readyState == 'complete' && {is_quiet}"))

    def wait_to_show(self, text):
        def shown():
            return text in (self.run("document.body.innerText") or "")

        shown.__name__ = repr(text)
        wait_for(shown)

    def click(self, label):
        self.send("Page.bringToFront")
        self.settle()
        find = f"""[...document.querySelectorAll("button")]
            .find(it => (it.ariaLabel ?? it.innerText.trim()) == {json.dumps(label)})?.getBoundingClientRect().toJSON()"""
        box = wait_for(lambda: self.run(find))
        for kind in ["mousePressed", "mouseReleased"]:
            middle = {"x": box["x"] + box["width"] / 2, "y": box["y"] + box["height"] / 2}
            self.send("Input.dispatchMouseEvent", type=kind, button="left", clickCount=1, **middle)

    def sign_in(self, name):
        self.wait_to_show("Welcome back")
        for field, text in [("email", f"{name}@example.com"), ("password", PASSWORD)]:
            self.run(f"document.querySelector('[name={field}]').select()")
            self.send("Input.insertText", text=text)
        self.click("Sign in")
        self.wait_to_show("Sign out")
