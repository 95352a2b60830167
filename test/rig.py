"""Runs the built server and drives Chromium, for what Stet's own page tests can't set up."""
import json
import os
import re
import shutil
import subprocess
import sys
import time
import urllib.request
import uuid
from contextlib import contextmanager
from pathlib import Path

URL = os.environ["URL"]


def wait_for(what, find):
    deadline = time.monotonic() + 60
    while not (found := find()):
        assert time.monotonic() < deadline, f"gave up waiting for {what}"
        time.sleep(0.05)
    return found


def square(name):
    return f".squares [aria-label={name}]"


@contextmanager
def running(command, **options):
    process = subprocess.Popen(command, **options)
    try:
        yield process
    finally:
        process.terminate()
        process.wait()


@contextmanager
def server():
    def is_up():
        try:
            return urllib.request.urlopen(f"{URL}/healthz")
        except OSError:
            return False

    settings = {**os.environ, "SMTP": "log"}
    with open("server.log", "w") as log, running([os.environ["PROGRAM"]], env=settings, stderr=log):
        wait_for("the server", is_up)
        yield


class Player:
    def __init__(self, name):
        self.cookie = ""
        account = {"name": name, "email": f"{name.lower()}@example.com", "password": "a-password"}
        self.call("account/join", **account, code=None)
        mail = rf'to "{account["email"]}".*\n.* mail: +(\S+)\n'
        code = wait_for("a code", lambda: re.search(mail, Path("server.log").read_text()))[1]
        self.call("account/join", **account, code=code)

    def call(self, route, **arguments):
        headers = {
            "content-type": "application/json",
            "idempotency-key": str(uuid.uuid4()),
            "cookie": self.cookie,
        }
        request = urllib.request.Request(f"{URL}/_calls/{route}", json.dumps(arguments).encode(), headers)
        with urllib.request.urlopen(request) as reply:
            self.cookie = reply.headers.get("set-cookie", self.cookie).split(";")[0]
            return json.load(reply)


@contextmanager
def chromium():
    """Gives a Tab, or skips the script if there's no Chromium."""
    program = os.environ.get("CHROME") or shutil.which("chromium") or shutil.which("google-chrome")
    if not program:
        Path(os.environ["SKIP_FILE"]).write_text("Chromium isn't installed")
        sys.exit()

    # It reads commands from file descriptor 3, and answers on 4.
    command = ["sh", "-c", 'exec "$@" 3<&0 4>&1 >/dev/null 2>&1', "sh", program]
    command += ["--headless", "--no-sandbox", "--remote-debugging-pipe", "--user-data-dir=profile"]
    with running(command, stdin=subprocess.PIPE, stdout=subprocess.PIPE) as process:
        yield Tab(process)


class Tab:
    def __init__(self, process):
        self.process, self.unread, self.sent, self.session = process, b"", 0, {}
        target = self.send("Target.createTarget", url="about:blank")
        self.session = self.send("Target.attachToTarget", **target, flatten=True)
        self.resize(1280, 1000)

    def send(self, method, **params):
        self.sent += 1
        command = {"id": self.sent, "method": method, "params": params, **self.session}
        self.process.stdin.write(json.dumps(command).encode() + b"\0")
        self.process.stdin.flush()
        while True:
            while b"\0" not in self.unread:
                more = self.process.stdout.read1()
                assert more, "Chromium has stopped"
                self.unread += more
            message, self.unread = self.unread.split(b"\0", 1)
            reply = json.loads(message)
            if reply.get("id") == self.sent:
                assert "error" not in reply, reply
                return reply["result"]

    def run(self, script):
        ran = self.send("Runtime.evaluate", expression=script, returnByValue=True, awaitPromise=True)
        assert "exceptionDetails" not in ran, ran
        return ran["result"].get("value")

    def resize(self, width, height):
        self.send("Emulation.setDeviceMetricsOverride", width=width, height=height, deviceScaleFactor=1, mobile=False)

    def set_theme(self, scheme, is_forced):
        features = {"prefers-color-scheme": scheme, "forced-colors": "active" if is_forced else "none"}
        self.send("Emulation.setEmulatedMedia", features=[{"name": k, "value": v} for k, v in features.items()])
        self.settle()

    def settle(self):
        self.run("document.getAnimations().forEach(it => it.finish())")

    def visit(self, player, path):
        self.send("Network.clearBrowserCookies")
        if player:
            name, value = player.cookie.split("=", 1)
            self.send("Network.setCookie", name=name, value=value, url=URL)
        self.send("Page.navigate", url=URL + path)
        wait_for(path, lambda: self.run("document.readyState") == "complete")

    def wait_for(self, selector):
        wait_for(selector, lambda: self.run(f"!!document.querySelector({json.dumps(selector)})"))

    def box(self, selector):
        self.wait_for(selector)
        return self.run(f"document.querySelector({json.dumps(selector)}).getBoundingClientRect().toJSON()")

    def middle(self, selector):
        box = self.box(selector)
        return {"x": box["x"] + box["width"] / 2, "y": box["y"] + box["height"] / 2}

    def drag(self, selectors, button="left"):
        first, *later = [self.middle(it) for it in selectors]
        self.send("Input.dispatchMouseEvent", type="mousePressed", **first, button=button, clickCount=1)
        for point in later:
            self.send("Input.dispatchMouseEvent", type="mouseMoved", **point, button=button)
        last = later[-1] if later else first
        self.send("Input.dispatchMouseEvent", type="mouseReleased", **last, button=button, clickCount=1)
        self.send("Input.dispatchMouseEvent", type="mouseMoved", x=0, y=0)

    def click(self, selector, button="left"):
        self.drag([selector], button)

    def press(self, key):
        for kind in ["keyDown", "keyUp"]:
            self.send("Input.dispatchKeyEvent", type=kind, key=key)

    def colors_across(self, selector, fractions):
        """For each match, the colors on the screen at these fractions of the way across its middle."""
        self.settle()
        picture = self.send("Page.captureScreenshot")["data"]
        pixels = self.run(f"""(async () => {{
            const bytes = Uint8Array.from(atob("{picture}"), it => it.charCodeAt(0));
            const canvas = new OffscreenCanvas(innerWidth, innerHeight).getContext("2d");
            canvas.drawImage(await createImageBitmap(new Blob([bytes])), 0, 0);
            return [...document.querySelectorAll({json.dumps(selector)})].map(element => {{
                const {{ x, y, width, height }} = element.getBoundingClientRect();
                return {fractions}.map(it => [...canvas.getImageData(x + it * width, y + height / 2, 1, 1).data]);
            }});
        }})()""")
        return [["#" + bytes(pixel[:3]).hex() for pixel in match] for match in pixels]
