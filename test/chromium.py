"""Opens the built page in Chromium, for the tests that have to see what a page test can't."""

import functools
import http.server
import json
import os
import pathlib
import shutil
import signal
import subprocess
import tempfile
import threading
import unittest

RIG = pathlib.Path(__file__).with_name("rig.js").read_text()


class QuietFiles(http.server.SimpleHTTPRequestHandler):
    def log_message(self, *_):
        pass


class Chromium:
    """Speaks the DevTools protocol through a pipe. Chromium quits if that pipe closes."""

    def __init__(self, profile):
        program = os.environ.get("CHROME_PATH") or next(
            filter(None, map(shutil.which, ["chromium", "chromium-browser", "google-chrome"])), None
        )
        assert program, "these tests need Chromium on the PATH"
        flags = ["--headless", "--remote-debugging-pipe", f"--user-data-dir={profile}"]
        flags += ["--disable-background-networking", "--disable-component-update"]
        if os.environ.get("STET_NO_BROWSER_SANDBOX") == "1":
            flags.append("--no-sandbox")

        # It reads its commands from descriptor 3, and answers on 4.
        self.process = subprocess.Popen(
            ["sh", "-c", 'exec "$@" 3<&0 4>&1 </dev/null >/dev/null 2>&1', "sh", program, *flags],
            stdin=subprocess.PIPE,
            stdout=subprocess.PIPE,
            start_new_session=True,
        )
        self.unread = b""
        self.events = []

    def receive(self):
        while b"\0" not in self.unread:
            more = self.process.stdout.read1(1 << 20)
            assert more, "Chromium has quit"
            self.unread += more
        message, self.unread = self.unread.split(b"\0", 1)
        return json.loads(message)

    def call(self, method, session=None, **params):
        command = {"id": 1, "method": method, "params": params}
        if session:
            command["sessionId"] = session
        self.process.stdin.write(json.dumps(command).encode() + b"\0")
        self.process.stdin.flush()
        while "id" not in (message := self.receive()):
            self.events.append(message)
        assert "error" not in message, message
        return message["result"]

    def close(self):
        if self.process.returncode is None:
            self.call("Browser.close")
            self.process.communicate(timeout=60)

    def kill(self):
        """Ends all of this browser's processes at once, as a crash would."""
        os.killpg(self.process.pid, signal.SIGKILL)
        self.process.communicate(timeout=60)


class Tab:
    """A private tab has storage of its own. Any method that isn't here is one of rig.js's."""

    def __init__(self, chromium, site, is_private=True):
        self.site, self.chromium = site, chromium
        self.storage = chromium.call("Target.createBrowserContext") if is_private else {}
        target = chromium.call("Target.createTarget", url="about:blank", **self.storage)
        self.session = chromium.call("Target.attachToTarget", flatten=True, **target)["sessionId"]
        chromium.call("Page.enable", self.session)
        chromium.call("Page.addScriptToEvaluateOnNewDocument", self.session, source=RIG)

    def call_and_wait_for(self, awaited, method, **params):
        chromium = self.chromium
        chromium.events.clear()
        chromium.call(method, self.session, **params)
        while not any(event["method"] == awaited for event in chromium.events):
            chromium.events.append(chromium.receive())

    def load(self, address):
        self.call_and_wait_for("Page.loadEventFired", "Page.navigate", url=self.site + address)

    def visit(self, address):
        self.load(address)
        self.ready()

    def leave_and_come_back(self):
        """Chromium freezes the page and its sound meanwhile, and Back wakes both."""
        self.run("window.wasHere = true")
        self.call_and_wait_for("Page.loadEventFired", "Page.navigate", url="about:blank")
        self.call_and_wait_for(
            "Page.frameNavigated", "Runtime.evaluate", expression="history.back()"
        )
        assert self.run("window.wasHere"), "Chromium loaded the page afresh"
        self.wait(0.04)

    def run(self, code):
        answer = self.chromium.call(
            "Runtime.evaluate", self.session, expression=code, awaitPromise=True, returnByValue=True
        )
        assert "exceptionDetails" not in answer, answer["result"].get("description")
        return answer["result"].get("value")

    def __getattr__(self, name):
        return lambda *arguments: self.run(f"rig.{name}(...{json.dumps(arguments)})")

    def set_pipe(self, note, bend):
        self.click(note, "label:has([name=note])")
        self.click(bend, "label:has([name=bend])")

    def close(self):
        self.chromium.call("Target.disposeBrowserContext", **self.storage)


class PageTest(unittest.TestCase):
    @classmethod
    def setUpClass(cls):
        files = functools.partial(QuietFiles, directory=os.environ["SITE"])
        cls.server = http.server.ThreadingHTTPServer(("127.0.0.1", 0), files)
        threading.Thread(target=cls.server.serve_forever, daemon=True).start()
        cls.site = f"http://127.0.0.1:{cls.server.server_port}"
        cls.chromium = cls.start_chromium(cls.new_profile())

    @classmethod
    def new_profile(cls):
        profile = tempfile.mkdtemp()
        cls.addClassCleanup(shutil.rmtree, profile, ignore_errors=True)
        return profile

    @classmethod
    def start_chromium(cls, profile):
        chromium = Chromium(profile)
        cls.addClassCleanup(chromium.close)
        return chromium

    def open_quartet(self, show, seed):
        tab = Tab(self.chromium, self.site)
        self.addCleanup(tab.close)
        tab.visit(f"/?show={show}&quartet={seed}")
        return tab
