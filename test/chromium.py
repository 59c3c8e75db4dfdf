"""Drives Chromium through its debugging pipe, so that a script can open an SVG just as it was saved."""
import base64
import json
import os
import pathlib
import shutil
import subprocess
import sys
import tempfile

BLANK = "data:image/svg+xml,<svg xmlns='http://www.w3.org/2000/svg'/>"


def skip_if_missing():
    if not shutil.which("chromium"):
        pathlib.Path(os.environ["SKIP_FILE"]).write_text("chromium isn't installed")
        sys.exit(0)


class Tab:
    """A browser with one tab, which lasts for a `with` block."""

    def __enter__(self):
        command = ["chromium", "--headless", "--remote-debugging-pipe"]
        command.append(f"--user-data-dir={tempfile.mkdtemp(dir='.')}")
        if os.geteuid() == 0:
            command.append("--no-sandbox")  # Chromium won't otherwise start as root.

        # It reads commands from descriptor 3, and answers on 4.
        shell = ["sh", "-c", 'exec timeout 600 "$@" 3<&0 4>&1 >/dev/null 2>&1', "sh"]
        self.process = subprocess.Popen(shell + command, stdin=subprocess.PIPE, stdout=subprocess.PIPE)
        self.unread, self.calls, self.session = b"", 0, {}
        target = self.call("Target.createTarget", url="about:blank")
        self.session = self.call("Target.attachToTarget", **target, flatten=True)
        self.call("Page.enable")
        self.resize(390, 844)
        return self

    def __exit__(self, *_):
        self.process.communicate(b'{"id": 0, "method": "Browser.close"}\0')

    def call(self, method, **params):
        self.calls += 1
        request = {"id": self.calls, "method": method, "params": params, **self.session}
        self.process.stdin.write(json.dumps(request).encode() + b"\0")
        self.process.stdin.flush()
        while True:
            reply = json.loads(self.read_message())
            if reply.get("id") == self.calls:
                assert "result" in reply, reply
                return reply["result"]

    def read_message(self):
        pieces = [self.unread]
        while b"\0" not in pieces[-1]:
            pieces.append(self.process.stdout.read1())
            assert pieces[-1], "Chromium has stopped"
        message, self.unread = b"".join(pieces).split(b"\0", 1)
        return message

    def evaluate(self, expression):
        reply = self.call("Runtime.evaluate", expression=expression, awaitPromise=True, returnByValue=True)
        assert "exceptionDetails" not in reply, reply
        return reply["result"].get("value")

    def resize(self, width, height):
        self.call("Emulation.setDeviceMetricsOverride", width=width, height=height, deviceScaleFactor=1, mobile=False)

    def wait_for_load(self):
        self.evaluate("document.readyState == 'complete' || new Promise(done => addEventListener('load', () => done()))")

    def open(self, url):
        self.call("Page.navigate", url=url)
        self.wait_for_load()

    def open_paused(self, path):
        """Opens a file for `seek`. It never plays, as an animation that has finished can't be found."""
        self.call("Animation.setPlaybackRate", playbackRate=0)
        self.open(pathlib.Path(path).absolute().as_uri())
        self.evaluate("(window.paused = document.getAnimations()).forEach(each => each.pause())")
        self.evaluate("window.seek = ms => paused.forEach(each => each.currentTime = ms)")

    def seek(self, ms):
        self.evaluate(f"seek({ms})")

    def evaluate_at(self, times, expression):
        """Gives the expression's value at each time. It's one call, so that nothing is painted between them."""
        return json.loads(self.evaluate(f"JSON.stringify({times}.map(ms => (seek(ms), {expression})))"))

    def screenshot(self, **options):
        return base64.b64decode(self.call("Page.captureScreenshot", **options)["data"])
