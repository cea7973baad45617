"""Opens a built site in a headless Chromium, and runs JavaScript in it."""
import contextlib
import functools
import http.server
import json
import os
import shutil
import subprocess
import tempfile
import threading


class QuietFiles(http.server.SimpleHTTPRequestHandler):
    def log_message(self, *_):
        pass


class Tab:
    """Speaks the DevTools protocol, in which each message is JSON and ends with a zero byte."""

    def __init__(self, chromium, address):
        self.chromium, self.address = chromium, address
        self.session, self.last_id, self.unread, self.events = {}, 0, b"", []
        target = self.call("Target.createTarget", url="about:blank")
        self.session = self.call("Target.attachToTarget", flatten=True, **target)
        self.call("Page.enable")

    def receive(self):
        while b"\0" not in self.unread:
            more = self.chromium.stdout.read1()
            if not more:
                raise RuntimeError("Chromium has stopped")
            self.unread += more
        message, self.unread = self.unread.split(b"\0", 1)
        message = json.loads(message)
        self.events.append(message.get("method"))
        return message

    def call(self, method, **params):
        self.last_id += 1
        request = {"id": self.last_id, "method": method, "params": params, **self.session}
        self.chromium.stdin.write(json.dumps(request).encode() + b"\0")
        self.chromium.stdin.flush()
        while (reply := self.receive()).get("id") != self.last_id:
            pass
        if "error" in reply:
            raise RuntimeError(reply["error"])
        return reply["result"]

    def run_in_every_page(self, script):
        self.call("Page.addScriptToEvaluateOnNewDocument", source=script)

    def load(self):
        self.events.clear()
        self.call("Page.navigate", url=self.address)
        while "Page.loadEventFired" not in self.events:
            self.receive()

    def run(self, function, *arguments):
        """Calls a function in the page, waits for it, and returns its result."""
        expression = f"{function}(...{json.dumps(arguments)})"
        reply = self.call(
            "Runtime.evaluate", expression=expression, awaitPromise=True, returnByValue=True
        )
        if "exceptionDetails" in reply:
            thrown = reply["exceptionDetails"]["exception"]["description"]
            raise RuntimeError(f"{expression}: {thrown}")
        return reply["result"].get("value")


def find_chromium():
    for name in [os.environ.get("CHROME_PATH"), "chromium", "chromium-browser", "google-chrome"]:
        if name and shutil.which(name):
            return shutil.which(name)
    raise RuntimeError("this test needs Chromium")


@contextlib.contextmanager
def open_site(folder):
    files = functools.partial(QuietFiles, directory=folder)
    server = http.server.ThreadingHTTPServer(("127.0.0.1", 0), files)
    threading.Thread(target=server.serve_forever, daemon=True).start()
    with server, tempfile.TemporaryDirectory(ignore_cleanup_errors=True) as profile:
        flags = ["--headless", "--remote-debugging-pipe", f"--user-data-dir={profile}"]
        flags += ["--disable-background-networking"]
        if os.geteuid() == 0:
            flags.append("--no-sandbox")  # Chromium won't start as root without this.

        # Chromium reads from file 3 and writes to file 4, and quits when they're closed.
        command = ["sh", "-c", 'exec "$@" 3<&0 4>&1 >/dev/null 2>&1', "sh", find_chromium(), *flags]
        with subprocess.Popen(command, stdin=subprocess.PIPE, stdout=subprocess.PIPE) as chromium:
            try:
                yield Tab(chromium, f"http://127.0.0.1:{server.server_port}/")
            finally:
                chromium.terminate()
                server.shutdown()
