"""Serves the built site, and drives a real Chromium, for the scripts in test/."""
import functools
import http.server
import json
import os
import shutil
import signal
import subprocess
import sys
import threading
import time

# Chromium takes DevTools commands on descriptor 3, and answers on 4.
WITH_PIPES = 'exec "$@" 3<&0 4>&1 </dev/null >/dev/null 2>&1'


class Site(http.server.SimpleHTTPRequestHandler):
    def log_message(self, *_):
        pass


class Browser:
    """A Chromium with one blank tab, killed at the end of the `with`. Scripts get one from `visit`."""

    def __init__(self, profile, flags):
        chromium = os.environ.get("CHROME_PATH") or shutil.which("chromium")
        flags = ["--headless", "--no-sandbox", "--disable-background-networking",
                 "--remote-debugging-pipe", *flags]
        self.process = subprocess.Popen(
            ["sh", "-c", WITH_PIPES, "sh", chromium, *flags, f"--user-data-dir={profile}"],
            stdin=subprocess.PIPE, stdout=subprocess.PIPE, start_new_session=True)
        self.calls, self.tab = 0, {}

    def __enter__(self):
        target = self.call("Target.createTarget", url="about:blank")["result"]
        self.tab = self.call("Target.attachToTarget", flatten=True, **target)["result"]
        return self

    def __exit__(self, *_):
        os.killpg(self.process.pid, signal.SIGKILL)
        self.process.wait()

    def send(self, method, **params):
        """Doesn't wait for the answer, just as a hand doesn't wait for the page."""
        self.calls += 1
        command = {"id": self.calls, "method": method, "params": params, **self.tab}
        self.process.stdin.write(json.dumps(command).encode() + b"\0")
        self.process.stdin.flush()

    def call(self, method, **params):
        self.send(method, **params)
        while True:
            message = bytearray()
            while (byte := self.process.stdout.read(1)) != b"\0":
                message += byte or sys.exit("Chromium has gone.")
            if (reply := json.loads(message)).get("id") == self.calls:
                return reply

    def evaluate(self, code):
        reply = self.call("Runtime.evaluate", expression=code, returnByValue=True, awaitPromise=True)
        return reply.get("result", {}).get("result", {}).get("value")

    def wait_for(self, code, expected):
        for _ in range(200):
            if (found := self.evaluate(code)) == expected:
                return
            time.sleep(0.1)
        sys.exit(f"Expected {expected}, but the page has {found}.")


def serve_site():
    """Returns the page's address. The server ends with the script."""
    site = functools.partial(Site, directory=os.environ["SITE"])
    server = http.server.ThreadingHTTPServer(("127.0.0.1", 0), site)
    threading.Thread(target=server.serve_forever, daemon=True).start()
    return f"http://127.0.0.1:{server.server_port}/"
