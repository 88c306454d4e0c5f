"""Serves the built page, and drives Chromium through its debugging pipe.

The scripts beside this import it. It has no #! line, so it isn't run as a test itself.
"""
import functools
import http.server
import json
import os
import shutil
import signal
import subprocess
import sys
import threading
import time

CHROMIUM = os.environ.get("CHROME_PATH") or shutil.which("chromium")

# A read waits for the writes before it, so a slow disk can't fail the test.
FINISH_DATABASE_WRITES = """(async () => {
  const result = request => new Promise(done => request.onsuccess = () => done(request.result))
  for (const { name } of await indexedDB.databases()) {
    const database = await result(indexedDB.open(name))
    for (const store of database.objectStoreNames) {
      await result(database.transaction(store).objectStore(store).count())
    }
  }
})()"""


class Browser:
    """Opens the page in a `with` block, and is killed at the end of it."""

    def __init__(self, profile, address):
        self.address = address
        self.calls = 0
        self.session = {}
        flags = ["--headless", "--no-sandbox", "--disable-background-networking"]
        self.process = subprocess.Popen(
            ["sh", "-c", 'exec "$@" 3<&0 4>&1 </dev/null >/dev/null 2>&1', "sh", CHROMIUM, *flags,
             "--remote-debugging-pipe", f"--user-data-dir={profile}"],
            stdin=subprocess.PIPE, stdout=subprocess.PIPE, start_new_session=True)

    def __enter__(self):
        target = self.call("Target.createTarget", url=self.address)
        self.session = self.call("Target.attachToTarget", flatten=True, **target)
        return self

    def __exit__(self, *_):
        os.killpg(self.process.pid, signal.SIGKILL)
        self.process.communicate()

    def read_message(self):
        message = b""
        while (byte := self.process.stdout.read(1)) != b"\0":
            assert byte, "Chromium has stopped"
            message += byte
        return json.loads(message)

    def call(self, method, **params):
        self.calls += 1
        request = {"id": self.calls, "method": method, "params": params, **self.session}
        self.process.stdin.write(json.dumps(request).encode() + b"\0")
        self.process.stdin.flush()
        while (reply := self.read_message()).get("id") != self.calls:
            pass
        return reply.get("result", {})

    def evaluate(self, code):
        reply = self.call("Runtime.evaluate", expression=code, awaitPromise=True, returnByValue=True)
        return reply.get("result", {}).get("value")

    def wait_for(self, condition):
        deadline = time.monotonic() + 20
        while not self.evaluate(f"Promise.resolve({condition}).then(Boolean)"):
            assert time.monotonic() < deadline, f"this never became true: {condition}"
            time.sleep(0.1)

    def click(self, label):
        button = f"[...document.querySelectorAll('button')].find(it => it.innerText.trim() == {label!r})"
        self.wait_for(button)
        self.evaluate(f"{button}.click()")


def serve_site(handler=None):
    """Returns the built page's address, or skips the test if there's no Chromium to open it."""
    if not CHROMIUM:
        with open(os.environ["SKIP_FILE"], "w") as file:
            file.write("Chromium wasn't found.")
        sys.exit()

    plain = functools.partial(http.server.SimpleHTTPRequestHandler, directory=os.environ["SITE"])
    server = http.server.ThreadingHTTPServer(("127.0.0.1", 0), handler or plain)
    threading.Thread(target=server.serve_forever, daemon=True).start()
    return f"http://127.0.0.1:{server.server_port}/"
