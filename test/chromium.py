# Serves the built site, and drives a Chromium, for the scripts in this folder.
import contextlib
import functools
import http.server
import json
import os
import subprocess
import sys
import tempfile
import threading

STORAGE_KEY = "coat-and-cousins"

# Any function that `run_in` calls can use these. `until` returns once what it waits for has been painted.
PAGE_HELPERS = """
  const all = (selector) => [...document.querySelectorAll(selector)];
  const one = (selector) => document.querySelector(selector);
  const press = (label) => all("button").find((it) => it.textContent.trim() === label).click();
  const nextPaint = () => new Promise((resolve) => requestAnimationFrame(() => setTimeout(resolve)));
  const until = async (condition) => {
    do await nextPaint();
    while (!condition());
    await nextPaint();
  };
"""


class QuietHandler(http.server.SimpleHTTPRequestHandler):
    def log_message(self, *_):
        pass


class Chromium:
    """It reads DevTools commands from file 3 and answers on file 4, as JSON that ends in a NUL."""

    def __init__(self, profile):
        program = os.environ.get("CHROME") or os.environ.get("CHROME_PATH") or "chromium"
        command = [program, "--headless", "--remote-debugging-pipe", f"--user-data-dir={profile}"]
        if os.environ.get("STET_NO_BROWSER_SANDBOX") == "1":
            command.append("--no-sandbox")
        self.process = subprocess.Popen(
            ["sh", "-c", 'exec "$@" 3<&0 4>&1 </dev/null >/dev/null 2>&1', "sh", *command],
            stdin=subprocess.PIPE,
            stdout=subprocess.PIPE,
        )
        self.last_id = 0
        self.unread = b""

    def wait_for(self, is_wanted):
        while True:
            while b"\0" not in self.unread:
                chunk = self.process.stdout.read1()
                if not chunk:
                    sys.exit("Chromium stopped, or the page never showed what was awaited.")
                self.unread += chunk
            text, self.unread = self.unread.split(b"\0", 1)
            if is_wanted(message := json.loads(text)):
                return message

    def send(self, method, session=None, **params):
        self.last_id += 1
        command = {"id": self.last_id, "method": method, "params": params}
        if session:
            command["sessionId"] = session
        self.process.stdin.write(json.dumps(command).encode() + b"\0")
        self.process.stdin.flush()
        reply = self.wait_for(lambda message: message.get("id") == self.last_id)
        if "error" in reply or "exceptionDetails" in reply["result"]:
            sys.exit(f"{method} failed: {reply}")
        return reply["result"]

    def new_tab(self):
        """Returns a function that sends commands to the tab."""
        target = self.send("Target.createTarget", url="about:blank")["targetId"]
        session = self.send("Target.attachToTarget", targetId=target, flatten=True)["sessionId"]
        return functools.partial(self.send, session=session)

    def visit(self, send, url):
        send("Page.enable")
        send("Page.navigate", url=url)
        self.wait_for(lambda message: message.get("method") == "Page.loadEventFired")

    def store(self, send, url, family):
        """Saves a family for the next visit to find."""
        self.visit(send, url + "icon.svg")
        run_in(send, "(key, text) => localStorage.setItem(key, text)", STORAGE_KEY, json.dumps(family))


def run_in(send, function, *arguments):
    """Calls a JavaScript function in a tab, and waits for its result."""
    call = f"{{ {PAGE_HELPERS} ({function})(...{json.dumps(arguments)}) }}"
    found = send("Runtime.evaluate", expression=call, awaitPromise=True, returnByValue=True)
    return found["result"].get("value")


@contextlib.contextmanager
def browser_and_site():
    handler = functools.partial(QuietHandler, directory=os.environ["SITE"])
    server = http.server.ThreadingHTTPServer(("127.0.0.1", 0), handler)
    threading.Thread(target=server.serve_forever, daemon=True).start()
    with tempfile.TemporaryDirectory(ignore_cleanup_errors=True) as profile:
        browser = Chromium(profile)
        deadline = threading.Timer(180, browser.process.terminate)
        deadline.start()
        try:
            yield browser, f"http://127.0.0.1:{server.server_port}/"
        finally:
            deadline.cancel()
            browser.process.terminate()
            browser.process.wait()
