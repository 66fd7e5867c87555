#!/usr/bin/env python3
# A page test sees an element's class, but not what the style sheets make of it. So this opens the
# built site in Chromium, and checks that estimates really are drawn differently from measurements.
import functools
import http.server
import json
import os
import subprocess
import sys
import tempfile
import threading

# Each has a name, a width, a color scheme and a medium.
DEVICES = [
    ("a desktop", 1280, "light", "screen"),
    ("a dark screen", 1280, "dark", "screen"),
    ("a phone", 360, "light", "screen"),
    ("paper", 800, "light", "print"),
]

# This runs in the page, which shows the example family. It returns what's wrong.
INSPECT = r"""async () => {
  const problems = [];
  const all = (selector) => [...document.querySelectorAll(selector)];
  const until = async (condition) => {
    while (!condition()) await new Promise((resolve) => setTimeout(resolve, 20));
  };

  const isPainted = (paint) => paint !== "none" && !/^rgba\(.*, 0\)$/.test(paint);
  const isStroked = (style) => isPainted(style.stroke) && parseFloat(style.strokeWidth) > 0;
  const dashes = (style) => style.strokeDasharray.split(",").map(parseFloat);
  const looks = {
    dashed: (style) => isStroked(style) && dashes(style).every((length) => length >= 2),
    unbroken: (style) => isStroked(style) && style.strokeDasharray === "none",
    filled: (style) => isPainted(style.fill) && style.fillOpacity === "1",
    unfilled: (style) => !isPainted(style.fill),
    "light and italic": (style) => style.fontStyle === "italic" && style.fontWeight < 600,
    "bold and upright": (style) => style.fontStyle === "normal" && style.fontWeight >= 600,
  };

  function expect(what, look, elements = all(what)) {
    if (elements.length === 0) problems.push(`there's no ${what}`);
    const isRight = (element) =>
      element.checkVisibility({ opacityProperty: true, visibilityProperty: true }) &&
      element.getBoundingClientRect().width > 0 &&
      looks[look](getComputedStyle(element));
    if (!elements.every(isRight)) problems.push(`${what} should be visible, and ${look}`);
  }

  function expectLooks(measuredInList) {
    const estimates = all("main *").filter(
      (element) => element.childElementCount === 0 && element.textContent.startsWith("≈"),
    );
    expect("text after a ≈", "light and italic", estimates);
    expect(".height-tag.estimated :is(path, rect)", "dashed");
    expect(".height-tag:not(.estimated) :is(path, rect)", "unbroken");
    expect(".height-tag:not(.estimated) text", "bold and upright");
    expect(measuredInList, "bold and upright");
    expect(".growth .line path", "dashed");
    expect(".growth .line path", "unfilled");
    expect(".growth .line circle", "filled");
    expect(".growth .line circle", "unbroken");
  }

  // In this winter, and at the age of 5 that comes up first, only some cousins were measured.
  const tags = () => all(".height-tag").map((tag) => tag.textContent);
  await until(() => tags().length > 0);
  const slider = document.querySelector("input[type=range]");
  slider.value = "2026";
  slider.dispatchEvent(new Event("input", { bubbles: true }));
  await until(() => tags().includes("145 cm"));
  expectLooks(".latest strong");

  all("[role=tab]").find((tab) => tab.textContent === "Aligned by age").click();
  await until(() => tags().includes("111 cm"));
  expectLooks(".reading b");
  return [...new Set(problems)];
}"""


class QuietHandler(http.server.SimpleHTTPRequestHandler):
    def log_message(self, *_):
        pass


class Chromium:
    """It reads DevTools commands from file 3 and answers on file 4, as JSON that ends in a NUL."""

    def __init__(self, profile):
        program = os.environ.get("CHROME") or os.environ.get("CHROME_PATH") or "chromium"
        command = [program, "--headless", "--remote-debugging-pipe", f"--user-data-dir={profile}"]
        if os.environ.get("STET_NO_BROWSER_SANDBOX") == "1":
            command.append("--no-sandbox")
        self.process = subprocess.Popen(
            ["sh", "-c", 'exec "$@" 3<&0 4>&1 </dev/null >/dev/null 2>&1', "sh", *command],
            stdin=subprocess.PIPE,
            stdout=subprocess.PIPE,
        )
        self.last_id = 0
        self.unread = b""

    def wait_for(self, is_wanted):
        while True:
            while b"\0" not in self.unread:
                chunk = self.process.stdout.read1()
                if not chunk:
                    sys.exit("Chromium stopped, or the page never showed what was awaited.")
                self.unread += chunk
            text, self.unread = self.unread.split(b"\0", 1)
            if is_wanted(message := json.loads(text)):
                return message

    def send(self, method, session=None, **params):
        self.last_id += 1
        command = {"id": self.last_id, "method": method, "params": params}
        if session:
            command["sessionId"] = session
        self.process.stdin.write(json.dumps(command).encode() + b"\0")
        self.process.stdin.flush()
        reply = self.wait_for(lambda message: message.get("id") == self.last_id)
        if "error" in reply or "exceptionDetails" in reply["result"]:
            sys.exit(f"{method} failed: {reply}")
        return reply["result"]


def problems_on(device, browser, url):
    name, width, scheme, medium = device
    target = browser.send("Target.createTarget", url="about:blank")["targetId"]
    session = browser.send("Target.attachToTarget", targetId=target, flatten=True)["sessionId"]
    send = functools.partial(browser.send, session=session)
    size = {"width": width, "height": 800, "deviceScaleFactor": 1, "mobile": False}
    send("Emulation.setDeviceMetricsOverride", **size)
    features = [
        {"name": "prefers-color-scheme", "value": scheme},
        {"name": "prefers-reduced-motion", "value": "reduce"},
    ]
    send("Emulation.setEmulatedMedia", media=medium, features=features)
    send("Page.enable")
    send("Page.navigate", url=url)
    browser.wait_for(lambda message: message.get("method") == "Page.loadEventFired")
    found = send("Runtime.evaluate", expression=f"({INSPECT})()", awaitPromise=True, returnByValue=True)
    return [f"On {name}, {problem}." for problem in found["result"]["value"]]


def main():
    handler = functools.partial(QuietHandler, directory=os.environ["SITE"])
    server = http.server.ThreadingHTTPServer(("127.0.0.1", 0), handler)
    threading.Thread(target=server.serve_forever, daemon=True).start()
    url = f"http://127.0.0.1:{server.server_port}/"
    with tempfile.TemporaryDirectory(ignore_cleanup_errors=True) as profile:
        browser = Chromium(profile)
        deadline = threading.Timer(180, browser.process.terminate)
        deadline.start()
        try:
            problems = [found for device in DEVICES for found in problems_on(device, browser, url)]
        finally:
            deadline.cancel()
            browser.process.terminate()
            browser.process.wait()

    if problems:
        sys.exit("\n".join(problems))


main()
