#!/usr/bin/env python3
# When a device wakes, its date jumps before any of the page's timers fire. A page test can't do that,
# so this opens the built site in Chromium on 1 March 2027, moves the clock, and at once measures Ivy.
import sys

from chromium import STORAGE_KEY, browser_and_site, run_in
from families import cousin, family

CLOCK = """{
  window.clockOffset = new Date(2027, 2, 1, 9) - Date.now();
  const realNow = Date.now;
  window.Date = class extends Date {
    static now() { return realNow() + window.clockOffset; }
    constructor(...given) { super(...(given.length ? given : [Date.now()])); }
  };
}"""

# It returns what the form's fields start at, and then the day of Ivy's last mark.
MEASURE_IVY = """async (days, button, key) => {
  await until(() => one(".cousin-card"));
  window.clockOffset += days * 86_400_000;
  press(button);
  await until(() => one("dialog [type=date]"));
  const fields = all("dialog input:not([type=checkbox])");
  const atFirst = fields.map((field) => field.value);
  fields[1].value = "125";
  fields[1].dispatchEvent(new Event("input", { bubbles: true }));
  fields[1].form.requestSubmit();
  await nextPaint();
  return [...atFirst, JSON.parse(localStorage[key]).children[0].marks.at(-1).date];
}"""

# Each has the days that the clock jumps, the button, and what MEASURE_IVY should return.
CASES = [
    (14, "Measure everyone", ["2027-03-15", "124.5", "123.5", "2027-03-15"]),
    (14, "Heights", ["2027-03-15", "", "2027-03-15"]),
    (-1, "Heights", ["2027-02-28", "", "2027-02-28"]),
]

FAMILY = family([cousin(0, "Ivy", "2019-06-01", cm=120), cousin(1, "Jo", "2019-09-01", cm=119)], [])


def main():
    problems = []
    with browser_and_site() as (browser, url):
        for days, button, expected in CASES:
            send = browser.new_tab()
            browser.store(send, url, FAMILY)
            send("Page.addScriptToEvaluateOnNewDocument", source=CLOCK)
            browser.visit(send, url)
            found = run_in(send, MEASURE_IVY, days, button, STORAGE_KEY)
            send("Page.close")
            if found != expected:
                problems.append(f"After a jump of {days} days, {button} gave {found}, and not {expected}.")

    if problems:
        sys.exit("\n".join(problems))


main()
