#!/usr/bin/env python3
# Sixty cousins who compete for 40 coats have to open, and take a change, within three seconds.
import datetime
import json
import sys

from chromium import browser_and_site, run_in

COUSINS, COATS, MOST_SECONDS = 60, 40, 3

# These run in the page. Each returns once what it waits for has been painted.
UNTIL = """async (condition) => {
  do await new Promise((resolve) => requestAnimationFrame(() => setTimeout(resolve)));
  while (!condition());
  await new Promise((resolve) => requestAnimationFrame(() => setTimeout(resolve)));
}"""

READ_CARDS = f"""async () => {{
  await ({UNTIL})(() => document.querySelector(".coat-card"));
  const turns = (card) => [...card.querySelectorAll(".turns li")].map((turn) => turn.textContent);
  return [...document.querySelectorAll(".coat-card")].map(turns);
}}"""

REMOVE_A_COAT = f"""async () => {{
  document.querySelector(".coat-card .edit").click();
  await ({UNTIL})(() => document.querySelector("dialog .remove"));
  document.querySelector("dialog .remove").click();
  await ({UNTIL})(() => document.querySelectorAll(".coat-card").length === {COATS - 1});
}}"""


def cousin(at, days_after_2020, chart="girl", marks=()):
    born = datetime.date(2020, 1, 1) + datetime.timedelta(days_after_2020)
    profile = {"name": f"Cousin{at}", "born": str(born), "chart": chart}
    return {"id": at + 1, "profile": profile, "marks": marks}


def coat(at, low_cm, high_cm, first_winter=2020, owner=None):
    fit = {"low": low_cm * 10_000, "high": high_cm * 10_000}
    return {"id": at + 1, "name": f"Coat{at}", **fit, "first_winter": first_winter, "owner": owner}


def family(make_cousin, make_coat):
    return {
        "children": [make_cousin(at) for at in range(COUSINS)],
        "coats": [make_coat(at) for at in range(COATS)],
    }


FAMILIES = {
    "coats that are alike": family(lambda at: cousin(at, at), lambda at: coat(at, 100, 150)),
}


# This is the time that the page has spent working, which the other tests that are running don't add to.
def seconds_worked(send):
    metrics = send("Performance.getMetrics")["metrics"]
    return next(metric["value"] for metric in metrics if metric["name"] == "ThreadTime")


def check(name, browser, url):
    send = browser.new_tab()
    browser.visit(send, url + "icon.svg")
    saved = json.dumps(json.dumps(FAMILIES[name]))
    run_in(send, f"() => localStorage.setItem('coat-and-cousins', {saved})")
    send("Performance.enable")
    browser.visit(send, url)
    cards = run_in(send, READ_CARDS)
    to_open = seconds_worked(send)
    if len(cards) != COATS or not any(cards):
        sys.exit(f"With {name}, the page doesn't show the family.")

    run_in(send, REMOVE_A_COAT)
    to_change = seconds_worked(send) - to_open
    send("Page.close")
    print(f"With {name}, it opened in {to_open:.1f} s and took a change in {to_change:.1f} s.", flush=True)
    if max(to_open, to_change) > MOST_SECONDS:
        sys.exit(f"That's over {MOST_SECONDS} s.")


def main():
    with browser_and_site() as (browser, url):
        for name in FAMILIES:
            check(name, browser, url)


main()
