#!/usr/bin/env python3
# Sixty cousins who compete for 40 coats have to open, and take a change, within three seconds,
# even if each coat is noted for ten winters.
import datetime
import random
import sys

from chromium import browser_and_site, run_in

COUSINS, COATS, MOST_SECONDS = 60, 40, 3

# These run in the page. Each returns once what it waits for has been painted.
UNTIL = """async (condition) => {
  do await new Promise((resolve) => requestAnimationFrame(() => setTimeout(resolve)));
  while (!condition());
  await new Promise((resolve) => requestAnimationFrame(() => setTimeout(resolve)));
}"""

READ_CARDS = f"""async () => {{
  await ({UNTIL})(() => document.querySelector(".coat-card"));
  const turns = (card) => [...card.querySelectorAll(".turns li")].map((turn) => turn.textContent);
  return [...document.querySelectorAll(".coat-card")].map(turns);
}}"""

REMOVE_A_COAT = f"""async () => {{
  document.querySelector(".coat-card .edit").click();
  await ({UNTIL})(() => document.querySelector("dialog .remove"));
  document.querySelector("dialog .remove").click();
  await ({UNTIL})(() => document.querySelectorAll(".coat-card").length === {COATS - 1});
}}"""

NOTE_THE_GUESSES = f"""async () => {{
  const press = (label) => [...document.querySelectorAll("button")].find((it) => it.textContent === label).click();
  const notes = () => document.querySelectorAll(".notes li").length;
  const before = notes();
  press("Where are the coats?");
  await ({UNTIL})(() => document.querySelector("dialog select"));
  press("The guesses are right");
  press("Save");
  await ({UNTIL})(() => notes() > before);
}}"""

MEASURE_EVERYONE = f"""async () => {{
  const press = (label) => [...document.querySelectorAll("button")].find((it) => it.textContent.trim() === label).click();
  press("Measure everyone");
  await ({UNTIL})(() => document.querySelector("dialog [type=checkbox]"));
  for (const tick of document.querySelectorAll("dialog [type=checkbox]")) tick.click();
  press("Save");
  await ({UNTIL})(() => !document.querySelector("dialog, .latest .estimate"));
}}"""


def cousin(at, days_after_2020, chart="girl", marks=()):
    born = datetime.date(2020, 1, 1) + datetime.timedelta(days_after_2020)
    profile = {"name": f"Cousin{at}", "born": str(born), "chart": chart}
    return {"id": at + 1, "profile": profile, "marks": marks}


def coat(at, low_cm, high_cm, first_winter=2020, owner=None):
    fit = {"low": low_cm * 10_000, "high": high_cm * 10_000}
    return {"id": at + 1, "name": f"Coat{at}", **fit, "first_winter": first_winter, "owner": owner}


def family(make_cousin, make_coat):
    return {
        "children": [make_cousin(at) for at in range(COUSINS)],
        "coats": [make_coat(at) for at in range(COATS)],
    }


def drawn_family(seed, years_of_births, years_of_coats):
    rng = random.Random(seed)

    def drawn_cousin(at):
        days = rng.randrange(365 * years_of_births)
        mark = {"date": "2026-06-01", "height": (rng.randint(108, 128) - days // 55) * 10_000}
        return cousin(at, days, rng.choice(["girl", "boy", "either"]), [mark])

    def drawn_coat(at):
        low, first_winter = rng.randint(50, 120), 2020 + rng.randrange(years_of_coats)
        owner = rng.choice([None, rng.randint(1, COUSINS)])
        return coat(at, low, low + rng.randint(15, 100), first_winter, owner)

    return family(drawn_cousin, drawn_coat)


def noted(unnoted, seed):
    """Every coat comes in 2016 and is noted for ten winters, mostly with a cousin."""
    rng = random.Random(seed)

    def note(winter):
        elsewhere = rng.choice(["attic", "attic", "worn_out", "lost", "given_away"])
        with_cousin = {"with_cousin": rng.randint(1, COUSINS)}
        return {"winter": winter, "whereabouts": with_cousin if rng.random() < 0.8 else elsewhere}

    coats = [{**it, "first_winter": 2016, "notes": [note(2016 + at) for at in range(10)]} for it in unnoted["coats"]]
    return {**unnoted, "coats": coats}


FAMILIES = {
    "coats that are alike": family(lambda at: cousin(at, at), lambda at: coat(at, 100, 150)),
    "coats that always fit": family(lambda at: cousin(at, 0), lambda at: coat(at, 25, 230, owner=at // 2 + 1)),
    "one range inside another": family(lambda at: cousin(at, 20 * at), lambda at: coat(at, 100 - at, 130 + at)),
    "ranges that go up in steps": family(lambda at: cousin(at, 9 * at), lambda at: coat(at, 70 + at, 130 + at)),
    "mixed coats and similar ages": drawn_family(1, years_of_births=1, years_of_coats=1),
    "mixed coats that keep coming": drawn_family(2, years_of_births=2, years_of_coats=10),
    "mixed coats and mixed ages": drawn_family(3, years_of_births=6, years_of_coats=4),
}

FAMILIES |= {
    f"notes on {name}": noted(FAMILIES[name], seed)
    for seed, name in enumerate(["coats that are alike", "coats that always fit", "mixed coats and mixed ages"])
}


# This is the time that the page has spent working, which the other tests that are running don't add to.
def seconds_worked(send):
    metrics = send("Performance.getMetrics")["metrics"]
    return next(metric["value"] for metric in metrics if metric["name"] == "ThreadTime")


def longest_wait(name, browser, url):
    send = browser.new_tab()
    browser.store(send, url, FAMILIES[name])
    send("Performance.enable")
    browser.visit(send, url)
    cards = run_in(send, READ_CARDS)
    to_open = seconds_worked(send)
    if len(cards) != COATS or not any(cards):
        sys.exit(f"With {name}, the page doesn't show the family.")

    run_in(send, REMOVE_A_COAT)
    to_change = seconds_worked(send) - to_open
    run_in(send, NOTE_THE_GUESSES)
    to_note = seconds_worked(send) - to_open - to_change
    run_in(send, MEASURE_EVERYONE)
    to_measure = seconds_worked(send) - to_open - to_change - to_note
    send("Page.close")
    times = f"opened in {to_open:.1f} s, took a change in {to_change:.1f} s, notes in {to_note:.1f} s"
    print(f"With {name}, it {times} and heights in {to_measure:.1f} s.", flush=True)
    return max(to_open, to_change, to_note, to_measure)


def main():
    with browser_and_site() as (browser, url):
        longest = max(longest_wait(name, browser, url) for name in FAMILIES)

    if longest > MOST_SECONDS:
        sys.exit(f"The page was frozen for over {MOST_SECONDS} s.")


main()
