#!/usr/bin/env python3
# Sixty cousins who compete for 40 coats have to open, and take a change, within three seconds,
# even if each coat is noted for ten winters.
import random
import sys

from chromium import browser_and_site, run_in
from families import coat, cousin, days_after, family

COUSINS, COATS, MOST_SECONDS = 60, 40, 3

# These run in the page.
READ_CARDS = """async () => {
  await until(() => one(".coat-card"));
  const turns = (card) => [...card.querySelectorAll(".turns li")].map((turn) => turn.textContent);
  return all(".coat-card").map(turns);
}"""

REMOVE_A_COAT = """async () => {
  const before = all(".coat-card").length;
  one(".coat-card .edit").click();
  await until(() => one("dialog .remove"));
  one("dialog .remove").click();
  await until(() => all(".coat-card").length === before - 1);
}"""

NOTE_THE_GUESSES = """async () => {
  const before = all(".notes li").length;
  press("Where are the coats?");
  await until(() => one("dialog select"));
  press("The guesses are right");
  press("Save");
  await until(() => all(".notes li").length > before);
}"""

MEASURE_EVERYONE = """async () => {
  press("Measure everyone");
  await until(() => one("dialog [type=checkbox]"));
  for (const tick of all("dialog [type=checkbox]")) tick.click();
  press("Save");
  await until(() => !one("dialog, .latest .estimate"));
}"""


def spaced_family(days_apart, make_coat):
    """Its cousins are unmeasured girls, who were born at even gaps from 2020 on."""
    cousins = [cousin(at, f"Cousin{at}", days_after(2020, at * days_apart)) for at in range(COUSINS)]
    return family(cousins, map(make_coat, range(COATS)))


def drawn_family(seed, years_of_births, years_of_coats):
    rng = random.Random(seed)

    def drawn_cousin(at):
        days = rng.randrange(365 * years_of_births)
        cm = rng.randint(108, 128) - days // 55
        return cousin(at, f"Cousin{at}", days_after(2020, days), rng.choice(["girl", "boy", "either"]), cm)

    def drawn_coat(at):
        low, first_winter = rng.randint(50, 120), 2020 + rng.randrange(years_of_coats)
        owner = rng.choice([None, rng.randint(1, COUSINS)])
        return coat(at, low, low + rng.randint(15, 100), first_winter, owner)

    return family(map(drawn_cousin, range(COUSINS)), map(drawn_coat, range(COATS)))


def noted(unnoted, seed):
    """Every coat comes in 2016 and is noted for ten winters, mostly with a cousin."""
    rng = random.Random(seed)

    def note(winter):
        elsewhere = rng.choice(["attic", "attic", "worn_out", "lost", "given_away"])
        with_cousin = {"with_cousin": rng.randint(1, COUSINS)}
        return {"winter": winter, "whereabouts": with_cousin if rng.random() < 0.8 else elsewhere}

    coats = [{**it, "first_winter": 2016, "notes": [note(2016 + at) for at in range(10)]} for it in unnoted["coats"]]
    return {**unnoted, "coats": coats}


FAMILIES = {
    "coats that are alike": spaced_family(1, lambda at: coat(at, 100, 150)),
    "coats that always fit": spaced_family(0, lambda at: coat(at, 25, 230, owner=at // 2 + 1)),
    "one range inside another": spaced_family(20, lambda at: coat(at, 100 - at, 130 + at)),
    "ranges that go up in steps": spaced_family(9, lambda at: coat(at, 70 + at, 130 + at)),
    "mixed coats and similar ages": drawn_family(1, years_of_births=1, years_of_coats=1),
    "mixed coats that keep coming": drawn_family(2, years_of_births=2, years_of_coats=10),
    "mixed coats and mixed ages": drawn_family(3, years_of_births=6, years_of_coats=4),
}

FAMILIES |= {
    f"notes on {name}": noted(FAMILIES[name], seed)
    for seed, name in enumerate(["coats that are alike", "coats that always fit", "mixed coats and mixed ages"])
}


# This is the time that the page has spent working, which the other tests that are running don't add to.
def seconds_worked(send):
    metrics = send("Performance.getMetrics")["metrics"]
    return next(metric["value"] for metric in metrics if metric["name"] == "ThreadTime")


def longest_wait(name, browser, url):
    send = browser.new_tab()
    browser.store(send, url, FAMILIES[name])
    send("Performance.enable")
    browser.visit(send, url)
    cards = run_in(send, READ_CARDS)
    to_open = seconds_worked(send)
    if len(cards) != COATS or not any(cards):
        sys.exit(f"With {name}, the page doesn't show the family.")

    run_in(send, REMOVE_A_COAT)
    to_change = seconds_worked(send) - to_open
    run_in(send, NOTE_THE_GUESSES)
    to_note = seconds_worked(send) - to_open - to_change
    run_in(send, MEASURE_EVERYONE)
    to_measure = seconds_worked(send) - to_open - to_change - to_note
    send("Page.close")
    times = f"opened in {to_open:.1f} s, took a change in {to_change:.1f} s, notes in {to_note:.1f} s"
    print(f"With {name}, it {times} and heights in {to_measure:.1f} s.", flush=True)
    return max(to_open, to_change, to_note, to_measure)


def main():
    with browser_and_site() as (browser, url):
        longest = max(longest_wait(name, browser, url) for name in FAMILIES)

    if longest > MOST_SECONDS:
        sys.exit(f"The page was frozen for over {MOST_SECONDS} s.")


main()
