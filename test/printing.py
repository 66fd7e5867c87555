#!/usr/bin/env python3
# A page test sees the print styles, but not what becomes of them as they're split into sheets. So this
# prints the built site to PDF in Chromium, and looks there for all the text that should be on paper.
import base64
import collections
import sys

from chromium import browser_and_site, run_in
from families import coat, cousin, days_after, family
from pdf import Pdf

LETTER = {"paperWidth": 8.5, "paperHeight": 11}
HALF_INCH = {f"margin{side}": 0.5 for side in ["Top", "Bottom", "Left", "Right"]}
A4 = {"paperWidth": 8.27, "paperHeight": 11.69}
PAPERS = {
    "Letter": LETTER,
    "Letter with half-inch margins": LETTER | HALF_INCH,
    "A4": A4,
    "Letter turned sideways": LETTER | {"landscape": True},
    "A4 turned sideways": A4 | {"landscape": True},
}

# Each has a number of cousins and of coats. The largest have sections that take several sheets.
SIZES = [(1, 0), (3, 2), (6, 9), (9, 12), (14, 20), (40, 25)]

REMOVE_THE_YOUNGEST = """async () => {
  one(".cousin-card:last-child .ghost").click();
  await until(() => one("dialog .remove"));
  one("dialog .remove").click();
  await until(() => !one("dialog"));
}"""

# It returns the pieces of text that show in each section, with no spaces.
READ_SECTIONS = r"""async () => {
  await until(() => one(".sheet"));
  const textsIn = (node) => {
    if (node instanceof Text) return [node.data.replace(/\s/g, "")].filter((text) => text);
    return node instanceof Element && node.checkVisibility() ? [...node.childNodes].flatMap(textsIn) : [];
  };
  return all(".masthead, .sheet").map(textsIn);
}"""

READ_CHART = r"""() => all(".growth text").map((it) => it.textContent.replace(/\s/g, ""))"""


def missing_from(printed, texts):
    """A name is in several sections, and may be part of a longer text, so it's counted."""
    counts = collections.Counter(texts)
    due = {text: sum(other.count(text) * times for other, times in counts.items()) for text in counts}
    return [text for text in counts if printed.count(text) < due[text]]


def new_tab(browser):
    """It has the print styles, and nothing glides in it, so what's read there is what should be printed."""
    send = browser.new_tab()
    still = [{"name": "prefers-reduced-motion", "value": "reduce"}]
    send("Emulation.setEmulatedMedia", media="print", features=still)
    return send


def problems_printing(send, whom):
    sections = run_in(send, READ_SECTIONS)
    chart = ["Howtheygrow", *run_in(send, READ_CHART)]
    for paper, settings in PAPERS.items():
        pages = Pdf(base64.b64decode(send("Page.printToPDF", **settings)["data"])).pages()
        if not any(all(text in page for text in chart) for page in pages):
            yield f"With {whom} on {paper}, no page has the whole growth chart."
        if missing := missing_from("".join(pages), [text for texts in sections for text in texts]):
            yield f"With {whom} on {paper}, {len(missing)} texts are missing, such as {missing[:5]}."


def problems_with_the_example(browser, url):
    send = new_tab(browser)
    browser.visit(send, url)
    for cousins in [5, 4, 3, 2]:
        yield from problems_printing(send, f"{cousins} of the example's cousins")
        run_in(send, REMOVE_THE_YOUNGEST)
    send("Page.close")


def family_of(cousins, coats):
    birthdays = [days_after(2016, at * 3000 // cousins) for at in range(cousins)]
    lows = [60 + at * 90 / coats for at in range(coats)]
    return family(
        [cousin(at, f"Kid{at:02}", born, chart="either") for at, born in enumerate(birthdays)],
        [coat(at, low, low + 20, first_winter=2016) for at, low in enumerate(lows)],
    )


def problems_with_other_sizes(browser, url):
    for cousins, coats in SIZES:
        send = new_tab(browser)
        browser.store(send, url, family_of(cousins, coats))
        browser.visit(send, url)
        yield from problems_printing(send, f"{cousins} cousins and {coats} coats")
        send("Page.close")


def main():
    with browser_and_site() as (browser, url):
        problems = [*problems_with_the_example(browser, url), *problems_with_other_sizes(browser, url)]

    if problems:
        sys.exit("\n".join(problems))


main()
