#!/usr/bin/env python3
# A page test sees the print styles, but not what becomes of them as they're split into sheets. So this
# prints the built site to PDF in Chromium, and looks there for all the text that should be on paper.
import base64
import sys

from chromium import browser_and_site, run_in
from pdf import Pdf

LETTER = {"paperWidth": 8.5, "paperHeight": 11}
HALF_INCH = {f"margin{side}": 0.5 for side in ["Top", "Bottom", "Left", "Right"]}
UPRIGHT_LETTER = {"Letter": LETTER, "Letter with half-inch margins": LETTER | HALF_INCH}

UNTIL = """async (condition) => {
  do await new Promise((resolve) => requestAnimationFrame(() => setTimeout(resolve)));
  while (!condition());
}"""

REMOVE_THE_YOUNGEST = f"""async () => {{
  document.querySelector(".cousin-card:last-child .ghost").click();
  await ({UNTIL})(() => document.querySelector("dialog .remove"));
  document.querySelector("dialog .remove").click();
  await ({UNTIL})(() => !document.querySelector("dialog"));
}}"""

# It returns the pieces of text that show in each section, with no spaces.
READ_SECTIONS = f"""async () => {{
  await ({UNTIL})(() => document.querySelector(".sheet"));
  const textsIn = (node) => {{
    if (node instanceof Text) return [node.data.replace(/\\s/g, "")].filter((text) => text);
    return node instanceof Element && node.checkVisibility() ? [...node.childNodes].flatMap(textsIn) : [];
  }};
  return [...document.querySelectorAll(".masthead, .sheet")].map(textsIn);
}}"""


def problems_printing(send, family, papers):
    still = [{"name": "prefers-reduced-motion", "value": "reduce"}]
    send("Emulation.setEmulatedMedia", media="print", features=still)
    sections = run_in(send, READ_SECTIONS)
    [chart] = [texts for texts in sections if texts[0] == "Howtheygrow"]
    for paper, settings in papers.items():
        pages = Pdf(base64.b64decode(send("Page.printToPDF", **settings)["data"])).pages()
        if not any(all(text in page for text in chart) for page in pages):
            yield f"With {family} on {paper}, no page has the whole growth chart."


def problems_with_the_example(browser, url):
    send = browser.new_tab()
    browser.visit(send, url)
    for cousins in [5, 4, 3, 2]:
        yield from problems_printing(send, f"{cousins} of the example's cousins", UPRIGHT_LETTER)
        run_in(send, REMOVE_THE_YOUNGEST)
    send("Page.close")


def main():
    with browser_and_site() as (browser, url):
        problems = list(problems_with_the_example(browser, url))

    if problems:
        sys.exit("\n".join(problems))


main()
