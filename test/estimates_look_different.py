#!/usr/bin/env python3
# A page test sees an element's class, but not what the style sheets make of it. So this opens the
# built site in Chromium, and checks that estimates really are drawn differently from measurements.
import sys

from chromium import browser_and_site, run_in

# Each has a name, a width, a color scheme and a medium.
DEVICES = [
    ("a desktop", 1280, "light", "screen"),
    ("a dark screen", 1280, "dark", "screen"),
    ("a phone", 360, "light", "screen"),
    ("paper", 800, "light", "print"),
]

# This runs in the page, which shows the example family. It returns what's wrong.
INSPECT = r"""async () => {
  const problems = [];
  const isPainted = (paint) => paint !== "none" && !/^rgba\(.*, 0\)$/.test(paint);
  const isStroked = (style) => isPainted(style.stroke) && parseFloat(style.strokeWidth) > 0;
  const dashes = (style) => style.strokeDasharray.split(",").map(parseFloat);
  const looks = {
    dashed: (style) => isStroked(style) && dashes(style).every((length) => length >= 2),
    unbroken: (style) => isStroked(style) && style.strokeDasharray === "none",
    filled: (style) => isPainted(style.fill) && style.fillOpacity === "1",
    unfilled: (style) => !isPainted(style.fill),
    "light and italic": (style) => style.fontStyle === "italic" && style.fontWeight < 600,
    "bold and upright": (style) => style.fontStyle === "normal" && style.fontWeight >= 600,
  };

  function expect(what, look, elements = all(what)) {
    if (elements.length === 0) problems.push(`there's no ${what}`);
    const isRight = (element) =>
      element.checkVisibility({ opacityProperty: true, visibilityProperty: true }) &&
      element.getBoundingClientRect().width > 0 &&
      looks[look](getComputedStyle(element));
    if (!elements.every(isRight)) problems.push(`${what} should be visible, and ${look}`);
  }

  function expectLooks(measuredInList) {
    const estimates = all("main *").filter(
      (element) => element.childElementCount === 0 && element.textContent.startsWith("≈"),
    );
    expect("text after a ≈", "light and italic", estimates);
    expect(".height-tag.estimated :is(path, rect)", "dashed");
    expect(".height-tag:not(.estimated) :is(path, rect)", "unbroken");
    expect(".height-tag:not(.estimated) text", "bold and upright");
    expect(measuredInList, "bold and upright");
    expect(".growth .line path", "dashed");
    expect(".growth .line path", "unfilled");
    expect(".growth .line circle", "filled");
    expect(".growth .line circle", "unbroken");
  }

  // In this winter, and at the age of 5 that comes up first, only some cousins were measured.
  const tags = () => all(".height-tag").map((tag) => tag.textContent);
  await until(() => tags().length > 0);
  const slider = one("input[type=range]");
  slider.value = "2026";
  slider.dispatchEvent(new Event("input", { bubbles: true }));
  await until(() => tags().includes("145 cm"));
  expectLooks(".latest strong");

  // Paper has no forms. Elsewhere, a guess at where a coat is looks like an estimate.
  expect(".notes :is(strong, small)", "bold and upright");
  if (!matchMedia("print").matches) {
    press("Where are the coats?");
    await until(() => all("dialog .estimate").length > 0);
    expect("dialog .estimate", "light and italic");
    press("Cancel");
    await until(() => all("dialog").length === 0);

    // So does a cousin's row, until it's ticked.
    press("Measure everyone");
    await until(() => all("dialog .estimate").length > 0);
    all("dialog [type=checkbox]")[0].click();
    await until(() => all("dialog .input:not(.estimate)").length > 0);
    expect("dialog .estimate input", "light and italic");
    expect("dialog .input:not(.estimate) input", "bold and upright");
    press("Cancel");
    await until(() => all("dialog").length === 0);
  }

  all("[role=tab]").find((tab) => tab.textContent === "Aligned by age").click();
  await until(() => tags().includes("111 cm"));
  expectLooks(".reading b");
  return [...new Set(problems)];
}"""


def problems_on(device, browser, url):
    name, width, scheme, medium = device
    send = browser.new_tab()
    size = {"width": width, "height": 800, "deviceScaleFactor": 1, "mobile": False}
    send("Emulation.setDeviceMetricsOverride", **size)
    features = [
        {"name": "prefers-color-scheme", "value": scheme},
        {"name": "prefers-reduced-motion", "value": "reduce"},
    ]
    send("Emulation.setEmulatedMedia", media=medium, features=features)
    browser.visit(send, url)
    return [f"On {name}, {problem}." for problem in run_in(send, INSPECT)]


def main():
    with browser_and_site() as (browser, url):
        problems = [found for device in DEVICES for found in problems_on(device, browser, url)]

    if problems:
        sys.exit("\n".join(problems))


main()
