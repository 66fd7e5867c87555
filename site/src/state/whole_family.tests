import test_tabs { BrowserTab, css, open_tab }
import ../page_helpers { cousin_names, open_copy, open_with, storage_key }
import ../rules/helpers { family_of }

with test_tabs

fn add_first_cousin(tab: BrowserTab) {
  tab.click("Start my own family")
  tab.click("Add the first cousin")
  tab.type("Name", "Ivy")
  tab.type("Birthday", "2022-01-01")
  tab.click("Save")
}

test "a grandmother starts her own family, in inches" {
  tab = open_tab("/")
  tab.click("Inches")
  add_first_cousin(tab)
  tab.type("Measured on", "2027-01-01")
  tab.type("Height (in)", "43 1/4")
  tab.click("Done")
  tab.click("Add the first coat")
  tab.type("Fits from (in)", "44")
  tab.type("Fits up to (in)", "49")
  tab.click("Save")

  // She'll be about 45.5 and 47.8 inches at the next two New Years, and then over 50.
  expect tab.texts(css(".turns li")) == ["Ivy 2027–28 to 2028–29"]
  tab.click("Centimeters")
  expect tab.texts(css(".latest strong")) == ["109.86 cm"]
  tab.click("Inches")
  tab.reload()
  expect tab.texts(css(".latest strong")) == ["43.25 in"]
}

test "saving a coat in the other unit doesn't round its range" {
  tab = open_tab("/")
  tab.click("Inches")
  tab.click("Edit Red duffle")
  tab.type("Name", "Paddington")
  tab.click("Save")
  tab.click("Centimeters")
  expect tab.texts(css(".coat-card:nth-child(3) header small")) == ["Fits 91–104 cm"]
}

test "her own family is replaced only if she agrees, and Undo brings it back" {
  tab = open_tab("/")
  add_first_cousin(tab)
  tab.click("Done")
  tab.click("Show the example")
  tab.click("Cancel")
  expect cousin_names(tab) == ["Ivy"]
  tab.click("Show the example")
  tab.click("Replace them")
  expect cousin_names(tab).size == 5
  tab.click("Undo the last change")
  expect cousin_names(tab) == ["Ivy"]
}

test "a copy opens in another browser, and a damaged one changes nothing" {
  tab = open_tab("/")
  add_first_cousin(tab)
  tab.click("Done")
  tab.click("Save a copy")
  contents = tab.downloads()[0].body
  other = open_tab("/", browser: "daughter")
  open_copy(other, contents[..contents.size - 5])
  expect other.is_visible("That file isn’t a copy from this page, so nothing has changed.")
  expect cousin_names(other).size == 5
  open_copy(other, contents)
  expect cousin_names(other) == ["Ivy"]
}

test "the page says so if what was saved can't be read" {
  tab = open_tab("/")
  expect tab.count(css(".alert.warning")) == 0
  tab.store(:local, storage_key, "scribbles")
  tab.reload()
  expect tab.count(css(".alert.warning")) == 1
}

test "the example that was saved before it had notes is still made up, until she notes a coat" {
  made_up = example_family()
  tab = open_with(family_of(made_up.children, made_up.coats.map(coat => coat.details())))
  expect tab.is_visible("Start my own family") and tab.count(css(".notes li")) == 0
  tab.click("Show the example")
  expect tab.texts(css(".notes li")) == ["Worn out 2026–27", "With Effie 2026–27"]
  tab.click("Where are the coats?")
  tab.type("Red duffle", "Lost")
  tab.click("Save")
  expect not tab.is_visible("Start my own family")
}
