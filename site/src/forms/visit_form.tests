// The first seven tests are the cases of the ticket that asked for this form.
import json
import test_tabs { BrowserTab, css, open_tab }
import ../page_helpers { open_with, problem_in, turns_on }
import ../rules/family { Family }
import ../rules/helpers { baby, duffle, family_of, ivy, jo, kit, mark }

with test_tabs

const storage_key = "coat-and-cousins"

fn open_form(family: Family) -> BrowserTab {
  tab = open_with(family)
  tab.click("Measure everyone")
  tab
}

fn fill(tab: BrowserTab, entries: [(Str, Str)]) {
  for (name, height) in entries { tab.type(name, height) }
}

// Each row's name and what's in its field, such as "Ivy 124.3".
fn rows(tab: BrowserTab) -> List<Text> {
  tab.texts(css(".visit label")).map(name => "{name} {tab.value(name)}")
}

// The last mark on each cousin's card, from the eldest down.
fn last_marks(tab: BrowserTab) -> List<Text> { tab.texts(css(".latest p:first-child")) }

fn stored(tab: BrowserTab) -> Family {
  json.decode<Family>(tab.stored(:local, storage_key) else panic("nothing is saved"))
}

fn is_open(tab: BrowserTab) -> Bool { tab.count(css("dialog")) == 1 }

test "corrected rows become marks and change the plan, and one Undo takes them all back" {
  family = family_of([ivy(), jo()], [duffle()])
  tab = open_form(family)
  expect turns_on(tab, 1) == ["Ivy 2026–27", "Jo 2027–28"]
  expect tab.value("Measured on") == "2027-03-01" and rows(tab) == ["Ivy 124.3", "Jo 123.3"]
  fill(tab, [("Ivy", "123"), ("Jo", "125.5")])
  tab.click("Save")
  expect not is_open(tab)
  expect last_marks(tab) == ["123 cm on Mar 1, 2027", "125.5 cm on Mar 1, 2027"]
  expect turns_on(tab, 1) == ["Ivy 2026–27 to 2027–28"]
  tab.click("Undo the last change")
  expect stored(tab) == family and tab.is_disabled("Undo the last change")
  expect turns_on(tab, 1) == ["Ivy 2026–27", "Jo 2027–28"]
}

test "a cousin whose row is cleared gets no mark" {
  tab = open_form(family_of([ivy(), jo(), kit()], []))
  fill(tab, [("Ivy", "125"), ("Kit", "122"), ("Jo", "")])
  tab.click("Save")
  tab.reload()
  expect last_marks(tab)
    == ["125 cm on Mar 1, 2027", "119 cm on Jun 1, 2026", "122 cm on Mar 1, 2027"]
  expect stored(tab).children.map(it => it.marks.size) == [2, 1, 2]
}

test "another day keeps a corrected row, starts the others afresh, and has none for the unborn" {
  tab = open_form(family_of([ivy(), jo(), baby()], []))
  expect tab.texts(css(".visit label")) == ["Ivy", "Jo", "Max"]
  fill(tab, [("Ivy", "124")])
  tab.type("Measured on", "2026-12-25")
  expect rows(tab) == ["Ivy 124", "Jo 122.2"]
  fill(tab, [("Jo", "122")])
  tab.click("Save")
  expect last_marks(tab) == ["124 cm on Dec 25, 2026", "122 cm on Dec 25, 2026", "Not measured yet"]
}

test "a refusal names its cousin and leaves the typing, and Cancel saves nothing" {
  family = family_of([ivy(), jo()], [])
  tab = open_form(family)
  fill(tab, [("Ivy", "125"), ("Jo", "12.5")])
  tab.click("Save")
  expect problem_in(tab) == "Jo’s height has to be from 25 to 230 cm."
  expect rows(tab) == ["Ivy 125", "Jo 12.5"]
  fill(tab, [("Jo", "125")])
  tab.type("Measured on", "2027-03-02")
  tab.click("Save")
  expect problem_in(tab) == "The day can’t be in the future."
  tab.click("Cancel")
  expect not is_open(tab) and stored(tab) == family
}

test "the rows are in the family's unit, and take fractions" {
  tab = open_with(family_of([ivy(), jo()], []))
  tab.click("Inches")
  tab.click("Measure everyone")
  expect rows(tab) == ["Ivy 48.9", "Jo 48.5"]
  fill(tab, [("Ivy", "49 1/4"), ("Jo", "48")])
  tab.click("Save")
  expect last_marks(tab) == ["49.25 in on Mar 1, 2027", "48 in on Mar 1, 2027"]
}

test "nothing is saved if another tab has removed one of the cousins" {
  first = open_form(family_of([ivy(), jo()], []))
  second = open_tab("/")
  fill(first, [("Ivy", "125"), ("Jo", "124")])
  second.click("Edit Jo")
  second.click("Remove")
  first.click("Save")
  expect problem_in(first)
    == "Jo has been removed since the form was opened. Clear that row to save the others."
  expect rows(first) == ["Ivy 125", "Jo 124"] and last_marks(second) == ["120 cm on Jun 1, 2026"]

  fill(first, [("Jo", "")])
  first.click("Save")
  expect last_marks(second) == ["125 cm on Mar 1, 2027"]
}

test "with every row cleared there's nothing to undo, and with no cousins there's no form" {
  tab = open_form(family_of([ivy(), jo()], []))
  fill(tab, [("Ivy", ""), ("Jo", "")])
  tab.click("Save")
  expect not is_open(tab) and tab.is_disabled("Undo the last change")
  expect tab.is_visible("Measure everyone")
  tab.store(:local, storage_key, json.encode(Family()))
  expect not tab.is_visible("Measure everyone")
}
