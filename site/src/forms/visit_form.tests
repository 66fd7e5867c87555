import random
import test_tabs { BrowserTab, css, open_tab }
import ../page_helpers {
  change_meanwhile, has_open_form, open_with, problem_in, store, stored, turns_on,
}
import ../rules/child { Mark, Profile }
import ../rules/family { Change, Family }
import ../rules/helpers { baby, day, duffle, family_of, girl, ivy, jo, kit, mark }

with test_tabs

fn open_form(family: Family) -> BrowserTab {
  tab = open_with(family)
  tab.click("Measure everyone")
  tab
}

fn fill(tab: BrowserTab, entries: [(Str, Str)]) {
  for (name, height) in entries { tab.type(name, height) }
}

// Each row's name and what's in its field, such as "Ivy 124.3".
fn rows(tab: BrowserTab) -> List<Text> {
  tab.texts(css(".visit label")).map(name => "{name} {tab.value(name)}")
}

fn statuses(tab: BrowserTab) -> List<Text> { tab.texts(css(".visit small")) }

// The last mark on each cousin's card, from the eldest down.
fn last_marks(tab: BrowserTab) -> List<Text> { tab.texts(css(".latest p:first-child")) }

// Which rows are saved.

test "corrected rows become marks and change the plan, and one Undo takes them all back" {
  family = family_of([ivy(), jo()], [duffle()])
  tab = open_form(family)
  expect turns_on(tab, 1) == ["Ivy 2026–27", "Jo 2027–28"]
  expect tab.value("Measured on") == "2027-03-01" and rows(tab) == ["Ivy 124.3", "Jo 123.3"]
  fill(tab, [("Ivy", "123"), ("Jo", "125.5")])
  tab.click("Save")
  expect not has_open_form(tab)
  expect last_marks(tab) == ["123 cm on Mar 1, 2027", "125.5 cm on Mar 1, 2027"]
  expect turns_on(tab, 1) == ["Ivy 2026–27 to 2027–28"]
  tab.click("Undo the last change")
  expect stored(tab) == family and tab.is_disabled("Undo the last change")
  expect turns_on(tab, 1) == ["Ivy 2026–27", "Jo 2027–28"]
}

test "the rows are in the family's unit, and take fractions" {
  tab = open_with(family_of([ivy(), jo()], []))
  tab.click("Inches")
  tab.click("Measure everyone")
  expect rows(tab) == ["Ivy 48.9", "Jo 48.5"]
  fill(tab, [("Ivy", "49 1/4"), ("Jo", "48")])
  tab.click("Save")
  expect last_marks(tab) == ["49.25 in on Mar 1, 2027", "48 in on Mar 1, 2027"]
}

test "an estimate that's left alone never becomes a mark" {
  family = family_of([ivy(), jo(), baby()], [])
  tab = open_form(family)
  expect tab.texts(css(".visit .estimate span:first-child")) == ["≈", "≈", "≈"]
  tab.type("Measured on", "2027-02-01")
  tab.click("Save")
  expect not has_open_form(tab)
    and stored(tab) == family
    and tab.is_disabled("Undo the last change")

  tab.click("Measure everyone")
  fill(tab, [("Ivy", "125")])
  expect statuses(tab) == ["To be saved", "Estimate", "Estimate"]
  expect tab.texts(css(".visit .estimate span:first-child")) == ["≈", "≈"]
  tab.click("Save")
  expect last_marks(tab) == ["125 cm on Mar 1, 2027", "119 cm on Jun 1, 2026", "Not measured yet"]
}

test "an estimate that's right can be ticked or typed again, and unticking starts a row afresh" {
  tab = open_form(family_of([ivy(), jo(), kit()], []))
  at_first = rows(tab)
  tab.click("Save the height of Ivy")
  fill(tab, [("Jo", "123.3"), ("Kit", "130")])
  expect tab.is_checked("Save the height of Jo") and tab.is_checked("Save the height of Kit")
  tab.click("Save the height of Kit")
  expect rows(tab) == at_first and statuses(tab) == ["To be saved", "To be saved", "Estimate"]
  tab.type("Measured on", "2027-02-01")
  tab.click("Save")
  expect last_marks(tab)
    == ["124.3 cm on Feb 1, 2027", "123.3 cm on Feb 1, 2027", "118 cm on Jun 1, 2026"]
}

test "a cousin whose row is cleared gets no mark" {
  tab = open_form(family_of([ivy(), jo(), kit()], []))
  fill(tab, [("Ivy", "125"), ("Kit", "122"), ("Jo", "")])
  tab.click("Save")
  tab.reload()
  expect last_marks(tab)
    == ["125 cm on Mar 1, 2027", "119 cm on Jun 1, 2026", "122 cm on Mar 1, 2027"]
  expect stored(tab).children.map(it => it.marks.size) == [2, 1, 2]
}

test "with every row cleared there's nothing to undo, and with no cousins there's no form" {
  tab = open_form(family_of([ivy(), jo()], []))
  fill(tab, [("Ivy", ""), ("Jo", "")])
  tab.click("Save")
  expect not has_open_form(tab) and tab.is_disabled("Undo the last change")
  expect tab.is_visible("Measure everyone")
  store(tab, Family())
  expect not tab.is_visible("Measure everyone")
}

test "a mark that the day already has is shown exactly, and is never replaced or removed" {
  var family = family_of([ivy(), jo()], [])
  family.apply(:add_mark(2, Mark { date: day("2027-03-01"), height: 1_232_500 }))
  tab = open_form(family)
  expect rows(tab) == ["Ivy 124.3", "Jo 123.3"]
  expect statuses(tab) == ["Estimate", "Measured: 123.25 cm"]
  expect tab.count(css(".visit .estimate")) == 1 and tab.is_disabled("Save the height of Jo")
  fill(tab, [("Ivy", "125"), ("Jo", "124")])
  tab.click("Save")
  expect problem_in(tab).starts_with("Jo already has a mark on that day")
  expect stored(tab) == family and rows(tab) == ["Ivy 125", "Jo 124"]

  if each(false, true) { fill(tab, [("Jo", "")]) } else { tab.click("Save the height of Jo") }
  tab.click("Save")
  expect last_marks(tab) == ["125 cm on Mar 1, 2027", "123.25 cm on Mar 1, 2027"]
}

// Changing the day.

test "another day keeps a corrected row, starts the others afresh, and has none for the unborn" {
  tab = open_form(family_of([ivy(), jo(), baby()], []))
  expect tab.texts(css(".visit label")) == ["Ivy", "Jo", "Max"]
  fill(tab, [("Ivy", "124")])
  tab.type("Measured on", "2026-12-25")
  expect rows(tab) == ["Ivy 124", "Jo 122.2"]
  fill(tab, [("Jo", "122")])
  tab.click("Save")
  expect last_marks(tab) == ["124 cm on Dec 25, 2026", "122 cm on Dec 25, 2026", "Not measured yet"]
}

test "the rows are eldest first, and what's typed or cleared outlasts any day" {
  tab = open_form(family_of([baby(), jo(), ivy()], []))
  tab.type("Measured on", "2019-05-31")
  expect rows(tab).is_empty() and tab.is_visible("Nobody was born by that day.")
  tab.type("Measured on", "2027-03-01")
  fill(tab, [("Ivy", "124"), ("Jo", " "), ("Max", "55")])
  tab.type("Measured on", "2019-05-31")
  expect rows(tab) == ["Ivy 124", "Max 55"]
  tab.type("Measured on", "2027-01-01")
  expect rows(tab) == ["Ivy 124", "Jo  ", "Max 55"]
  expect statuses(tab) == ["To be saved", "No mark", "To be saved"]
  tab.type("Measured on", "2026-12-31")
  tab.click("Save")
  expect problem_in(tab).starts_with("Max wasn’t born by that day.")
  fill(tab, [("Max", "")])
  tab.click("Save")
  expect last_marks(tab) == ["124 cm on Dec 31, 2026", "119 cm on Jun 1, 2026", "Not measured yet"]
}

const ivy_is_unborn = "Ivy wasn’t born by that day. Clear that row to save the others."

test "a mistyped year is refused, and the heights are still there when it's put right" {
  family = family_of([ivy(), jo()], [])
  tab = open_form(family)
  fill(tab, [("Ivy", "125"), ("Jo", "124")])
  tab.type("Measured on", "2017-03-01")
  tab.click("Save")
  expect problem_in(tab) == ivy_is_unborn
  expect rows(tab) == ["Ivy 125", "Jo 124"] and stored(tab) == family
  expect statuses(tab) == ["Not born by then", "Not born by then"]
  tab.type("Measured on", "2027-03-01")
  tab.click("Save")
  expect last_marks(tab) == ["125 cm on Mar 1, 2027", "124 cm on Mar 1, 2027"]
}

test "an elder cousin's height waits until the unborn one's row is unticked or cleared" {
  una = girl("2014-01-01", name: "Una")
  var family = family_of([ivy(), jo(), una], [])
  tab = open_form(family)
  fill(tab, [("Una", "110"), ("Ivy", "125")])
  tab.type("Measured on", "2017-03-01")
  expect rows(tab) == ["Una 110", "Ivy 125"]
  tab.click("Save")
  expect problem_in(tab) == ivy_is_unborn and stored(tab) == family

  if each(false, true) { fill(tab, [("Ivy", "")]) } else { tab.click("Save the height of Ivy") }
  expect rows(tab) == ["Una 110"]
  tab.click("Save")
  family.apply(:add_mark(3, mark("2017-03-01", 110)))
  expect not has_open_form(tab) and stored(tab) == family
}

// Saving every ticked height or none.

test "a refusal names its cousin and leaves the typing, and Cancel saves nothing" {
  family = family_of([ivy(), jo()], [])
  tab = open_form(family)
  fill(tab, [("Ivy", "125"), ("Jo", "12.5")])
  tab.click("Save")
  expect problem_in(tab) == "Jo’s height has to be from 25 to 230 cm."
  expect rows(tab) == ["Ivy 125", "Jo 12.5"]
  fill(tab, [("Jo", "125")])
  tab.type("Measured on", "2027-03-02")
  tab.click("Save")
  expect problem_in(tab) == "The day can’t be in the future."
  tab.click("Cancel")
  expect not has_open_form(tab) and stored(tab) == family
}

test "a day or a height that can't be right is refused, unless there's nothing to record" {
  (date, height, problem) = each(
    ("", "124", "The day is missing."),
    ("1899-12-31", "124", "The day is too long ago. Check its year."),
    ("9999-12-31", "124", "The day can’t be in the future."),
    ("2027-03-01", "124.125", "Jo’s height has to be a number, such as 104, 98.25 or 41 1/2."),
    ("2027-03-01", "230.01", "Jo’s height has to be from 25 to 230 cm."),
  )

  family = family_of([ivy(), jo()], [])
  tab = open_form(family)
  fill(tab, [("Jo", height)])
  tab.type("Measured on", date)
  tab.click("Save")
  expect problem_in(tab) == problem
  tab.type("Measured on", "2027-03-01")
  fill(tab, [("Jo", "")])
  tab.type("Measured on", date)
  tab.click("Save")
  expect not has_open_form(tab) and stored(tab) == family
}

test "a wrong day is refused first, then a wrong height, and then a cousin who wasn't born" {
  family = family_of([ivy(), jo()], [])
  tab = open_form(family)
  fill(tab, [("Ivy", "125"), ("Jo", "12")])
  tab.type("Measured on", "2027-03-02")
  tab.click("Save")
  expect problem_in(tab) == "The day can’t be in the future."
  tab.type("Measured on", "2017-03-01")
  tab.click("Save")
  expect problem_in(tab) == "Jo’s height has to be from 25 to 230 cm."
  fill(tab, [("Jo", "124")])
  tab.click("Save")
  expect problem_in(tab) == ivy_is_unborn
  expect stored(tab) == family and tab.is_disabled("Undo the last change")
}

// Returns the family with these heights, each after its cousin's name, or none if the day or any of
// them can't be right.
fn measured_singly(take family: Family, date: Str, ticked: Map<Text, Int>) -> Family? {
  for child in copy family.children {
    height = ticked.get(child.profile.name) else continue
    if height < 25 or not ("1900" <= date <= "2027-03-01") { return none }
    family.apply(:add_mark(child.id, mark(date, height))) catch _ { return none }
  }

  family
}

test "whatever was typed, Save records every ticked height on the day shown, or none and says why" {
  set_time_limit(120s)
  var rng = random.new(u32(each(0..32)))
  family = family_of([ivy(), jo(), baby()], [])
  tab = open_form(family)

  // Most are a birthday or its eve, and Ivy and Jo have a mark on one.
  days = [
    "", "0027-03-01", "2019-05-31", "2019-06-01", "2019-08-31", "2019-09-01", "2026-06-01",
    "2026-12-31", "2027-01-01", "2027-03-01", "2027-03-02",
  ]

  var ticked = Map<Text, Int>(), date = "2027-03-01"
  for _ in 0..3 {
    for name in tab.texts(css(".visit label")) {
      if rng.below(2) == 0 {
        height = if rng.below(12) == 0 { 12 } else { 50 + rng.below(80) }
        tab.type(name, "{height}")
        ticked[name] = height
      } else if rng.below(3) == 0 and ticked.swap_remove(name) is not none {
        if rng.below(2) == 0 { tab.type(name, "") } else { tab.click("Save the height of {name}") }
      }
    }

    date = days[rng.below(days.size)]
    tab.type("Measured on", date)
  }

  tab.click("Save")

  // The field itself objects to a year that isn't in full, and the form takes that day as missing.
  is_short = date == "0027-03-01"
  if not is_short and measured_singly(family, date, ticked) is some(measured) {
    expect stored(tab) == measured and not has_open_form(tab)
    return
  }

  expect stored(tab) == family
  expect if is_short { tab.is_focused("Measured on") } else { not problem_in(tab).is_empty() }
  is_missing = date.is_empty() or is_short
  shown = family.children.filter(
    child => is_missing or "{child.profile.born}" <= date or ticked.has(child.profile.name)
  )

  expect tab.texts(css(".visit label")) == shown.map(child => child.profile.name)
  for name, height in ticked {
    expect tab.value(name) == "{height}" and tab.is_checked("Save the height of {name}")
  }
}

// If another tab changes the family while the form is open.

test "nothing is saved if another tab has removed one of the cousins" {
  first = open_form(family_of([ivy(), jo()], []))
  second = open_tab("/")
  fill(first, [("Ivy", "125"), ("Jo", "124")])
  second.click("Edit Jo")
  second.click("Remove")
  first.click("Save")
  expect problem_in(first)
    == "Jo has been removed since the form was opened. Clear that row to save the others."
  expect rows(first) == ["Ivy 125", "Jo 124"] and last_marks(second) == ["120 cm on Jun 1, 2026"]

  fill(first, [("Jo", "")])
  first.click("Save")
  expect last_marks(second) == ["125 cm on Mar 1, 2027"]
}

// Each has what another tab does, and what's then said about measuring Ivy and Jo but not Kit.
fn meanwhile() -> List<(List<Change>, Text)> {
  later = Profile { ..jo().profile, born: day("2019-10-01") }
  [
    ([:set_unit(:inches), :add_child(baby().profile), :add_coat(duffle())], ""),
    ([:add_mark(3, mark("2027-02-01", 123)), :remove_mark(1, mark("2026-06-01", 120))], ""),
    ([:edit_child(2, later), :add_mark(2, mark("2027-03-01", 121))], ""),
    ([:remove_child(2)], ""),
    ([:add_mark(3, mark("2027-03-01", 123))], "Jo already has a mark on that day"),
    ([:edit_child(3, later)], "Jo has been edited"),
    ([:edit_child(1, ivy(name: "Evie").profile)], "Ivy has been edited"),
    ([:remove_child(3)], "Jo has been removed"),
    ([:remove_child(3), :add_child(baby().profile)], "Jo has been edited"),
  ]
}

test "the form loses nothing that was done meanwhile" {
  (changes, refusal) = each(meanwhile())
  tab = open_form(family_of([ivy(), kit(), jo()], []))
  fill(tab, [("Ivy", "125"), ("Jo", "124")])
  var family = change_meanwhile(tab, changes)
  tab.click("Save")

  if refusal.is_empty() {
    family.apply(:add_mark(1, mark("2027-03-01", 125)))
    family.apply(:add_mark(3, mark("2027-03-01", 124)))
  }

  expect stored(tab) == family and has_open_form(tab) == not refusal.is_empty()
  expect problem_in(tab).starts_with(refusal)
}
