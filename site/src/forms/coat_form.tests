import test_tabs { BrowserTab, css, open_tab }
import ../page_helpers { open_with, problem_in }
import ../rules/helpers { family_of, ivy, parka }

with test_tabs

fn set_range(tab: BrowserTab, low: Str, high: Str) {
  tab.type("Fits from (cm)", low)
  tab.type("Fits up to (cm)", high)
  tab.click("Save")
}

test "a coat's card lists its turns" {
  tab = open_tab("/")
  card = ".coat-card:nth-child(3)"
  expect tab.texts(css("{card} header small")) == ["Fits 91–104 cm"]
  expect tab.texts(css("{card} .service")) == ["Could serve 6 winters, on 4 cousins"]
  expect tab.texts(css("{card} .turns li")) == [
    "Ada 2018–19 to 2019–20",
    "Attic 2020–21",
    "Ben 2021–22",
    "Cleo 2022–23 to 2023–24",
    "Dev 2024–25",
  ]
}

test "a missing coat can be added from its gap, and then fills it" {
  tab = open_tab("/")
  tab.click("Next winter")
  tab.click("Add a coat for Ada")
  expect (tab.value("Fits from (cm)"), tab.value("Fits up to (cm)")) == ("154", "166")
  expect (tab.value("First winter"), tab.value("Who has it then")) == ("2028", "1")
  tab.click("Save")
  expect tab.texts(css(".wearers .coat-button"))[0] == "Orange duffle new this winter"
}

test "a coat needs a range that runs upward" {
  tab = open_tab("/")
  tab.click("Add a coat")
  set_range(tab, "", "110")
  expect problem_in(tab).starts_with("The height that it fits from has to be a number")
  set_range(tab, "100", "1100")
  expect problem_in(tab) == "The height that it fits up to has to be from 25 to 230 cm."
  set_range(tab, "110", "100")
  expect problem_in(tab) == "It has to fit up to a greater height than it fits from."
  set_range(tab, "200", "210")
  expect tab.texts(css(".service"))[8].starts_with("It stays in the attic.")
}

test "a range can't end where it starts, and a coat with no name is called by its color and style" {
  tab = open_with(family_of([ivy()], [parka()]))
  tab.click("Edit Navy parka")
  tab.type("Name", "  ")
  tab.click("Plum")
  tab.type("Fits up to (cm)", "118")
  tab.click("Save")
  expect problem_in(tab) == "It has to fit up to a greater height than it fits from."
  tab.type("Fits up to (cm)", "136,5")
  tab.click("Save")
  expect tab.texts(css(".coat-card header :is(h3, small)")) == ["Plum parka", "Fits 118–136.5 cm"]
}

test "an owner gives up a coat that still fits, if that clothes another cousin" {
  tab = open_tab("/")

  // The new coat is too big for Dev, but Cleo can move up to it and pass him her peacoat.
  tab.click("Add a coat")
  tab.type("Name", "Big red")
  set_range(tab, "124", "134")
  expect tab.texts(css(".wearers .coat-button"))[2..4]
    == ["Big red new this winter", "Navy peacoat from Cleo"]
}

test "a coat can be changed, and removed while it's being followed" {
  tab = open_tab("/")
  tab.click("Edit Forest parka")
  set_range(tab, "104", "119")
  expect tab.texts(css(".wearers .coat-button"))[3] == "Forest parka kept on"
  tab.click("Forest parka kept on")
  tab.click("Edit Forest parka")
  tab.click("Remove")
  expect tab.count(css(".coat-card")) == 7 and tab.count(css(".dimmed")) == 0
}

test "a new coat isn't followed in place of one that was removed" {
  tab = open_tab("/")
  tab.click("Teal duffle kept on")
  tab.click("Edit Teal duffle")
  tab.click("Remove")
  tab.click("Add a coat")
  set_range(tab, "110", "125")
  expect tab.count(css(".dimmed")) == 0
}
