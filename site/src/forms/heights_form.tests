import test_tabs { BrowserTab, css, open_tab }
import ../page_helpers { has_open_form, problem_in }

with test_tabs

fn add(tab: BrowserTab, date: Str, height: Str) {
  tab.type("Measured on", date)
  tab.type("Height (cm)", height)
  tab.click("Add mark")
}

fn heights(tab: BrowserTab) -> List<Text> { tab.texts(css("dialog td strong")) }

test "a mark is listed just as it was typed, newest first" {
  tab = open_tab("/")
  tab.click("Heights of Effie")
  add(tab, "2026-02-20", "80.25")
  expect heights(tab) == ["90 cm", "86 cm", "80.25 cm", "74.5 cm"]
  expect tab.texts(css("dialog td"))[6] == "Feb 20, 2026 at 1 yr 6 mo"
  expect tab.value("Height (cm)") == ""
  tab.click("Remove the mark of Aug 15, 2026")
  expect heights(tab) == ["90 cm", "80.25 cm", "74.5 cm"]
  tab.click("Undo")
  expect heights(tab).size == 4
}

test "a mark that can't be right is refused, and alters nothing" {
  tab = open_tab("/")
  tab.click("Heights of Effie")
  add(tab, "2027-01-01", "91")
  expect problem_in(tab) == "That day already has a mark. To correct it, remove it first."
  add(tab, "2024-08-14", "50")
  expect problem_in(tab) == "Effie wasn’t born until Aug 15, 2024."
  add(tab, "2027-03-02", "92")
  expect problem_in(tab) == "The date can’t be in the future."
  add(tab, "2027-03-01", "920")
  expect problem_in(tab) == "The height has to be from 25 to 230 cm."
  expect heights(tab) == ["90 cm", "86 cm", "74.5 cm"]
}

test "Done adds a height that was typed, and stays open for one that isn't a number" {
  tab = open_tab("/")
  tab.click("Heights of Effie")
  tab.type("Height (cm)", "ninety")
  tab.click("Done")
  expect problem_in(tab) == "The height has to be a number, such as 104, 98.25 or 41 1/2."
  tab.type("Height (cm)", "92")
  tab.click("Done")
  expect not has_open_form(tab)
  expect tab.texts(css(".latest"))[4] == "92 cm on Mar 1, 2027"
}

test "a new mark changes who gets a coat" {
  tab = open_tab("/")
  expect tab.texts(css(".summary")) == ["4 of 5 cousins have a coat."]

  // Dev has grown less than was thought, so he gets another winter out of the parka.
  tab.click("Heights of Dev")
  add(tab, "2027-03-01", "111")
  tab.click("Done")
  expect tab.texts(css(".summary")) == ["Everyone has a coat."]
  expect tab.texts(css(".wearers .coat-button"))[3] == "Forest parka kept on"
}

test "a card has the last mark, and an estimate for today" {
  // A typical boy goes from 110 cm at 5 to 114.4 by now, and Dev was 108.5.
  expect open_tab("/").texts(css(".cousin-card:nth-child(4) .latest p"))
    == ["108.5 cm on Jun 8, 2026", "≈ 112.8 cm today"]
}

test "inches typed as centimeters are kept, but pointed out" {
  tab = open_tab("/")
  tab.click("Heights of Effie")
  expect tab.count(css("dialog .warning")) == 0
  add(tab, "2027-03-01", "36")
  expect heights(tab)[0] == "36 cm"
  expect tab.texts(css("dialog .warning")) == ["Unusual for the age"]
}
