import test_tabs { BrowserTab, css, open_tab }
import ../page_helpers { cousin_names, open_with, problem_in }
import ../rules/helpers { family_of, ivy }

with test_tabs

fn remove_cousin(tab: BrowserTab, name: Str) {
  tab.click("Edit {name}")
  tab.click("Remove")
}

fn rename(tab: BrowserTab, name: Str, new_name: Str) {
  tab.click("Edit {name}")
  tab.type("Name", new_name)
  tab.click("Save")
}

test "a removal can be undone from its notice, and then redone" {
  tab = open_tab("/")
  remove_cousin(tab, "Ben")
  remove_cousin(tab, "Ada")
  tab.click("Undo")
  expect cousin_names(tab) == ["Ada", "Cleo", "Dev", "Effie"]
  tab.click("Redo")
  expect cousin_names(tab) == ["Cleo", "Dev", "Effie"]
  tab.click("Undo the last change")
  tab.click("Undo the last change")
  expect cousin_names(tab).size == 5 and tab.is_disabled("Undo the last change")
}

test "a notice's Undo goes once there's a later change" {
  tab = open_tab("/")
  remove_cousin(tab, "Ben")
  expect tab.is_visible("Removed Ben.")
  rename(tab, "Ada", "Addie")
  expect not tab.is_visible("Removed Ben.")
}

test "Undo goes back a hundred changes, and a reload leaves nothing to redo" {
  tab = open_with(family_of([ivy()], []))
  for change in 0..101 {
    tab.click(if change % 2 == 0 { "Inches" } else { "Centimeters" })
  }

  for _ in 0..100 {
    expect not tab.is_disabled("Undo the last change")
    tab.click("Undo the last change")
  }

  expect tab.is_disabled("Undo the last change") and not tab.is_disabled("Redo")
  expect tab.texts(css(".latest strong")) == ["47.24 in"]
  tab.reload()
  expect tab.texts(css(".latest strong")) == ["47.24 in"] and tab.is_disabled("Redo")
}

test "two tabs keep each other's changes, and neither can undo over the other's" {
  (first, second) = (open_tab("/"), open_tab("/"))
  rename(first, "Ada", "Addie")
  first.click("Edit Ben")
  remove_cousin(second, "Ben")
  first.click("Save")
  expect problem_in(first) == "That cousin or coat has been removed in another tab."
  first.click("Cancel")
  expect cousin_names(first) == ["Addie", "Cleo", "Dev", "Effie"]
  expect first.is_disabled("Undo the last change")
}

test "a form that was left open doesn't put back a birthday that another tab has corrected" {
  (first, second) = (open_tab("/"), open_tab("/"))
  first.click("Edit Ada")
  second.click("Edit Ada")
  second.type("Birthday", "2016-01-12")
  second.click("Save")
  first.type("Name", "Addie")
  first.click("Save")
  expect second.texts(css(".cousin-card header small"))[0] == "Jan 12, 2016 · age 11"
}

test "a form that was left open doesn't overwrite or remove someone in a newer family" {
  (first, second) = (open_tab("/"), open_tab("/"))
  first.click("Edit Ada")
  second.click("Start my own family")
  second.click("Add the first cousin")
  second.type("Name", "Ivy")
  second.type("Birthday", "2022-01-01")
  second.click("Save")
  first.click(each("Save", "Remove"))
  expect cousin_names(first) == ["Ivy"]
}

test "a height that was typed in centimeters isn't saved as inches" {
  (first, second) = (open_tab("/"), open_tab("/"))
  first.click("Heights of Effie")
  first.type("Height (cm)", "89")
  second.click("Inches")
  first.click("Done")
  second.click("Centimeters")
  expect second.texts(css(".latest strong"))[4] == "89 cm"
}

test "an open form doesn't take a coat from an owner whom Undo has brought back" {
  tab = open_tab("/")
  remove_cousin(tab, "Dev")
  tab.click("Edit Sky anorak")
  tab.click("Undo")
  tab.click("Save")
  tab.reload()
  tab.click("Edit Sky anorak")
  expect tab.value("Who has it then") == "4"
}
