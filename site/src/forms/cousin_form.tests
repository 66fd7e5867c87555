import test_tabs { css, open_tab }
import ../page_helpers { cousin_names, problem_in }

with test_tabs

test "a new cousin takes their place by age, and is still there after a reload" {
  tab = open_tab("/")
  tab.click("Add a cousin")
  tab.type("Name", "  Zoë ")
  tab.type("Birthday", "2019-01-05")
  tab.click("Save")
  expect tab.is_visible("Zoë’s heights")
  tab.reload()
  expect cousin_names(tab) == ["Ada", "Ben", "Zoë", "Cleo", "Dev", "Effie"]
  expect tab.texts(css(".cousin-card header small"))[2] == "Jan 5, 2019 · age 8"
}

test "a cousin needs a name and a likely birthday" {
  tab = open_tab("/")
  tab.click("Add a cousin")
  tab.click("Save")
  expect problem_in(tab) == "Give this cousin a name."
  tab.type("Name", "Zoë")
  tab.click("Save")
  expect problem_in(tab) == "The birthday is missing."
  tab.type("Birthday", "2027-03-02")
  tab.click("Save")
  expect problem_in(tab) == "The birthday can’t be in the future."
  tab.type("Birthday", "1019-03-01")
  tab.click("Save")
  expect problem_in(tab) == "The birthday is too long ago. Check its year."
  tab.click("Cancel")
  expect cousin_names(tab).size == 5 and tab.is_disabled("Undo the last change")
  tab.click("Add a cousin")
  expect tab.value("Name") == ""
}

test "an edit keeps what wasn't touched, and can't move a birthday past a mark" {
  tab = open_tab("/")
  tab.click("Edit Ada")
  tab.click("Save")
  expect tab.is_disabled("Undo the last change")
  tab.click("Edit Ada")
  tab.type("Birthday", "2017-04-13")
  tab.click("Save")
  expect problem_in(tab).starts_with("Ada has a height from before that birthday.")
  tab.type("Birthday", "2016-04-12")
  tab.type("Name", "Addie")
  tab.click("Blond hair")
  tab.click("Save")
  tab.click("Edit Addie")
  expect tab.is_checked("Blond hair") and tab.is_checked("Pink") and tab.value("Hair") == "braids"
}
