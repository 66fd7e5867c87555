import test_tabs { BrowserTab, open_tab }
import ../page_helpers { cousin_names, problem_in }

with test_tabs

fn remove_cousin(tab: BrowserTab, name: Str) {
  tab.click("Edit {name}")
  tab.click("Remove")
}

fn rename(tab: BrowserTab, name: Str, new_name: Str) {
  tab.click("Edit {name}")
  tab.type("Name", new_name)
  tab.click("Save")
}

test "a removal can be undone from its notice, and then redone" {
  tab = open_tab("/")
  remove_cousin(tab, "Ben")
  remove_cousin(tab, "Ada")
  tab.click("Undo")
  expect cousin_names(tab) == ["Ada", "Cleo", "Dev", "Effie"]
  tab.click("Redo")
  expect cousin_names(tab) == ["Cleo", "Dev", "Effie"]
  tab.click("Undo the last change")
  tab.click("Undo the last change")
  expect cousin_names(tab).size == 5 and tab.is_disabled("Undo the last change")
}

test "a notice's Undo goes once there's a later change" {
  tab = open_tab("/")
  remove_cousin(tab, "Ben")
  expect tab.is_visible("Removed Ben.")
  rename(tab, "Ada", "Addie")
  expect not tab.is_visible("Removed Ben.")
}

test "two tabs keep each other's changes, and neither can undo over the other's" {
  (first, second) = (open_tab("/"), open_tab("/"))
  rename(first, "Ada", "Addie")
  first.click("Edit Ben")
  remove_cousin(second, "Ben")
  first.click("Save")
  expect problem_in(first) == "That cousin or coat has been removed in another tab."
  first.click("Cancel")
  expect cousin_names(first) == ["Addie", "Cleo", "Dev", "Effie"]
  expect first.is_disabled("Undo the last change")
}
