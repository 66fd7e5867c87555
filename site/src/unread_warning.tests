import json
import test_tabs { BrowserTab, css }
import ./page_helpers { cousin_names, open_with_text }
import ./rules/helpers { duffle, family_of, ivy, jo }

with test_tabs

fn is_warning(tab: BrowserTab) -> Bool { tab.count(css(".alert.warning")) == 1 }

fn rescued(tab: BrowserTab) -> Text? {
  count = tab.downloads().size
  tab.click("Save what was there")
  tab.downloads()[count].body.utf8()
}

test "a family that can't be read can be downloaded until it's discarded" {
  whole = json.encode(family_of([jo(), ivy()], [duffle()]))
  cut = whole[..whole.size - 1]
  tab = open_with_text(cut)
  expect is_warning(tab)
  tab.click("Inches")
  tab.click("Start my own family")
  tab.click("Add the first cousin")
  tab.type("Name", "Kit")
  tab.type("Birthday", "2020-01-01")
  tab.click("Save")
  tab.reload()
  expect is_warning(tab) and rescued(tab) == cut
  tab.click("Discard it")
  tab.click("Cancel")
  expect is_warning(tab)
  tab.click("Discard it")
  tab.click("Discard")
  expect not is_warning(tab)
  tab.reload()
  expect not is_warning(tab) and cousin_names(tab) == ["Kit"]
}
