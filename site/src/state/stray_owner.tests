// A copy that was edited by hand can give a coat to an id that no cousin has.
import json
import test_tabs { BrowserTab, open_tab }
import ../page_helpers { add_girl, open_copy, open_with_text, problem_in, turns_on }
import ../rules/helpers { duffle, family_of, ivy }

with test_tabs

fn open_stray(is_from_file: Bool) -> BrowserTab {
  sound = json.encode(family_of([ivy()], [duffle(owner: 1)]))
  text = sound.replace(`"owner":1`, `"owner":2`)
  expect text != sound
  if not is_from_file { return open_with_text(text) }
  tab = open_tab("/")
  open_copy(tab, text)
  tab
}

test "a coat whose owner isn't in the family is for whoever it fits, and can be saved" {
  tab = open_stray(each(true, false))
  tab.click("Edit Red duffle")
  expect tab.value("Who has it then") == ""
  tab.click("Save")
  expect problem_in(tab) == "" and not tab.is_visible("Who has it then")
}

test "a cousin who's added later doesn't become its owner" {
  tab = open_stray(each(true, false))
  add_girl(tab, "Jo", "2019-09-01", "119")
  expect turns_on(tab, 1) == ["Ivy 2026–27", "Jo 2027–28"]
  tab.reload()
  expect turns_on(tab, 1) == ["Ivy 2026–27", "Jo 2027–28"]
}
