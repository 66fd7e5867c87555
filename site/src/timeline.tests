import test_tabs { css, wait }
import ./page_helpers { open_still }

with test_tabs

test "playing goes a winter at a time, stops at the end, and then starts from the first" {
  tab = open_still()
  tab.type("Winter", "2034")
  tab.click("Play")
  expect tab.texts(css("output")) == ["2035–36"]
  wait(10s)
  expect tab.texts(css("output")) == ["2036–37"] and tab.is_disabled("Next winter")
  tab.click("Play")
  expect tab.texts(css("output")) == ["2016–17"] and tab.is_disabled("Previous winter")
  wait(1s)
  tab.click("Pause")
  wait(10s)
  expect tab.texts(css("output")) == ["2017–18"]
}

test "choosing a winter stops the playing" {
  tab = open_still()
  tab.click("Play")
  tab.click("Previous winter")
  wait(10s)
  expect tab.texts(css("output")) == ["2027–28"] and tab.is_visible("Play")
}
