// Every form goes by the true day, and the rest of the page catches up within a minute.
import clock { FakeClock }
import test_tabs { BrowserTab, css, wait }
import time
import ../page_helpers { open_with, problem_in, storage_key }
import ../rules/helpers { family_of, ivy, parka }

with test_tabs
with Clock = FakeClock()

// A page takes the test's clock only as it loads, so jumps are left to test/clock_jumps.py.
fn open_just_before_midnight(eve: Str) -> BrowserTab {
  Clock.ms = time.parse("{eve}T23:59:57Z")?.ms() else panic("not a date")
  open_with(family_of([ivy()], [parka()]))
}

test "a form that's open at midnight keeps its day, and takes the new one" {
  tab = open_just_before_midnight("2027-03-01")
  tab.click("Heights of Ivy")
  wait(6s)
  expect tab.value("Measured on") == "2027-03-01"
  tab.type("Height (cm)", "125")
  tab.type("Measured on", "2027-03-03")
  tab.click("Add mark")
  expect problem_in(tab) == "The date can’t be in the future."
  tab.type("Measured on", "2027-03-02")
  tab.click("Add mark")
  expect problem_in(tab) == "" and tab.texts(css(".latest")) == ["125 cm on Mar 2, 2027"]
}

// Each has a day, the next one, and the winter that's then coming. The last ends a winter.
const nights: List<(Text, Text, Text)> = [
  ("2027-12-31", "2028-01-01", "2027"), ("2028-02-29", "2028-03-01", "2028"),
]

test "every form starts at the true day or winter" {
  (eve, today, this_winter) = each(nights)
  (button, field, expected) = each(
    ("Measure everyone", "Measured on", today),
    ("Heights of Ivy", "Measured on", today),
    ("Add a coat", "First winter", this_winter),
  )

  tab = open_just_before_midnight(eve)
  wait(6s)
  tab.click(button)
  expect tab.value(field) == expected
}

test "every form refuses a day just until it has come" {
  set_time_limit(120s)
  (eve, today, _) = each(nights)
  (button, first_field, date_field) = each(
    ("Measure everyone", "Ivy", "Measured on"),
    ("Heights of Ivy", "Height (cm)", "Measured on"),
    ("Add a cousin", "Name", "Birthday"),
  )

  tab = open_just_before_midnight(eve)
  tab.click(button)
  tab.type(first_field, "125")
  tab.type(date_field, today)
  tab.press_in(first_field, "enter")
  expect problem_in(tab).ends_with("can’t be in the future.")
  wait(6s)
  tab.press_in(first_field, "enter")
  expect problem_in(tab) == "" and tab.stored(:local, storage_key)?.contains(today) == true
}

test "a page that's left open as a winter ends stays on that winter, and offers the next" {
  tab = open_just_before_midnight("2028-02-29")
  expect tab.texts(css(".winter header > *")) == ["Winter 2027–28", "This winter"]
  wait(65s)
  expect tab.texts(css(".winter header > *")) == ["Winter 2027–28", "Back to now"]
  tab.click("Back to now")
  expect tab.texts(css(".winter header > *")) == ["Winter 2028–29", "This winter"]
}
