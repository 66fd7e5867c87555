// What every form has in common.
import clock { FakeClock }
import test_tabs { BrowserTab, css, wait }
import time
import ../page_helpers { open_with, problem_in }
import ../rules/helpers { family_of, ivy }

with test_tabs
with Clock = FakeClock()

// A page takes the test's clock only as it loads, so jumps are left to test/clock_jumps.py.
fn open_just_before_midnight(eve: Str) -> BrowserTab {
  Clock.ms = time.parse("{eve}T23:59:57Z")?.ms() else panic("not a date")
  open_with(family_of([ivy()], []))
}

test "a form that's open at midnight keeps its day, and takes the new one" {
  tab = open_just_before_midnight("2027-03-01")
  tab.click("Heights of Ivy")
  wait(6s)
  expect tab.value("Measured on") == "2027-03-01"
  tab.type("Height (cm)", "125")
  tab.type("Measured on", "2027-03-03")
  tab.click("Add mark")
  expect problem_in(tab) == "The date can’t be in the future."
  tab.type("Measured on", "2027-03-02")
  tab.click("Add mark")
  expect problem_in(tab) == "" and tab.texts(css(".latest")) == ["125 cm on Mar 2, 2027"]
}
