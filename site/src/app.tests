import test_tabs { BrowserTab, css, open_tab, wait }
import time { Date }
import ./page_helpers { add_girl, open_with }
import ./rules/child { Mark, Profile }
import ./rules/coat { Coat }
import ./rules/family { Family }
import ./rules/helpers { set_note }
import ./rules/looks { Color, Cut, Hair, Look }

with test_tabs

test "README.md's example runs as it's shown" {
  tab = open_tab("/")
  tab.click("Start my own family")
  add_girl(tab, "Ivy", "2019-06-01", "120", by_button: "Add the first cousin")
  add_girl(tab, "Jo", "2019-09-01", "119", by_button: "Add another cousin")
  tab.click("Add the first coat")
  tab.type("Name", "Navy parka")
  tab.type("Fits from (cm)", "118")
  tab.type("Fits up to (cm)", "136")
  tab.type("First winter", "2026–27")
  tab.click("Save")
  expect tab.texts(css(".service, .turns li"))
    == ["Could serve 3 winters, on 2 cousins", "Ivy 2026–27 to 2027–28", "Jo 2028–29"]
  tab.type("Winter", "2028")
  expect tab.texts(css(".wearers :is(strong, button)"))
    == ["Ivy", "Needs a coat…", "Jo", "Navy parka from Ivy"]
}

// Sixteen cousins, born half a year apart, compete for thirty coats that overlap.
fn long_named_family() -> Family {
  var family = Family()
  for at in 0..16 {
    born = Date { year: 2016 + at / 2, month: 1 + at % 2 * 6, day: 9 }
    look = Look { color: Color.all[at % 12], hair: Hair.all[at % 5] }
    family.apply(:add_child(Profile { name: "Wilhelmina-Rose {at}", born, look }))
    family.apply(:add_mark(at + 1, Mark {
      date: Date { ..born, year: born.year + 2 },
      height: 860_000,
    }))
  }

  for at in 0..30 {
    low = 600_000 + at / 3 * 110_000
    family.apply(:add_coat(Coat {
      name: "Great-aunt Philippa’s best coat {at}",
      low,
      high: low + 150_000,
      first_winter: 2016 + at / 3,
      first_owner: 1 + at % 3,
      color: Color.all[at % 12],
      cut: Cut.all[at % 4],
    }))

    set_note(edit family, at + 1, 2025, :with_cousin(1 + at % 5))
    set_note(edit family, at + 1, 2026, if at % 4 == 0 { :given_away } else { :attic })
  }

  family
}

test "a big family with long names fits a phone" {
  set_time_limit(120s)
  tab = open_with(long_named_family())
  tab.resize(360, 740)
  expect tab.count(css(".wearers li")) == 16
  expect not tab.overflows_horizontally(css("html"))
  tab.click("Where are the coats?")
  expect not tab.overflows_horizontally(css("dialog, dialog form, dialog li"))
  tab.click("Cancel")
  tab.click("Measure everyone")
  expect not tab.overflows_horizontally(css("dialog, dialog form, dialog li"))
}

test "on a phone, five cousins are measured without scrolling, in fields that show all of a height" {
  tab = open_tab("/")
  tab.resize(360, 740)
  tab.click("Measure everyone")
  tab.type("Ada", "146 1/2")
  wait(1s)
  expect not tab.overflows_horizontally(css(".visit .input input"))
  expect tab.attribute("Ada", "inputmode") == "decimal" and tab.bounding_box("Ada").height >= 44.0
  (day, save) = (tab.bounding_box("Measured on"), tab.bounding_box("Save"))
  expect 0.0 < day.y and save.y + save.height < 740.0
}

test "on a phone, the journeys open at this winter, and a mark's button is in reach" {
  tab = open_tab("/")
  tab.resize(360, 740)
  tab.reload()
  wait(1s)
  present = tab.bounding_box(css(".column.present"))
  expect 0.0 < present.x and present.x + present.width < 360.0
  tab.click("Heights of Ada")
  button = tab.bounding_box("Remove the mark of Jan 1, 2027")
  expect button.x + button.width < 345.0
}

fn on_paper(tab: BrowserTab) {
  tab.resize(700, 1000)
  tab.set_printing(true)
}

test "on paper, the journeys reach the last winter" {
  tab = open_tab("/")
  on_paper(tab)
  last = tab.bounding_box("Visit winter 2036–37")
  expect last.x + last.width < 700.0
}

test "paper can't be scrolled, so every drawing fits on it, even a big family's" {
  set_time_limit(120s)
  tab = if each(false, true) { open_with(long_named_family()) } else { open_tab("/") }
  on_paper(tab)
  expect not tab.overflows_horizontally(css("html, main div, main section"))
}

test "whatever is pressed, the page doesn't break" {
  set_time_limit(120s)
  tab = open_tab("/")
  tab.set_frame_rate(4)
  tab.run_random_steps(150)
}
