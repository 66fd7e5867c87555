// Every form scrolls to its refusal, however small the screen is.
import test_tabs { BrowserTab, css, wait }
import ../page_helpers { open_with, problem_in, store }
import ../rules/family { Family }
import ../rules/helpers { duffle, family_of, ivy }

with test_tabs

// Ivy has seven younger cousins, and there are eight coats.
fn eight_cousins() -> Family {
  family_of(
    [ivy()] + List.filled_by(7, at => helpers.girl("{2020 + at}-01-01")),
    List.filled(8, duffle()),
  )
}

// All of it is inside both the window and the form, and no notice covers it.
fn expect_refusal_in_sight(tab: BrowserTab, window_height: Int) {
  wait(1s)
  (refusal, form) = (tab.bounding_box(css("dialog .alert")), tab.bounding_box(css("dialog")))
  expect max(form.y, 0.0) <= refusal.y
  expect refusal.y + refusal.height <= min(form.y + form.height, F64(window_height))
  if tab.count(css("[data-kind]")) > 0 {
    expect not tab.bounding_box(css("[data-kind]")).overlaps(refusal)
  }
}

test "on a phone, a refusal after Enter comes into sight, and does so again" {
  set_time_limit(120s)
  (width, height, button, field, typed, problem) = each(
    (390, 664, "Measure everyone", "Ivy", "12", "Ivy’s height has to be from 25 to 230 cm."),
    (390, 664, "Add a cousin", "Name", "Kit", "The birthday is missing."),
    (360, 640, "Add a coat", "Name", "Mac", "The height that it fits from has to be a number"),
  )

  tab = open_with(eight_cousins())
  tab.resize(width, height)
  tab.click(button)
  tab.type(field, typed)
  for _ in 0..2 {
    tab.press("enter")
    expect problem_in(tab).starts_with(problem) and tab.is_focused(field)
    expect_refusal_in_sight(tab, height)
    tab.scroll_by(css("dialog .alert"), 0.0, -2000.0)
    wait(1s)
    expect tab.bounding_box(css("dialog h2")).y > 0.0
  }
}

// Each has the button that opens a form, a field if Enter can send it, and a button that sends it.
const forms: List<(Text, Text?, Text)> = [
  ("Add a cousin", "Name", "Save"),
  ("Edit Ivy", "Name", "Save"),
  ("Add a coat", "Name", "Save"),
  ("Heights of Ivy", "Height (cm)", "Add mark"),
  ("Heights of Ivy", "Height (cm)", "Done"),
  ("Measure everyone", "Ivy", "Save"),
  ("Where are the coats?", none, "Save"),
]

test "in every form the whole refusal is in sight each time, even with a notice showing" {
  set_time_limit(120s)
  (opener, field, button) = each(forms)
  (width, height) = each((320, 568), (664, 340))
  tab = open_with(eight_cousins())
  tab.resize(width, height)
  tab.click(css(".coat-card:last-child .edit"))
  tab.click("Remove")
  expect tab.count(css("[data-kind]")) == 1
  tab.click(opener)
  if field is some(name) {
    tab.type(name, if name == "Name" { " " } else { "12" })
    tab.press("enter")
    expect_refusal_in_sight(tab, height)
  } else {
    tab.press_in("The guesses are right", "space")
    store(tab, Family())
  }

  // The keyboard can press a button that a notice covers.
  for _ in 0..2 {
    tab.focus(css("dialog footer button:last-child"))
    tab.press_in(button, "space")
    expect_refusal_in_sight(tab, height)
  }
}

test "the word that the form for heights is out of date is in sight when a mark is refused for that" {
  tab = open_with(eight_cousins())
  tab.resize(320, 300)
  tab.click("Heights of Ivy")
  tab.type("Height (cm)", "125")
  store(tab, Family())
  tab.press("enter")
  expect_refusal_in_sight(tab, 300)
}
