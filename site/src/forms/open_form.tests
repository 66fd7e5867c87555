// What holds of every form while it's open.
import test_tabs { BrowserTab, css }
import ../page_helpers { change_meanwhile, has_open_form, open_with, problem_in, store, stored }
import ../rules/child { Profile }
import ../rules/coat { Coat }
import ../rules/family { Change, Family }
import ../rules/helpers { cm, day, family_of, ivy, kit, mark, parka }

with test_tabs

test "Escape closes any form, and saves nothing" {
  family = family_of([ivy()], [parka()])
  tab = open_with(family)
  for (opener, field) in [
    ("Heights of Ivy", some("Height (cm)")),
    ("Measure everyone", some("Ivy")),
    ("Edit Ivy", some("Name")),
    ("Edit Navy parka", some("Name")),
    ("Where are the coats?", none),
  ] {
    tab.click(opener)
    if field is some(name) { tab.type(name, "125") } else { tab.click("The guesses are right") }
    expect has_open_form(tab)
    tab.press("escape")
    expect not has_open_form(tab) and stored(tab) == family
    expect tab.is_disabled("Undo the last change")
  }
}

test "a form opens with no refusal left over from the last one" {
  tab = open_with(family_of([ivy()], [parka()]))
  tab.click("Add a cousin")
  tab.click("Save")
  expect problem_in(tab) == "Give this cousin a name."
  tab.click("Cancel")
  tab.click(each("Add a cousin", "Edit Navy parka", "Measure everyone", "Where are the coats?"))
  expect has_open_form(tab) and problem_in(tab) == ""
}

// A form can stay open while another tab changes the family. The rest of these tests pair each
// thing that a form can do with each kind of change.

// Ivy and the parka have the highest ids, so a newcomer would be given theirs.
fn at_first() -> Family { family_of([kit(), ivy()], [parka()]) }

type Act = rename_ivy | remove_ivy | measure_ivy | give_ivy_a_coat | rename_parka | remove_parka

type Meanwhile =
  | unit_switched
  | others_added
  | ivy_measured
  | ivy_corrected
  | ivy_removed
  | ivy_replaced
  | parka_corrected
  | parka_removed
  | parka_replaced

// Fills in a form, and returns the button that finishes it, with the change that's meant.
fn begin(tab: BrowserTab, act: Act) -> (Text, Change) {
  match act {
    :rename_ivy | :remove_ivy => {
      tab.click("Edit Ivy")
      if act == :remove_ivy { return ("Remove", :remove_child(2)) }
      tab.type("Name", "Evie")
      ("Save", :edit_child(2, ivy(name: "Evie").profile))
    }
    :measure_ivy => {
      tab.click("Heights of Ivy")
      tab.type("Height (cm)", "89")  // It would pass for a height in inches too.
      ("Add mark", :add_mark(2, mark("2027-03-01", 89)))
    }
    :give_ivy_a_coat => {
      tab.click("Add a coat")
      tab.type("Name", "Gift")
      tab.type("Fits from (cm)", "70")
      tab.type("Fits up to (cm)", "89")
      tab.type("Who has it then", "Ivy")
      tab.click("Red")
      ("Save", :add_coat(Coat { ..helpers.coat(70, 89, 2027, owner: 2), name: "Gift" }))
    }
    :rename_parka | :remove_parka => {
      tab.click("Edit Navy parka")
      if act == :remove_parka { return ("Remove", :remove_coat(1)) }
      tab.type("Name", "Anorak")
      ("Save", :edit_coat(Coat { ..parka(), id: 1, name: "Anorak" }))
    }
  }
}

fn changes_of(meanwhile: Meanwhile) -> List<Change> {
  // Each newcomer differs from the one that it replaces only in name.
  (twin, lookalike) = (ivy(name: "Bea").profile, Coat { ..parka(), name: "Old parka" })
  match meanwhile {
    :unit_switched => [:set_unit(:inches)]
    :others_added => [:add_child(twin), :add_coat(lookalike), :add_mark(1, mark("2026-01-01", 115))]
    :ivy_measured => [:add_mark(2, mark("2026-01-01", 117))]
    :ivy_corrected => [:edit_child(2, Profile { ..ivy().profile, born: day("2019-07-01") })]
    :ivy_removed => [:remove_child(2)]
    :ivy_replaced => [:remove_child(2), :add_child(twin)]
    :parka_corrected => [:edit_coat(Coat { ..parka(), id: 1, high: cm(139) })]
    :parka_removed => [:remove_coat(1)]
    :parka_replaced => [:remove_coat(1), :add_coat(lookalike)]
  }
}

// Whether the person would be acting on something that they hadn't seen.
fn clashes(act: Act, meanwhile: Meanwhile) -> Bool {
  is_about_parka = act is :rename_parka | :remove_parka
  match meanwhile {
    :unit_switched | :others_added => false
    :ivy_measured => act == :remove_ivy
    :ivy_corrected | :ivy_removed | :ivy_replaced => not is_about_parka
    :parka_corrected | :parka_removed | :parka_replaced => is_about_parka
  }
}

// The form does just what was meant and keeps the other tab's work, or else says why it can't.
fn expect_nothing_lost(act: Act, meanwhile: Meanwhile) {
  tab = open_with(at_first())
  (button, meant) = begin(tab, act)
  var family = change_meanwhile(tab, changes_of(meanwhile))
  tab.click(button)

  if not clashes(act, meanwhile) { family.apply(meant) }
  expect stored(tab) == family
  expect tab.has_text(css("body"), "That cousin or coat has") == clashes(act, meanwhile)
}

test "a cousin's or a coat's form loses nothing that was done meanwhile" {
  set_time_limit(120s)
  expect_nothing_lost(each(Act.all.filter(act => act != :measure_ivy)), each(Meanwhile.all))
}

// This form's table needs Chromium, which would slow the others down.
test "nor does the form for heights" {
  set_time_limit(120s)
  expect_nothing_lost(:measure_ivy, each(Meanwhile.all))
}

test "the form for heights says at once that it's out of date, and Done then closes it" {
  tab = open_with(at_first())
  _ = begin(tab, :measure_ivy)
  store(tab, Family())
  expect problem_in(tab).starts_with("That cousin or coat has changed")
  tab.click("Done")
  expect not has_open_form(tab)
}
