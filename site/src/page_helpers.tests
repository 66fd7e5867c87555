// A test's clock starts on 1 March 2027, so the coming winter is 2027–28.
import json
import test_tabs { BrowserTab, css, open_blank_tab }
import ./rules/child { Child }
import ./rules/coat { Coat }
import ./rules/family { Change, Family }
import ./rules/model
import ./rules/request { Request, carry_out }
import ./rules/season

// It isn't taken from the page's code, since people's families are saved under this very key.
pub const storage_key = "coat-and-cousins"

// Nothing glides in this tab, so a test needn't wait for the drawings.
pub fn open_still() -> BrowserTab {
  tab = open_blank_tab()
  tab.set_reduced_motion(true)
  tab.visit("/")
  tab
}

pub fn open_with(family: Family) -> BrowserTab { open_with_text(json.encode(family)) }

pub fn open_with_text(saved: Str) -> BrowserTab {
  tab = open_blank_tab()
  tab.store(:local, storage_key, saved)
  tab.visit("/")
  tab
}

pub fn open_copy(tab: BrowserTab, contents: [u8]) {
  tab.add_file("copy.json", "application/json", contents)
  tab.type(css("input[type=file]"), "copy.json")
}

// Returns the saved family, whose text has to be just as the page would write it.
pub fn stored(tab: BrowserTab) -> Family {
  text = tab.stored(:local, storage_key) else panic("nothing is saved")
  family = json.decode<Family>(text)
  expect json.encode(family) == text
  family
}

// Saves a family as another tab would.
pub fn store(tab: BrowserTab, family: Family, is_heard: Bool = true) {
  tab.store(:local, storage_key, json.encode(family), is_heard: is_heard)
}

// Another tab asks for these, of the saved family. It returns the family that they leave.
pub fn ask_meanwhile(tab: BrowserTab, requests: [Request], is_heard: Bool = true) -> Family {
  var family = stored(tab)
  for request in requests { carry_out(request, edit family, copy family) }
  store(tab, family, is_heard: is_heard)
  family
}

pub fn change_meanwhile(tab: BrowserTab, changes: [Change], is_heard: Bool = true) -> Family {
  ask_meanwhile(tab, changes.map(change => Request.change(change)), is_heard: is_heard)
}

// Enters a girl through the forms, with her height on 1 June 2026.
pub fn add_girl(
  tab: BrowserTab,
  name: Str,
  born: Str,
  height: Str,
  by_button: Str = "Add a cousin",
) {
  tab.click(by_button)
  tab.type("Name", name)
  tab.type("Birthday", born)
  tab.type("Grows like This picks the growth curve that their estimates follow.", "A girl")
  tab.click("Save")
  tab.type("Measured on", "2026-06-01")
  tab.type("Height (cm)", height)
  tab.click("Done")
}

// Returns the numbers in an attribute, such as a transform or a path.
pub fn numbers_in(tab: BrowserTab, selector: Str, attribute: Str) -> List<F64> {
  var text = tab.attribute(css(selector), attribute) else panic("there's no such attribute")
  for separator in ["(", ")", ",", "M", "L", "H", "C", "z"] { text = text.replace(separator, " ") }
  text.words().list().filter_map(word => word.to_float())
}

pub fn problem_in(tab: BrowserTab) -> Text { tab.texts(css("dialog [role=alert]")).join("") }

pub fn has_open_form(tab: BrowserTab) -> Bool { tab.count(css("dialog")) > 0 }

pub fn cousin_names(tab: BrowserTab) -> List<Text> { tab.texts(css(".cousin-card h3")) }

// The lines on a coat's card. The first coat is number 1.
pub fn turns_on(tab: BrowserTab, card: Int) -> List<Text> {
  tab.texts(css(".coat-card:nth-child({card}) .turns li"))
}

pub fn notes_on(tab: BrowserTab, card: Int) -> List<Text> {
  tab.texts(css(".coat-card:nth-child({card}) .notes li"))
}

// What the card of a coat that's never worn should say, going by the model.
pub fn unworn_line(children: [Child], unworn: Coat) -> Text {
  if model.is_gone(unworn, 2050) { return "Nobody wears it before it’s gone." }
  var back_in = unworn.first_winter
  for year in 2000..2050 {
    if model.is_gone(unworn, year) { back_in = year + 1 }
    if children.any(child => model.fits(child, unworn, year)) {
      return "It stays in the attic as a spare. Whoever it fits has another coat."
    }
  }

  from = season.label(back_in)
  "It stays in the attic. From {from} on, it fits no child for a whole winter."
}
