// A test's clock starts on 1 March 2027, so the coming winter is 2027–28.
import json
import test_tabs { BrowserTab, css, open_blank_tab }
import ./rules/child { Child }
import ./rules/coat { Coat }
import ./rules/family { Family }
import ./rules/model
import ./rules/season

// Nothing glides in this tab, so a test needn't wait for the drawings.
pub fn open_still() -> BrowserTab {
  tab = open_blank_tab()
  tab.set_reduced_motion(true)
  tab.visit("/")
  tab
}

pub fn open_with(family: Family) -> BrowserTab { open_with_text(json.encode(family)) }

pub fn open_with_text(saved: Str) -> BrowserTab {
  tab = open_blank_tab()
  tab.store(:local, "coat-and-cousins", saved)
  tab.visit("/")
  tab
}

pub fn open_copy(tab: BrowserTab, contents: [u8]) {
  tab.add_file("copy.json", "application/json", contents)
  tab.type(css("input[type=file]"), "copy.json")
}

// Returns the numbers in an attribute, such as a transform or a path.
pub fn numbers_in(tab: BrowserTab, selector: Str, attribute: Str) -> List<F64> {
  var text = tab.attribute(css(selector), attribute) else panic("there's no such attribute")
  for separator in ["(", ")", ",", "M", "L", "H", "C", "z"] { text = text.replace(separator, " ") }
  text.words().list().filter_map(word => word.to_float())
}

pub fn problem_in(tab: BrowserTab) -> Text { tab.texts(css("dialog [role=alert]")).join("") }

pub fn cousin_names(tab: BrowserTab) -> List<Text> { tab.texts(css(".cousin-card h3")) }

// The lines on a coat's card. The first coat is number 1.
pub fn turns_on(tab: BrowserTab, card: Int) -> List<Text> {
  tab.texts(css(".coat-card:nth-child({card}) .turns li"))
}

pub fn notes_on(tab: BrowserTab, card: Int) -> List<Text> {
  tab.texts(css(".coat-card:nth-child({card}) .notes li"))
}

// What the card of a coat that's never worn should say, going by the model.
pub fn unworn_line(children: [Child], unworn: Coat) -> Text {
  if model.is_gone(unworn, 2050) { return "Nobody wears it before it’s gone." }
  var back_in = unworn.first_winter
  for year in 2000..2050 {
    if model.is_gone(unworn, year) { back_in = year + 1 }
    if children.any(child => model.fits(child, unworn, year)) {
      return "It stays in the attic as a spare. Whoever it fits has another coat."
    }
  }

  from = season.label(back_in)
  "It stays in the attic. From {from} on, it fits no child for a whole winter."
}
