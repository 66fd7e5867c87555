import json
import random
import test_tabs { BrowserTab, css, open_tab, wait }
import ./page_helpers { cousin_names, open_copy, open_with, open_with_text, storage_key }
import ./rules/helpers { duffle, family_of, ivy, jo }

with test_tabs

fn is_warning(tab: BrowserTab) -> Bool { tab.count(css(".alert.warning")) == 1 }

fn rescued(tab: BrowserTab) -> Text? {
  count = tab.downloads().size
  tab.click("Save what was there")
  tab.downloads()[count].body.utf8()
}

test "a family that can't be read can be downloaded until it's discarded" {
  whole = json.encode(family_of([jo(), ivy()], [duffle()]))
  cut = whole[..whole.size - 1]
  tab = open_with_text(cut)
  expect is_warning(tab)
  tab.click("Inches")
  tab.click("Start my own family")
  tab.click("Add the first cousin")
  tab.type("Name", "Kit")
  tab.type("Birthday", "2020-01-01")
  tab.click("Save")
  tab.reload()
  expect is_warning(tab) and rescued(tab) == cut
  tab.click("Discard it")
  tab.click("Cancel")
  expect is_warning(tab)
  tab.click("Discard it")
  tab.click("Discard")
  expect not is_warning(tab)
  tab.reload()
  expect not is_warning(tab) and cousin_names(tab) == ["Kit"]
}

type Step =
  | spoil
  | spoil_unheard
  | change
  | change_when_full
  | reload
  | start_afresh
  | open_copy
  | undo
  | decline
  | discard

// There are few of these, so that one often comes back after another.
const unreadable_texts: List<Text> = ["", " \{\"children\": [\r\n\"Zoë 🧥\" ", `{"children": []}`]

fn switch_unit(tab: BrowserTab) {
  tab.click(
    if tab.attribute("Inches", "aria-pressed") == "true" { "Centimeters" } else { "Inches" }
  )
}

fn click_if_offered(tab: BrowserTab, label: Str) {
  if tab.is_visible(label) and not tab.is_disabled(label) { tab.click(label) }
}

fn take_step(tab: BrowserTab, step: Step, text: Str) {
  match step {
    :spoil => tab.store(:local, storage_key, text)
    :spoil_unheard => {
      tab.store(:local, storage_key, text, is_heard: false)
      switch_unit(tab)
    }
    :change => switch_unit(tab)
    :change_when_full => {
      tab.set_storage_full(true)
      switch_unit(tab)
      tab.set_storage_full(false)
    }
    :reload => tab.reload()
    :start_afresh => click_if_offered(tab, "Start afresh")
    :open_copy => open_copy(tab, json.encode(family_of([jo()], [])))
    :undo => click_if_offered(tab, "Undo the last change")
    :decline | :discard => {
      names = cousin_names(tab)
      click_if_offered(tab, "Discard it")
      click_if_offered(tab, if step == :discard { "Discard" } else { "Cancel" })
      expect cousin_names(tab) == names
    }
  }

  click_if_offered(tab, "Replace them")
}

test "whatever two tabs do, both offer the latest unreadable text until it's discarded" {
  set_time_limit(120s)
  var rng = random.new(u32(each(0..12))), latest: Text? = none
  tabs = [open_with(family_of([ivy()], [])), open_tab("/")]
  for _ in 0..20 {
    step = Step.all[rng.below(Step.all.size)]
    text = unreadable_texts[rng.below(unreadable_texts.size)]
    take_step(tabs[rng.below(2)], step, text)
    if step is :spoil | :spoil_unheard { latest = text }
    if step == :discard { latest = none }

    // A browser holds back downloads that come too quickly.
    wait(200ms)
    for tab in tabs {
      expect (step, if is_warning(tab) { rescued(tab) } else { none }) == (step, latest)
    }
  }
}

test "the latest text that an earlier release set aside is offered, and discarding ends them all" {
  tab = open_with(family_of([ivy()], []))
  count = each(1, 2, 10)
  for number in 1..=count {
    suffix = if number == 1 { "" } else { ".{number}" }
    tab.store(:local, "{storage_key}.unread{suffix}", "text {number}")
  }

  tab.reload()
  expect rescued(tab) == "text {count}"
  tab.click("Discard it")
  tab.click("Discard")
  tab.reload()
  expect not is_warning(tab) and cousin_names(tab) == ["Ivy"]
}

test "a text that turns up while the question is open isn't discarded" {
  tab = open_with_text("first")
  tab.click("Discard it")
  tab.store(:local, storage_key, "second", is_heard: each(true, false))
  tab.click("Discard")
  expect rescued(tab) == "second"
}
