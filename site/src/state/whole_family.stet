// Saving the whole family to a file, and replacing it with another.
import browser
import json
import widgets/dialog
import widgets/toasts
import ../rules/example { example_family }
import ../rules/family { Family }
import ./playhead
import ./saved

var example = example_family()

pub live is_example =
  saved.family.children == @example.children and saved.family.coats == @example.coats

// A browser may have saved the example before it had notes.
pub live is_made_up = @is_example
  or saved.family.children == @example.children
    and saved.family.coats == @example.coats.map(coat => coat.details())

pub live is_empty = saved.family.children.is_empty() and saved.family.coats.is_empty()

pub fn download() {
  Files.download(File([json.encode(saved.family)], "coats-and-cousins.json"))
}

pub action open_file(file: File) {
  queue if running

  text = await Files.read_text(file) else ""
  if json.try_decode<Family>(text) is some(family) {
    await switch_to(family, "Open this copy?")
  } else {
    toasts.show("That file isn’t a copy from this page, so nothing has changed.", kind: :error)
  }
}

pub action start_afresh() {
  skip if running

  await switch_to(in_current_unit(Family()), "Start afresh?")
}

pub action show_example() {
  skip if running

  await switch_to(in_current_unit(@example), "Show the example?")
}

// Undo doesn't outlast the tab, so it asks before it replaces anything that the person entered.
fn switch_to(family: Family, question: Str) {
  if not (@is_made_up or @is_empty) {
    detail =
      "This replaces your cousins, their heights and your coats. To keep them, save a copy first."
    if not await dialog.confirm(
      question,
      detail: detail,
      accept: "Replace them",
      is_destructive: true,
    ) {
      return
    }
  }

  saved.replace_with(family)
  playhead.go_to_year(saved.this_winter)
  Window.scroll_to("top")
}

fn in_current_unit(take family: Family) -> Family {
  family.apply(:set_unit(saved.unit)) catch _ { panic("a unit is never refused") }
  family
}
