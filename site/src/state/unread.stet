// Saved text that couldn't be read as a family. It's kept until the person discards it.
import browser
import json
import storage
import widgets/dialog
import ../rules/family { Family }
import ./saved { family_key }

// Before a slot saves over such a text, it sets it aside under this key. Any later ones go under
// the same key with ".2", ".3" and so on.
const aside_key: Text = "{family_key}.unread"

var latest = find_latest()

live other_tabs = storage.watch(family_key, on.outside_change: look_again())

pub live is_waiting = @latest is not none

pub fn download() {
  look_again()
  Files.download(File([@latest else return], "coats-and-cousins-unread.txt"))
}

pub action discard() {
  skip if running

  asked_about = copy @latest
  is_agreed = await dialog.confirm(
    "Discard what couldn’t be read?",
    detail: "This can’t be undone. The family that you see now stays as it is.",
    accept: "Discard",
    is_destructive: true,
  )

  if is_agreed and find_latest() == asked_about { erase() }
  look_again()
}

// This comes before each save. The slot would skip a text that it had set aside once before, which
// would leave some other one looking like the latest.
pub fn set_aside() {
  if unread_in_place() is some(text) and last_set_aside() != text {
    // If there's no room for it, the slot has none either, and doesn't save over it.
    _ = Storage.set(:local, key_of((aside_numbers().max() else 0) + 1), text)
  }

  look_again()
}

pub fn erase() {
  for number in aside_numbers() { _ = Storage.set(:local, key_of(number), none) }
  if unread_in_place() is not none { saved.save_afresh() }
}

fn look_again() { @latest = find_latest() }

fn find_latest() -> Text? { unread_in_place() else last_set_aside() }

fn unread_in_place() -> Text? {
  text = try Storage.get(:local, family_key)
  if json.try_decode<Family>(text) is none { text } else { none }
}

fn last_set_aside() -> Text? { Storage.get(:local, key_of(try aside_numbers().max())) }

fn aside_numbers() -> List<Int> {
  Storage.keys(:local).filter_map(key => {
    if key == aside_key { 1 } else { (try key.strip_prefix("{aside_key}.")).to_int() }
  })
}

fn key_of(number: Int) -> Text {
  if number == 1 { aside_key } else { "{aside_key}.{number}" }
}
