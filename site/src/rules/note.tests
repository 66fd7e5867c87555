import json
import ./coat { Coat }
import ./family { Family, NotedTooEarly, Removed }
import ./helpers { duffle, family_of, ivy, jo, kit, parka, set_note }
import ./noting { note_as_seen }
import ./seen { Changed, apply_as_seen }

// The duffle was with Ivy last winter, and is with Jo now.
fn noted_family() -> Family {
  family_of(
    [ivy(), jo()],
    [duffle().noted(2027, :with_cousin(2)).noted(2026, :with_cousin(1)), parka()],
  )
}

fn notes_of(family: Family, coat: Size) -> List<(Int, Whereabouts)> {
  family.coats[coat].notes.map(note => (Int(note.winter), note.whereabouts))
}

test "a coat's notes are in order, and a winter's note can be replaced or removed" {
  var family = noted_family()
  expect notes_of(family, 0) == [(2026, :with_cousin(1)), (2027, :with_cousin(2))]
  set_note(edit family, 1, 2026, :lost)
  expect notes_of(family, 0) == [(2026, :lost), (2027, :with_cousin(2))]
  set_note(edit family, 1, 2027, none)
  expect notes_of(family, 0) == [(2026, :lost)] and notes_of(family, 1).is_empty()
}

// The first row is sound.
fn two_rows(coat: Int, whereabouts: Whereabouts) -> List<SettledNote> {
  [SettledNote { coat: 1, whereabouts: :lost }, SettledNote { coat, whereabouts }]
}

test "no row is taken if any is refused" {
  var family = noted_family()
  family.apply(:edit_coat(Coat { ..parka(), id: 2, first_winter: 2027 }))
  before = copy family
  expect family.set_notes(2026, two_rows(3, :lost)) fails Removed {}
  expect family.set_notes(2026, two_rows(2, :with_cousin(3))) fails Removed {}
  expect family.set_notes(2026, two_rows(2, :attic)) fails NotedTooEarly { winter: 2026 }
  expect family == before
}

test "editing a coat keeps its notes, and can't move its first winter past one" {
  var family = noted_family()
  family.apply(:edit_coat(Coat { ..duffle(), id: 1, name: "Paddington", first_winter: 2020 }))
  expect notes_of(family, 0) == notes_of(noted_family(), 0)
  expect family.apply(:edit_coat(Coat {
    ..duffle(),
    id: 1,
    first_winter: 2027,
  })) fails NotedTooEarly { winter: 2026 }

  set_note(edit family, 1, 2026, none)
  family.apply(:edit_coat(Coat { ..duffle(), id: 1, first_winter: 2027 }))
  expect notes_of(family, 0) == [(2027, :with_cousin(2))]
}

test "a note that names a cousin who was removed is for the attic, and a newcomer doesn't inherit it" {
  var family = noted_family()
  if each(true, false) {
    family.apply(:remove_child(2))
  } else {
    text = json.fill(`{"children": ?, "coats": ?}`, family.children[..1], family.coats)
    family = json.decode<Family>(text)
  }

  family.apply(:add_child(kit().profile))
  expect family.children[1].id == 2
  expect notes_of(family, 0) == [(2026, :with_cousin(1)), (2027, :attic)]
}

test "a saved family isn't read if its notes share a winter, are out of order or come too early" {
  saved = json.encode(noted_family())
  (right, wrong) = each(
    (`"winter":2026`, `"winter":2027`),
    (`"winter":2026`, `"winter":2028`),
    (`"winter":2026`, `"winter":2025`),
  )

  expect json.try_decode<Family>(saved) is not none
  expect saved.contains(right) and json.try_decode<Family>(saved.replace(right, wrong)) is none
}

fn in_attic(coat: Int) -> List<Noting> { [Noting { coat, whereabouts: :attic }] }

test "a note that wasn't seen is kept by an edit, and stops a removal or another note" {
  seen = noted_family()
  var family = copy seen
  set_note(edit family, 2, 2027, :lost)
  expect apply_as_seen(edit family, seen, :remove_coat(2)) fails Changed {}
  expect note_as_seen(edit family, seen, 2027, in_attic(2)) fails Changed {}
  note_as_seen(edit family, seen, 2027, in_attic(1))
  apply_as_seen(edit family, seen, :edit_coat(Coat { ..parka(), id: 2, name: "Anorak" }))
  expect family.coats[1].name == "Anorak" and notes_of(family, 1) == [(2027, :lost)]
}
