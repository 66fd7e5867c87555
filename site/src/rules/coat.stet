import json { Json }
import ./length { Height }
import ./looks { Color, Cut }
import ./note { Note, Whereabouts }
import ./season { Year }

// It fits any height from `low` to `high`. `first_owner` is the id of the child who has it as it
// comes, which is "Who has it then". The family gives it an id as it's added, and keeps its notes.
pub data Coat {
  key id: Int = 0,
  name: Text,
  low: Height,
  high: Height,
  first_winter: Year,
  first_owner: Int? = none,
  color: Color = :red,
  cut: Cut = :duffle,
  notes: List<Note> = [],
} where low <= high and are_in_order(notes, first_winter)

pub Coat is Json { first_owner as "owner" }

// There's one at most for a winter, and none from before the coat came.
fn are_in_order(notes: [Note], first_winter: Year) -> Bool {
  every later, note in notes {
    first_winter <= note.winter
      and every earlier in 0..later { notes[earlier].winter < note.winter }
  }
}

// All that the coat's own form shows and edits.
pub fn Coat.details(self) -> Coat { Coat { ..self, notes: [] } }

pub fn Coat.note_for(self, year: Int) -> Note? { @notes.first_where(note => note.winter == year) }

// Returns the note for this winter, or else the latest before it.
pub fn Coat.latest_note(self, year: Int) -> Note? {
  claim (result is none) == @notes.all(note => note.winter > year)
  claim if result is some(latest) {
    @notes.has(latest)
      and latest.winter <= year
      and @notes.all(note => note.winter <= latest.winter or note.winter > year)
  }

  @notes.last_where(note => note.winter <= year)
}

pub fn Coat.is_gone(self, year: Int) -> Bool {
  // It's gone from such a note on, until a later one puts it with a cousin or in the attic.
  claim result == any note in @notes {
    note.winter <= year
      and note.whereabouts is :worn_out | :lost | :given_away
      and not any later in @notes {
        note.winter < later.winter <= year and later.whereabouts is :with_cousin(_) | :attic
      }
  }

  @latest_note(year) is some(note) and note.whereabouts.is_gone()
}

// Whether it has come, and hasn't gone.
pub fn Coat.is_at_hand(self, year: Int) -> Bool { @first_winter <= year and not @is_gone(year) }

// Replaces the note for a winter, or removes it if `whereabouts` is none.
pub fn Coat.noted(self, winter: Year, whereabouts: Whereabouts?, is_old: Bool = false) -> Coat {
  require whereabouts is none or @first_winter <= winter

  var notes = copy @notes
  if notes.find_where(note => note.winter == winter) is some(at) { _ = notes.remove(at) }
  if whereabouts is some(said) {
    at = notes.find_where(note => note.winter > winter) else notes.size
    notes.insert(at, Note { winter, whereabouts: said, is_old })
  }

  Coat { ..self, notes }
}

// Returns the coat with no mention of any cousin but these.
pub fn Coat.among(self, cousins: [Int]) -> Coat {
  Coat {
    ..self,
    first_owner: cousins.first_where(id => id == @first_owner),
    notes: @notes.map(note => note.among(cousins)),
  }
}
