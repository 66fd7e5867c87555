import json { Json }
import ./length { Height }
import ./looks { Color, Cut }
import ./note { Note, Whereabouts }
import ./season { Year }

// It fits any height from `low` to `high`. `owner` is the id of the child who has it from its first
// winter until somebody wears it. The family gives it an id as it's added, and keeps its notes.
pub data Coat {
  key id: Int = 0,
  name: Text,
  low: Height,
  high: Height,
  first_winter: Year,
  owner: Int? = none,
  color: Color = :red,
  cut: Cut = :duffle,
  notes: List<Note> = [],
} where low <= high and are_in_order(notes, first_winter)

pub Coat is Json

// There's one at most for a winter, and none from before the coat came.
fn are_in_order(notes: [Note], first_winter: Year) -> Bool {
  every later, note in notes {
    first_winter <= note.winter
      and every earlier in 0..later { notes[earlier].winter < note.winter }
  }
}

// All that the coat's own form shows and edits.
pub fn Coat.details(self) -> Coat { Coat { ..self, notes: [] } }

pub fn Coat.note_for(self, year: Int) -> Whereabouts? {
  @notes.first_where(note => note.winter == year)?.whereabouts
}

// Replaces the note for a winter, or removes it if `whereabouts` is none.
pub fn Coat.noted(self, winter: Year, whereabouts: Whereabouts?) -> Coat {
  require whereabouts is none or @first_winter <= winter

  var notes = copy @notes
  if notes.find_where(note => note.winter == winter) is some(at) { _ = notes.remove(at) }
  if whereabouts is some(said) {
    at = notes.find_where(note => note.winter > winter) else notes.size
    notes.insert(at, Note { winter, whereabouts: said })
  }

  Coat { ..self, notes }
}

// Returns the coat with no mention of any cousin but these.
pub fn Coat.among(self, cousins: [Int]) -> Coat {
  Coat {
    ..self,
    owner: cousins.first_where(id => id == @owner),
    notes: @notes.map(note => note.among(cousins)),
  }
}
