// Where a person says that a coat really is, as a winter begins.
import json { Json }
import ./season { Year }

pub type Whereabouts = with_cousin(id: Int) | attic | worn_out | lost | given_away

// A coat that's noted with a cousin counts as a new coat of hers, unless `is_old`.
pub data Note { key winter: Year, whereabouts: Whereabouts, is_old: Bool = false }

pub Note is Json

// What a person asks for a coat's note to say in some winter, where none removes the note.
pub data Noting { coat: Int, whereabouts: Whereabouts? }

// The same, once it's been settled whether the note leaves its coat old.
pub data SettledNote { coat: Int, whereabouts: Whereabouts?, is_old: Bool = false }

pub spec fn SettledNote.note(self, winter: Year) -> Note? {
  Note { winter, whereabouts: try @whereabouts, is_old: @is_old }
}

pub fn Whereabouts.is_gone(self) -> Bool { self is :worn_out | :lost | :given_away }

pub fn Note.cousin(self) -> Int? {
  if @whereabouts is :with_cousin(id) { id } else { none }
}

// A note that names a cousin who isn't among these puts the coat in the attic.
pub fn Note.among(self, cousins: [Int]) -> Note {
  if @cousin() is some(id) and not cousins.has(id) {
    Note { ..self, whereabouts: :attic }
  } else {
    self
  }
}
