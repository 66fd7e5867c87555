// The form that's open over the page.
import ../rules/child { Child }
import ../rules/coat { Coat }
import ../rules/season { Year }
import ../rules/winter { Span }

// A coat that a child is missing in one winter.
pub data Wish { child_id: Int, year: Year, need: Span }

// A form starts from a copy of what it edits, which is none for a new cousin.
pub type Form = cousin(Child?) | heights(child_id: Int) | coat(Coat) | new_coat(Wish?)

pub var form: Form? = none

pub fn open(wanted: Form) { @form = wanted }

pub fn close() { @form = none }
