// The form that's open over the page.
import ../rules/child { Child }
import ../rules/coat { Coat }
import ../rules/family { Family }
import ../rules/season { Year }
import ../rules/winter { Span }
import ./saved

// A coat that a child is missing in one winter.
pub data Wish { child_id: Int, year: Year, need: Span }

// A form starts from a copy of what it edits, which is none for a new cousin.
pub type Form = cousin(Child?) | heights(Child) | visit | coat(Coat) | new_coat(Wish?) | notes(Year)

pub var form: Form? = none

// The family as it was when the form opened, which is what the person is going by.
pub var seen = Family()

pub fn open(wanted: Form) {
  saved.read_the_clock()
  (@form, @seen) = (wanted, saved.family)
}

pub fn close() { @form = none }
