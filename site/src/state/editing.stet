// The form that's open over the page, and the steps by which any form is saved.
import ../rules/child { Child }
import ../rules/coat { Coat }
import ../rules/family { Change, Family }
import ../rules/note { Noting }
import ../rules/season { Year }
import ../rules/winter { Span }
import ./refusals { Problem, remove_or_say_why, save_or_refuse }
import ./saved

// A coat that a child is missing in one winter.
pub data Wish { child_id: Int, year: Year, need: Span }

// A form starts from a copy of what it edits, which is none for a new cousin.
pub type Form = cousin(Child?) | heights(Child) | visit | coat(Coat) | new_coat(Wish?) | notes(Year)

pub var form: Form? = none

// The family as it was when the form opened, which is what the person is going by.
pub var seen = Family()

// Why the form was last refused. Its ProblemNote shows this.
pub var problem: Text? = none

pub fn open(wanted: Form) {
  saved.read_the_clock()
  (@form, @seen, @problem) = (wanted, saved.family, none)
}

pub fn close() { @form = none }

// Runs a form's steps, which check what's typed and then save it. If any refuses, it shows why and
// returns false.
pub fn attempt(steps: fn() fails Problem) -> Bool {
  steps() catch refused {
    @problem = refused.message

    // The form may be taller than the screen. Its note may not be drawn yet, but Window waits until
    // the page shows the current state, and only then looks for the element.
    Window.scroll_into_view("problem")
    return false
  }

  @problem = none
  true
}

// The same, for a form that closes once it's saved.
pub fn submit(steps: fn() fails Problem) {
  if attempt(steps) { close() }
}

pub fn save(change: Change) { save_or_refuse(:change(change), @seen) }

pub fn save_notes(winter: Year, rows: List<Noting>) { save_or_refuse(:notes(winter, rows), @seen) }

pub fn remove(change: Change, notice: Str) { remove_or_say_why(:change(change), @seen, notice) }
