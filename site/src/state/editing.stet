// The form that's open over the page.
import ../rules/child { Child }

// A form starts from a copy of what it edits, which is none for something new.
pub type Form = cousin(Child?) | heights(child_id: Int)

pub var form: Form? = none

pub fn open(wanted: Form) { @form = wanted }

pub fn close() { @form = none }
