// Saves what a person asks for, or else says why not. Every refusal leaves here as a Problem.
import locale
import widgets/toasts
import ../rules/child { Refusal }
import ../rules/family { Family, NotedTooEarly, Removed, Unmeasured }
import ../rules/request { Request }
import ../rules/season
import ../rules/seen { Changed }
import ../words
import ./saved

// Why something can't be saved, as a sentence for the person.
pub data Problem { message: Text }

pub const changed_message =
  "That cousin or coat has changed since the form was opened. Open it again to see how."

pub fn refuse(message: Str) -> never { fail Problem { message } }

// `seen` is the family by which the person decided on the request.
pub fn save_or_refuse(request: Request, seen: Family) fails Problem {
  saved.apply(request, seen) catch failure {
    refuse(match failure {
      Removed(_) => "That cousin or coat has been removed in another tab."
      Changed(_) => changed_message
      NotedTooEarly(early) => "This coat has a note for {season.label(early.winter)}, so its first winter can’t be later than that. Remove the note first."
      Refusal(refusal) => why_refused(refusal)
      Unmeasured(row) => why_unmeasured(row, seen)
    })
  }
}

// Removes something, and offers to put it back. There may be no form left to show a refusal, so
// that's in a toast too.
pub fn remove_or_say_why(request: Request, seen: Family, notice: Str) {
  save_or_refuse(request, seen) catch problem {
    toasts.show(problem.message, kind: :error)
    return
  }

  saved.offer_undo(notice)
}

fn why_refused(refusal: Refusal) -> Text {
  match refusal {
    :already_marked => "That day already has a mark. To correct it, remove it first."
    :before_birth(who) => "{who.name} wasn’t born until {locale.date(who.born)}."
    :born_after_a_mark(who) =>
      "{who.name} has a height from before that birthday. Check the date, or remove that height."
  }
}

fn why_unmeasured(row: Unmeasured, seen: Family) -> Text {
  reason = match row.obstacle {
    :removed => "has been removed since the form was opened"
    :edited => "has been edited since the form was opened"
    :refused(:already_marked) => "already has a mark on that day, which can be removed in Heights"
    :refused(_) => "wasn’t born by that day"
  }

  "{words.name_of(row.child, seen)} {reason}. Clear that row to save the others."
}
