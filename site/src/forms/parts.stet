// Pieces that the forms share.
import time { Date }
import widgets/toasts
import ../rules/child { Day, Refusal }
import ../rules/family { Change, Family, Removed, NotedTooEarly, Unmeasured }
import ../rules/length { Height, Unit }
import ../rules/looks { Color }
import ../rules/request { Request }
import ../rules/season
import ../rules/seen { Changed }
import ../state/editing
import ../state/saved
import ../words

// Why a form can't be saved, as a sentence for the person.
pub data Problem { message: Text }

const removed_message = "That cousin or coat has been removed in another tab."

pub const changed_message =
  "That cousin or coat has changed since the form was opened. Open it again to see how."

// The form may be taller than the screen, so this scrolls to where it will show the message.
pub fn refuse(message: Str) -> never {
  Window.scroll_into_view("problem")
  fail Problem { message }
}

// Makes the open form's change, unless the form is out of date.
pub fn save_change(change: Change) { save_request(:change(change)) }

pub fn save_request(request: Request) {
  saved.apply(request, editing.seen) catch failure {
    match failure {
      Removed(_) => refuse(removed_message)
      Changed(_) => refuse(changed_message)
      NotedTooEarly(early) => refuse(
        "This coat has a note for {season.label(early.winter)}, so its first winter can’t be later than that. Remove the note first."
      )
      Unmeasured(row) => refuse(why_unmeasured(row))
      Refusal(refusal) => fail refusal
    }
  }
}

fn why_unmeasured(row: Unmeasured) -> Text {
  name = words.name_of(row.child, editing.seen)
  reason = match row.obstacle {
    :removed => "has been removed since the form was opened"
    :edited => "has been edited since the form was opened"
    :refused(:already_marked) => "already has a mark on that day, which can be removed in Heights"
    :refused(_) => "wasn’t born by that day"
  }

  "{name} {reason}. Clear that row to save the others."
}

// A form closes as it removes what it was editing, so a refusal is shown in a toast.
pub fn save_removal(change: Change, notice: Str) {
  remove_as_seen(:change(change), editing.seen, notice)
}

pub fn remove_as_seen(request: Request, seen: Family, notice: Str) {
  saved.remove(request, seen, notice) catch failure {
    toasts.show(if failure is Removed(_) { removed_message } else { changed_message }, kind: :error)
  }
}

// `what` names the date in a sentence, as in "The birthday".
pub fn past_day(date: Date?, what: Str) -> Day {
  given = date else refuse("{what} is missing.")
  saved.read_the_clock()
  if given > saved.today { refuse("{what} can’t be in the future.") }
  Day.of(given) else refuse("{what} is too long ago. Check its year.")
}

pub fn likely_height(typed: Str, unit: Unit, what: Str) -> Height {
  amount = unit.read(typed) else refuse("{what} has to be a number, such as 104, 98.25 or 41 1/2.")
  unit.height(amount) else refuse("{what} has to be from {unit.limits}.")
}

pub view ProblemNote(problem: Text?) {
  if problem is some(message) {
    <p id="problem" class="alert danger" role="alert">{message}</p>
  }
}

pub view ColorField(legend: Str, edit color: Color) {
  <fieldset class="swatches">
    <legend>{legend}</legend>
    for choice in Color.all {
      <Swatch
        group="color"
        label={choice.label}
        paint={choice.paint}
        is_chosen={@color == choice}
        on.choose={@color = choice}
      />
    }
  </fieldset>
}

pub view Swatch(group: HtmlName, label: Str, paint: Literal, is_chosen: Bool, on.choose) {
  <input
    type="radio"
    class="swatch"
    name={group}
    aria-label={label}
    title={label}
    style.background-color={paint}
    checked={is_chosen}
    on.change={on.choose()}
  />
}
