// Pieces that the forms share.
import time { Date }
import ../rules/child { Day }
import ../rules/length { Height, Unit }
import ../rules/looks { Color }
import ../state/saved

// Why a form can't be saved, as a sentence for the person.
pub data Problem { message: Text }

pub const gone_message = "That cousin or coat has been removed in another tab."

pub fn refuse(message: Str) -> never { fail Problem { message } }

// `what` names the date in a sentence, as in "The birthday".
pub fn past_day(date: Date?, what: Str) -> Day {
  given = date else refuse("{what} is missing.")
  if given > saved.today { refuse("{what} can’t be in the future.") }
  Day.of(given) else refuse("{what} is too long ago. Check its year.")
}

pub fn likely_height(typed: Str, unit: Unit, what: Str) -> Height {
  amount = unit.read(typed) else refuse("{what} has to be a number, such as 104, 98.25 or 41 1/2.")
  unit.height(amount) else refuse("{what} has to be from {unit.limits}.")
}

pub view ProblemNote(problem: Text?) {
  if problem is some(message) { <p class="alert danger" role="alert">{message}</p> }
}

pub view ColorField(legend: Str, edit color: Color) {
  <fieldset class="swatches">
    <legend>{legend}</legend>
    for choice in Color.all {
      <Swatch
        group="color"
        label={choice.label}
        paint={choice.paint}
        is_chosen={@color == choice}
        on.choose={@color = choice}
      />
    }
  </fieldset>
}

pub view Swatch(group: HtmlName, label: Str, paint: Literal, is_chosen: Bool, on.choose) {
  <input
    type="radio"
    class="swatch"
    name={group}
    aria-label={label}
    title={label}
    style.background-color={paint}
    checked={is_chosen}
    on.change={on.choose()}
  />
}
