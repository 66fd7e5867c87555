// Where each coat is as one winter begins.
import widgets/dialog
import ../art/coat_shape { CoatIcon }
import ../rules/coat { Coat }
import ../rules/note { Noting, Whereabouts }
import ../rules/noting { guess_for }
import ../rules/season { Year }
import ../state/editing
import ../state/saved
import ../words
import ./problem_note { ProblemNote }

// `noted` and `chosen` are positions among the choices, or none for "Not noted". `noted` is what
// the row started at.
data Row { key id: Int, coat: Coat, guess: Whereabouts, noted: Size?, chosen: Size? }

live choices = editing.seen.eldest_first().map(child => Whereabouts.with_cousin(child.id))
  + [:attic, :worn_out, :lost, :given_away]

pub view NotesForm(year: Year) {
  var rows = rows_for(year)

  fn accept_guesses() {
    for edit row in @rows {
      if takes_its_guess(row) { row.chosen = @choices.find(row.guess) }
    }
  }

  <dialog.AlertDialog aria-label="Where the coats are" on.close={editing.close()}>
    <form on.submit={editing.submit(() => editing.save_notes(year, changes_in(@rows)))}>
      <hgroup>
        <h2>"Where are the coats?"</h2>
        <p>"As winter {season.label(year)} begins. The page’s guesses come after a ≈."</p>
      </hgroup>
      if @rows.is_empty() { <p class="muted">"No coat has come by this winter."</p> }
      <ul class="whereabouts">
        for at, row in @rows { <CoatRow row={edit @rows[at]}/> }
      </ul>
      <ProblemNote/>
      <footer>
        <button type="button" class="guesses" on.click={accept_guesses()}>
          "The guesses are right"
        </button>
        <button type="button" on.click={editing.close()}>"Cancel"</button>
        <button class="primary">"Save"</button>
      </footer>
    </form>
  </dialog.AlertDialog>
}

view CoatRow(edit row: Row) {
  coat = @row.coat

  <li>
    <CoatIcon cut={coat.cut} color={coat.color}/>
    <div>
      <label for="where-{coat.id}">{coat.name}</label>
      <small id="guess-{coat.id}">
        if @row.chosen is none {
          <span class="estimate">
            "≈ {if @row.guess.is_gone() { "Gone" } else { label_of(@row.guess) }}"
          </span>
        }
      </small>
    </div>
    <select id="where-{coat.id}" aria-describedby="guess-{coat.id}" value={edit @row.chosen}>
      <option value="">"Not noted"</option>
      for at, choice in @choices key at { <option value="{at}">{label_of(choice)}</option> }
    </select>
  </li>
}

fn label_of(choice: Whereabouts) -> Text {
  if choice is :with_cousin(id) { return words.name_of(id, editing.seen) }
  words.whereabouts(choice, editing.seen)
}

fn rows_for(year: Year) -> List<Row> {
  var rows = List<Row>()
  for at, coat in saved.plan.coats {
    if coat.first_winter > year { continue }
    noted = if coat.note_for(year) is some(note) { @choices.find(note.whereabouts) } else { none }
    guess = guess_for(saved.plan, at, saved.plan.position_of(year))
    rows.push(Row { id: coat.id, coat, guess, noted, chosen: noted })
  }

  rows
}

fn takes_its_guess(row: Row) -> Bool { row.chosen is none and not row.guess.is_gone() }

// A row that's as it started is left out, so it can't overwrite another tab's note.
fn changes_in(rows: [Row]) -> List<Noting> {
  rows
    .filter(row => row.chosen != row.noted)
    .map(row => Noting { coat: row.id, whereabouts: row.chosen.map(at => @choices[at]) })
}
