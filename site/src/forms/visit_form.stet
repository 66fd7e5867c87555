// Every cousin's height on one day.
import time { Date }
import widgets/dialog
import ../art/figure { Portrait }
import ../rules/child { Child }
import ../rules/family { Measuring }
import ../rules/growth { reading_on }
import ../state/editing
import ../state/saved
import ./problem_note { ProblemNote }
import ./typing { likely_height, past_day }

// `entry` is what the person has put in the row, which is none while it shows the page's own
// height. Only an entry is ever saved, so an estimate can't become a mark by being left alone.
data Row { key id: Int, child: Child, entry: Text? = none }

pub view VisitForm() {
  var date: Date? = saved.today
  var rows = editing.seen.eldest_first().map(child => Row { id: child.id, child })

  <dialog.AlertDialog aria-label="Everyone’s heights" on.close={editing.close()}>
    <form on.submit={editing.submit(() => save(@date, @rows))}>
      <hgroup>
        <h2>"Everyone’s heights"</h2>
        <p>"Correct each ≈ estimate, or tick it if it’s right. Only ticked heights are saved."</p>
      </hgroup>
      <label>"Measured on" <input type="date" value={edit @date}/></label>
      if not @rows.any(row => row.is_shown(@date)) {
        <p class="muted">"Nobody was born by that day."</p>
      }
      <ul class="visit" tabindex="-1">
        for at, row in @rows {
          if not row.is_shown(@date) { continue }
          <HeightRow child={row.child} date={@date} entry={edit @rows[at].entry}/>
        }
      </ul>
      <ProblemNote/>
      <footer>
        <button type="button" on.click={editing.close()}>"Cancel"</button>
        <button class="primary">"Save"</button>
      </footer>
    </form>
  </dialog.AlertDialog>
}

view HeightRow(child: Child, date: Date?, edit entry: Text?) {
  live reading = if date is some(day) and child.profile.born <= day {
    some(reading_on(child, day.day_number()))
  } else {
    none
  }

  live start = @reading.map(it => editing.seen.unit.rough_number(it.height())) else ""
  live is_estimate = @entry is none and @reading is some(:estimated(_))

  (name, unit) = (child.profile.name, editing.seen.unit)

  <li>
    <Portrait look={child.profile.look}/>
    <div>
      <label for="height-{child.id}">{name}</label>
      <small id="status-{child.id}">
        if is_unborn(child, date) {
          "Not born by then"
        } else if @reading is some(:measured(height)) {
          "Measured: " <strong>{unit.exact(height)}</strong>
        } else if @is_estimate {
          "Estimate"
        } else if is_taken(@entry) {
          "To be saved"
        } else {
          "No mark"
        }
      </small>
    </div>
    <div class="input" class.estimate={@is_estimate}>
      if @is_estimate { <span>"≈"</span> }
      <input
        id="height-{child.id}"
        inputmode="decimal"
        autocomplete="off"
        aria-describedby="status-{child.id}"
        value={@entry else @start}
        on.input={@entry = value}
      />
      <span>{unit.symbol}</span>
    </div>
    <input
      type="checkbox"
      aria-label="Save the height of {name}"
      checked={is_taken(@entry)}
      disabled={not is_taken(@entry) and @reading is not some(:estimated(_))}
      on.change={@entry = if checked { some(@start) } else { none }}
    />
  </li>
}

// A ticked row stays whatever the day is, so that a mistyped year can't hide a height.
fn Row.is_shown(self, date: Date?) -> Bool { is_taken(@entry) or not is_unborn(@child, date) }

// It's false while the day is missing, as it is when it's half typed.
fn is_unborn(child: Child, date: Date?) -> Bool { date is some(day) and day < child.profile.born }

fn is_taken(entry: Text?) -> Bool { entry is some(typed) and not typed.is_blank() }

fn save(date: Date?, rows: [Row]) {
  if not rows.any(row => is_taken(row.entry)) { return }
  day = past_day(date, "The day")
  var heights = List<Measuring>()
  for row in rows {
    typed = row.entry else continue
    if typed.is_blank() { continue }
    height = likely_height(typed, editing.seen.unit, "{row.child.profile.name}’s height")
    heights.push(Measuring { child: row.id, height })
  }

  editing.save(:add_marks(day, heights))
}
