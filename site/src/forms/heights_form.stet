// One cousin's measured heights, and a form to add another.
import fields
import icons { Icon }
import locale
import time { Date }
import extra/data_table
import widgets/dialog
import ../art/figure { Portrait }
import ../rules/child { Child, Mark }
import ../rules/growth
import ../state/editing
import ../state/refusals { changed_message }
import ../state/saved
import ../words
import ./problem_note { ProblemNote }
import ./typing { likely_height, past_day }

data MarkRow { date: Date, months: Int, height: Int, is_unusual: Bool }
MarkRow is fields.Fields

const columns = [
  data_table.column("date", "Date"),
  data_table.column("height", "Height"),
  data_table.actions_column("Remove"),
]

pub view HeightsForm(child: Child) {
  var date: Date? = saved.today
  var height = ""

  // It has their marks as they are now, and is none if another tab has edited or removed them.
  live current =
    saved.family.children.first_where(it => it.id == child.id and it.profile == child.profile)

  fn add() -> Bool {
    if not editing.attempt(() => add_mark(child, @date, @height)) { return false }
    @height = ""
    true
  }

  <dialog.AlertDialog aria-label="{child.profile.name}’s heights" on.close={editing.close()}>
    <form on.submit={if add() { Window.focus("mark-date") }}>
      <header class="form-title">
        <Portrait look={child.profile.look}/>
        <h2>"{child.profile.name}’s heights"</h2>
      </header>
      <div class="new-mark">
        <label>"Measured on" <input id="mark-date" type="date" value={edit @date}/></label>
        <label>
          "Height ({editing.seen.unit.symbol})"
          <input autofocus inputmode="decimal" autocomplete="off" value={edit @height}/>
        </label>
        <button class="primary">"Add mark"</button>
      </div>
      if @current is some(current) {
        <ProblemNote/>
        <MarksTable child={current}/>
      } else {
        <ProblemNote instead={changed_message}/>
      }
      <footer>
        // A height that's been typed and not yet added would otherwise be lost.
        <button
          type="button"
          on.click={if @height.is_blank() or @current is none or add() { editing.close() }}
        >
          "Done"
        </button>
      </footer>
    </form>
  </dialog.AlertDialog>
}

view MarksTable(child: Child) {
  live rows = child.marks.map(mark => MarkRow {
    date: mark.date,
    months: child.profile.born.months_until(mark.date),
    height: mark.height,
    is_unusual: growth.is_unusual(child, mark),
  })

  live table =
    data_table.table(@rows, row => "{row.date}", columns, default_sort: "-date", is_paged: false)

  <data_table.Table
    table={@table}
    label="Measured heights"
    empty="No marks yet, so {child.profile.name} is drawn at a typical height."
    cards={false}
    style.max-height="38vh"
  >
    view cell(row, field) {
      match field {
        "date" => <span class="dated">
          "{locale.date(row.date)} "
          <small class="muted">"at {words.years_and_months(row.months)}"</small>
        </span>
        "height" => <span class="dated">
          if row.is_unusual { <small class="warning">"Unusual for the age "</small> }
          <strong>{saved.unit.exact(row.height)}</strong>
        </span>
        else => <RemoveButton id={child.id} mark={Mark { date: row.date, height: row.height }}/>
      }
    }
  </data_table.Table>
}

view RemoveButton(id: Int, mark: Mark) {
  day = locale.date(mark.date)

  <button
    type="button"
    class="ghost icon small"
    aria-label="Remove the mark of {day}"
    on.click={editing.remove(:remove_mark(id, mark), "Removed the mark of {day}.")}
  >
    <Icon name={icons.x}/>
  </button>
}

fn add_mark(child: Child, date: Date?, height: Str) {
  mark = Mark {
    date: past_day(date, "The date"),
    height: likely_height(height, editing.seen.unit, "The height"),
  }

  editing.save(:add_mark(child.id, mark))
}
