// The family, which is saved in the browser, and the plan that follows from it.
import locale
import storage
import extra/undo
import widgets/toasts
import ../rules/child { Day }
import ../rules/example { example_family }
import ../rules/family { Family }
import ../rules/length { Unit }
import ../rules/plan { Plan }
import ../rules/request { Request, carry_out }
import ../rules/season
import ./unread

pub const family_key = "coat-and-cousins"

// It can be a minute behind, so call `read_the_clock` before anything is decided by it.
pub var today = current_day()

var history = undo.History<Family>.new(max_steps: 100)

// Undoing after another tab's change would erase that tab's work.
live store = storage.slot(family_key, example_family(), on.outside_change: forget_history())

pub live family = @store.value
pub live unit = @family.unit
pub live this_winter = season.winter_of(@today)
pub live plan = Plan(@family, @this_winter)
pub live can_undo = @history.can_undo()
pub live can_redo = @history.can_redo()

// `as_seen` is the family by which the person decided on the request.
pub fn apply(request: Request, as_seen: Family) {
  unread.set_aside()
  before = @store.change(latest => {
    unchanged = copy latest
    carry_out(request, edit latest, as_seen)
    unchanged
  })

  record(before)
}

pub fn set_unit(wanted: Unit) {
  apply(:change(:set_unit(wanted)), @family) catch _ { panic("a unit is never refused") }
}

pub fn replace_with(other: Family) {
  before = copy @family
  save(other)
  record(before)
}

pub fn undo_last() {
  var earlier = copy @family
  if @history.undo(edit earlier) { save(earlier) }
  offer_undo.stop()
}

pub fn redo_last() {
  var later = copy @family
  if @history.redo(edit later) { save(later) }
}

// Saves the family that's showing in place of whatever is there, and sets nothing aside.
pub fn save_afresh() {
  showing = copy @family
  _ = Storage.set(:local, family_key, none)
  @store.set(showing)
}

fn save(whole: Family) {
  unread.set_aside()
  @store.set(whole)
}

// An offer of Undo is withdrawn at the next change, since it would then undo the wrong one.
fn record(before: Family) {
  if before == @family { return }
  offer_undo.stop()
  @history.record(before)
}

fn forget_history() {
  offer_undo.stop()
  @history.clear()
}

pub action offer_undo(notice: Text) {
  restart if running

  if await toasts.show_with_button(notice, "Undo") { undo_last() }
}

// A tab may be left open for days.
task follow_the_calendar {
  loop {
    await sleep(1m)
    read_the_clock()
  }
}

pub fn read_the_clock() { @today = current_day() }

fn current_day() -> Day {
  date = locale.local_date(Clock.now()) else panic("the clock is out of range")
  Day.of(date) else panic("the clock is out of range")
}
