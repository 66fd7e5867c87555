// The family that the page shows, and the plan that follows from it.
import locale
import ../rules/child { Day }
import ../rules/example { example_family }
import ../rules/plan { Plan }
import ../rules/season

pub var today = current_day()

pub live family = example_family()
pub live unit = @family.unit
pub live this_winter = season.winter_of(@today)
pub live plan = Plan(@family, @this_winter)

fn current_day() -> Day {
  date = locale.local_date(Clock.now()) else panic("the clock is out of range")
  Day.of(date) else panic("the clock is out of range")
}
