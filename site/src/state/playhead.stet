// The winter that the person has chosen, and the moment that's drawn as the page glides toward it.
import ../rules/season { Year }
import ../scene/glide { Instant, step_time }
import ./saved

// How long each winter stands still while they play.
const pause = 700ms

pub var is_playing = false

var chosen_year: Int = saved.this_winter

// The page opens a winter early, so that the first thing it shows is the coats leaping.
var drawn = Instant { year: F64(saved.this_winter - 1) }

// A change to the family can shorten the plan, so these keep to the winters that it has now.
pub live position = saved.plan.position_of(@chosen_year)
pub live year: Year = saved.plan.winters[@position].year
pub live instant = @drawn.within(saved.plan.first_year(), saved.plan.last_year())

live goal = Instant { year: F64(@year) }

pub fn go_to_year(wanted: Int) { (@chosen_year, @is_playing) = (wanted, false) }

pub fn toggle_playing() { @is_playing = not @is_playing }

// If it's already at the end, it starts again from the first winter.
task play {
  run while @is_playing

  if @year == saved.plan.last_year() {
    @chosen_year = saved.plan.first_year()
    @drawn = @goal
    await sleep(pause)
  }

  while @year < saved.plan.last_year() {
    @chosen_year = @year + 1
    await sleep(step_time + pause)
  }

  @is_playing = false
}

task glide {
  run while @instant != @goal

  if Window.matches_media("(prefers-reduced-motion: reduce)") {
    @drawn = @goal
    return
  }

  var last_frame = await Window.next_frame()
  loop {
    now = await Window.next_frame()
    @drawn = @instant.toward(@goal, min(now - last_frame, 100.0))
    last_frame = now
  }
}
