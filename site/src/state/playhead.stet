// The winter or the age that the person has chosen, and the instant that's drawn as the page glides
// toward it.
import ../rules/season { Year, grown_up_age }
import ../scene/glide { Instant, step_time }
import ./saved

pub table Mode | label: Str {
  by_winter    | "Winter by winter"
  by_age       | "Aligned by age"
}

// How long each winter or age stands still while they play.
const pause = 700ms

const first_age_shown = 5

pub var mode = Mode.by_winter
pub var age = first_age_shown
pub var is_playing = false

var chosen_year: Int = saved.this_winter

// The page opens a winter early, so that the first thing it shows is the coats leaping.
var drawn = Instant { year: F64(saved.this_winter - 1), age: F64(first_age_shown), alignment: 0.0 }

// A change to the family can shorten the plan, so these keep to the winters that it has now.
pub live position = saved.plan.position_of(@chosen_year)
pub live year: Year = saved.plan.winters[@position].year
pub live instant = @drawn.within(saved.plan.first_year(), saved.plan.last_year())

// The slider's steps are winters or ages, by the mode.
pub live step: Int = if @mode == :by_age { @age } else { @year }
pub live first_step: Int = if @mode == :by_age { 0 } else { saved.plan.first_year() }
pub live last_step: Int = if @mode == :by_age { grown_up_age } else { saved.plan.last_year() }

live goal = Instant {
  year: F64(@year),
  age: F64(@age),
  alignment: if @mode == :by_age { 1.0 } else { 0.0 },
}

pub fn set_mode(wanted: Mode) { (@mode, @is_playing) = (wanted, false) }

pub fn go_to_year(wanted: Int) {
  set_mode(:by_winter)
  @chosen_year = wanted
}

pub fn go_to_step(wanted: Int) {
  @is_playing = false
  set_step(wanted)
}

pub fn toggle_playing() { @is_playing = not @is_playing }

fn set_step(wanted: Int) {
  if @mode == :by_age { @age = wanted.clamp(0, grown_up_age) } else { @chosen_year = wanted }
}

// If it's already at the end, it starts again from the beginning.
task play {
  run while @is_playing

  if @step == @last_step {
    set_step(@first_step)
    @drawn = @goal
    await sleep(pause)
  }

  while @step < @last_step {
    set_step(@step + 1)
    await sleep(step_time + pause)
  }

  @is_playing = false
}

task glide {
  run while @instant != @goal

  if Window.matches_media("(prefers-reduced-motion: reduce)") {
    @drawn = @goal
    return
  }

  var last_frame = await Window.next_frame()
  loop {
    now = await Window.next_frame()
    @drawn = @instant.toward(@goal, min(now - last_frame, 100.0))
    last_frame = now
  }
}
