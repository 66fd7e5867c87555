// The winter that the person has chosen, and the moment that's drawn as the page glides toward it.
import ../rules/season { Year }
import ../scene/glide { Instant }
import ./saved

var chosen_year: Int = saved.this_winter

// The page opens a winter early, so that the first thing it shows is the children growing.
var drawn = Instant { year: F64(saved.this_winter - 1) }

// A change to the family can shorten the plan, so these keep to the winters that it has now.
pub live position = saved.plan.position_of(@chosen_year)
pub live year: Year = saved.plan.winters[@position].year
pub live instant = @drawn.within(saved.plan.first_year(), saved.plan.last_year())

live goal = Instant { year: F64(@year) }

pub fn go_to_year(wanted: Int) { @chosen_year = wanted }

task glide {
  run while @instant != @goal

  if Window.matches_media("(prefers-reduced-motion: reduce)") {
    @drawn = @goal
    return
  }

  var last_frame = await Window.next_frame()
  loop {
    now = await Window.next_frame()
    @drawn = @instant.toward(@goal, min(now - last_frame, 100.0) / 1000.0)
    last_frame = now
  }
}
