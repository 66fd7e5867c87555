// How a child stands in the doorway at one instant.
import ../rules/child { Child }
import ../rules/growth { Reading, reading_on }
import ../rules/season
import ./glide { Instant, ease, mix, whole }
import ./layout { centimeters }

// `height` is in centimeters. `presence` rises from 0 to 1 as their first winter comes.
pub data Stance { day: Int, reading: Reading, height: F64, presence: F64 }

// A baby who's born late in a winter is drawn as a newborn for all of it.
pub fn Stance.new(child: Child, instant: Instant) -> Stance {
  day = max(day_in(instant.year), child.birth_day())
  reading = reading_on(child, day)
  presence = ease(instant.year - F64(season.first_winter(child)), -0.9, -0.6)
  Stance { day, reading, height: centimeters(reading.height()), presence }
}

pub fn day_in(year: F64) -> Int {
  start = season.new_years_day(whole(year))
  end = season.new_years_day(whole(year) + 1)
  whole(mix(F64(start), F64(end), year - year.floor()))
}
