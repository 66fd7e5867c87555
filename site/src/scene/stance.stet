// How a child stands in the doorway at one instant.
import ../rules/child { Child }
import ../rules/growth { Reading, reading_on }
import ../rules/season
import ./glide { Instant, ease, mix, whole }
import ./layout { centimeters }

// `height` is in centimeters. `presence` rises from 0 to 1 as their first winter comes.
pub data Stance { day: Int, reading: Reading, height: F64, presence: F64 }

// Aligning by age moves each child through their own life, to the day when they're that old.
pub fn Stance.new(child: Child, instant: Instant) -> Stance {
  // A baby who's born late in a winter is drawn as a newborn for all of it.
  by_winter = max(day_at(instant.year, year => season.new_years_day(year)), child.birth_day())
  by_age = day_at(instant.age, age => child.birthday(age).day_number())
  day = whole(mix(F64(by_winter), F64(by_age), instant.aligned()))
  reading = reading_on(child, day)
  born = ease(instant.year - F64(season.first_winter(child)), -0.9, -0.6)
  Stance {
    day,
    reading,
    height: centimeters(reading.height()),
    presence: mix(born, 1.0, instant.aligned()),
  }
}

// `day_of` gives the day that each whole number of years stands for.
fn day_at(years: F64, day_of: fn(Int) -> Int) -> Int {
  whole(mix(F64(day_of(whole(years))), F64(day_of(whole(years) + 1)), years - years.floor()))
}
