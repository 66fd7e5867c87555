// A winter runs from December to the end of February, and is known by the year that it starts in.
import time { Date, DayNumber }
import ./child { Child, Day }

// These leave room for anyone who's born on a Day to grow up.
pub const earliest_winter = 1899
pub const latest_winter = 2220

pub type Year = Int where earliest_winter <= it <= latest_winter

pub const grown_up_age = 18

pub fn first_day(year: Year) -> DayNumber { Date { year, month: 12, day: 1 }.day_number() }

pub fn new_years_day(year: Year) -> Int { Date { year: year + 1, month: 1, day: 1 }.day_number() }

pub fn last_day(year: Year) -> DayNumber {
  Date { year: year + 1, month: 3, day: 1 }.day_number() - 1
}

// The matching and its claims both go by first_day and last_day, so this holds them to the
// calendar.
pub proof fn winter_is_december_to_february(year: Year, date: Date) {
  claim (first_day(year) <= date.day_number() <= last_day(year))
    == (date.year == year and date.month == 12 or date.year == year + 1 and date.month <= 2)
}

// Returns the winter that a date is in, or else the next one.
pub fn winter_of(date: Day) -> Year {
  claim every year: Year { (result <= year) == (date.day_number() <= last_day(year)) }

  if date.month <= 2 { date.year - 1 } else { date.year }
}

pub fn first_winter(child: Child) -> Year {
  claim every year: Year { (result <= year) == (child.birth_day() <= last_day(year)) }

  winter_of(child.profile.born)
}

// The last winter that begins before their 18th birthday.
pub fn last_winter(child: Child) -> Year {
  claim every year: Year {
    (year <= result) == (first_day(year) < child.birthday(18).day_number())
  }

  born = child.profile.born
  born.year + grown_up_age - if (born.month, born.day) > (12, 1) { 0 } else { 1 }
}

// Such as "2026–27".
pub fn label(year: Year) -> Text { "{year}–{((year + 1) % 100).zero_pad(2)}" }
