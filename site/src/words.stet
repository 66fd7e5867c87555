// Phrases that several parts of the page use.
import time { Date }
import ./rules/child { Child }
import ./rules/family { Family }
import ./rules/note { Whereabouts }
import ./rules/season { Year }

// Their age on New Year's Day.
pub fn age_in_winter(child: Child, year: Year) -> Text {
  if year < season.first_winter(child) { return "not born yet" }
  age_on(child, Date.from_day_number(season.new_years_day(year)))
}

pub fn age_on(child: Child, date: Date) -> Text {
  months = child.profile.born.months_until(date)
  if months < 1 { return "newborn" }
  if months < 24 { months.with_noun("month", "months") } else { "age {months / 12}" }
}

pub fn years_and_months(months: Int) -> Text {
  if months < 12 { return "{months} mo" }
  if months % 12 == 0 { "{months / 12} yr" } else { "{months / 12} yr {months % 12} mo" }
}

pub fn name_of(id: Int, family: Family) -> Text {
  family.child(id)?.profile.name else panic("a note or an owner is always a cousin in the family")
}

pub fn whereabouts(noted: Whereabouts, family: Family) -> Text {
  match noted {
    :with_cousin(id) => "With {name_of(id, family)}"
    :attic => "In the attic"
    :worn_out => "Worn out"
    :lost => "Lost"
    :given_away => "Given away"
  }
}
