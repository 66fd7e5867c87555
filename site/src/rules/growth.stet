// How tall a child is on any day.
import time { DayNumber }
import ./child { Child, Mark }
import ./length { Height, Unit }
import ./typical

pub type Reading = measured(Height) | estimated(Int)

pub fn Reading.height(self) -> Int {
  claim if self is :measured(height) { result == height } else { self == :estimated(result) }

  match self {
    :measured(height) => height
    :estimated(height) => height
  }
}

pub fn Reading.text(self, unit: Unit) -> Text {
  claim result.starts_with("≈") == (self is :estimated(_))

  match self {
    :measured(height) => unit.exact(height)
    :estimated(height) => unit.roughly(height)
  }
}

spec fn is_between(a: Mark, b: Mark, height: Int) -> Bool {
  min(a.height, b.height) <= height <= max(a.height, b.height)
}

pub fn reading_on(child: Child, day: DayNumber) -> Reading {
  require child.birth_day() <= day
  claim never panics
  claim terminates
  claim result.height() > 0

  // A day that has a mark gives exactly that mark, and no other day passes for measured.
  claim every mark in child.marks {
    if mark.day() == day { result == :measured(mark.height) }
  }

  claim if result is :measured(_) {
    any mark in child.marks { mark.day() == day }
  }

  // An estimate never strays outside the marks on either side of it.
  claim every at in 1..child.marks.size {
    (earlier, later) = (child.marks[at - 1], child.marks[at])
    if earlier.day() < day < later.day() { is_between(earlier, later, result.height()) }
  }

  // Nobody is taken to shrink, before their first mark or after their last.
  claim if child.marks.first() is some(first) and day < first.day() {
    result.height() <= first.height
  }

  claim if child.marks.last() is some(last) and day > last.day() { result.height() >= last.height }

  next = child.marks.partition_point(mark => mark.day() < day)
  if child.marks.get(next) is some(mark) and mark.day() == day { return :measured(mark.height) }
  before = if next > 0 { some(child.marks[next - 1]) } else { none }
  :estimated(match (before, child.marks.get(next)) {
    (some(earlier), some(later)) => between(child, earlier, later, day)
    (some(nearest), none) | (none, some(nearest)) => beyond(child, nearest, day)
    (none, none) => typical_on(child, day)
  })
}

// A mark that's over a quarter away from typical is likely to be in the wrong unit or the wrong
// year.
pub fn is_unusual(child: Child, mark: Mark) -> Bool {
  typical = typical_on(child, mark.day())
  (mark.height - typical).abs() > typical / 4
}

// The growth from one mark to the next is spread out as a typical child's would be, or evenly for
// someone who's too old for the chart.
fn between(child: Child, earlier: Mark, later: Mark, day: DayNumber) -> Int {
  proved require child.birth_day() <= earlier.day() < day < later.day()
  claim is_between(earlier, later, result)

  proof grows_typically(child, earlier.day(), day)
  proof grows_typically(child, day, later.day())
  rise = later.height - earlier.height
  start = typical_on(child, earlier.day())
  typical_rise = typical_on(child, later.day()) - start
  if typical_rise == 0 {
    return earlier.height + rise * (day - earlier.day()) / (later.day() - earlier.day())
  }

  earlier.height + rise * (typical_on(child, day) - start) / typical_rise
}

// A child who was a twentieth taller than is typical at the nearest mark is taken to stay so.
fn beyond(child: Child, nearest: Mark, day: DayNumber) -> Int {
  proved require child.birth_day() <= min(day, nearest.day())
  claim if day < nearest.day() { 0 < result <= nearest.height } else { result >= nearest.height }

  proof grows_typically(child, min(day, nearest.day()), max(day, nearest.day()))
  nearest.height * typical_on(child, day) / typical_on(child, nearest.day())
}

fn typical_on(child: Child, day: DayNumber) -> Int {
  child.profile.chart.height_at(day - child.birth_day())
}

proof fn grows_typically(child: Child, earlier: DayNumber, later: DayNumber) {
  require child.birth_day() <= earlier <= later
  claim typical_on(child, earlier) <= typical_on(child, later)

  typical.never_shrinks(child.profile.chart, earlier - child.birth_day(), later - child.birth_day())
}
