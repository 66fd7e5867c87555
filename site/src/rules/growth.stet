// How tall a child is on any day.
import ./child { Child, Mark }
import ./length { Height, Unit }

pub type Reading = measured(Height) | estimated(Int)

pub fn Reading.height(self) -> Int {
  match self {
    :measured(height) => height
    :estimated(height) => height
  }
}

pub fn Reading.text(self, unit: Unit) -> Text {
  match self {
    :measured(height) => unit.exact(height)
    :estimated(height) => unit.roughly(height)
  }
}

// `day` is a date's day number, and isn't before the child's birth.
pub fn reading_on(child: Child, day: Int) -> Reading {
  // A day that has a mark gives exactly that mark, and no other day passes for measured.
  claim every mark in child.marks {
    if mark.day() == day { result == :measured(mark.height) }
  }

  claim if result is :measured(_) {
    any mark in child.marks { mark.day() == day }
  }

  next = child.marks.partition_point(mark => mark.day() < day)
  if child.marks.get(next) is some(mark) and mark.day() == day { return :measured(mark.height) }
  before = if next > 0 { some(child.marks[next - 1]) } else { none }
  :estimated(match (before, child.marks.get(next)) {
    (some(earlier), some(later)) => between(child, earlier, later, day)
    (some(nearest), none) | (none, some(nearest)) => beyond(child, nearest, day)
    (none, none) => typical_on(child, day)
  })
}

// A mark that's over a quarter away from typical is likely to be in the wrong unit or the wrong
// year.
pub fn is_unusual(child: Child, mark: Mark) -> Bool {
  typical = typical_on(child, mark.day())
  (mark.height - typical).abs() > typical / 4
}

// The growth from one mark to the next is spread out as a typical child's would be, or evenly for
// someone who's too old for the chart.
fn between(child: Child, earlier: Mark, later: Mark, day: Int) -> Int {
  rise = later.height - earlier.height
  start = typical_on(child, earlier.day())
  typical_rise = typical_on(child, later.day()) - start
  if typical_rise == 0 {
    return earlier.height + rise * (day - earlier.day()) / (later.day() - earlier.day())
  }

  earlier.height + rise * (typical_on(child, day) - start) / typical_rise
}

// A child who was a twentieth taller than is typical at the nearest mark is taken to stay so.
fn beyond(child: Child, nearest: Mark, day: Int) -> Int {
  nearest.height * typical_on(child, day) / typical_on(child, nearest.day())
}

fn typical_on(child: Child, day: Int) -> Int {
  child.profile.chart.height_at(day - child.birth_day())
}
