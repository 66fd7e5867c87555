// How a typical child grows, which gives each estimate its shape.
import json { Json }

pub table Chart | label: Str {
  either        | "Any child"
  girl          | "A girl"
  boy           | "A boy"
}

pub Chart is Json

// With these limits, a proof can tell that no sum over the table overflows.
type Months = Int where 0 <= it <= 216
type Millimeters = Int where 250 <= it <= 2300

// The heights are the usual growth charts' medians from memory, and haven't been checked against a
// published table.
data Point { months: Months, girl: Millimeters, boy: Millimeters }

const points: List<Point> = [
  Point { months: 0, girl: 491, boy: 499 },
  Point { months: 3, girl: 598, boy: 614 },
  Point { months: 6, girl: 657, boy: 676 },
  Point { months: 9, girl: 701, boy: 720 },
  Point { months: 12, girl: 740, boy: 757 },
  Point { months: 18, girl: 807, boy: 823 },
  Point { months: 24, girl: 857, boy: 871 },
  Point { months: 36, girl: 951, boy: 961 },
  Point { months: 48, girl: 1027, boy: 1033 },
  Point { months: 60, girl: 1094, boy: 1100 },
  Point { months: 72, girl: 1151, boy: 1160 },
  Point { months: 84, girl: 1208, boy: 1217 },
  Point { months: 96, girl: 1266, boy: 1273 },
  Point { months: 108, girl: 1325, boy: 1326 },
  Point { months: 120, girl: 1386, boy: 1378 },
  Point { months: 132, girl: 1450, boy: 1431 },
  Point { months: 144, girl: 1512, boy: 1491 },
  Point { months: 156, girl: 1564, boy: 1560 },
  Point { months: 168, girl: 1598, boy: 1632 },
  Point { months: 180, girl: 1617, boy: 1690 },
  Point { months: 192, girl: 1625, boy: 1729 },
  Point { months: 204, girl: 1629, boy: 1752 },
  Point { months: 216, girl: 1631, boy: 1761 },
]

// Returns the typical height at an age in days. It rises every day until 18, and then stays level.
pub fn Chart.height_at(self, age: Int) -> Int {
  require age >= 0
  claim never panics
  claim terminates
  claim 491_000 <= result <= 1_761_000

  next = points.partition_point(point => point.age() <= age)
  from = points[next - 1]
  to = points.get(next) else return @height_of(from)
  rise = @height_of(to) - @height_of(from)
  @height_of(from) + rise * (age - from.age()) / (to.age() - from.age())
}

pub proof fn never_shrinks(chart: Chart, younger: Int, older: Int) {
  require 0 <= younger <= older
  claim chart.height_at(younger) <= chart.height_at(older)
}

// Four years have 48 months, and 1,461 days.
fn Point.age(self) -> Int { @months * 1461 / 48 }

fn Chart.height_of(self, point: Point) -> Int {
  match self {
    :girl => point.girl * 1000
    :boy => point.boy * 1000
    :either => (point.girl + point.boy) * 500
  }
}

expect Chart.girl.height_at(0) == 491_000
expect Chart.either.height_at(1461) == 1_030_000
expect Chart.boy.height_at(100_000) == 1_761_000

test "a typical child grows every day until 18" {
  for chart in Chart.all {
    for age in 0..6574 { expect chart.height_at(age) < chart.height_at(age + 1) }
  }
}
