import time { Date }
import ./child { Profile }
import ./helpers { cm, day, girl, mark }
import ./typical { Chart }

fn on(child: Child, date: Str) -> Reading { reading_on(child, day(date).day_number()) }

test "a child with no marks is of typical height" {
  expect on(girl("2020-01-01"), "2024-01-01") == :estimated(1_027_000)
}

test "a tall child stays tall, before their first mark and after their last" {
  // This is a tenth over the typical 102.7 cm, and a girl is typically 49.1 at birth and 126.6
  // at 8.
  ada = girl("2020-01-01", [Mark { date: day("2024-01-01"), height: 1_129_700 }])
  expect on(ada, "2024-01-01") == :measured(1_129_700)
  expect on(ada, "2020-01-01") == :estimated(540_100)
  expect on(ada, "2028-01-01") == :estimated(1_392_600)
}

test "between two marks, the early years get most of the growth" {
  // By 4, a typical girl has done 53.6 of the 77.5 cm that she grows by 8.
  ada = girl("2020-01-01", [mark("2020-01-01", 50), mark("2028-01-01", 130)])
  expect on(ada, "2024-01-01") == :estimated(cm(50) + cm(80) * 536 / 775)
}

test "marks that go down, or are made after 18, are still followed" {
  ada = girl("2000-01-01", [mark("2020-01-01", 170), mark("2020-01-11", 168)])
  expect on(ada, "2020-01-06") == :estimated(cm(169))
}

type Days = Int where 0 <= it <= 4000

test "an estimate lies between the marks on either side" (ages: [Days; 3], a: Height, b: Height) {
  var ada = girl("2000-01-01")
  first = ada.birth_day() + ages[0]
  middle = first + 1 + ages[1]
  ada.add_mark(Mark { date: Date.from_day_number(first), height: a })
  ada.add_mark(Mark { date: Date.from_day_number(middle + 1 + ages[2]), height: b })
  expect reading_on(ada, middle) is :estimated(height) and min(a, b) <= height <= max(a, b)
}

// README.md's rule for an estimate, in floats. Ages are in days.
fn plain_estimate(chart: Chart, marks: [(Int, Int)], age: Int) -> F64 {
  usual = F64(chart.height_at(age))
  before = marks.filter(((at, _)) => at < age).max()
  after = marks.filter(((at, _)) => at > age).min()
  if before is some((from, low)) and after is some((to, high)) {
    (start, end) = (F64(chart.height_at(from)), F64(chart.height_at(to)))
    share = if end > start {
      (usual - start) / (end - start)
    } else {
      F64(age - from) / F64(to - from)
    }

    return F64(low) * (1.0 - share) + F64(high) * share
  }

  (at, height) = (if before is none { after } else { before }) else return usual
  usual * (F64(height) / F64(chart.height_at(at)))
}

// This goes past 18, where the typical curve is level.
type Age = Int where 0 <= it <= 8000

// The claims only bound an estimate, and a child who never grew would meet them.
test "an estimate is the plain rule's, to the micrometer" (
  chart: Chart,
  drawn: [(Age, Height)?; 4],
  age: Age,
) {
  var child = Child(1, Profile { name: "Ada", born: day("2000-01-01"), chart })
  var marks = List<(Int, Int)>()
  for (at, height) in drawn.filter_map(it => it) {
    if at == age or marks.any(other => other.0 == at) { continue }
    child.add_mark(Mark { date: Date.from_day_number(child.birth_day() + at), height })
    marks.push((at, height))
  }

  expect reading_on(child, child.birth_day() + age) is :estimated(height)
    and (F64(height) - plain_estimate(chart, marks, age)).abs() <= 1.0
}
