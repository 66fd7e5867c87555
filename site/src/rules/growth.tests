import time { Date }
import ./helpers { cm, day, girl, mark }

fn on(child: Child, date: Str) -> Reading { reading_on(child, day(date).day_number()) }

test "a child with no marks is of typical height" {
  expect on(girl("2020-01-01"), "2024-01-01") == :estimated(1_027_000)
}

test "a tall child stays tall, before their first mark and after their last" {
  // This is a tenth over the typical 102.7 cm, and a girl is typically 49.1 at birth and 126.6
  // at 8.
  ada = girl("2020-01-01", [Mark { date: day("2024-01-01"), height: 1_129_700 }])
  expect on(ada, "2024-01-01") == :measured(1_129_700)
  expect on(ada, "2020-01-01") == :estimated(540_100)
  expect on(ada, "2028-01-01") == :estimated(1_392_600)
}

test "between two marks, the early years get most of the growth" {
  // By 4, a typical girl has done 53.6 of the 77.5 cm that she grows by 8.
  ada = girl("2020-01-01", [mark("2020-01-01", 50), mark("2028-01-01", 130)])
  expect on(ada, "2024-01-01") == :estimated(cm(50) + cm(80) * 536 / 775)
}

test "marks that go down, or are made after 18, are still followed" {
  ada = girl("2000-01-01", [mark("2020-01-01", 170), mark("2020-01-11", 168)])
  expect on(ada, "2020-01-06") == :estimated(cm(169))
}

type Days = Int where 0 <= it <= 4000

test "an estimate lies between the marks on either side" (ages: [Days; 3], a: Height, b: Height) {
  var ada = girl("2000-01-01")
  first = ada.birth_day() + ages[0]
  middle = first + 1 + ages[1]
  ada.add_mark(Mark { date: Date.from_day_number(first), height: a })
  ada.add_mark(Mark { date: Date.from_day_number(middle + 1 + ages[2]), height: b })
  expect reading_on(ada, middle) is :estimated(height) and min(a, b) <= height <= max(a, b)
}
