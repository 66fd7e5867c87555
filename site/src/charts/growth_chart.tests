import test_tabs { BrowserTab, css, open_tab, wait }
import ../page_helpers { numbers_in, open_with }
import ../rules/drawn { drawn_family, page_seeds }
import ../rules/growth { reading_on }
import ../rules/model

with test_tabs

fn dot(tab: BrowserTab, child: Int, mark: Int) -> (F64, F64) {
  circle = ".line[data-child='{child}'] circle:nth-of-type({mark})"
  (numbers_in(tab, circle, "cx")[0], numbers_in(tab, circle, "cy")[0])
}

fn is_near(a: F64, b: F64) -> Bool { (a - b).abs() < 0.3 }

test "each mark is a dot on its child's line, at its date and its height" {
  tab = open_tab("/")
  tab.type("Winter", "2026")
  expect tab.count(css(".line circle")) == 30

  // Effie was 90 cm on New Year's Day 2027, which is halfway from the line at 80 to that at 100.
  (x, y) = dot(tab, 5, 3)
  expect tab.texts(css(".heights text"))[1..3] == ["80 cm", "100 cm"]
  grid = [2, 3].map(at => numbers_in(tab, ".heights line:nth-of-type({at})", "y1")[0])
  expect is_near(y, (grid[0] + grid[1]) / 2.0)
  expect is_near(x, numbers_in(tab, ".cursor", "transform")[0])
  expect tab.texts(css(".ticks text"))[5] == "2027"
  expect is_near(x, numbers_in(tab, ".ticks text:nth-of-type(6)", "x")[0])
  line = numbers_in(tab, ".line[data-child='5'] path", "d")
  expect line.chunks(2).any(point => is_near(point[0], x) and is_near(point[1], y))
}

test "aligning by age brings everyone's fifth birthday to the same place" {
  tab = open_tab("/")
  expect not is_near(dot(tab, 1, 4).0, dot(tab, 4, 4).0)
  tab.click("Align by age")
  wait(2s)
  five = numbers_in(tab, ".ticks text:nth-of-type(6)", "x")[0]
  expect is_near(dot(tab, 1, 4).0, five) and is_near(dot(tab, 4, 4).0, five)
  expect is_near(numbers_in(tab, ".cursor", "transform")[0], five)
  expect tab.is_visible("Everyone at 5")
}

// Turns pixels into days or heights, going by two of the chart's own labels.
data Scale { from: (F64, F64), to: (F64, F64) }

fn Scale.value_at(self, pixel: F64) -> F64 {
  @from.1 + (pixel - @from.0) * (@to.1 - @from.1) / (@to.0 - @from.0)
}

fn height_scale(tab: BrowserTab) -> Scale {
  labels = tab.texts(css(".heights text"))
  points = [1, labels.size].map(at => {
    (number, unit) = labels[at - 1].cut(' ')
    size = (number.to_float() else panic("not a height"))
      * if unit == "in" { 25_400.0 } else { 10_000.0 }
    (numbers_in(tab, ".heights line:nth-of-type({at})", "y1")[0], size)
  })

  Scale { from: points[0], to: points[1] }
}

// `day_of` gives the day that a label along the bottom stands for.
fn day_scale(tab: BrowserTab, day_of: fn(Int) -> F64) -> Scale {
  labels = tab.texts(css(".ticks text"))
  points = [2, labels.size].map(at => {
    number = labels[at - 1].to_int() else panic("not a year")
    (numbers_in(tab, ".ticks text:nth-of-type({at})", "x")[0], day_of(number))
  })

  Scale { from: points[0], to: points[1] }
}

fn nearest(value: F64) -> Int { value.round().to_int() else panic("not a number") }

fn expect_true_line(tab: BrowserTab, child: Child, days: Scale, heights: Scale) {
  group = ".line[data-child='{child.id}']"
  grown_up = model.birthday(child, 18)

  // A dot says that a height was measured, so there's one for each mark, and no other.
  marks = child.marks.filter(mark => mark.date <= grown_up)
  expect List.filled_by(tab.count(css("{group} circle")), at => {
    (x, y) = dot(tab, child.id, at + 1)
    (nearest(days.value_at(x)), nearest(heights.value_at(y)))
  }) == marks.map(mark => (mark.day(), Int(mark.height)))

  // The dashes run from birth to 18 through every dot. They're drawn to a tenth of a pixel.
  slack = 0.051 * (heights.value_at(0.0) - heights.value_at(1.0))
  var drawn_days = List<Int>()
  for point in numbers_in(tab, "{group} path", "d").chunks(2) {
    day = nearest(days.value_at(point[0]))
    expect (heights.value_at(point[1]) - F64(reading_on(child, day).height())).abs() < slack
    expect 0 <= day - (drawn_days.last() else child.birth_day()) <= 45
    drawn_days.push(day)
  }

  expect drawn_days.first() == child.birth_day() and drawn_days.last() == Int(grown_up.day_number())
  expect marks.all(mark => drawn_days.has(mark.day()))
}

test "the dots are just the marks, and the dashes follow the estimates, by date and by age" {
  set_time_limit(120s)
  family = drawn_family(u32(each(0..page_seeds)))
  tab = open_with(family)
  tab.set_frame_rate(4)
  heights = height_scale(tab)
  by_date = day_scale(tab, year => F64(Date { year, month: 1, day: 1 }.day_number()))
  for child in family.children { expect_true_line(tab, child, by_date, heights) }

  tab.click("Align by age")
  wait(5s)
  for child in family.children {
    by_age = day_scale(tab, age => F64(child.birth_day()) + F64(age) * 365.25)
    expect_true_line(tab, child, by_age, heights)
  }
}
