import test_tabs { BrowserTab, css, open_tab, wait }
import ../page_helpers { numbers_in }

with test_tabs

fn dot(tab: BrowserTab, child: Int, mark: Int) -> (F64, F64) {
  circle = ".line[data-child='{child}'] circle:nth-of-type({mark})"
  (numbers_in(tab, circle, "cx")[0], numbers_in(tab, circle, "cy")[0])
}

fn is_near(a: F64, b: F64) -> Bool { (a - b).abs() < 0.3 }

test "each mark is a dot on its child's line, at its date and its height" {
  tab = open_tab("/")
  tab.type("Winter", "2026")
  expect tab.count(css(".line circle")) == 30

  // Effie was 90 cm on New Year's Day 2027, which is halfway from the line at 80 to that at 100.
  (x, y) = dot(tab, 5, 3)
  expect tab.texts(css(".heights text"))[1..3] == ["80 cm", "100 cm"]
  grid = [2, 3].map(at => numbers_in(tab, ".heights line:nth-of-type({at})", "y1")[0])
  expect is_near(y, (grid[0] + grid[1]) / 2.0)
  expect is_near(x, numbers_in(tab, ".cursor", "transform")[0])
  expect tab.texts(css(".ticks text"))[5] == "2027"
  expect is_near(x, numbers_in(tab, ".ticks text:nth-of-type(6)", "x")[0])
  line = numbers_in(tab, ".line[data-child='5'] path", "d")
  expect line.chunks(2).any(point => is_near(point[0], x) and is_near(point[1], y))
}

test "aligning by age brings everyone's fifth birthday to the same place" {
  tab = open_tab("/")
  expect not is_near(dot(tab, 1, 4).0, dot(tab, 4, 4).0)
  tab.click("Align by age")
  wait(2s)
  five = numbers_in(tab, ".ticks text:nth-of-type(6)", "x")[0]
  expect is_near(dot(tab, 1, 4).0, five) and is_near(dot(tab, 4, 4).0, five)
  expect is_near(numbers_in(tab, ".cursor", "transform")[0], five)
  expect tab.is_visible("Everyone at 5")
}
