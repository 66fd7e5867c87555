import test_tabs { BrowserTab, css, open_tab }
import ../page_helpers { numbers_in }

with test_tabs

// Reads from a ribbon's upper edge which row it's in for each winter, where 0 is the attic.
fn rows_of(tab: BrowserTab, coat: Int) -> List<Int> {
  numbers = numbers_in(tab, ".ribbons path:nth-child({coat})", "d")
  upper_edge = numbers[..numbers.size / 2]

  // With eight coats the attic is 63 high, and each winter adds four points to the edge.
  upper_edge.chunks(8)
    .map(points => 1 + ((points[1] - 63.0) / 46.0).floor().to_int_clamped(-1, 9))
    .list()
}

test "a ribbon starts when its coat comes, and runs through each wearer's row" {
  tab = open_tab("/")

  // The red duffle comes in 2018, which is the third column.
  expect numbers_in(tab, ".ribbons path:nth-child(3)", "d")[0] == 234.0
  expect rows_of(tab, 3) == [1, 1, 0, 2, 3, 3, 4, 0, 0, 0, 0, 0, 0, 0, 0, 0, 0, 0, 0]
  expect rows_of(tab, 7) == [4, 0, 5, 5, 0, 0, 0, 0, 0, 0, 0, 0]
}

test "each coat says how many winters it could serve" {
  expect open_tab("/").texts(css(".legend li")) == [
    "Duckling puffer 7 winters",
    "Toffee duffle 6 winters",
    "Red duffle 6 winters",
    "Forest parka 8 winters",
    "Navy peacoat 8 winters",
    "Plum puffer 11 winters",
    "Sky anorak 3 winters",
    "Teal duffle 10 winters",
  ]
}

test "a column has each cousin's coat or a snowflake, and visits its winter" {
  tab = open_tab("/")
  tab.click("Visit winter 2019–20")
  expect tab.texts(css(".winter h2")) == ["Winter 2019–20"]
  expect tab.texts(css(".present .year")) == ["2027–28"]
  chosen = ".column[aria-pressed=true]"
  expect tab.count(css("{chosen} [title]")) == 3
  for title in ["Ada: Red duffle", "Ben: Toffee duffle", "Cleo: no coat"] {
    expect tab.count(css("{chosen} [title='{title}']")) == 1
  }
}

test "following a coat dims the other ribbons" {
  tab = open_tab("/")
  tab.click("Red duffle 6 winters")
  expect tab.count(css(".ribbons .dimmed")) == 7
  expect tab.count(css(".ribbons .dimmed:nth-child(3)")) == 0
  tab.click("Red duffle 6 winters")
  expect tab.count(css(".ribbons .dimmed")) == 0
}
