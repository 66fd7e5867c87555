import test_tabs { BrowserTab, css, open_tab }
import ../page_helpers { numbers_in, open_with }
import ../rules/helpers { baby, duffle, family_of, ivy, jo }

with test_tabs

// Reads from a ribbon's upper edge which row it's in for each winter, where 0 is the attic.
fn rows_of(tab: BrowserTab, coat: Int) -> List<Int> {
  numbers = numbers_in(tab, ".ribbons path:nth-child({coat})", "d")
  upper_edge = numbers[..numbers.size / 2]

  // With eight coats the attic is 63 high, and each winter adds four points to the edge.
  upper_edge.chunks(8)
    .map(points => 1 + ((points[1] - 63.0) / 46.0).floor().to_int_clamped(-1, 9))
    .list()
}

test "a ribbon starts when its coat comes, and runs through each wearer's row" {
  tab = open_tab("/")

  // The red duffle comes in 2018, which is the third column.
  expect numbers_in(tab, ".ribbons path:nth-child(3)", "d")[0] == 234.0
  expect rows_of(tab, 3) == [1, 1, 0, 2, 3, 3, 4, 0, 0, 0, 0, 0, 0, 0, 0, 0, 0, 0, 0]
  expect rows_of(tab, 7) == [4, 0, 5, 5, 0, 0, 0, 0, 0, 0, 0, 0]
}

test "each coat says how many winters it could serve" {
  expect open_tab("/").texts(css(".legend li")) == [
    "Duckling puffer 7 winters",
    "Toffee duffle 6 winters",
    "Red duffle 6 winters",
    "Forest parka 8 winters",
    "Navy peacoat 8 winters",
    "Plum puffer 11 winters",
    "Sky anorak 3 winters",
    "Teal duffle 10 winters",
  ]
}

test "a column has each cousin's coat or a snowflake, and visits its winter" {
  tab = open_tab("/")
  tab.click("Visit winter 2019–20")
  expect tab.texts(css(".winter h2")) == ["Winter 2019–20"]
  expect tab.texts(css(".present .year")) == ["2027–28"]
  chosen = ".column[aria-pressed=true]"
  expect tab.count(css("{chosen} [title]")) == 3
  for title in ["Ada: Red duffle", "Ben: Toffee duffle", "Cleo: no coat"] {
    expect tab.count(css("{chosen} [title='{title}']")) == 1
  }
}

test "following a coat dims the other ribbons" {
  tab = open_tab("/")
  tab.click("Red duffle 6 winters")
  expect tab.count(css(".ribbons .dimmed")) == 7
  expect tab.count(css(".ribbons .dimmed:nth-child(3)")) == 0
  tab.click("Red duffle 6 winters")
  expect tab.count(css(".ribbons .dimmed")) == 0
}

test "a ribbon ends while its coat is gone, and each note is marked in its row" {
  plain = open_with(family_of([ivy()], [duffle()]))
  expect plain.count(css(".note-mark, .marks-key")) == 0

  noted = duffle().noted(2026, :with_cousin(2)).noted(2027, :lost).noted(2030, :attic)
  tab = open_with(family_of([ivy(), jo(), baby()], [noted]))

  // The columns are 100 wide from 2019, and each piece of the ribbon is closed by a z.
  outline = tab.attribute(css(".ribbons path"), "d") else panic("a ribbon has an outline")
  expect outline.split('z').list().map(piece => piece.cut(' ').0) == ["M734", "M1134", ""]
  expect outline.starts_with("M734 109L766 109L766 121L734 121z")

  // A column has its year, the attic and then the cousins. Jo was the last to wear it.
  for (winter, place, title) in [
    ("2026–27", ":nth-child(4)", "With Jo"),
    ("2027–28", ":nth-child(4)", "Lost"),
    ("2030–31", ".attic", "In the attic"),
  ] {
    column = "[aria-label='Visit winter {winter}']"
    expect tab.count(css("{column} > {place} [title='Red duffle: {title}']")) == 1
  }

  expect tab.count(css(".note-mark")) == 3
  expect tab.texts(css(".marks-key li"))
    == ["Noted with a cousin", "Noted in the attic", "Worn out, lost or given away"]
}
