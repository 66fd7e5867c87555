import test_tabs { BrowserTab, css, open_tab, wait }
import ../page_helpers { numbers_in, open_still, open_with }
import ../rules/helpers { baby, duffle, family_of, ivy, jo }

with test_tabs

test "the doorway has each cousin's age and height on New Year's Day" {
  tab = open_still()
  tab.type("Winter", "2026")
  expect tab.texts(css(".name-plate .name")) == ["Ada", "Ben", "Cleo", "Dev", "Effie"]
  expect tab.texts(css(".name-plate .note")) == ["age 10", "age 8", "age 7", "age 5", "age 2"]
  expect tab.texts(css(".height-tag:not(.estimated)")) == ["145 cm", "120.5 cm", "90 cm"]
  expect tab.count(css(".height-tag.estimated")) == 2
}

test "children and their marks appear as their days come" {
  tab = open_still()
  tab.type("Winter", "2018")
  expect tab.count(css(".height-tag")) == 2
  expect tab.count(css(".pencil line")) == 2
  expect tab.texts(css(".name-plate .note"))[..3] == ["age 2", "10 months", "not born yet"]
}

// Works out from the drawing alone who has a coat on. The five lanes are 154 wide, from x = 116.
fn drawn_on(tab: BrowserTab, coat: Int) -> Text {
  if tab.count(css(".scene .coat[data-coat='{coat}']")) == 0 { return "gone" }
  [x, y, _, scale, _] = numbers_in(tab, ".scene .coat[data-coat='{coat}']", "transform") else {
    panic("not a pose")
  }

  if scale == 0.0 { return "unseen" }
  if y == 89.0 { return "attic" }
  lane = [207.0, 361.0, 515.0, 669.0, 823.0].find(x) else return "in the air"
  ["Ada", "Ben", "Cleo", "Dev", "Effie"][lane]
}

test "each coat is drawn on its wearer, or in the attic, once it has come" {
  tab = open_still()
  tab.type("Winter", "2026")
  expect List.filled_by(8, at => drawn_on(tab, at + 1))
    == ["gone", "Effie", "attic", "Dev", "Cleo", "Ben", "attic", "Ada"]

  tab.type("Winter", "2018")
  expect List.filled_by(4, at => drawn_on(tab, at + 1)) == ["Ben", "attic", "Ada", "unseen"]
}

test "heads and pencil marks are drawn at their heights on the ruler" {
  tab = open_still()
  tab.type("Winter", "2026")
  y_at_90 = numbers_in(tab, ".ruler line:nth-of-type(9)", "y1")[0]
  y_at_145 = 556.0 - (556.0 - y_at_90) * 145.0 / 90.0
  expect (numbers_in(tab, ".height-tag:nth-last-child(1)", "transform")[1] - y_at_90).abs() < 0.01
  expect (numbers_in(tab, ".pencil g:nth-of-type(9) line", "y1")[0] - y_at_145).abs() < 0.01
}

test "a coat leaps to its next wearer, and leaves a ribbon between them" {
  tab = open_tab("/")
  wait(2s)
  expect drawn_on(tab, 5) == "Cleo"
  tab.click("Next winter")
  wait(800ms)
  expect drawn_on(tab, 5) == "in the air"
  wait(1s)
  expect drawn_on(tab, 5) == "Dev"
  outline = numbers_in(tab, ".trails[data-coat='5'] path", "d")
  expect (outline[0] - 515.0).abs() < 5.0 and (outline[outline.size / 2] - 669.0).abs() < 5.0
}

test "a coat that's clicked trails its whole journey, until it's clicked again" {
  tab = open_still()
  tab.type("Winter", "2025")
  ribbons = css(".trails[data-coat='3'] path")
  expect tab.count(ribbons) == 1
  tab.click(css(".scene .coat[data-coat='3']"))

  // It went to Ada, the attic, Ben, Cleo, Dev and the attic again.
  expect tab.count(ribbons) == 6
  tab.click(css(".scene .coat[data-coat='3']"))
  expect tab.count(ribbons) == 1
}

test "a figure is as tall as its label says, on a ruler that's numbered truly" {
  tab = open_still()
  tab.type("Winter", "2026")
  expect tab.texts(css(".ruler text"))[..4] == ["cm", "20", "40", "60"]
  line = tab.bounding_boxes(css(".height-tag path"))[0]
  hair = tab.bounding_boxes(css(".head"))[0]
  expect (hair.y - line.y).abs() < 2.0
  tab.click("Inches")
  expect tab.texts(css(".ruler text"))[..4] == ["in", "12", "24", "36"]
  expect tab.texts(css(".height-tag"))[0] == "57.09 in"
}

test "a coat that's gone leaves the house with no ribbon, and comes back with one" {
  tab = open_with(
    family_of([ivy(), jo(), baby()], [duffle().noted(2027, :lost).noted(2029, :attic)])
  )
  (coat, ribbons) = (css(".scene .coat"), css(".trails path"))

  // As it leaves, its only ribbon is the faded one by which it came last winter.
  wait(800ms)
  expect drawn_on(tab, 1) == "in the air" and numbers_in(tab, ".trails path", "opacity")[0] < 0.1
  wait(1s)
  expect (tab.count(coat), tab.count(ribbons)) == (0, 0)
  tab.click("Aligned by age")
  wait(2s)
  expect tab.count(coat) == 0
  tab.click("Visit winter 2029–30")
  wait(5s)
  expect drawn_on(tab, 1) == "attic" and tab.count(ribbons) == 1
}
