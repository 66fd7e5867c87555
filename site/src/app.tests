import test_tabs { css, open_tab, wait }

with test_tabs

// A test's clock starts on 1 March 2027, so the coming winter is 2027–28.
test "the doorway has each cousin's age and height on New Year's Day" {
  tab = open_tab("/")
  tab.type("Winter", "2026")
  wait(3s)
  expect tab.texts(css(".name-plate .name")) == ["Ada", "Ben", "Cleo", "Dev", "Effie"]
  expect tab.texts(css(".name-plate .note")) == ["age 10", "age 8", "age 7", "age 5", "age 2"]
  expect tab.texts(css(".height-tag:not(.estimated)")) == ["145 cm", "120.5 cm", "90 cm"]
  expect tab.count(css(".height-tag.estimated")) == 2
}

test "children and their marks appear as their days come" {
  tab = open_tab("/")
  tab.type("Winter", "2018")
  wait(4s)
  expect tab.count(css(".height-tag")) == 2
  expect tab.count(css(".pencil line")) == 2
  expect tab.texts(css(".name-plate .note"))[..3] == ["age 2", "10 months", "not born yet"]
}
