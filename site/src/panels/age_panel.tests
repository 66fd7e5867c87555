import test_tabs { css, open_tab, wait }
import ../page_helpers { numbers_in }

with test_tabs

test "aligned by age, each cousin is as they were on the same birthday" {
  tab = open_tab("/")
  tab.click("Aligned by age")
  tab.type("Age", "3")
  wait(4s)

  // Ben's marks at 2 and 4 are 86.5 and 102.5, and a typical boy grows 9 of 16.2 cm by 3. Effie was
  // 90 cm when a typical girl is 89.28, and that girl goes on to 95.1.
  expect tab.texts(css(".height-tag"))
    == ["96.5 cm", "≈ 95.4 cm", "93.5 cm", "97.5 cm", "≈ 95.9 cm"]
  expect tab.texts(css(".name-plate .note"))
    == ["in 2019", "in 2021", "in 2022", "in 2024", "in 2027"]
  expect tab.texts(css(".ages strong")) == ["Dev", "Ada", "Effie", "Ben", "Cleo"]
  expect tab.texts(css(".ages strong + small"))[..2] == ["Jun 8, 2024", "Apr 12, 2019"]
  expect tab.texts(css(".reading b")) == ["97.5 cm", "96.5 cm", "93.5 cm"]
  expect tab.texts(css(".reading .estimate")) == ["≈ 95.9 cm", "≈ 95.4 cm"]

  // They're in different years, so the coats wait in the attic, but for the one that's worn out.
  expect tab.count(css(".scene .coat[data-coat='1']")) == 0
  for coat in 2..=8 {
    expect numbers_in(tab, ".scene .coat[data-coat='{coat}']", "transform")[1] == 89.0
  }
}

test "the winter and the age are each remembered, and visiting a winter goes back to winters" {
  tab = open_tab("/")
  tab.click("Aligned by age")
  tab.type("Age", "17")
  tab.click("Play")
  wait(5s)
  expect tab.texts(css("output")) == ["Age 18"] and tab.is_disabled("Next age")
  tab.click("Winter by winter")
  expect tab.texts(css("output")) == ["2027–28"] and tab.value("Winter") == "2027"
  tab.click("Aligned by age")
  expect tab.value("Age") == "18"
  tab.click("Visit winter 2020–21")
  expect tab.texts(css(".winter h2")) == ["Winter 2020–21"]
}
