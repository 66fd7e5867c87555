import test_tabs { css, open_tab }

with test_tabs

test "the panel says who wears what, and where it came from" {
  tab = open_tab("/")
  tab.type("Winter", "2026")
  expect tab.texts(css(".summary")) == ["Everyone has a coat."]
  expect tab.texts(css(".wearers strong")) == ["Ada", "Ben", "Cleo", "Dev", "Effie"]
  expect tab.texts(css(".wearers .coat-button")) == [
    "Teal duffle new this winter",
    "Plum puffer from Ada",
    "Navy peacoat from Ben",
    "Forest parka from Cleo",
    "Toffee duffle from the attic",
  ]

  expect tab.texts(css(".resting li")) == ["Red duffle no more turns", "Sky anorak with Effie"]
  tab.click("Next winter")
  expect tab.texts(css(".resting li"))
    == ["Toffee duffle no more turns", "Red duffle no more turns", "Forest parka Effie in 2029–30"]
}

test "a cousin who's between two coats is told of, with the heights to shop for" {
  tab = open_tab("/")
  expect tab.texts(css(".summary")) == ["4 of 5 cousins have a coat."]
  expect tab.texts(css(".wearers .coat-button small"))
    == ["kept on", "kept on", "kept on", "kept on"]

  // He was 108.5 cm at 5, and a typical boy goes from 110 then to 118.7 and 120.2 in this winter.
  expect tab.texts(css(".wearers .estimate"))[3] == "≈ 117.1–118.6 cm"

  // He's just too tall for the parka, and Cleo has the peacoat.
  expect tab.texts(css(".cold small")) == ["all that fit are taken"]
}

test "the unborn and the grown up aren't counted" {
  tab = open_tab("/")
  tab.type("Winter", "2017")
  expect tab.texts(css(".summary")) == ["1 of 2 cousins has a coat."]
  expect tab.texts(css(".cold small")) == ["none fits all winter"]
  tab.type("Winter", "2036")
  expect tab.texts(css(".wearers strong")) == ["Cleo", "Dev", "Effie"]
  expect tab.texts(css(".summary")) == ["Nobody has a coat."]
  tab.click("Back to now")
  expect tab.texts(css(".winter h2")) == ["Winter 2027–28"]
}

test "a coat that hasn't come yet isn't said to be taken" {
  tab = open_tab("/")
  tab.click("Edit Teal duffle")
  tab.type("First winter", "2028")
  tab.click("Save")
  expect tab.texts(css(".cold small")) == ["none fits all winter", "all that fit are taken"]
}
