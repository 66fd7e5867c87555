// Wherever the page gives a height, a measured one is exact, and an estimate is marked as one.
import test_tabs { BrowserTab, css, wait }
import time { Date }
import ./page_helpers { numbers_in, open_with }
import ./rules/child { Child }
import ./rules/drawn { drawn_family, page_seeds }
import ./rules/family { Family }
import ./rules/growth { reading_on }
import ./rules/length { Unit }
import ./rules/model

with test_tabs

fn in_unit(height: Int, unit: Unit, decimals: Int) -> (Text, Str) {
  (whole, symbol) = if unit == :inches { (25_400, "in") } else { (10_000, "cm") }
  steps = 10.pow(decimals)
  (((F64(height * steps) / F64(whole)).round() / F64(steps)).to_fixed(decimals), symbol)
}

fn measured_text(height: Int, unit: Unit) -> Text {
  (number, symbol) = in_unit(height, unit, 2)
  "{number.strip_suffix(".00") else number.strip_suffix("0") else number} {symbol}"
}

// Only the marks say whether a day was measured.
fn height_text(child: Child, date: Date, unit: Unit) -> Text {
  if child.marks.first_where(mark => mark.date == date) is some(mark) {
    return measured_text(mark.height, unit)
  }

  (number, symbol) = in_unit(reading_on(child, date.day_number()).height(), unit, 1)
  "≈ {number} {symbol}"
}

// `measured` and `estimated` select the elements that are styled as each.
fn expect_styled(tab: BrowserTab, heights: [Text], measured: Str, estimated: Str) {
  expect tab.texts(css(measured)) == heights.filter(it => not it.starts_with("≈"))
  expect tab.texts(css(estimated)) == heights.filter(it => it.starts_with("≈"))
}

fn expect_tags(tab: BrowserTab, heights: [Text]) {
  expect tab.texts(css(".height-tag")) == heights
  expect_styled(tab, heights, ".height-tag:not(.estimated)", ".height-tag.estimated")
}

fn expect_doorway(tab: BrowserTab, children: [Child], unit: Unit, year: Int) {
  new_year = Date { year: year + 1, month: 1, day: 1 }
  born = children.filter(child => child.profile.born < Date { year: year + 1, month: 3, day: 1 })
  expect_tags(tab, born.map(child => height_text(child, max(new_year, child.profile.born), unit)))
  expect tab.count(css(".wearers .estimate")) == tab.count(css(".wearers li"))
}

// Each coat is drawn in the lane of whoever the winter's list says is wearing it.
fn expect_coats_on_wearers(tab: BrowserTab, family: Family) {
  rows = tab.texts(css(".wearers li"))
  names = tab.texts(css(".name-plate .name"))
  for coat in family.coats {
    pose = numbers_in(tab, ".scene .coat[data-coat='{coat.id}']", "transform")
    row = rows.first_where(row => row.contains(coat.name)) else {
      is_resting = tab.has_text(css(".winter"), coat.name)
      expect if is_resting { pose[1] == 89.0 and pose[3] > 0.0 } else { pose[3] == 0.0 }
      continue
    }

    lane = names.find(row.cut(' ').0) else panic("the wearer has no lane")
    expect pose[0] == numbers_in(tab, ":nth-child({lane + 1} of .name-plate)", "transform")[0]
    expect pose[1] > 89.0 and pose[3] > 0.0
  }
}

fn expect_age(tab: BrowserTab, children: [Child], unit: Unit, age: Int) {
  expect_tags(tab, children.map(child => height_text(child, model.birthday(child, age), unit)))
  listed = children
    .sorted_by(child => -reading_on(child, model.birthday(child, age).day_number()).height())
    .map(child => height_text(child, model.birthday(child, age), unit))
  expect_styled(tab, listed, ".reading b", ".reading .estimate")
  expect tab.texts(css(".reading b + small")).all(note => note == "measured")
  expect tab.texts(css(".reading .estimate + small")).all(note => note == "estimated")
  expect tab.count(css(".reading small")) == children.size
}

fn expect_cards(tab: BrowserTab, children: [Child], unit: Unit) {
  today = Date { year: 2027, month: 3, day: 1 }
  latest = children.filter_map(child => measured_text((try child.marks.last()).height, unit))
  estimates = children
    .map(child => height_text(child, max(today, child.profile.born), unit))
    .filter(it => it.starts_with("≈"))
  expect_styled(tab, latest + estimates, ".latest strong", ".latest .estimate")
}

test "a height is exact if it was measured on that day, and is otherwise marked as an estimate" {
  set_time_limit(120s)
  family = drawn_family(u32(each(0..page_seeds)))
  children = family.children.sorted_by(child => child.profile.born)
  tab = open_with(family)
  tab.set_frame_rate(4)
  expect_cards(tab, children, family.unit)

  // It visits a winter and an age that have a mark on the day that's drawn, if there are any.
  years = tab.texts(css(".column .year")).filter_map(label => label[..4].to_int())
  year = years.first_where(year => children.any(child => child.marks.any(mark => {
    mark.date == Date { year: year + 1, month: 1, day: 1 }
  }))) else years[min(5, years.size - 1)]

  tab.type("Winter", "{year}")
  wait(10s)
  expect_doorway(tab, children, family.unit, year)
  expect_coats_on_wearers(tab, family)

  age = List.filled_by(19, age => Int(age)).first_where(age => children.any(child => {
    child.marks.any(mark => mark.date == model.birthday(child, age))
  })) else 5

  tab.click("Aligned by age")
  tab.type("Age", "{age}")
  wait(10s)
  expect_age(tab, children, family.unit, age)
}
