import test_tabs { BrowserTab, css }
import time { Date }
import ../page_helpers { notes_on, open_with, unworn_line }
import ../rules/child { Child, Mark }
import ../rules/coat { Coat }
import ../rules/helpers { day, family_of, girl, mark }
import ../rules/season { Year }

with test_tabs

// Tess is grown up after 2029–30, and the peacoat fits her until then.
fn tess() -> Child { girl("2012-06-01", [mark("2026-06-01", 160)], name: "Tess") }

fn peacoat() -> Coat {
  Coat { ..helpers.coat(155, 170, 2026), name: "Navy peacoat" }
}

fn open_family(children: [Child], coats: [Coat]) -> BrowserTab {
  open_with(family_of(children, coats))
}

// Returns a card's counts, and then its turns.
fn card(tab: BrowserTab, at: Size) -> List<Text> {
  tab.texts(css(".coat-card:nth-child({at + 1}) .service"))
    + tab.texts(css(".coat-card:nth-child({at + 1}) .turns li"))
}

test "a card ends with its last wearer, who has the coat until she's grown up" {
  una = girl("2016-06-01", [Mark { date: day("2026-06-01"), height: 1_386_000 }], name: "Una")
  expect card(open_family([tess(), una], [peacoat()]), 0)
    == ["Could serve 8 winters, on 2 cousins", "Tess 2026–27 to 2029–30", "Una 2030–31 to 2033–34"]
}

test "a card lists its only wearer" {
  expect card(open_family([tess()], [peacoat()]), 0)
    == ["Could serve 4 winters, on 1 cousin", "Tess 2026–27 to 2029–30"]
}

test "a card goes on past a rest in the attic" {
  expect card(open_family([tess(), girl("2020-06-01", name: "Bea")], [peacoat()]), 0) == [
    "Could serve 9 winters, on 2 cousins",
    "Tess 2026–27 to 2029–30",
    "Attic 2030–31 to 2032–33",
    "Bea 2033–34 to 2037–38",
  ]
}

test "a card lists a coat that's worn only in the last winter" {
  expect card(open_family([tess()], [Coat { ..peacoat(), first_winter: 2029 }]), 0)
    == ["Could serve 1 winter, on 1 cousin", "Tess 2029–30"]
}

test "a cousin who changes coats is on both cards" {
  puffer = Coat { ..helpers.coat(160, 175, 2028, owner: 1), name: "Red puffer" }
  tab = open_family([tess()], [peacoat(), puffer])
  expect card(tab, 0) == ["Could serve 2 winters, on 1 cousin", "Tess 2026–27 to 2027–28"]
  expect card(tab, 1) == ["Could serve 2 winters, on 1 cousin", "Tess 2028–29 to 2029–30"]
}

test "a card doesn't end with the attic" {
  expect card(open_family([tess()], [Coat { ..peacoat(), high: 1_627_000 }]), 0)
    == ["Could serve 2 winters, on 1 cousin", "Tess 2026–27 to 2027–28"]
}

test "a coat that comes too late isn't said to be the wrong height for a cousin who has none" {
  // It would fit Tess now, but she's grown up by the time that it comes.
  expect card(open_family([tess()], [Coat { ..peacoat(), first_winter: 2030 }]), 0)
    == ["It stays in the attic. From 2030–31 on, it fits no child for a whole winter."]
}

test "nor is a spare coat, which is just the right height" {
  expect card(open_family([tess()], [Coat { ..peacoat(), first_owner: 1 }, peacoat()]), 1)
    == ["It stays in the attic as a spare. Whoever it fits has another coat."]
}

test "a coat that's gone isn't said to stay in the attic, or to fit nobody while it was away" {
  lost = peacoat().noted(2026, :lost)
  expect card(open_family([tess()], [lost]), 0) == ["Nobody wears it before it’s gone."]
  expect card(open_family([tess()], [lost.noted(2030, :attic)]), 0)
    == ["It stays in the attic. From 2030–31 on, it fits no child for a whole winter."]
}

test "a card lists its notes in order, and each can be removed, and put back" {
  tab = open_family([tess()], [peacoat().noted(2028, :with_cousin(1)).noted(2027, :given_away)])
  expect card(tab, 0)[1..] == ["Tess 2026–27", "Gone 2027–28", "Tess 2028–29 to 2029–30"]
  expect notes_on(tab, 1) == ["Given away 2027–28", "With Tess 2028–29"]
  tab.click("Remove the note on Navy peacoat for 2027–28")
  expect card(tab, 0)[1..] == ["Tess 2026–27 to 2029–30"]
    and notes_on(tab, 1) == ["With Tess 2028–29"]
  tab.click("Undo")
  expect notes_on(tab, 1) == ["Given away 2027–28", "With Tess 2028–29"]
}

const names: List<Text> = ["Ivy", "Jo", "Kit"]

// The cousins are born within six years, so that they compete for coats and the plan is short.
type Days = Int where 0 <= it <= 2200
type Centimeters = Int where 50 <= it <= 170
type Room = Int where 5 <= it <= 60
type FirstWinter = Int where 2010 <= it <= 2032

data DrawnCoat { low: Centimeters, room: Room, first_winter: FirstWinter }

// A winter's label, and the name of whoever wears the coat in it.
data Wearing { winter: Text, name: Text }

fn year_of(label: Str) -> Year { label[..4].to_int() else panic("not a winter") }

// Spells a card's turns out a winter at a time, with the rests in the attic.
fn listed_winters(turns: [Text]) -> List<Wearing> {
  turns.flat_map(turn => {
    words = turn.words().list()
    (first, last) = (year_of(words[1]), year_of(words[words.size - 1]))
    List.filled_by(last + 1 - first, at => Wearing {
      winter: season.label(first + at),
      name: words[0],
    })
  })
}

fn in_journeys(tab: BrowserTab, coat_name: Str) -> List<Wearing> {
  var found = List<Wearing>()
  for winter in tab.texts(css(".column .year")) {
    bead = css("[aria-label='Visit winter {winter}'] [title$=': {coat_name}']")
    if tab.count(bead) == 0 { continue }
    title = tab.attribute(bead, "title") else panic("a bead has a title")
    found.push(Wearing { winter, name: title.cut(':').0 })
  }

  found
}

// Returns each row of each winter's own list, with the winter's label.
fn winters_lists(tab: BrowserTab) -> List<(Text, Text)> {
  tab.texts(css(".column .year")).flat_map(winter => {
    tab.type("Winter", "{year_of(winter)}")
    tab.texts(css(".wearers li")).map(row => (winter, row))
  })
}

// This has to read the page, since only a page test runs the rules as the JavaScript that's
// shipped.
test "every card agrees with the journeys, each winter's list and its own counts" (
  births: [Days?; 3],
  drawn_coats: [DrawnCoat; 3],
) {
  set_time_limit(120s)
  var children = List<Child>(), coats = List<Coat>()
  for at, birth in births {
    days = birth else continue
    children.push(girl("{Date.from_day_number(15_000 + days)}", name: names[at]))
  }

  for at, it in drawn_coats {
    coats.push(Coat {
      ..helpers.coat(it.low, it.low + it.room, it.first_winter),
      name: "Coat {at}",
    })
  }

  tab = open_family(children, coats)
  rows = winters_lists(tab)
  for at, each_coat in coats {
    lines = card(tab, at)
    listed = listed_winters(lines[1..])
    worn = listed.filter(it => it.name != "Attic")
    expect worn == in_journeys(tab, each_coat.name)
    expect worn
      == rows
        .filter(((_, row)) => row.contains(each_coat.name))
        .map(((winter, row)) => Wearing { winter, name: row.cut(' ').0 })

    if worn.is_empty() {
      expect lines == [unworn_line(children, each_coat)]
      continue
    }

    winters = worn.size.with_noun("winter", "winters")
    cousins = Set.of(worn.map(it => it.name)).size.with_noun("cousin", "cousins")
    expect lines[0] == "Could serve {winters}, on {cousins}"

    // The list runs from the first wearer to the last, and no winter is skipped or repeated.
    expect (listed.first(), listed.last()) == (worn.first(), worn.last())
    for next in 1..listed.size {
      expect year_of(listed[next].winter) == year_of(listed[next - 1].winter) + 1
    }
  }
}
