import json
import test_tabs { BrowserTab, css, open_tab }
import ../rules/child { Child, Mark, Profile }
import ../rules/coat { Coat }
import ../rules/helpers { family_of, girl, mark }

with test_tabs

fn cousin(name: Str, born: Str, marks: [Mark] = []) -> Child {
  var child = girl(born, marks)
  child.set_profile(Profile { ..child.profile, name })
  child
}

fn ivy() -> Child { cousin("Ivy", "2012-06-01", [mark("2026-06-01", 160)]) }

fn parka() -> Coat { Coat { ..helpers.coat(155, 170, 2026), name: "Navy parka" } }

fn open_family(children: [Child], coats: [Coat]) -> BrowserTab {
  tab = open_tab("/")
  tab.store(:local, "coat-and-cousins", json.encode(family_of(children, coats)))
  tab.reload()
  tab
}

// Returns a card's counts, and then its turns.
fn card(tab: BrowserTab, at: Size) -> List<Text> {
  tab.texts(css(".coat-card:nth-child({at + 1}) .service"))
    + tab.texts(css(".coat-card:nth-child({at + 1}) .turns li"))
}

test "a card ends with its last wearer, who has the coat until she's grown up" {
  jo = cousin("Jo", "2016-06-01", [Mark { ..mark("2026-06-01", 138), height: 1_386_000 }])
  expect card(open_family([ivy(), jo], [parka()]), 0)
    == ["Could serve 8 winters, on 2 cousins", "Ivy 2026–27 to 2029–30", "Jo 2030–31 to 2033–34"]
}

test "a card lists its only wearer" {
  expect card(open_family([ivy()], [parka()]), 0)
    == ["Could serve 4 winters, on 1 cousin", "Ivy 2026–27 to 2029–30"]
}

test "a card goes on past a rest in the attic" {
  expect card(open_family([ivy(), cousin("Kit", "2020-06-01")], [parka()]), 0) == [
    "Could serve 9 winters, on 2 cousins",
    "Ivy 2026–27 to 2029–30",
    "Attic 2030–31 to 2032–33",
    "Kit 2033–34 to 2037–38",
  ]
}

test "a card lists a coat that's worn only in the last winter" {
  expect card(open_family([ivy()], [Coat { ..parka(), first_winter: 2029 }]), 0)
    == ["Could serve 1 winter, on 1 cousin", "Ivy 2029–30"]
}

test "a cousin who changes coats is on both cards" {
  duffle = Coat { ..helpers.coat(160, 175, 2028, owner: 1), name: "Red duffle" }
  tab = open_family([ivy()], [parka(), duffle])
  expect card(tab, 0) == ["Could serve 2 winters, on 1 cousin", "Ivy 2026–27 to 2027–28"]
  expect card(tab, 1) == ["Could serve 2 winters, on 1 cousin", "Ivy 2028–29 to 2029–30"]
}

test "a card doesn't end with the attic" {
  expect card(open_family([ivy()], [Coat { ..parka(), high: 1_627_000 }]), 0)
    == ["Could serve 2 winters, on 1 cousin", "Ivy 2026–27 to 2027–28"]
}
