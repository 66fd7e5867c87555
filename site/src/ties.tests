import test_tabs
import ./page_helpers { open_with, turns_on }
import ./rules/coat { Coat }
import ./rules/helpers { baby, duffle, family_of, ivy, jo, kit, parka }

with test_tabs

test "the elder wins a tie, with or without a baby, unless the younger has the coat" {
  turns: List<Text> = ["Ivy 2026–27", "Jo 2027–28"]
  expect turns_on(open_with(family_of([jo(), ivy()], [duffle()])), 1) == turns
  tab = open_with(family_of([jo(), ivy(), baby()], [duffle()]))
  expect turns_on(tab, 1) == turns + ["Attic 2028–29 to 2031–32", "Max 2032–33 to 2034–35"]
  tab.click("Edit Red duffle")
  tab.type("Who has it then", "Jo")
  tab.click("Save")
  expect turns_on(tab, 1)[0] == "Jo 2026–27 to 2027–28"
}

test "the eldest takes the coat whose range goes highest, and the youngest goes without" {
  tab = open_with(family_of([ivy(), jo(), kit()], [duffle(), parka()]))
  expect turns_on(tab, 1) == ["Jo 2026–27 to 2027–28"]
  expect turns_on(tab, 2) == ["Ivy 2026–27 to 2027–28", "Jo 2028–29"]
}

test "clothing both comes before the elder's choice" {
  tab = open_with(family_of([ivy(), jo()], [parka(), Coat { ..duffle(), low: 1_225_000 }]))
  expect turns_on(tab, 1) == ["Jo 2026–27", "Ivy 2027–28", "Jo 2028–29"]
  expect turns_on(tab, 2) == ["Ivy 2026–27", "Jo 2027–28"]
}

test "the twin who was added first has the coat that was added first" {
  children = [ivy(name: "Bea"), ivy(name: "Ann"), baby()][..each(2, 3)]
  var red: List<Text> = ["Bea 2026–27"]
  if children.size == 3 {
    red += ["Attic 2027–28 to 2031–32", "Max 2032–33 to 2034–35"]
  }

  expect turns_on(open_with(family_of(children, [duffle()])), 1) == red
  tab = open_with(family_of(children, [duffle(), Coat { ..duffle(), name: "Green duffle" }]))
  expect (turns_on(tab, 1), turns_on(tab, 2)) == (red, ["Ann 2026–27"])
}
