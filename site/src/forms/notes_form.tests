import json
import test_tabs { BrowserTab, css, open_tab }
import ../page_helpers {
  add_girl, ask_meanwhile, change_meanwhile, has_open_form, notes_on, open_copy, open_with,
  open_with_text, problem_in, stored, turns_on,
}
import ../rules/child { Profile }
import ../rules/coat { Coat }
import ../rules/family { Change }
import ../rules/helpers {
  anorak, baby, cm, day, duffle, family_of, ivy, jo, kit, mark, parka, set_note,
}
import ../rules/note { Noting, Whereabouts }
import ../rules/request { Request }
import ../rules/season { Year }

with test_tabs

fn note(tab: BrowserTab, rows: [(Str, Str)]) {
  tab.click("Where are the coats?")
  for (coat_name, choice) in rows { tab.type(coat_name, choice) }
  tab.click("Save")
}

fn guesses(tab: BrowserTab) -> List<Text> { tab.texts(css("dialog .estimate")) }

// What each cousin wears in the chosen winter, from the eldest down, or why she has nothing.
fn outfits(tab: BrowserTab) -> List<Text> { tab.texts(css(".wearers .coat-button, .cold small")) }

fn all_turns(tab: BrowserTab) -> List<Text> { [1, 2].map(card => turns_on(tab, card).join(", ")) }

// What the form offers.

test "the guesses fill the rows that aren't noted or gone, and Not noted removes a note" {
  huge = Coat { ..helpers.coat(200, 210, 2026), name: "Huge" }
  tab = open_with(
    family_of(
      [ivy(), jo()],
      [
        duffle().noted(2026, :worn_out),
        parka().noted(2027, :lost),
        huge,
        Coat { ..huge, name: "Gift", first_owner: 2, first_winter: 2027 },
        Coat { ..huge, name: "Lent", first_owner: 2 }.noted(2026, :with_cousin(1)),
        Coat { ..huge, name: "Later", first_winter: 2028 },
      ],
    )
  )

  tab.click("Where are the coats?")
  expect tab.texts(css("dialog label")) == ["Red duffle", "Navy parka", "Huge", "Gift", "Lent"]
  expect guesses(tab) == ["≈ Gone", "≈ In the attic", "≈ Jo", "≈ Ivy"]
  tab.click("The guesses are right")
  expect guesses(tab) == ["≈ Gone"]
  tab.click("Save")
  expect List.filled_by(6, at => notes_on(tab, at + 1).join(", ")) == [
    "Worn out 2026–27",
    "Lost 2027–28",
    "In the attic 2027–28",
    "With Jo 2027–28",
    "With Ivy 2026–27, With Ivy 2027–28",
    "",
  ]

  // The guess leaves out the note that it would replace.
  tab.click("Where are the coats?")
  tab.type("Navy parka", "Not noted")
  expect guesses(tab) == ["≈ Gone", "≈ Ivy"]
  tab.click("Save")
  expect notes_on(tab, 2).is_empty() and notes_on(tab, 3).size == 1
}

test "a winter from before any coat came has nothing to note" {
  tab = open_with(family_of([ivy()], [parka()]))
  tab.type("Winter", "2020")
  tab.click("Where are the coats?")
  expect tab.is_visible("No coat has come by this winter.")
  tab.click("Save")
  expect not has_open_form(tab) and tab.is_disabled("Undo the last change")
}

// What a note does to its coat.

test "a coat that's noted with a cousin is hers, after a reload and in a copy, until that's removed" {
  tab = open_with(family_of([ivy(), jo(), kit()], [parka()]))
  guessed: List<Text> = ["Ivy 2026–27 to 2027–28", "Jo 2028–29"]
  noted: List<Text> = ["Ivy 2026–27", "Kit 2027–28 to 2028–29"]
  expect turns_on(tab, 1) == guessed
  tab.click("Where are the coats?")
  expect guesses(tab) == ["≈ Ivy"]
  expect tab.texts(css("dialog option"))
    == ["Not noted", "Ivy", "Jo", "Kit", "In the attic", "Worn out", "Lost", "Given away"]
  tab.type("Navy parka", "Kit")
  expect guesses(tab).is_empty()
  tab.click("Save")
  expect turns_on(tab, 1) == noted and outfits(tab)[2] == "Navy parka kept on"

  tab.reload()
  expect turns_on(tab, 1) == noted and outfits(tab)[2] == "Navy parka kept on"
  tab.click("Save a copy")
  other = open_tab("/", browser: "daughter")
  open_copy(other, tab.downloads()[0].body)
  expect turns_on(other, 1) == noted and outfits(other)[2] == "Navy parka kept on"

  tab.click("Remove the note on Navy parka for 2027–28")
  expect turns_on(tab, 1) == guessed and notes_on(tab, 1).is_empty()
  expect tab.is_visible("Where are the coats?")
  tab.click("Next winter")
  expect not tab.is_visible("Where are the coats?")
}

test "a coat that's noted in the attic has no owner" {
  tab = open_with(family_of([ivy(), jo(), kit()], [Coat { ..parka(), first_owner: 2 }]))
  expect turns_on(tab, 1) == ["Jo 2026–27 to 2028–29"]
  note(tab, [("Navy parka", "In the attic")])
  expect turns_on(tab, 1) == ["Jo 2026–27", "Ivy 2027–28", "Jo 2028–29"]
  expect outfits(tab)[0] == "Navy parka from the attic"
}

test "cousins swap their noted coats if that clothes both, and one Undo removes both notes" {
  tab = open_with(family_of([ivy(), jo()], [duffle(), parka()]))
  note(tab, [("Red duffle", "Ivy"), ("Navy parka", "Jo")])
  expect outfits(tab) == ["Navy parka from Jo", "Red duffle from Ivy"]
  expect tab.texts(css(".notes li")) == ["With Ivy 2027–28", "With Jo 2027–28"]
  tab.click("Undo the last change")
  expect tab.count(css(".notes li")) == 0 and tab.is_disabled("Undo the last change")
}

test "a lost coat is nowhere, until a later note finds it" {
  tab = open_with(family_of([ivy(), jo(), baby()], [duffle()]))
  note(tab, [("Red duffle", "Lost")])
  expect turns_on(tab, 1) == ["Ivy 2026–27"]
  expect tab.count(css(".resting li")) == 0 and outfits(tab)[1] == "none fits all winter"
  tab.click("Previous winter")
  note(tab, [("Red duffle", "Lost")])
  tab.click("Back to now")
  note(tab, [("Red duffle", "In the attic")])
  expect turns_on(tab, 1) == ["Jo 2027–28", "Attic 2028–29 to 2031–32", "Max 2032–33 to 2034–35"]
}

test "a guess that's been noted isn't changed by a new height" {
  family = family_of([ivy(), jo()], [Coat { ..parka(), low: cm(116), first_winter: 2025 }])
  tab = open_with(family)
  expect outfits(tab)[0] == "Navy parka kept on"
  tab.click("Where are the coats?")
  tab.click("The guesses are right")
  tab.click("Save")
  tab.click("Heights of Ivy")
  tab.type("Measured on", "2025-12-01")
  tab.type("Height (cm)", "115")
  tab.click("Done")
  expect turns_on(tab, 1) == ["Jo 2025–26 to 2026–27", "Ivy 2027–28", "Jo 2028–29"]
  tab.click("Remove the note on Navy parka for 2027–28")
  expect turns_on(tab, 1) == ["Jo 2025–26 to 2028–29"]
}

test "a coat waits with a baby, and its note outlasts edits and the baby's removal" {
  tab = open_with(family_of([ivy(), baby()], [duffle()]))
  note(tab, [("Red duffle", "Max")])
  expect tab.texts(css(".summary, .resting li")) == ["Nobody has a coat.", "Red duffle with Max"]
  tab.click("Edit Red duffle")
  tab.type("First winter", "2028")
  tab.click("Save")
  expect problem_in(tab)
    == "This coat has a note for 2027–28, so its first winter can’t be later than that. Remove the note first."
  tab.type("First winter", "2026")
  tab.type("Name", "Paddington")
  tab.click("Save")
  expect tab.texts(css(".coat-card h3, .notes li")) == ["Paddington", "With Max 2027–28"]

  tab.click("Edit Max")
  tab.click("Remove")
  expect notes_on(tab, 1) == ["In the attic 2027–28"]
  add_girl(tab, "Kit", "2020-01-01", "118")
  expect notes_on(tab, 1) == ["In the attic 2027–28"]
  expect outfits(tab)[1] == "Paddington from the attic"
}

// Whether it leaves that coat new or old.

test "a coat that's noted with another cousin is new, so she wears it in place of her old one" {
  tab = open_with(family_of([jo(), kit()], [duffle(), parka()]))
  expect outfits(tab) == ["Navy parka kept on", "Red duffle kept on"]
  note(tab, [("Red duffle", "Jo")])
  expect outfits(tab) == ["Red duffle kept on", "Navy parka from Jo"]
  tab.click("Previous winter")
  expect outfits(tab) == ["Navy parka new this winter", "Red duffle new this winter"]
}

test "agreeing with the guesses leaves Jo in her new coat, and a later edit doesn't reopen that" {
  tab = open_with(family_of([jo()], [parka(), anorak(owner: 1)]))
  turns: List<Text> = ["Jo 2026–27, Attic 2027–28, Jo 2028–29", "Jo 2027–28"]
  expect all_turns(tab) == turns
  tab.click("Where are the coats?")
  expect guesses(tab) == ["≈ Jo", "≈ Jo"]
  tab.click("The guesses are right")
  tab.click("Save")
  expect tab.texts(css(".notes li")) == ["With Jo 2027–28", "With Jo 2027–28"]
  expect all_turns(tab) == turns
  tab.reload()
  expect all_turns(tab) == turns

  tab.click("Edit Navy parka")
  tab.type("Fits from (cm)", "125")
  tab.click("Save")
  expect all_turns(tab) == ["Jo 2028–29", "Jo 2027–28"]
}

test "saving the guesses can change a later winter, since a noted coat is hers while it waits" {
  family = family_of(
    [jo()],
    [
      Coat { ..parka(), low: cm(110), first_winter: 2025 },
      Coat { ..anorak(owner: 1), low: cm(118), first_winter: 2026 },
    ],
  )

  tab = open_with(family)
  turns: List<Text> = ["Jo 2025–26, Attic 2026–27 to 2027–28, Jo 2028–29", "Jo 2026–27 to 2027–28"]
  expect all_turns(tab) == turns
  tab.click("Previous winter")
  tab.click("Where are the coats?")
  tab.click("The guesses are right")
  tab.click("Save")
  expect outfits(tab) == ["Green anorak kept on"]
  expect tab.texts(css(".resting li")) == ["Navy parka with Jo"]
  expect all_turns(tab) == ["Jo 2025–26, Attic 2026–27, Jo 2027–28 to 2028–29", "Jo 2026–27"]
  tab.click("Undo the last change")
  expect all_turns(tab) == turns and stored(tab) == family
}

test "a note that's chosen by hand leaves a coat old if it agrees with the guess, and else makes it new" {
  tab = open_with(family_of([jo()], [parka(), anorak()]))
  expect outfits(tab) == ["Navy parka kept on"]
  tab.click("Where are the coats?")
  expect guesses(tab) == ["≈ Jo", "≈ In the attic"]
  tab.click("Cancel")
  note(tab, [("Navy parka", "Jo"), ("Green anorak", "Jo")])
  expect outfits(tab) == ["Green anorak kept on"]
}

test "a note that was saved before notes could leave a coat old still makes it new" {
  unnoted = json.encode(family_of([jo()], [parka(), anorak()]))
  notes = `"notes":[{"winter":2027,"whereabouts":{"with_cousin":1}}]`
  tab = open_with_text(unnoted.replace(`"notes":[]`, notes))
  expect tab.count(css(".notes li")) == 2 and outfits(tab) == ["Navy parka kept on"]

  // Saving the form again leaves them as they are.
  note(tab, [("Navy parka", "Jo")])
  expect outfits(tab) == ["Navy parka kept on"] and tab.is_disabled("Undo the last change")
}

// If another tab changes the family while the form is open.

test "nothing is saved if another tab has noted one of the coats" {
  first = open_with(family_of([ivy(), jo()], [duffle(), parka()]))
  second = open_tab("/")
  first.click("Where are the coats?")
  note(second, [("Red duffle", "Lost")])
  first.type("Red duffle", "Jo")
  first.type("Navy parka", "Ivy")
  first.click("Save")
  expect problem_in(first).starts_with("That cousin or coat has changed")
  expect notes_on(second, 1) == ["Lost 2027–28"] and notes_on(second, 2).is_empty()
}

test "a note is settled by the family that it's saved in, even if this tab hasn't heard of that" {
  // The parka is Jo's, but she's too small for it in 2026–27 until another tab measures her.
  tab = open_with(
    family_of([jo()], [Coat { ..parka(), low: cm(123), first_owner: 1 }, anorak(owner: 1)])
  )
  expect outfits(tab) == ["Navy parka from the attic"]
  tab.click("Where are the coats?")
  tab.click("The guesses are right")
  _ = change_meanwhile(tab, [:add_mark(1, mark("2026-12-01", 123))], is_heard: each(true, false))
  tab.click("Save")
  expect outfits(tab) == ["Green anorak kept on"]
}

fn changes(list: [Change]) -> List<Request> { list.map(change => Request.change(change)) }

fn noting(coat: Int, winter: Year, whereabouts: Whereabouts?) -> List<Request> {
  [:notes(winter, [Noting { coat, whereabouts }])]
}

// Each has what another tab does, and whether that stops the parka's being noted with Jo.
fn meanwhile() -> List<(List<Request>, Bool)> {
  [
    (noting(1, 2027, :lost), false),
    (noting(1, 2027, none), false),
    (changes([:remove_coat(1), :remove_child(1)]), false),
    (
      changes([
        :add_mark(2, mark("2026-01-01", 116)),
        :add_child(kit().profile),
        :set_unit(:inches),
      ]),
      false,
    ),
    (noting(2, 2027, :lost), true),
    (noting(2, 2026, :attic), true),
    (changes([:edit_coat(Coat { ..parka(), id: 2, first_winter: 2028 })]), true),
    (changes([:remove_coat(2)]), true),
    (changes([:remove_coat(2), :add_coat(duffle())]), true),
    (changes([:edit_child(2, Profile { ..jo().profile, born: day("2019-10-01") })]), true),
    (changes([:remove_child(2)]), true),
    (changes([:remove_child(2), :add_child(kit().profile)]), true),
  ]
}

test "the form loses nothing that was done meanwhile" {
  (requests, clashes) = each(meanwhile())
  tab = open_with(family_of([ivy(), jo()], [duffle().noted(2027, :with_cousin(1)), parka()]))
  tab.click("Where are the coats?")
  tab.type("Navy parka", "Jo")
  var family = ask_meanwhile(tab, requests)
  tab.click("Save")

  // Without Ivy, Jo wore the parka last winter, so the note agrees with the guess.
  is_old = family.child(1) is none
  if not clashes {
    set_note(edit family, 2, 2027, :with_cousin(2), is_old: is_old)
  }

  expect stored(tab) == family
  expect tab.has_text(css("body"), "That cousin or coat has") == clashes
}
