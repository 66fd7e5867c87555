import ./helpers { coat, family_of, girl }

// Typical girls fit the first coat at 3 and 4, and never fit the second.
fn sisters() -> Plan {
  coats = [coat(90, 105, 2021), coat(200, 210, 2000)]
  Plan(family_of([girl("2020-01-01"), girl("2023-01-01")], coats), 2024)
}

test "a coat's turns include its rests, but not those before the first wearer or after the last" {
  expect turns_of(sisters(), 0) == [
    Turn { place: :worn(0), first: 2022, last: 2023 },
    Turn { place: :attic, first: 2024, last: 2024 },
    Turn { place: :worn(1), first: 2025, last: 2026 },
  ]

  expect (winters_served(sisters(), 0), wearer_count(sisters(), 0)) == (4, 2)
}

test "a coat that fits nobody has no turns" {
  expect turns_of(sisters(), 1).is_empty() and winters_served(sisters(), 1) == 0
}

test "a coat is in the attic only once it has come" {
  plan = sisters()
  expect place_of(plan, 0, plan.position_of(2020)) == :not_yet
  expect place_of(plan, 0, plan.position_of(2021)) == :attic
  expect (place_before(plan, 0, 0), place_before(plan, 1, 0)) == (:not_yet, :attic)
}

test "a resting coat knows who's next" {
  plan = sisters()
  expect next_wearer(plan, 0, plan.position_of(2024)) == some((2025, 1))
  expect next_wearer(plan, 0, plan.position_of(2027)) is none
}

test "a coat is gone between two wearers, but its turns don't end with that" {
  noted = coat(90, 105, 2021)
    .noted(2023, :lost)
    .noted(2024, :attic)
    .noted(2027, :worn_out)
    .noted(2028, :attic)
  plan = Plan(family_of([girl("2020-01-01"), girl("2023-01-01")], [noted]), 2028)
  expect turns_of(plan, 0) == [
    Turn { place: :worn(0), first: 2022, last: 2022 },
    Turn { place: :gone, first: 2023, last: 2023 },
    Turn { place: :attic, first: 2024, last: 2024 },
    Turn { place: :worn(1), first: 2025, last: 2026 },
  ]

  // It would have fitted the elder in the winter that it was lost.
  expect lack_of(plan, 0, plan.position_of(2023)) is some(:none_fits)
}

test "a coat that's gone whenever it would fit is no spare" {
  noted = coat(90, 105, 2021).noted(2021, :given_away).noted(2024, :attic)
  expect not fits_anyone(Plan(family_of([girl("2020-01-01")], [noted]), 2024), 0)
}
