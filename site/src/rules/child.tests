import json
import ./helpers { day, girl, mark }

test "marks are kept in order, however they're added" {
  ada = girl("2020-01-01", [
    mark("2024-01-01", 103), mark("2022-01-01", 86), mark("2023-01-01", 95),
  ])
  expect ada.marks == [mark("2022-01-01", 86), mark("2023-01-01", 95), mark("2024-01-01", 103)]
}

test "a mark can't replace another, or come before the birth" {
  var ada = girl("2020-01-01", [mark("2020-01-01", 50)])
  expect ada.add_mark(mark("2020-01-01", 51)) fails :already_marked
  expect ada.add_mark(mark("2019-12-31", 50)) fails :before_birth(_)
  expect ada.set_profile(Profile {
    ..ada.profile,
    born: day("2020-01-02"),
  }) fails :born_after_a_mark(_)
}

test "a saved child whose marks break the rules isn't read" {
  saved = json.encode(girl("2020-01-01", [mark("2022-01-01", 86), mark("2023-01-01", 95)]))
  expect json.try_decode<Child>(saved) is not none
  for wrong in ["2023-01-01", "2024-01-01", "2019-01-01"] {
    expect json.try_decode<Child>(saved.replace("2022-01-01", wrong)) is none
  }
}
