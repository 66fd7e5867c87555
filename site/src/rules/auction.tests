test "a bidder gives way to one who has no other choice" {
  expect hold([[10, 10], [10, 0]], 2) == [some(1), some(0)]
}

test "a lot goes to whoever values it most" {
  expect hold([[10], [30], [20]], 1) == [none, some(0), none]
}

test "a worthless lot stays unsold" { expect hold([[0, 0]], 2) == [none] }

test "there may be no lots, or no bidders" {
  expect hold([[], []], 0) == [none, none]
  expect hold([], 3).is_empty()
}
