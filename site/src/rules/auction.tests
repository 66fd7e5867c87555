test "a bidder gives way to one who has no other choice" {
  expect Auction([[10, 10], [10, 0]], 2).picks() == [some(1), some(0)]
}

test "a lot goes to whoever values it most" {
  expect Auction([[10], [30], [20]], 1).picks() == [none, some(0), none]
}

test "a worthless lot stays unsold" { expect Auction([[0, 0]], 2).picks() == [none] }

test "there may be no lots, or no bidders" {
  expect Auction([[], []], 0).picks() == [none, none]
  expect Auction([], 3).picks().is_empty()
}

test "a lot that its winner no longer wants goes to whoever was outbid" {
  var auction = Auction([[10, 0], [30, 0], [20, 5]], 2)
  expect auction.picks() == [none, some(0), some(1)]
  auction.revalue(1, [0, 1])
  expect auction.picks() == [none, some(1), some(0)]
}
