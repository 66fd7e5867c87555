// Shares out lots among bidders, one each at most, so that they're worth as much as possible in
// all. It finds prices at which each bidder has their best bargain, and every unsold lot is free.
part bidding
part proofs/auction
part proofs/bidding

// The position of the lot that a bidder has, if any.
pub type Pick = Size?

// Every pick is one of the lots, and no two bidders have the same one.
pub spec fn is_sharing(picks: [Pick], bidders: Int, lots: Int) -> Bool {
  picks.size == bidders
    and (every i in 0..picks.size {
      if picks[i] is some(lot) { lot < lots }
    })
    and every i in 0..picks.size {
      every j in 0..picks.size { i == j or picks[i] is none or picks[i] != picks[j] }
    }
}

pub spec fn amount_for(amounts: [Int], pick: Pick) -> Int {
  if pick is some(lot) { amounts.get(lot) else 0 } else { 0 }
}

pub spec fn total_worth(worth: [List<Int>], picks: [Pick]) -> Int {
  require picks.size == worth.size

  range_list(0, picks.size).sum(bidder => amount_for(worth[bidder], picks[bidder]))
}

// `worth` has a row for each bidder, which says what each lot is worth to them.
pub fn hold(worth: [List<Int>], lots: Size) -> List<Pick> {
  proved require every row in worth { row.size == lots }
  claim terminates
  claim is_sharing(result, worth.size, lots)

  // Nobody gets a lot that's worth nothing to them.
  claim every bidder, pick in result { pick is none or amount_for(worth[bidder], pick) > 0 }

  // No other sharing does better.
  claim every other: List<Pick> {
    if is_sharing(other, worth.size, lots) {
      total_worth(worth, other) <= total_worth(worth, result)
    }
  }

  var bidders = Side {
    partners: List.filled(worth.size, none),
    shares: worth.map(row => max(0, row.max() else 0)),
  }

  var sold = Side { partners: List.filled(lots, none), shares: List.filled(lots, 0) }
  for bidder in 0..worth.size {
    invariant is_stable(worth, bidders, sold) and sold.shares.size == lots
    invariant every earlier in 0..bidder { bidders.is_settled(earlier) }
    invariant every lot in 0..lots { sold.is_settled(lot) }

    if bidders.partners[bidder] is none { settle(worth, edit bidders, edit sold, bidder) }
  }

  prove every other: List<Pick> {
    if is_sharing(other, worth.size, lots) {
      total_worth(worth, other) <= total_worth(worth, bidders.partners)
    }
  } by {
    nothing_does_better(worth, sold.shares, bidders.partners, other)
  }

  bidders.partners
}
