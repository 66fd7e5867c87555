// Shares out lots among bidders, one each at most, so that they're worth as much as possible in
// all.
//
// This is Bertsekas's auction. A bidder who has nothing takes the lot that's the best bargain, even
// from another bidder, and its price goes up by one. That goes on until nobody wants to bid.
part proofs/auction

// The position of the lot that a bidder has, if any.
pub type Pick = Size?

// Every pick is one of the lots, and no two bidders have the same one.
pub spec fn is_sharing(picks: [Pick], bidders: Int, lots: Int) -> Bool {
  picks.size == bidders
    and (every i in 0..picks.size {
      if picks[i] is some(lot) { lot < lots }
    })
    and every i in 0..picks.size {
      every j in 0..picks.size { i == j or picks[i] is none or picks[i] != picks[j] }
    }
}

pub spec fn amount_for(amounts: [Int], pick: Pick) -> Int {
  if pick is some(lot) { amounts.get(lot) else 0 } else { 0 }
}

pub spec fn total_worth(worth: [List<Int>], picks: [Pick]) -> Int {
  require picks.size == worth.size

  range_list(0, picks.size).sum(bidder => amount_for(worth[bidder], picks[bidder]))
}

// `worth` has a row for each bidder, which says what each lot is worth to them.
pub fn hold(worth: [List<Int>], lots: Size) -> List<Pick> {
  proved require every row in worth { row.size == lots }
  claim terminates
  claim is_sharing(result, worth.size, lots)

  // Nobody gets a lot that's worth nothing to them.
  claim every bidder, pick in result { pick is none or amount_for(worth[bidder], pick) > 0 }

  // No other sharing does better by more than one for each bidder.
  claim every other: List<Pick> {
    if is_sharing(other, worth.size, lots) {
      total_worth(worth, other) <= total_worth(worth, result) + worth.size
    }
  }

  var picks = List<Pick>.filled(worth.size, none), prices = List.filled(lots, 0)
  while next_bid(worth, prices, picks) is some((bidder, lot)) {
    invariant prices.size == lots and is_sharing(picks, worth.size, lots)
    invariant only_sold_lots_cost(prices, picks)
    invariant every i, pick in picks {
      if pick is some(held) { is_content(worth[i], prices, held) }
    }

    decreases prices.sum(price => Int.max_value() - price)

    if picks.find(some(lot)) is some(outbid) { picks[outbid] = none }
    picks[bidder] = lot
    prices[lot] += 1
  }

  prove every other: List<Pick> {
    if is_sharing(other, worth.size, lots) {
      total_worth(worth, other) <= total_worth(worth, picks) + worth.size
    }
  } by {
    nothing_does_better(worth, prices, picks, other)
  }

  picks
}

// Returns the first bidder who has nothing and can find a bargain, with the lot that they want.
fn next_bid(worth: [List<Int>], prices: [Int], picks: [Pick]) -> (Size, Size)? {
  proved require picks.size == worth.size and every row in worth { row.size == prices.size }

  for bidder, pick in picks {
    if pick is none and best_bargain(worth[bidder], prices) is some(lot) { return (bidder, lot) }
  }

  none
}

// Returns the lot whose worth is furthest above its price, unless none is above it.
fn best_bargain(worth: [Int], prices: [Int]) -> Size? {
  proved require worth.size == prices.size
  claim match result {
    some(best) => best < prices.size
      and worth[best] > prices[best]
      and every lot in 0..prices.size { worth[lot] - prices[lot] <= worth[best] - prices[best] }
    none => every lot in 0..prices.size { worth[lot] <= prices[lot] }
  }

  var best: Size? = none, best_gain = 0
  for lot, price in prices {
    invariant if best is some(found) {
      found < lot and 0 < best_gain == worth[found] - prices[found]
    } else {
      best_gain == 0
    }

    gain = worth[lot] - price
    if gain > best_gain { (best, best_gain) = (lot, gain) }
  }

  best
}
