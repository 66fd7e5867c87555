// Why the auction ends on the best sharing. What a sharing is worth is what its bidders gain plus
// what they pay. No bidder could gain by switching, and no sharing could pay more,
// since every lot that has a price is already sold.
part of auction

spec fn only_sold_lots_cost(prices: [Int], picks: [Pick]) -> Bool {
  every lot in 0..prices.size {
    prices[lot] >= 0 and (prices[lot] == 0 or any i in 0..picks.size { picks[i] == some(lot) })
  }
}

// The bidder hasn't overpaid, and no other lot is a better bargain.
spec fn is_content(worth: [Int], prices: [Int], held: Int) -> Bool {
  worth.size == prices.size
    and 0 <= held < prices.size
    and 0 <= prices[held] <= worth[held]
    and every lot in 0..prices.size { worth[lot] - prices[lot] <= worth[held] - prices[held] }
}

spec fn paid(prices: [Int], picks: [Pick]) -> Int { picks.sum(pick => amount_for(prices, pick)) }

proof fn pays_each_price_once(prices: [Int], picks: [Pick]) {
  require is_sharing(picks, picks.size, prices.size)
  require every price in prices { price >= 0 }
  claim paid(prices, picks) <= prices.sum()
  claim if only_sold_lots_cost(prices, picks) { paid(prices, picks) == prices.sum() }
  decreases picks.size

  if picks.is_empty() { return }
  rest = picks[..picks.size - 1]
  if picks[picks.size - 1] is some(lot) {
    unpaid = prices.with_item_at(lot, 0)
    pays_each_price_once(unpaid, rest)
  } else {
    pays_each_price_once(prices, rest)
  }
}

proof fn nothing_does_better(worth: [List<Int>], prices: [Int], picks: [Pick], other: [Pick]) {
  require every row in worth { row.size == prices.size }
  require is_sharing(picks, worth.size, prices.size), is_sharing(other, worth.size, prices.size)
  require only_sold_lots_cost(prices, picks)
  require every i, pick in picks {
    match pick {
      some(held) => is_content(worth[i], prices, held)
      none => every lot in 0..prices.size { worth[i][lot] <= prices[lot] }
    }
  }

  claim total_worth(worth, other) <= total_worth(worth, picks)

  pays_each_price_once(prices, picks)
  pays_each_price_once(prices, other)
  prove every n in 0..=worth.size {
    total_worth(worth[..n], other[..n]) - paid(prices, other[..n])
      <= total_worth(worth[..n], picks[..n]) - paid(prices, picks[..n])
  }
}
