// Shares out lots among bidders, one each at most, so that they're worth as much as possible in
// all. It finds prices at which each bidder has their best bargain, and every unsold lot is free.
part bidding
part proofs/auction
part proofs/bidding

// The position of the lot that a bidder has, if any.
pub type Pick = Size?

// Every pick is one of the lots, and no two bidders have the same one.
pub spec fn is_sharing(picks: [Pick], bidders: Int, lots: Int) -> Bool {
  picks.size == bidders
    and (every i in 0..picks.size {
      if picks[i] is some(lot) { lot < lots }
    })
    and every i in 0..picks.size {
      every j in 0..picks.size { i == j or picks[i] is none or picks[i] != picks[j] }
    }
}

pub spec fn amount_for(amounts: [Int], pick: Pick) -> Int {
  if pick is some(lot) { amounts.get(lot) else 0 } else { 0 }
}

pub spec fn total_worth(worth: [List<Int>], picks: [Pick]) -> Int {
  require picks.size == worth.size

  range_list(0, picks.size).sum(bidder => amount_for(worth[bidder], picks[bidder]))
}

// `worth` has a row for each bidder, which says what each lot is worth to them. `worth_by_lot` is
// the same table with a row for each lot.
pub type Auction {
  pub readonly worth: List<List<Int>>,
  worth_by_lot: List<List<Int>>,
  bidders: Side,
  lots: Side,
}
  claim is_stable(@worth, @bidders, @lots) and is_transposed(@worth, @worth_by_lot)
  claim @worth_by_lot.size == @lots.shares.size
  claim every bidder in 0..@bidders.shares.size { @bidders.is_settled(bidder) }
  claim every lot in 0..@lots.shares.size { @lots.is_settled(lot) }

pub spec fn Auction.lot_count(self) -> Int { @worth_by_lot.size }

pub fn Auction.new(worth: [List<Int>], lots: Size) -> Auction {
  proved require every row in worth { row.size == lots }
  claim terminates
  claim result.worth == worth and result.lot_count() == lots

  var auction = Auction {
    worth: List.filled(worth.size, List.filled(lots, 0)),
    worth_by_lot: List.filled(lots, List.filled(worth.size, 0)),
    bidders: Side(worth.size),
    lots: Side(lots),
  }

  for bidder, row in worth { auction.revalue(bidder, row) }

  auction
}

// Changes what the lots are worth to one bidder. That's far quicker than a new auction.
pub fn Auction.revalue(edit self, bidder: Size, row: List<Int>) {
  proved require bidder < @worth.size and row.size == @lot_count()
  claim terminates
  claim @worth == (old @worth).with_item_at(bidder, row) and @lot_count() == row.size

  freed = release(edit @bidders, edit @lots, bidder)
  @worth[bidder] = row
  set_column(edit @worth_by_lot, bidder, row)
  @bidders.shares[bidder] = max(0, row.max() else 0)
  prove is_transposed(@worth, @worth_by_lot)
  settle(@worth, edit @bidders, edit @lots, bidder)

  // If their old lot is unsold, it still has its price. So the sides swap, and it seeks a bidder.
  if freed is some(lot) and @lots.partners[lot] is none {
    settle(@worth_by_lot, edit @lots, edit @bidders, lot)
  }
}

fn set_column(edit rows: List<List<Int>>, column: Size, amounts: [Int]) {
  proved require rows.size == amounts.size and every row in rows { column < row.size }
  claim rows.size == amounts.size
  claim every at, row in rows { row == (old rows)[at].with_item_at(column, amounts[at]) }

  for at, amount in amounts { rows[at][column] = amount }
}

pub fn Auction.picks(self) -> List<Pick> {
  claim is_sharing(result, @worth.size, @lot_count())

  // Nobody gets a lot that's worth nothing to them.
  claim every bidder, pick in result { pick is none or amount_for(@worth[bidder], pick) > 0 }

  // No other sharing does better.
  claim every other: List<Pick> {
    if is_sharing(other, @worth.size, @lot_count()) {
      total_worth(@worth, other) <= total_worth(@worth, result)
    }
  } by {
    nothing_does_better(@worth, @lots.shares, @bidders.partners, other)
  }

  @bidders.partners
}
