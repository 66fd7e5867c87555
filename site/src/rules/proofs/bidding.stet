// What stays true while the bidding goes on.
part of auction

spec fn Side.is_settled(self, at: Int) -> Bool {
  0 <= at < @partners.size == @shares.size and (@partners[at] is not none or @shares[at] == 0)
}

spec fn stays_settled(before: Side, after: Side) -> Bool {
  after.shares.size == before.shares.size and every at in 0..before.shares.size {
    if before.is_settled(at) { after.is_settled(at) }
  }
}

spec fn gap(worth: [List<Int>], bidders: Side, lots: Side, bidder: Int, lot: Int) -> Int {
  require 0 <= bidder < worth.size == bidders.shares.size
  require 0 <= lot < worth[bidder].size == lots.shares.size

  bidders.shares[bidder] + lots.shares[lot] - worth[bidder][lot]
}

spec fn would_take(worth: [List<Int>], bidders: Side, lots: Side, bidder: Int, lot: Int) -> Bool {
  require 0 <= bidder < worth.size == bidders.shares.size
  require 0 <= lot < worth[bidder].size == lots.shares.size

  worth[bidder][lot] > 0 and gap(worth, bidders, lots, bidder, lot) == 0
}

spec fn Side.agrees_with(self, other: Side) -> Bool {
  @partners.size == @shares.size and every at in 0..@partners.size {
    @shares[at] >= 0
      and if @partners[at] is some(partner) {
        partner < other.partners.size and other.partners[partner] == at
      }
  }
}

// Each pair splits just what it's worth, and no other pair would have more to split.
spec fn is_stable(worth: [List<Int>], bidders: Side, lots: Side) -> Bool {
  bidders.agrees_with(lots)
    and lots.agrees_with(bidders)
    and worth.size == bidders.shares.size
    and (every row in worth { row.size == lots.shares.size })
    and (every bidder in 0..worth.size {
      every lot in 0..lots.shares.size { gap(worth, bidders, lots, bidder, lot) >= 0 }
    })
    and every bidder in 0..worth.size {
      if bidders.partners[bidder] is some(lot) { would_take(worth, bidders, lots, bidder, lot) }
    }
}

spec fn is_transposed(rows: [List<Int>], columns: [List<Int>]) -> Bool {
  (every row in rows { row.size == columns.size })
    and (every column in columns { column.size == rows.size })
    and every i in 0..rows.size {
      every j in 0..columns.size { rows[i][j] == columns[j][i] }
    }
}

spec fn Rivals.is_within(self, bidders: Int, lots: Int) -> Bool {
  @depths.size == bidders
    and @keenest.size == lots
    and (every depth in @depths { depth >= 0 })
    and every keenest in @keenest { keenest < bidders and @depths[keenest] > 0 }
}

// No rival is poorer than the poorest, or keener on an outsider's lot than its keenest.
spec fn are_rivals(worth: [List<Int>], bidders: Side, lots: Side, rivals: Rivals) -> Bool {
  require is_stable(worth, bidders, lots)

  rivals.is_within(worth.size, lots.shares.size)
    and rivals.poorest < worth.size
    and rivals.depths[rivals.poorest] > 0
    and every rival, depth in rivals.depths {
      if depth > 0 {
        bidders.shares[rivals.poorest] <= bidders.shares[rival]
          and every lot, keenest in rivals.keenest {
            rivals.has(lots.partners[lot])
              or gap(worth, bidders, lots, keenest, lot) <= gap(worth, bidders, lots, rival, lot)
          }
      }
    }
}

// Unless the rival is the first, an earlier one would as soon have their lot.
spec fn is_linked(
  worth: [List<Int>],
  bidders: Side,
  lots: Side,
  rivals: Rivals,
  first: Int,
  rival: Int,
) -> Bool {
  require is_stable(worth, bidders, lots) and rivals.is_within(worth.size, lots.shares.size)
  require 0 <= rival < worth.size

  lot = bidders.partners[rival] else return rival == first
  rivals.depths[rivals.keenest[lot]] < rivals.depths[rival]
    and would_take(worth, bidders, lots, rivals.keenest[lot], lot)
}

spec fn lead_back(
  worth: [List<Int>],
  bidders: Side,
  lots: Side,
  rivals: Rivals,
  first: Int,
) -> Bool {
  require is_stable(worth, bidders, lots) and rivals.is_within(worth.size, lots.shares.size)

  every rival, depth in rivals.depths {
    if depth > 0 { is_linked(worth, bidders, lots, rivals, first, rival) }
  }
}

// The next in line would as soon have the free lot, and the links from there back are unbroken.
spec fn can_pass(
  worth: [List<Int>],
  bidders: Side,
  lots: Side,
  rivals: Rivals,
  first: Int,
  free: Pick,
) -> Bool {
  require is_stable(worth, bidders, lots) and rivals.is_within(worth.size, lots.shares.size)

  lot = free else return bidders.is_settled(first)
  lot < lots.shares.size
    and lots.partners[lot] is none
    and would_take(worth, bidders, lots, rivals.keenest[lot], lot)
    and every rival, depth in rivals.depths {
      if 0 < depth <= rivals.depths[rivals.keenest[lot]] {
        is_linked(worth, bidders, lots, rivals, first, rival)
      }
    }
}
