// How one bidder who has nothing gets a lot, or drops out, by Kuhn's Hungarian method.
//
// The holder of each lot that they want becomes a rival, and so do the holders of what the rivals
// want. All the rivals' lots go up in price together, straight to the point where one of them would
// as soon have another lot, or none. So each lot takes one round at most, whatever it's worth.
part of auction

// The bidders, or the lots. A bidder and their lot split its worth: the lot's share is its price,
// and the bidder's is what they gain.
data Side { partners: List<Pick>, shares: List<Int> }

fn Side.new(size: Size) -> Side {
  Side { partners: List.filled(size, none), shares: List.filled(size, 0) }
}

// `depths` has 1 for the bidder who started it, more for each later rival, and 0 for anyone else.
// `keenest` has the rival who's next in line for each lot, and `poorest` gains the least.
data Rivals { depths: List<Int>, keenest: List<Size>, poorest: Size }

fn settle(worth: [List<Int>], edit bidders: Side, edit lots: Side, first: Size) {
  proved require is_stable(worth, bidders, lots)
  proved require first < worth.size and bidders.partners[first] is none
  claim terminates
  claim is_stable(worth, bidders, lots) and bidders.is_settled(first)
  claim stays_settled(old bidders, bidders) and stays_settled(old lots, lots)

  var rivals = Rivals {
    depths: List.filled_by(worth.size, bidder => Int(bidder == first)),
    keenest: List.filled(lots.shares.size, first),
    poorest: first,
  }

  loop {
    invariant is_stable(worth, bidders, lots) and are_rivals(worth, bidders, lots, rivals)
    invariant lead_back(worth, bidders, lots, rivals, first)
    invariant stays_settled(old bidders, bidders) and stays_settled(old lots, lots)
    decreases rivals.depths.count(depth => depth == 0)

    (wanted, rise) = next_best(worth, bidders, lots, rivals)
    if rise > 0 { raise_prices(edit bidders, edit lots, rivals, rise) }
    prove is_stable(worth, bidders, lots)
    prove are_rivals(worth, bidders, lots, rivals)
    prove lead_back(worth, bidders, lots, rivals, first)
    if wanted is some(lot) and lots.partners[lot] is some(holder) {
      add_rival(worth, bidders, lots, edit rivals, holder, lot)
      continue
    }

    free = if wanted is none { release(edit bidders, edit lots, rivals.poorest) } else { wanted }
    return pass_along(worth, edit bidders, edit lots, rivals, first, free)
  }
}

// How much less the bidder would gain from this lot than they do now.
fn shortfall(worth: [List<Int>], bidders: Side, lots: Side, bidder: Size, lot: Size) -> Int {
  bidders.shares[bidder] + lots.shares[lot] - worth[bidder][lot]
}

fn Rivals.has(self, holder: Pick) -> Bool { holder is some(bidder) and @depths[bidder] > 0 }

// Returns the first lot that a rival would turn to as prices rose, or none if one of them would
// sooner drop out, and the rise that it takes.
fn next_best(worth: [List<Int>], bidders: Side, lots: Side, rivals: Rivals) -> (Pick, Int) {
  proved require is_stable(worth, bidders, lots) and are_rivals(worth, bidders, lots, rivals)
  claim 0 <= result.1 <= bidders.shares[rivals.poorest]
  claim every lot, keenest in rivals.keenest {
    rivals.has(lots.partners[lot]) or result.1 <= gap(worth, bidders, lots, keenest, lot)
  }

  claim match result.0 {
    some(lot) => lot < lots.shares.size
      and not rivals.has(lots.partners[lot])
      and result.1 == gap(worth, bidders, lots, rivals.keenest[lot], lot)
      and result.1 < bidders.shares[rivals.poorest]
    none => result.1 == bidders.shares[rivals.poorest]
  }

  var best: Pick = none, least = bidders.shares[rivals.poorest]
  for lot, holder in lots.partners {
    if rivals.has(holder) { continue }
    rise = shortfall(worth, bidders, lots, rivals.keenest[lot], lot)

    // An unsold lot ends the bidding, so it wins a tie with another lot.
    if rise < least or rise == least and best is not none and holder is none {
      (best, least) = (lot, rise)
    }
  }

  (best, least)
}

fn raise_prices(edit bidders: Side, edit lots: Side, rivals: Rivals, rise: Int) {
  for bidder, depth in rivals.depths {
    if depth > 0 { bidders.shares[bidder] -= rise }
  }

  for lot in 0..lots.shares.size {
    if rivals.has(lots.partners[lot]) { lots.shares[lot] += rise }
  }
}

fn add_rival(
  worth: [List<Int>],
  bidders: Side,
  lots: Side,
  edit rivals: Rivals,
  rival: Size,
  held: Size,
) {
  proved require is_stable(worth, bidders, lots) and are_rivals(worth, bidders, lots, rivals)
  proved require held < lots.shares.size
    and lots.partners[held] == rival
    and rivals.depths[rival] == 0
  claim are_rivals(worth, bidders, lots, rivals)
  claim rivals.depths
    == (old rivals).depths.with_item_at(rival, (old rivals).depths[(old rivals).keenest[held]] + 1)
  claim every lot, holder in lots.partners {
    if rivals.has(holder) { rivals.keenest[lot] == (old rivals).keenest[lot] }
  }

  rivals.depths[rival] = rivals.depths[rivals.keenest[held]] + 1
  if bidders.shares[rival] < bidders.shares[rivals.poorest] { rivals.poorest = rival }
  rivals.keenest = List.filled_by(lots.shares.size, lot => {
    keenest = rivals.keenest[lot]
    is_keener = not rivals.has(lots.partners[lot])
      and shortfall(worth, bidders, lots, rival, lot)
        < shortfall(worth, bidders, lots, keenest, lot)
    if is_keener { rival } else { keenest }
  })
}

// Parts a bidder from their lot, if they have one, and returns it.
fn release(edit bidders: Side, edit lots: Side, bidder: Size) -> Pick {
  lot = try bidders.partners[bidder].take()
  lots.partners[lot] = none
  lot
}

// The next in line takes the free lot, which frees their own, and so on back to the first bidder.
fn pass_along(
  worth: [List<Int>],
  edit bidders: Side,
  edit lots: Side,
  rivals: Rivals,
  first: Size,
  freed: Pick,
) {
  proved require is_stable(worth, bidders, lots)
    and rivals.is_within(worth.size, lots.shares.size)
    and first < worth.size
  proved require can_pass(worth, bidders, lots, rivals, first, freed)
  claim terminates
  claim is_stable(worth, bidders, lots) and bidders.is_settled(first)
  claim stays_settled(old bidders, bidders) and stays_settled(old lots, lots)
  claim if freed is some(lot) { lots.is_settled(lot) }

  var free = freed
  while free is some(lot) {
    // The prices stay as they are, since each taker gains just what they did before.
    invariant is_stable(worth, bidders, lots) and lots.shares == (old lots).shares
    invariant can_pass(worth, bidders, lots, rivals, first, free)
    invariant every other in 0..lots.shares.size {
      if (old lots).is_settled(other) or freed == other { lots.is_settled(other) or free == other }
    }

    decreases if free is some(next) { rivals.depths[rivals.keenest[next]] } else { 0 }

    taker = rivals.keenest[lot]
    free = release(edit bidders, edit lots, taker)
    (bidders.partners[taker], lots.partners[lot]) = (lot, taker)
  }
}
