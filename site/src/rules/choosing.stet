// Breaks the ties between the sharings that are worth the most, by letting each bidder choose in
// turn. Every worth is scaled up, so that a liking which is added to it can only settle a tie.
import ./auction { Auction, Pick, amount_for, is_sharing, total_worth }

part proofs/choosing

// It's a sharing, and nobody has a lot that's worth nothing to them.
pub spec fn is_useful(worth: [List<Int>], lots: Int, picks: [Pick]) -> Bool {
  is_sharing(picks, worth.size, lots)
    and every bidder, pick in picks { pick is none or amount_for(worth[bidder], pick) > 0 }
}

pub spec fn is_worth_most(worth: [List<Int>], lots: Int, picks: [Pick]) -> Bool {
  is_useful(worth, lots, picks) and every other: List<Pick> {
    if is_useful(worth, lots, other) { total_worth(worth, other) <= total_worth(worth, picks) }
  }
}

// No sharing that's worth the most, and keeps the earlier choices, suits this bidder better.
pub spec fn has_favorite(worth: [List<Int>], likings: [Int], picks: [Pick], bidder: Int) -> Bool {
  require 0 <= bidder < picks.size == worth.size

  every other: List<Pick> {
    if is_worth_most(worth, likings.size, other) and other[..bidder] == picks[..bidder] {
      amount_for(likings, other[bidder]) <= amount_for(likings, picks[bidder])
    }
  }
}

// `likings` says how well everyone likes each lot.
pub fn choose_in_turn(worth: [List<Int>], likings: [Int]) -> List<Pick> {
  proved require every row in worth { row.size == likings.size }
  proved require every liking in likings { 0 <= liking <= likings.size }
  claim terminates
  claim is_worth_most(worth, likings.size, result)
  claim every bidder in 0..worth.size { has_favorite(worth, likings, result, bidder) }

  var sale = Auction(worth.map(row => stakes_of(row, likings, :waiting)), likings.size)
  var picks = sale.picks()
  proof scaling_changes_nothing(worth, likings, sale.worth, picks)
  for bidder, row in worth {
    invariant sale.lot_count() == likings.size and is_worth_most(worth, likings.size, picks)
    invariant are_stakes(worth, likings, sale.worth, picks[..bidder], :waiting)

    // No later turn spoils an earlier bidder's choice.
    invariant every earlier in 0..bidder { has_favorite(worth, likings, picks, earlier) }

    sale.revalue(bidder, stakes_of(row, likings, :choosing))
    chosen = sale.picks()
    proof choice_is_right(worth, likings, sale.worth, picks, bidder, chosen)
    proof favorites_stay(worth, likings, picks, bidder, chosen)
    picks = chosen
    sale.revalue(bidder, stakes_of(row, likings, :holding(picks[bidder])))
  }

  picks
}

type Stage = waiting | choosing | holding(Pick)

// What a bidder would give for each lot. One who has chosen wants no other, and would give more to
// keep it than any liking comes to.
fn stakes_of(worth: [Int], likings: [Int], stage: Stage) -> List<Int> {
  proved require worth.size == likings.size
  claim is_stakes_row(worth, likings, stage, result)

  scale = Int(likings.size) + 1
  List.filled_by(worth.size, lot => {
    if worth[lot] <= 0 { return 0 }
    match stage {
      :waiting => scale * worth[lot]
      :choosing => scale * worth[lot] + likings[lot]
      :holding(pick) => if pick == lot { scale * worth[lot] + scale } else { 0 }
    }
  })
}

test "the first bidder has their favorite, and the next can't take it" {
  expect choose_in_turn([[1, 1], [1, 1], [1, 1]], [1, 2]) == [some(1), some(0), none]
}

test "no liking makes up for the least loss of worth" {
  expect choose_in_turn([[2, 1]], [0, 2]) == [some(0)]
  expect choose_in_turn([[1], [2]], [1]) == [none, some(0)]
}
