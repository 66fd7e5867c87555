// Who wears which coat in one winter. Children and coats are known here by their positions.
import ./auction { Pick, amount_for, is_sharing }
import ./choosing { choose_in_turn, has_favorite, is_useful, is_worth_most }

part proofs/matching

// What a coat is to a child. If it fits them, they may also own it, as an old coat or a new one.
pub type Bond = unfit | fits | owns_old | owns_new

// No coat has two wearers, and each fits its wearer.
pub spec fn is_fair(bonds: [List<Bond>], coats: Int, picks: [Pick]) -> Bool {
  is_sharing(picks, bonds.size, coats)
    and every child, pick in picks { pick is none or bond_with(bonds[child], pick) != :unfit }
}

pub spec fn bond_with(bonds: [Bond], pick: Pick) -> Bond {
  if pick is some(coat) { bonds.get(coat) else :unfit } else { :unfit }
}

pub spec fn clothed(picks: [Pick]) -> Int { picks.count(pick => pick is not none) }

spec fn kept(bonds: [List<Bond>], picks: [Pick]) -> Int {
  require picks.size == bonds.size

  range_list(0, picks.size)
    .count(child => bond_with(bonds[child], picks[child]) is :owns_old | :owns_new)
}

spec fn kept_new(bonds: [List<Bond>], picks: [Pick]) -> Int {
  require picks.size == bonds.size

  range_list(0, picks.size).count(child => bond_with(bonds[child], picks[child]) is :owns_new)
}

// Clothing a child comes first, and then leaving a coat with its owner. A child who owns two coats
// wears the new one.
spec fn is_no_better(bonds: [List<Bond>], other: [Pick], picks: [Pick]) -> Bool {
  require other.size == bonds.size and picks.size == bonds.size

  if clothed(other) != clothed(picks) { return clothed(other) < clothed(picks) }
  if kept(bonds, other) != kept(bonds, picks) { return kept(bonds, other) < kept(bonds, picks) }
  kept_new(bonds, other) <= kept_new(bonds, picks)
}

pub spec fn is_best(bonds: [List<Bond>], coats: Int, picks: [Pick]) -> Bool {
  is_fair(bonds, coats, picks) and every other: List<Pick> {
    if is_fair(bonds, coats, other) { is_no_better(bonds, other, picks) }
  }
}

// Any coat is better than none. The best is the one whose range goes highest, and of equals, the
// first. `highs` has the top of each coat's range.
spec fn is_preferred(highs: [Int], pick: Pick, other: Pick) -> Bool {
  coat = pick else return false
  other_coat = other else return true
  (high, other_high) = (amount_for(highs, pick), amount_for(highs, other))
  high > other_high or high == other_high and coat < other_coat
}

// No best sharing that leaves the earlier children as they are has a coat that this one prefers.
spec fn has_chosen(bonds: [List<Bond>], highs: [Int], picks: [Pick], child: Int) -> Bool {
  require 0 <= child < picks.size == bonds.size

  every other: List<Pick> {
    if is_best(bonds, highs.size, other) and other[..child] == picks[..child] {
      not is_preferred(highs, other[child], picks[child])
    }
  }
}

pub spec fn is_chosen_in_turn(bonds: [List<Bond>], highs: [Int], picks: [Pick]) -> Bool {
  is_best(bonds, highs.size, picks)
    and every child in 0..picks.size { has_chosen(bonds, highs, picks, child) }
}

// The rule leaves no tie for the code to break.
pub proof fn only_one_is_chosen(bonds: [List<Bond>], highs: [Int], a: List<Pick>, b: List<Pick>) {
  require is_chosen_in_turn(bonds, highs, a), is_chosen_in_turn(bonds, highs, b)
  claim a == b

  prove every child in 0..a.size { a[..child] == b[..child] and a[child] == b[child] }
}

// Returns each child's coat. `bonds` has a row for each child, in the order that they choose, and a
// column for each coat.
pub fn match_coats(bonds: [List<Bond>], highs: [Int]) -> List<Pick> {
  proved require every row in bonds { row.size == highs.size }
  claim terminates
  claim is_best(bonds, highs.size, result)
  claim is_chosen_in_turn(bonds, highs, result)

  // No child goes cold while a coat that would fit them hangs in the attic.
  claim every child, pick in result {
    every coat, bond in bonds[child] {
      if pick is none and bond != :unfit { result.has(some(coat)) }
    }
  }

  worth = bonds.map(row => row.map(bond => worth_of(bond, bonds.size)))
  likings = likings_of(highs)
  picks = choose_in_turn(worth, likings)
  proof worth_ranks_matchings(bonds, highs.size, worth, picks)
  proof favorites_are_chosen(bonds, highs, worth, likings, picks)
  proof leaves_no_coat_idle(bonds, highs.size, picks)
  picks
}

// A coat's liking is the number of coats that it's at least as good as.
fn likings_of(highs: [Int]) -> List<Int> {
  claim are_likings(highs, result)

  List.filled_by(highs.size, coat => {
    var liking = 0
    for other, high in highs {
      if high < highs[coat] or high == highs[coat] and other >= coat { liking += 1 }
    }

    liking
  })
}

// Each aim is worth more than all the children could gain from the lesser ones together.
fn worth_of(bond: Bond, children: Size) -> Int {
  claim result == exact_worth(bond, children + 1)

  step = Int(children) + 1
  match bond {
    :unfit => 0
    :fits => step * step
    :owns_old => step * step + step
    :owns_new => step * step + step + 1
  }
}
