// Why the sharing that's worth the most is the best matching. A matching's worth is a number in
// base `step`, whose digits are the children clothed, the coats kept and the new coats kept.
part of matching

spec fn score(step: Int, clothed_count: Int, kept_count: Int, new_count: Int) -> Int {
  step * step * clothed_count + step * kept_count + new_count
}

spec fn exact_worth(bond: Bond, step: Int) -> Int {
  score(step, Int(bond != :unfit), Int(bond is :owns_old | :owns_new), Int(bond is :owns_new))
}

spec fn is_worth_table(bonds: [List<Bond>], coats: Int, worth: [List<Int>]) -> Bool {
  worth.size == bonds.size and every child, row in worth {
    row.size == coats
      and bonds[child].size == coats
      and every coat in 0..coats { row[coat] == exact_worth(bonds[child][coat], bonds.size + 1) }
  }
}

proof fn worth_is_score(bonds: [List<Bond>], coats: Int, worth: [List<Int>], picks: [Pick]) {
  require is_worth_table(bonds, coats, worth), is_fair(bonds, coats, picks)
  claim auction.total_worth(worth, picks)
    == score(bonds.size + 1, clothed(picks), kept(bonds, picks), kept_new(bonds, picks))

  prove every n in 0..=picks.size {
    auction.total_worth(worth[..n], picks[..n]) == score(
      bonds.size + 1,
      clothed(picks[..n]),
      kept(bonds[..n], picks[..n]),
      kept_new(bonds[..n], picks[..n]),
    )
  }
}

proof fn fair_is_useful(bonds: [List<Bond>], coats: Int, worth: [List<Int>], picks: [Pick]) {
  require is_worth_table(bonds, coats, worth)
  claim is_fair(bonds, coats, picks) == is_useful(worth, coats, picks)
}

proof fn worth_ranks_matchings(bonds: [List<Bond>], coats: Int, worth: [List<Int>], picks: [Pick]) {
  require is_worth_table(bonds, coats, worth), is_fair(bonds, coats, picks)
  require is_worth_most(worth, coats, picks)
  claim is_best(bonds, coats, picks)

  fair_is_useful(bonds, coats, worth, picks)
  worth_is_score(bonds, coats, worth, picks)
  prove every other: List<Pick> {
    if is_fair(bonds, coats, other) { is_no_better(bonds, other, picks) }
  } by {
    fair_is_useful(bonds, coats, worth, other)
    worth_is_score(bonds, coats, worth, other)
  }
}

proof fn best_is_worth_most(
  bonds: [List<Bond>],
  coats: Int,
  worth: [List<Int>],
  picks: List<Pick>,
  other: List<Pick>,
) {
  require is_worth_table(bonds, coats, worth), is_worth_most(worth, coats, picks)
  require is_best(bonds, coats, picks), is_best(bonds, coats, other)
  claim is_worth_most(worth, coats, other)

  worth_is_score(bonds, coats, worth, picks)
  worth_is_score(bonds, coats, worth, other)
  prove is_no_better(bonds, other, picks) and is_no_better(bonds, picks, other)
}

spec fn is_as_good(highs: [Int], coat: Int, other: Int) -> Bool {
  require 0 <= coat < highs.size, 0 <= other < highs.size

  highs[other] < highs[coat] or highs[other] == highs[coat] and other >= coat
}

spec fn rank(highs: [Int], coat: Int, among: Int) -> Int {
  require 0 <= coat < highs.size, 0 <= among <= highs.size

  range_list(0, among).count(other => is_as_good(highs, coat, other))
}

spec fn are_likings(highs: [Int], likings: [Int]) -> Bool {
  likings.size == highs.size and every coat, liking in likings {
    0 < liking <= highs.size and liking == rank(highs, coat, highs.size)
  }
}

proof fn preferred_is_liked(highs: [Int], likings: [Int], pick: Pick, other: Pick) {
  require are_likings(highs, likings)
  require if pick is some(coat) { coat < highs.size }
  require if other is some(coat) { coat < highs.size }
  claim if is_preferred(highs, pick, other) {
    amount_for(likings, pick) > amount_for(likings, other)
  }

  if is_preferred(highs, pick, other) and pick is some(better) and other is some(worse) {
    prove every n in 0..=highs.size {
      rank(highs, better, n) >= rank(highs, worse, n) + Int(better < n)
    }
  }
}

proof fn favorites_are_chosen(
  bonds: [List<Bond>],
  highs: [Int],
  worth: [List<Int>],
  likings: [Int],
  picks: List<Pick>,
) {
  require is_worth_table(bonds, highs.size, worth), are_likings(highs, likings)
  require is_worth_most(worth, highs.size, picks), is_best(bonds, highs.size, picks)
  require every child in 0..picks.size { has_favorite(worth, likings, picks, child) }
  claim every child in 0..picks.size { has_chosen(bonds, highs, picks, child) } by {
    prove every other: List<Pick> {
      if is_best(bonds, highs.size, other) and other[..child] == picks[..child] {
        not is_preferred(highs, other[child], picks[child])
      }
    } by {
      best_is_worth_most(bonds, highs.size, worth, picks, other)
      preferred_is_liked(highs, likings, other[child], picks[child])
    }
  }
}

proof fn leaves_no_coat_idle(bonds: [List<Bond>], coats: Int, picks: [Pick]) {
  require every row in bonds { row.size == coats }
  require is_best(bonds, coats, picks)
  claim every child, pick in picks {
    every coat, bond in bonds[child] {
      if pick is none and bond != :unfit { picks.has(some(coat)) }
    }
  }

  prove every child, pick in picks {
    every coat, bond in bonds[child] {
      if pick is none and bond != :unfit and not picks.has(some(coat)) {
        is_fair(bonds, coats, picks.with_item_at(child, some(coat)))
          and clothed(picks.with_item_at(child, some(coat))) > clothed(picks)
      }
    }
  }
}
