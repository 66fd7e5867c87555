// Why the sharing that's worth the most is the best matching. A matching's worth is a number in
// base `step`, whose digits are the children clothed, the coats kept and the gifts kept.
part of matching

spec fn score(step: Int, clothed_count: Int, kept_count: Int, gift_count: Int) -> Int {
  step * step * clothed_count + step * kept_count + gift_count
}

spec fn exact_worth(bond: Bond, step: Int) -> Int {
  score(step, Int(bond != :unfit), Int(bond is :own | :gift), Int(bond is :gift))
}

spec fn is_worth_table(bonds: [List<Bond>], coats: Int, worth: [List<Int>]) -> Bool {
  worth.size == bonds.size and every child, row in worth {
    row.size == coats
      and bonds[child].size == coats
      and every coat in 0..coats { row[coat] == exact_worth(bonds[child][coat], bonds.size + 1) }
  }
}

proof fn worth_is_score(bonds: [List<Bond>], coats: Int, worth: [List<Int>], picks: [Pick]) {
  require is_worth_table(bonds, coats, worth), is_fair(bonds, coats, picks)
  claim auction.total_worth(worth, picks)
    == score(bonds.size + 1, clothed(picks), kept(bonds, picks), gifts(bonds, picks))

  prove every n in 0..=picks.size {
    auction.total_worth(worth[..n], picks[..n]) == score(
      bonds.size + 1,
      clothed(picks[..n]),
      kept(bonds[..n], picks[..n]),
      gifts(bonds[..n], picks[..n]),
    )
  }
}

proof fn worth_ranks_matchings(bonds: [List<Bond>], coats: Int, worth: [List<Int>], picks: [Pick]) {
  require is_worth_table(bonds, coats, worth), is_fair(bonds, coats, picks)
  require every other: List<Pick> {
    if is_sharing(other, worth.size, coats) {
      auction.total_worth(worth, other) <= auction.total_worth(worth, picks)
    }
  }

  claim is_best(bonds, coats, picks)

  worth_is_score(bonds, coats, worth, picks)
  prove every other: List<Pick> {
    if is_fair(bonds, coats, other) { is_no_better(bonds, other, picks) }
  } by {
    worth_is_score(bonds, coats, worth, other)
  }
}

proof fn leaves_no_coat_idle(bonds: [List<Bond>], coats: Int, picks: [Pick]) {
  require every row in bonds { row.size == coats }
  require is_best(bonds, coats, picks)
  claim every child, pick in picks {
    every coat, bond in bonds[child] {
      if pick is none and bond != :unfit { picks.has(some(coat)) }
    }
  }

  prove every child, pick in picks {
    every coat, bond in bonds[child] {
      if pick is none and bond != :unfit and not picks.has(some(coat)) {
        is_fair(bonds, coats, picks.with_item_at(child, some(coat)))
          and clothed(picks.with_item_at(child, some(coat))) > clothed(picks)
      }
    }
  }
}
