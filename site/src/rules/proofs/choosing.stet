// Why each turn ends on the right choice. A sharing's stakes add up to its scaled worth, the
// chooser's liking, and a bonus for each earlier choice that it keeps. The sharing from the last
// turn has the most worth and every bonus, and no liking makes up for losing any of those.
part of choosing

spec fn bonus(likings: [Int], stage: Stage, pick: Pick) -> Int {
  match stage {
    :waiting => 0
    :choosing => amount_for(likings, pick)
    :holding(_) => if pick is none { 0 } else { likings.size + 1 }
  }
}

spec fn is_stakes_row(worth: [Int], likings: [Int], stage: Stage, stakes: [Int]) -> Bool {
  stakes.size == worth.size == likings.size and every lot, stake in stakes {
    is_wanted = worth[lot] > 0 and if stage is :holding(pick) { pick == lot } else { true }
    stake
      == if is_wanted {
        (likings.size + 1) * worth[lot] + bonus(likings, stage, some(lot))
      } else {
        0
      }
  }
}

// `made` has the choices so far, and `next` is the stage of the bidder whose turn it is.
spec fn stage_of(made: [Pick], next: Stage, bidder: Int) -> Stage {
  if 0 <= bidder < made.size { return :holding(made[bidder]) }
  if bidder == made.size { next } else { :waiting }
}

spec fn are_stakes(
  worth: [List<Int>],
  likings: [Int],
  stakes: [List<Int>],
  made: [Pick],
  next: Stage,
) -> Bool {
  stakes.size == worth.size and every bidder, row in stakes {
    is_stakes_row(worth[bidder], likings, stage_of(made, next, bidder), row)
  }
}

spec fn bonuses(likings: [Int], made: [Pick], next: Stage, picks: [Pick], count: Int) -> Int {
  require 0 <= count <= picks.size

  range_list(0, count).sum(bidder => bonus(likings, stage_of(made, next, bidder), picks[bidder]))
}

proof fn stakes_add_up(
  worth: [List<Int>],
  likings: [Int],
  stakes: [List<Int>],
  made: [Pick],
  next: Stage,
  picks: [Pick],
) {
  require are_stakes(worth, likings, stakes, made, next), is_useful(stakes, likings.size, picks)
  claim is_useful(worth, likings.size, picks)
  claim total_worth(stakes, picks)
    == (likings.size + 1) * total_worth(worth, picks)
      + bonuses(likings, made, next, picks, picks.size)

  prove every bidder, pick in picks {
    amount_for(stakes[bidder], pick)
      == (likings.size + 1) * amount_for(worth[bidder], pick)
        + bonus(likings, stage_of(made, next, bidder), pick)
  }

  prove every n in 0..=picks.size {
    range_list(0, n).sum(bidder => amount_for(stakes[bidder], picks[bidder]))
      == (likings.size + 1) * range_list(0, n)
          .sum(bidder => amount_for(worth[bidder], picks[bidder]))
        + bonuses(likings, made, next, picks, n)
  }
}

proof fn scaling_changes_nothing(
  worth: [List<Int>],
  likings: [Int],
  stakes: [List<Int>],
  picks: [Pick],
) {
  require are_stakes(worth, likings, stakes, [], :waiting),
    is_worth_most(stakes, likings.size, picks)
  claim is_worth_most(worth, likings.size, picks)

  stakes_add_up(worth, likings, stakes, [], :waiting, picks)
  prove every other: List<Pick> {
    if is_useful(worth, likings.size, other) {
      total_worth(worth, other) <= total_worth(worth, picks)
    }
  } by {
    stakes_add_up(worth, likings, stakes, [], :waiting, other)
    prove bonuses(likings, [], :waiting, other, other.size)
      == 0
      == bonuses(likings, [], :waiting, picks, picks.size)
  }
}

proof fn bonuses_add_up(likings: [Int], made: [Pick], picks: [Pick]) {
  require made.size < picks.size
  require every bidder, pick in made { picks[bidder] is none or picks[bidder] == pick }

  spec all =
    bonuses(likings, made, :choosing, made, made.size) + amount_for(likings, picks[made.size])
  spec earned = bonuses(likings, made, :choosing, picks, picks.size)
  claim if picks[..made.size] == made { earned == all } else { earned < all - likings.size }

  prove every n in 0..=made.size {
    lost = bonuses(likings, made, :choosing, made, n) - bonuses(likings, made, :choosing, picks, n)
    if picks[..n] == made[..n] { lost == 0 } else { lost > likings.size }
  }

  prove every n in made.size + 1..=picks.size {
    bonuses(likings, made, :choosing, picks, n)
      == bonuses(likings, made, :choosing, picks, made.size) + amount_for(likings, picks[made.size])
  }
}

// The auction's answer does as well as any sharing that keeps the earlier choices.
proof fn does_as_well(
  worth: [List<Int>],
  likings: [Int],
  stakes: [List<Int>],
  made: [Pick],
  chosen: List<Pick>,
  other: List<Pick>,
) {
  require every liking in likings { 0 <= liking <= likings.size }
  require made.size < worth.size, are_stakes(worth, likings, stakes, made, :choosing)
  require is_worth_most(stakes, likings.size, chosen)
  require is_worth_most(worth, likings.size, other), other[..made.size] == made
  claim is_worth_most(worth, likings.size, chosen) and chosen[..made.size] == made
  claim amount_for(likings, other[made.size]) <= amount_for(likings, chosen[made.size])

  prove is_useful(stakes, likings.size, other)

  stakes_add_up(worth, likings, stakes, made, :choosing, chosen)
  stakes_add_up(worth, likings, stakes, made, :choosing, other)
  bonuses_add_up(likings, made, chosen)
  bonuses_add_up(likings, made, other)

  // Any loss of worth is scaled up past the greatest liking.
  prove total_worth(worth, chosen) == total_worth(worth, other)
}

proof fn choice_is_right(
  worth: [List<Int>],
  likings: [Int],
  stakes: [List<Int>],
  last: List<Pick>,
  bidder: Int,
  chosen: List<Pick>,
) {
  require every liking in likings { 0 <= liking <= likings.size }
  require 0 <= bidder < worth.size, is_worth_most(worth, likings.size, last)
  require are_stakes(worth, likings, stakes, last[..bidder], :choosing)
  require is_worth_most(stakes, likings.size, chosen)
  claim is_worth_most(worth, likings.size, chosen) and chosen[..bidder] == last[..bidder]
  claim has_favorite(worth, likings, chosen, bidder)

  does_as_well(worth, likings, stakes, last[..bidder], chosen, last)
  prove every other: List<Pick> {
    if is_worth_most(worth, likings.size, other) and other[..bidder] == chosen[..bidder] {
      amount_for(likings, other[bidder]) <= amount_for(likings, chosen[bidder])
    }
  } by {
    does_as_well(worth, likings, stakes, last[..bidder], chosen, other)
  }
}

proof fn favorites_stay(
  worth: [List<Int>],
  likings: [Int],
  last: [Pick],
  bidder: Int,
  chosen: [Pick],
) {
  require 0 <= bidder < worth.size, worth.size == last.size == chosen.size
  require chosen[..bidder] == last[..bidder]
  require every earlier in 0..bidder { has_favorite(worth, likings, last, earlier) }
  claim every earlier in 0..bidder { has_favorite(worth, likings, chosen, earlier) }
}
